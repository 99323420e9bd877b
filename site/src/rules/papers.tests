import ./clauses { Clauses }
import ./fixtures { agreement, contract, date, days, document, monthly, usual }

// These are recorded out of order, and two take effect on the same day.
fn amended() -> Papers {
  agreement("2025-01-01", usual, amendments: [
    document("Third", "2026-06-01", Clauses { notice: days(90) }),
    document("First", "2025-06-01", Clauses { notice: days(60), fee: monthly(120) }),
    document("Second", "2025-06-01", Clauses { fee: monthly(110) }),
  ])
}

test "an amendment replaces only the terms that it states, from its own date" {
  papers = amended()
  expect papers.notice(date("2025-05-31")) == days(30)
  expect papers.notice(date("2025-06-01")) == days(60)
  expect Topic.all.map(topic => papers.source(topic, date("2026-06-01")).title)
    == ["Master", "Third", "Master", "Master", "Second", "Master"]
}

test "an order follows its amended agreement wherever it's silent" {
  order = contract("Order", "2025-03-01", Clauses { fee: monthly(5) })
  papers = Papers { ..amended(), order }
  expect papers.source(:notice, date("2026-06-01")).title == "Third"
  expect papers.fee(date("2026-06-01")) == monthly(5)
}

test "an order's own term outlasts a later amendment to its agreement" {
  order = contract("Order", "2025-03-01", Clauses { fee: monthly(5), notice: days(7) })
  expect Papers { ..amended(), order }.notice(date("2027-01-01")) == days(7)
}
