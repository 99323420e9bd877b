import ./clauses { Clauses, Delivery }
import ./contracts { Contract }
import ./deadlines { deadline_for }
import ./fixtures { between, contract, copier, date, days, document, monthly, usual, windowed }
import ./periods { first_period }

// Gives the first renewal's dates, and the document that set the window.
fn dates_of(master: Contract, order: Contract? = none, on: Str = "2027-03-01") -> Text {
  papers = Papers { supplier: "Acme", master, order }
  deadline = deadline_for(papers, Calendar {}, first_period(papers))
  window = window_for(papers, Calendar {}, deadline, date(on)) else return "by {deadline.send_by()}"
  source = papers.source(:notice, window.limit.terms_day).title
  remark = if window.is_narrow() { ", not {window.opens}" } else { "" }
  "{window.send_from} to {deadline.send_by()}, {source}{remark}"
}

const by_mail = Clauses { ..windowed, delivery: Delivery { method: :mail, business_days: 5 } }

test "a weekend and a holiday move the send-from date later, and delivery doesn't move it" {
  expect dates_of(copier()) == "2027-06-01 to 2027-06-25, Copier"
  expect dates_of(copier(clauses: by_mail)) == "2027-06-01 to 2027-06-17, Copier"
}

test "a maximum in months takes the first of the next month if there's no such day" {
  (start, notice, expected) = each(
    ("2026-07-31", between(2, 3, unit: :months), "2027-05-03 to 2027-05-28"),
    ("2026-07-30", between(2, 3, unit: :months), "2027-04-30 to 2027-05-28"),
    ("2027-03-30", between(0, 1, unit: :months), "2028-03-01 to 2028-03-29"),
    ("2026-07-31", between(20, 40, unit: :business_days), "2027-06-03 to 2027-07-01"),
  )
  expect dates_of(contract("Lease", start, Clauses { ..usual, notice })) == "{expected}, Lease"
}

fn amended(effective: Str, notice: Notice) -> Contract {
  copier(amendments: [document("Change", effective, Clauses { notice })])
}

test "an amendment that drops the maximum opens the window, and from then there's none" {
  lease = amended("2027-04-15", days(90))
  expect dates_of(lease, on: each("2027-03-01", "2027-04-14")) == "2027-04-15 to 2027-06-25, Change"
  expect dates_of(lease, on: "2027-04-15") == "by 2027-06-25"
}

test "a stricter maximum counts if it's in force by the term's last day" {
  stricter = amended(each("2027-08-01", "2027-09-25"), between(90, 100))
  expect dates_of(stricter) == "2027-06-21 to 2027-06-25, Change"
  expect dates_of(amended("2027-09-26", between(90, 100))) == "2027-06-01 to 2027-06-25, Copier"
}

test "an easier maximum counts from the day that it takes effect" {
  (effective, expected) = each(
    ("2027-04-01", "2027-04-29 to 2027-06-25, Change"),
    ("2027-05-10", "2027-05-10 to 2027-06-25, Change"),
    ("2027-06-10", "2027-06-01 to 2027-06-25, Copier"),
  )
  expect dates_of(amended(effective, between(90, 150))) == expected
}

test "an order has its agreement's window, unless it states a notice period" {
  (notice, expected) =
    each((none, "2027-03-17 to 2027-04-15, Copier"), (some(days(30)), "by 2027-06-14"))
  order = contract("Toner", "2026-07-15", Clauses { fee: monthly(5), notice }, id: 2)
  expect dates_of(copier(), order: order) == expected
}

test "a window that would open after its send-by date is that day alone" {
  expect dates_of(copier(clauses: Clauses { ..by_mail, notice: between(90, 95) }))
    == "2027-06-17 to 2027-06-17, Copier, not 2027-06-23"
  expect dates_of(copier(clauses: Clauses { ..windowed, notice: between(90, 93) }))
    == "2027-06-25 to 2027-06-25, Copier"
}
