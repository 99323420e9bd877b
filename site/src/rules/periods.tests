import ./clauses { Clauses }
import ./contracts { Document }
import ./fixtures { agreement, date, document, usual }

fn first_four_renewals(papers: Papers) -> Text {
  var renewals = List<Text>(), period = first_period(papers)
  for _ in 0..4 {
    renewals.push("{period.renewal}")
    period = period_after(papers, period) else break
  }

  renewals.join(" ")
}

fn move(effective: Str, to: Str) -> Document {
  Document { ..document("Move", effective, Clauses {}), moved_renewal: Anchor { date: date(to) } }
}

test "a monthly contract goes on renewing at the end of the month" {
  papers = agreement("2023-12-31", Clauses { ..usual, renewal: :renews(1) }, months: 1)
  expect first_four_renewals(papers) == "2024-01-31 2024-02-29 2024-03-31 2024-04-30"
  expect period_on(papers, date("2031-03-01")).renewal == date("2031-03-31")
}

test "a period runs up to the day before its renewal" {
  papers = agreement("2025-01-01", usual, months: 24)
  expect period_on(papers, date("2020-01-01")).first_day == date("2025-01-01")
  expect period_on(papers, date("2026-12-31")).first_day == date("2025-01-01")
  expect period_on(papers, date("2027-01-01")).last_day == date("2027-12-31")
}

test "a new renewal clause leaves the period that's under way alone" {
  shorter = document("Shorter", "2026-03-01", Clauses { renewal: :renews(3) })
  papers = agreement("2025-01-01", usual, amendments: [shorter])
  expect first_four_renewals(papers) == "2026-01-01 2027-01-01 2027-04-01 2027-07-01"
  expect period_on(papers, date("2026-06-01")).source == "Master"
  expect period_on(papers, date("2027-02-01")).source == "Shorter"
}

test "renewals count from a moved date, and the later of two moves wins" {
  moves = [move("2026-06-01", "2027-02-28"), move("2026-03-01", "2030-01-01")]
  expect first_four_renewals(agreement("2025-01-01", usual, amendments: moves))
    == "2026-01-01 2027-02-28 2028-02-29 2029-02-28"
}

test "an extension that's signed late revives an expired contract" {
  fixed = Clauses { ..usual, renewal: :expires }
  expect first_four_renewals(agreement("2025-01-01", fixed)) == "2026-01-01"
  extension = move(each("2025-12-31", "2026-01-01", "2026-01-20"), "2026-07-01")
  expect first_four_renewals(agreement("2025-01-01", fixed, amendments: [extension]))
    == "2026-07-01"
}
