import ./clauses { Clauses }
import ./contracts { Document }
import ./fixtures { agreement, contract, date, document, through, usual }

fn first_four_renewals(papers: Papers) -> Text {
  var renewals = List<Text>(), period = first_period(papers)
  for _ in 0..4 {
    renewals.push("{period.renewal}")
    period = period_after(papers, period) else break
  }

  renewals.join(" ")
}

fn move(effective: Str, to: Str) -> Document {
  Document { ..document("Move", effective, Clauses {}), moved_renewal: Anchor { date: date(to) } }
}

test "a monthly contract goes on renewing at the end of the month" {
  papers = agreement("2023-12-31", Clauses { ..usual, renewal: :renews(1) }, months: 1)
  expect first_four_renewals(papers) == "2024-01-31 2024-02-29 2024-03-31 2024-04-30"
  expect period_on(papers, date("2031-03-01")).renewal == date("2031-03-31")
}

test "a period runs up to the day before its renewal" {
  papers = agreement("2025-01-01", usual, months: 24)
  expect period_on(papers, date("2020-01-01")).first_day == date("2025-01-01")
  expect period_on(papers, date("2026-12-31")).first_day == date("2025-01-01")
  expect period_on(papers, date("2027-01-01")).last_day == date("2027-12-31")
}

test "a new renewal clause leaves the period that's under way alone" {
  shorter = document("Shorter", "2026-03-01", Clauses { renewal: :renews(3) })
  papers = agreement("2025-01-01", usual, amendments: [shorter])
  expect first_four_renewals(papers) == "2026-01-01 2027-01-01 2027-04-01 2027-07-01"
  expect period_on(papers, date("2026-06-01")).source == "Master"
  expect period_on(papers, date("2027-02-01")).source == "Shorter"
}

test "renewals count from a moved date, and the later of two moves wins" {
  moves = [move("2026-06-01", "2027-02-28"), move("2026-03-01", "2030-01-01")]
  expect first_four_renewals(agreement("2025-01-01", usual, amendments: moves))
    == "2026-01-01 2027-02-28 2028-02-29 2029-02-28"
}

test "an extension that's signed late revives an expired contract" {
  fixed = Clauses { ..usual, renewal: :expires }
  expect first_four_renewals(agreement("2025-01-01", fixed)) == "2026-01-01"
  extension = move(each("2025-12-31", "2026-01-01", "2026-01-20"), "2026-07-01")
  expect first_four_renewals(agreement("2025-01-01", fixed, amendments: [extension]))
    == "2026-07-01"
}

fn monthly_through(start: Str, last_day: Str, keeps_month_end: Bool = true) -> Papers {
  signed = contract("Lease", start, Clauses { ..usual, renewal: :renews(1) })
  Papers { supplier: "Acme", master: through(signed, last_day, keeps_month_end: keeps_month_end) }
}

test "renewals count from the day after a first term's last day, whatever its start" {
  (last_day, keeps_month_end, renewals) = each(
    ("2027-06-14", true, "2027-06-15 2027-07-15 2027-08-15 2027-09-15"),
    ("2026-12-31", true, "2027-01-01 2027-02-01 2027-03-01 2027-04-01"),
    ("2027-02-28", true, "2027-03-01 2027-04-01 2027-05-01 2027-06-01"),
    ("2027-01-30", true, "2027-01-31 2027-02-28 2027-03-31 2027-04-30"),
    ("2027-01-29", true, "2027-01-30 2027-02-28 2027-03-30 2027-04-30"),
    ("2027-02-27", true, "2027-02-28 2027-03-31 2027-04-30 2027-05-31"),
    ("2027-02-27", false, "2027-02-28 2027-03-28 2027-04-28 2027-05-28"),
  )
  start = each("2026-10-10", "2026-11-30")
  expect first_four_renewals(monthly_through(start, last_day, keeps_month_end: keeps_month_end))
    == renewals
}

test "a first term can last a day, or 240 months from the latest start" {
  expect first_four_renewals(monthly_through("2026-10-10", "2026-10-10"))
    == "2026-10-11 2026-11-11 2026-12-11 2027-01-11"
  expect first_four_renewals(monthly_through("2149-12-31", "2169-12-30"))
    == "2169-12-31 2170-01-31 2170-02-28 2170-03-31"
}

test "an amendment can shorten a first term that's given by its last day, or move a later one" {
  var papers = monthly_through("2026-10-10", "2027-06-14")
  (amendment, renewals) = each(
    (move("2027-02-01", "2027-03-05"), "2027-03-05 2027-04-05 2027-05-05 2027-06-05"),
    (move("2027-06-16", "2027-09-05"), "2027-06-15 2027-09-05 2027-10-05 2027-11-05"),
  )
  papers.master.amendments.push(amendment)
  expect first_four_renewals(papers) == renewals
}
