import ./fixtures { date }

fn next_four_months(anchor: Anchor) -> Text {
  [1, 2, 3, 4].map(months => "{anchor.after(months)}").join(" ")
}

test "the end of a month stays the end of a month after February" {
  expect next_four_months(Anchor { date: date("2026-12-31") })
    == "2027-01-31 2027-02-28 2027-03-31 2027-04-30"
  expect next_four_months(Anchor { date: date("2027-02-28") })
    == "2027-03-31 2027-04-30 2027-05-31 2027-06-30"
}

test "the 30th gives way to February, and then comes back" {
  expected = "2027-01-30 2027-02-28 2027-03-30 2027-04-30"
  expect next_four_months(Anchor { date: date("2026-12-30") }) == expected
}

test "the last day of a short month can mean just that day" {
  anchor = Anchor { date: date("2027-02-28"), keeps_month_end: false }
  expect next_four_months(anchor) == "2027-03-28 2027-04-28 2027-05-28 2027-06-28"
}

test "the end of February follows leap years" {
  expect Anchor { date: date("2027-02-28") }.after(12) == date("2028-02-29")
  expect Anchor { date: date("2024-02-29") }.after(12) == date("2025-02-28")
  expect Anchor { date: date("2096-02-29") }.after(48) == date("2100-02-28")
}
