import ./clauses { Billing, Clauses, Fee }
import ./dates { add_days, is_month_end }
import ./fixtures { agreement, date, document, monthly, usual }

fn listed(papers: Papers, from: Str, last_day: Str) -> List<Text> {
  bills_between(papers, date(from), date(last_day)).map(bill => "{bill.due} {bill.amount}")
}

test "today's bill is still to come, and yesterday's isn't" {
  papers = agreement("2025-01-01", usual)
  expect listed(papers, "2027-11-01", "2027-12-31") == ["2027-11-01 100.00", "2027-12-01 100.00"]
  expect listed(papers, "2027-11-02", "2027-12-31") == ["2027-12-01 100.00"]
}

test "bills keep to the end of the month" {
  expect listed(agreement("2025-01-31", usual), "2027-02-01", "2027-04-29")
    == ["2027-02-28 100.00", "2027-03-31 100.00"]
}

test "bills keep to the 30th if that's what April 30 means" {
  var papers = agreement("2026-04-30", usual)
  papers.master.keeps_month_end = false
  expect listed(papers, "2027-01-01", "2027-04-29")
    == ["2027-01-30 100.00", "2027-02-28 100.00", "2027-03-30 100.00"]
}

test "a cycle that's cut short is charged by the day" {
  papers = agreement("2025-01-01", usual)
  expect listed(papers, "2027-06-02", "2027-07-15") == ["2027-07-01 48.39"]
  expect listed(papers, "2027-06-02", "2027-07-01") == ["2027-07-01 3.23"]
}

test "a new fee and its cycle begin with the next bill" {
  quarterly =
    document("Quarterly", "2027-02-10", Clauses { fee: Fee { amount: 270, per: :quarter } })
  papers = agreement("2025-01-01", usual, amendments: [quarterly])
  expect listed(papers, "2027-01-08", "2027-08-31")
    == ["2027-02-01 100.00", "2027-03-01 270.00", "2027-06-01 270.00"]
  expect total(bills_between(papers, date("2027-01-08"), date("2027-08-31"))) == 640
}

test "there are no bills without a fee, or for a contract that ends before it starts" {
  expect listed(
    agreement("2025-01-01", Clauses { ..usual, fee: monthly(0) }),
    "2027-01-08",
    "2027-12-31",
  ).is_empty()
  expect listed(agreement("2028-01-01", usual), "2027-01-08", "2027-12-31").is_empty()
}

type Offset = Int where 0 <= it <= 1500

// This model goes a day at a time, and knows nothing of anchors.
test "no bill is left out or counted twice" (
  start: Offset,
  from: Offset,
  last: Offset,
  per: Billing,
) {
  origin = date("2023-12-28")
  (first_day, today, last_day) =
    (add_days(origin, start), add_days(origin, from), add_days(origin, last))
  expected = first_day.through(last_day).filter(day => {
    is_billing_month = (day.month - first_day.month).floor_mod(per.months) == 0
    wanted = if is_month_end(first_day) { 31 } else { first_day.day }
    day >= today
      and is_billing_month
      and (day.day == wanted or (is_month_end(day) and day.day < wanted))
  })

  papers = agreement("{first_day}", Clauses { ..usual, fee: Fee { amount: 10, per } })
  expect bills_between(papers, today, last_day).map(bill => bill.due) == expected
}
