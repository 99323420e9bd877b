import ./clauses { Clauses, DeliveryDays, NoticeUnit }
import ./contracts { Document }
import ./fixtures { agreement, date, days, document, monthly, usual }
import ./holidays { Region }

fn mail(business_days: DeliveryDays) -> Delivery { Delivery { method: :mail, business_days } }

fn steps(renewal: Str, notice: Notice, delivery: Delivery) -> Text {
  count = count_back(Calendar {}, date(renewal), notice, delivery)
  "{count.due} {count.arrive_by} {count.send_by}"
}

test "a deadline on Christmas moves back past the day on which it's observed" {
  expect steps("2028-01-25", days(30), mail(0)) == "2027-12-25 2027-12-23 2027-12-23"
}

test "a send-by date that would land on Thanksgiving moves earlier" {
  expect steps("2028-01-01", days(30), mail(3)) == "2027-12-01 2027-12-01 2027-11-26"
  expect steps("2028-01-01", days(30), mail(4)) == "2027-12-01 2027-12-01 2027-11-24"
}

test "notice in months leaves that many whole months" {
  expect steps("2027-07-01", Notice { length: 3, unit: :months }, mail(0))
    == "2027-03-31 2027-03-31 2027-03-31"
  expect steps("2027-03-31", Notice { length: 1, unit: :months }, mail(0))
    == "2027-02-27 2027-02-26 2027-02-26"
}

test "notice in business days leaves out Memorial Day" {
  expect steps("2027-06-03", Notice { length: 5, unit: :business_days }, mail(1))
    == "2027-05-25 2027-05-25 2027-05-24"
}

fn send_by_if_changed(from: Notice, to: Notice, effective: Str) -> Date {
  change = document("Change", effective, Clauses { notice: to })
  papers = agreement("2027-01-01", Clauses { ..usual, notice: from }, amendments: [change])
  deadline_for(papers, Calendar {}, periods.first_period(papers)).send_by()
}

test "a shorter notice period counts only if it's in force by the day of sending" {
  expect send_by_if_changed(days(60), days(30), "2027-12-01") == date("2027-12-01")
  expect send_by_if_changed(days(60), days(30), "2027-12-02") == date("2027-11-01")
}

test "a longer notice period counts if it's in force before the renewal" {
  expect send_by_if_changed(days(30), days(60), "2027-12-31") == date("2027-11-01")
  expect send_by_if_changed(days(30), days(60), "2028-01-01") == date("2027-12-01")
}

test "notice that's a day late costs a whole period" {
  papers = agreement("2027-01-01", usual)
  expect last_period(papers, Calendar {}, date("2027-12-01")).last_day == date("2027-12-31")
  expect last_period(papers, Calendar {}, date("2027-12-02")).last_day == date("2028-12-31")
}

test "a notice period can be longer than several renewals" {
  papers = agreement("2025-01-01", Clauses { ..usual, renewal: :renews(1), notice: days(90) })
  expect last_period(papers, Calendar {}, date("2027-01-08")).last_day == date("2027-04-30")
}

// This model goes forward from the day of sending, as the supplier would.
fn is_in_time(calendar: Calendar, sent: Date, renewal: Date, notice: Notice, transit: Int) -> Bool {
  open_days = sent.through(add_days(sent, 90)).filter(day => calendar.is_business_day(day))
  begins = add_days(open_days[transit], 1)
  if begins > renewal { return false }

  whole_days = begins.through(add_days(renewal, -1))
  given = match notice.unit {
    :days => whole_days.size
    :business_days => whole_days.count(day => calendar.is_business_day(day))
    :months => begins.months_until(renewal)
  }

  given >= notice.length
}

type Few = Int where 0 <= it <= 36

test "the send-by date is in time, and the next day isn't" (
  region: Region,
  offset: u16,
  length: Few,
  unit: NoticeUnit,
  transit: Few,
) {
  (calendar, notice) = (Calendar { region }, Notice { length, unit })
  renewal = add_days(date("2027-01-01"), offset)
  send_by = count_back(calendar, renewal, notice, mail(transit)).send_by
  expect is_in_time(calendar, send_by, renewal, notice, transit)
  expect not is_in_time(calendar, add_days(send_by, 1), renewal, notice, transit)
}

test "risky days run from the first that any wording makes late to the last" {
  // Sixty days' notice is due by November 1, ninety by October 1, and thirty by December 1.
  changes: List<Document> = [
    document("Longer", "2027-10-10", Clauses { notice: days(90) }),
    document("Shorter", "2027-10-20", Clauses { notice: days(60) }),
    document("Dearer", "2027-11-05", Clauses { fee: monthly(200) }),
    document("As signed", "2027-11-10", Clauses { notice: days(30) }),
  ]
  papers = agreement("2027-01-01", usual, amendments: each(changes, changes.reversed()))
  deadline = deadline_for(papers, Calendar {}, periods.first_period(papers))
  (from, first) =
    each(("2027-03-01", "2027-10-02"), ("2027-10-19", "2027-10-19"), ("2027-10-20", "2027-11-02"))
  expect risky_days(papers, Calendar {}, deadline, date(from))
    == Span { first: date(first), last: date("2027-11-09") }
  expect risky_days(papers, Calendar {}, deadline, date("2027-11-10")) is none
}

test "the longest notice of the furthest renewal is checked in good time" {
  notice = Notice { length: 730, unit: :business_days }
  papers = agreement("2149-12-31", Clauses { ..usual, notice }, months: 240)
  deadline = deadline_for(papers, Calendar {}, periods.first_period(papers))
  expect risky_days(papers, Calendar {}, deadline, date("2027-01-08")) is none
}
