// Counting back from a renewal to the last day on which notice can be sent.
import time { Date }
import ./calendar { Calendar }
import ./clauses { Delivery, Notice }
import ./dates { add_days, add_months }
import ./papers { Papers }
import ./periods { Period, period_after, period_on }
import ./runs { Run }
import ./wordings { first_days_in_force, has_one_wording, last_days_in_force }

// Notice is due by `due`, which may be a day off, so it has to arrive by `arrive_by`.
pub data Count { due: Date, arrive_by: Date, send_by: Date }

// The whole notice period has to fit between the day that notice arrives and the renewal, with
// neither of those days counted.
fn due_date(calendar: Calendar, renewal: Date, notice: Notice) -> Date {
  spec begins = result.day_number() + 1
  claim match notice.unit {
    :days => renewal.day_number() - begins == notice.length
    :business_days => calendar.business_days(begins, renewal.day_number()) == notice.length
    :months => renewal.plus_months(-notice.length)?.day_number() == begins
  }

  first_day = match notice.unit {
    :days => add_days(renewal, -notice.length)
    :business_days => calendar.count_back(renewal, notice.length)
    :months => add_months(renewal, -notice.length)
  }

  add_days(first_day, -1)
}

pub fn count_back(calendar: Calendar, renewal: Date, notice: Notice, delivery: Delivery) -> Count {
  claim result.due == due_date(calendar, renewal, notice)
  claim calendar.business_days(result.send_by.day_number(), result.arrive_by.day_number())
    == delivery.business_days

  // Nobody is told to send, or expected to receive, on a day off. Such a day only moves earlier.
  claim calendar.is_business_day(result.send_by) and calendar.is_business_day(result.arrive_by)
  claim result.send_by <= result.arrive_by <= result.due < renewal

  // Nor is a day thrown away on which notice could still have arrived.
  claim calendar.business_days(result.arrive_by.day_number() + 1, result.due.day_number() + 1) == 0

  due = due_date(calendar, renewal, notice)
  arrive_by = calendar.on_or_before(due)
  Count { due, arrive_by, send_by: calendar.count_back(arrive_by, delivery.business_days) }
}

pub proof fn maximum_moves_no_send_by(
  calendar: Calendar,
  renewal: Date,
  notice: Notice,
  delivery: Delivery,
) {
  claim count_back(calendar, renewal, notice, delivery)
    == count_back(calendar, renewal, Notice { ..notice, max_length: none }, delivery)
}

// Under one wording, a later renewal never has an earlier send-by date.
proof fn dates_keep_order(
  calendar: Calendar,
  renewal: Date,
  later: Date,
  notice: Notice,
  delivery: Delivery,
) {
  claim if renewal <= later
      and count_back(calendar, renewal, notice, delivery) returns first
      and count_back(calendar, later, notice, delivery) returns second {
    first.send_by <= second.send_by
  }

  if renewal <= later
      and count_back(calendar, renewal, notice, delivery) returns first
      and count_back(calendar, later, notice, delivery) returns second {
    calendar.keeps_order(renewal, later, notice.length)
    prove first.due <= second.due
    calendar.keeps_order(add_days(first.due, 1), add_days(second.due, 1), 1)
    prove first.arrive_by <= second.arrive_by
    calendar.keeps_order(first.arrive_by, second.arrive_by, delivery.business_days)
  }
}

// The count was made under the terms that are in force on `terms_day`.
pub data Deadline { period: Period, terms_day: Date, count: Count }

pub fn Deadline.send_by(self) -> Date { @count.send_by }

// An amendment may change the terms while a notice is running, and the supplier could then hold it
// to either wording. So this goes by whichever gives the earlier date.
pub fn deadline_for(papers: Papers, calendar: Calendar, period: Period) -> Deadline {
  spec renewal = period.renewal
  claim result.period == period
  claim result.count == count_back(
    calendar,
    renewal,
    papers.notice(result.terms_day),
    papers.delivery(result.terms_day),
  )
  claim calendar.is_business_day(result.send_by()) and result.send_by() < renewal

  // The wording that's used is in force on or after that date, and its count doesn't panic.
  claim result.send_by() <= result.terms_day
  claim count_back(
    calendar,
    renewal,
    papers.notice(result.terms_day),
    papers.delivery(result.terms_day),
  ) returns _

  claim every day: Date {
    if result.send_by() <= day <= period.last_day {
      result.send_by()
        <= count_back(calendar, renewal, papers.notice(day), papers.delivery(day)).send_by
    }
  }

  var terms_day = period.last_day
  var count =
    count_back(calendar, period.renewal, papers.notice(terms_day), papers.delivery(terms_day))

  // Most notices run under one wording, and are spared the sorting.
  if has_one_wording(papers, count.send_by, period.last_day) {
    return Deadline { period, terms_day, count }
  }

  // The latest goes first, since each earlier date can bring in a wording from before it.
  last_days = last_days_in_force(papers, period.last_day).sorted_by(it => -it.day_number())
  for at, last in last_days {
    invariant count
      == count_back(calendar, renewal, papers.notice(terms_day), papers.delivery(terms_day))
    invariant every seen in last_days[..at] {
      count.send_by <= send_by_under(papers, calendar, period, seen)
    }

    // The rest end sooner still, so none of them is in force once the notice is sent.
    prove every later in at..last_days.size { last_days[later].day_number() <= last.day_number() }
    if last < count.send_by { break }

    (notice, delivery) = (papers.notice(last), papers.delivery(last))
    if notice == papers.notice(terms_day) and delivery == papers.delivery(terms_day) { continue }
    other = count_back(calendar, period.renewal, notice, delivery)
    if other.send_by < count.send_by { (count, terms_day) = (other, last) }
  }

  prove every last in last_days {
    last < count.send_by or count.send_by <= send_by_under(papers, calendar, period, last)
  }

  Deadline { period, terms_day, count }
}

// Whether any wording from today on would give this renewal a send-by date before `limit`. Until
// none would, a later renewal may have an earlier date, as when an amendment lengthens the notice.
pub fn could_fall_before(
  papers: Papers,
  calendar: Calendar,
  renewal: Date,
  today: Date,
  limit: Date,
) -> Bool {
  claim result or every later: Period {
    if deadline_for(papers, calendar, later) returns deadline {
      later.renewal < renewal or deadline.send_by() < today or limit <= deadline.send_by()
    }
  }

  wordings = first_days_in_force(papers, today)
  for at, day in wordings {
    invariant every seen in wordings[..at] {
      is_clear(calendar, renewal, papers.notice(seen), papers.delivery(seen), limit)
    }

    (notice, delivery) = (papers.notice(day), papers.delivery(day))
    if count_back(calendar, renewal, notice, delivery).send_by < limit { return true }
    prove every later: Date {
      if renewal <= later and count_back(calendar, later, notice, delivery) returns count {
        limit <= count.send_by
      }
    } by {
      dates_keep_order(calendar, renewal, later, notice, delivery)
    }
  }

  false
}

// Whether this wording gives no renewal, from this one on, a send-by date before `limit`.
spec fn is_clear(
  calendar: Calendar,
  renewal: Date,
  notice: Notice,
  delivery: Delivery,
  limit: Date,
) -> Bool {
  every later: Date {
    if renewal <= later and count_back(calendar, later, notice, delivery) returns count {
      limit <= count.send_by
    }
  }
}

pub data Span { first: Date, last: Date }

spec fn send_by_under(papers: Papers, calendar: Calendar, period: Period, terms_day: Date) -> Date {
  count_back(calendar, period.renewal, papers.notice(terms_day), papers.delivery(terms_day)).send_by
}

// Whether a notice is in time by every wording that's in force while it runs.
pub spec fn is_safe(papers: Papers, calendar: Calendar, period: Period, sent: Date) -> Bool {
  every day: Date {
    if sent <= day <= period.last_day { sent <= send_by_under(papers, calendar, period, day) }
  }
}

// A send-by date may count on an amendment that eases the terms, and a notice that's sent before
// that takes effect can be held to the old ones. Returns the days from `from` on when that would
// make it late.
pub fn risky_days(papers: Papers, calendar: Calendar, deadline: Deadline, from: Date) -> Span? {
  claim every sent: Date {
    if from <= sent <= deadline.count.send_by
        and not is_safe(papers, calendar, deadline.period, sent) {
      result is some(risky) and risky.first <= sent <= risky.last
    }
  }

  claim if result is some(risky) {
    from <= risky.first <= risky.last <= deadline.count.send_by
      and not is_safe(papers, calendar, deadline.period, risky.first)
      and not is_safe(papers, calendar, deadline.period, risky.last)
  }

  period = deadline.period
  var found: Span? = none, terms_day = period.last_day
  var count =
    count_back(calendar, period.renewal, papers.notice(terms_day), papers.delivery(terms_day))
  last_days = last_days_in_force(papers, period.last_day)
  for at, last in last_days {
    invariant count.send_by == send_by_under(papers, calendar, period, terms_day)
    invariant every seen in last_days[..at] {
      every sent: Date {
        if from <= sent <= min(seen, deadline.count.send_by)
            and send_by_under(papers, calendar, period, seen) < sent {
          found is some(risky) and risky.first <= sent <= risky.last
        }
      }
    }

    invariant if found is some(risky) {
      from <= risky.first <= risky.last <= deadline.count.send_by
        and not is_safe(papers, calendar, period, risky.first)
        and not is_safe(papers, calendar, period, risky.last)
    }

    if last < from { continue }

    // Counting business days is slow, and many amendments leave the wording as it was.
    (notice, delivery) = (papers.notice(last), papers.delivery(last))
    if notice != papers.notice(terms_day) or delivery != papers.delivery(terms_day) {
      (terms_day, count) = (last, count_back(calendar, period.renewal, notice, delivery))
    }

    // This wording makes a notice late from the day after its own send-by date to its last day.
    late = Span {
      first: max(from, add_days(count.send_by, 1)),
      last: min(last, deadline.send_by()),
    }

    prove count.send_by == send_by_under(papers, calendar, period, last)
    proof dates.nothing_between(count.send_by, add_days(count.send_by, 1))
    if late.first > late.last { continue }
    found = match found {
      some(others) => Span {
        first: min(others.first, late.first),
        last: max(others.last, late.last),
      }
      none => late
    }
  }

  found
}

// Returns the period that a notice sent on this day would make the last. That's the first one whose
// deadline it meets, unless the contract expires sooner.
pub fn last_period(papers: Papers, calendar: Calendar, sent: Date) -> Period {
  claim if periods.renews_after(papers, result) {
    sent <= deadline_for(papers, calendar, result).send_by()
  }

  claim is_reached_by_misses(papers, calendar, period_on(papers, sent), result, sent)
  claim papers.contract().start() <= result.first_day

  last_period_from(papers, calendar, period_on(papers, sent), sent)
}

// This is `last_period` for a contract that's sure to run until `first`.
pub fn last_period_from(papers: Papers, calendar: Calendar, first: Period, sent: Date) -> Period {
  claim if periods.renews_after(papers, result) {
    sent <= deadline_for(papers, calendar, result).send_by()
  }

  claim is_reached_by_misses(papers, calendar, first, result, sent)
  claim first.first_day <= result.first_day

  var period = copy first
  spec var run = Run { periods: [first] }
  while deadline_for(papers, calendar, period).send_by() < sent {
    invariant run.leads(first, period) and are_all_missed(run, papers, calendar, sent)

    period = period_after(papers, period) else break
    spec run = Run { periods: run.periods + [period] }
  }

  period
}

// Nobody is told that it's too late to stop a renewal when it isn't: one period follows another
// from `first` to `last`, and each of those renewals had its send-by date before this day.
spec fn is_reached_by_misses(
  papers: Papers,
  calendar: Calendar,
  first: Period,
  last: Period,
  day: Date,
) -> Bool {
  any run: Run {
    run.leads(first, last) and are_all_missed(run, papers, calendar, day)
  }
}

// Whether the run goes from one period to the next, and each of those renewals had its send-by date
// before this day.
spec fn are_all_missed(run: Run, papers: Papers, calendar: Calendar, day: Date) -> Bool {
  every at in 0..run.periods.size - 1 {
    period_after(papers, run.periods[at]) == run.periods[at + 1]
      and deadline_for(papers, calendar, run.periods[at]).count.send_by < day
  }
}
