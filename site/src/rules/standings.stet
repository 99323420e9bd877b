// Where a contract stands today. This is all that the page shows about its dates and its cost.
import time { Date }
import ./bills { Bill, bills_between, total }
import ./calendar { Calendar }
import ./clauses { Money }
import ./contracts { Contract, Lapse }
import ./dates
import ./deadlines { Deadline, deadline_for, last_period }
import ./doubts { Doubt, Fate, fate_of_notice, findings_on }
import ./endings { Ending, counted_notice, ending_of, stranded_on }
import ./month_to_month { is_rolling }
import ./papers { Papers }
import ./periods { Period, period_on, renews_after }
import ./register { Register }
import ./runs { follows }
import ./upcoming { earliest_to_decide, is_undecided }
import ./windows { Chance, first_day_with_maximum, window_for }

// A contract that's `rolling` loses only a month by missing its deadline, so that isn't urgent.
// `check_dates` is for an order that's cut off before it starts.
pub type Status =
  | check_notice
  | check_dates
  | due_soon
  | missed
  | open
  | keeping
  | rolling
  | ending
  | ended

// It keeps the calendar and the day that it was counted by, so that no caller can go on counting by
// others.
//
// `next` is the first chance that hasn't gone by, and `missed` is this period's deadline if that
// has. `to_decide` is the earliest chance that needs a decision, which may be a later renewal's,
// and may go with another label if a notice was too early. `committed_through` is the last day if
// notice is sent as soon as it can be, or has been already.
pub data Standing {
  key id: Int,
  papers: Papers,
  orders: List<Papers>,
  calendar: Calendar,
  today: Date,
  period: Period,
  notice_fate: Fate?,
  ending: Ending?,
  stranded_on: Date?,
  doubts: List<Doubt>,
  next: Chance?,
  missed: Deadline?,
  committed_through: Date,
  bills: List<Bill>,
  status: Status = :open,
  to_decide: Chance? = none,
}

pub fn Standing.contract(self) -> read Contract { @papers.contract() }

pub fn Standing.committed(self) -> Money { total(@bills) }

pub fn Standing.notice_counts(self) -> Bool { @notice_fate is some(:confirmed | :counts) }

pub fn Standing.has_ended(self) -> Bool { @ending is some(ending) and ending.last_day < @today }

// The day that a notice should wait for, if the next window has yet to open.
pub fn Standing.wait_until(self) -> Date? {
  first = try @next?.send_from()
  if @today < first { first } else { none }
}

pub fn Standing.first_day_to_send(self) -> Date { @wait_until() else @today }

// Whether its amounts may depend on waiting for a window, which could be a later one or an order's.
pub fn Standing.has_windows(self) -> Bool {
  @next is not none
    and (first_day_with_maximum(@papers, @today) is not none
      or @orders.any(order => first_day_with_maximum(order, @today) is not none))
}

// Such an order's ending still settles its amounts, but isn't a day to show.
pub fn Standing.never_runs(self) -> Bool {
  @ending is some(ending) and @papers.is_before_order(ending.last_day)
}

pub fn Standing.last_day(self) -> Date? {
  claim if result is some(day) and @papers.order is some(order) { order.original.effective <= day }
  claim if @ending is some(ending) and @contract().original.effective <= ending.last_day {
    result == ending.last_day
  }

  if @never_runs() { none } else { @ending?.last_day }
}

pub fn standing_in(register: Register, papers: Papers, today: Date) -> Standing {
  standing_of(papers, register.calendar, today, orders: register.orders_under(papers.contract().id))
}

pub fn standing_of(
  papers: Papers,
  calendar: Calendar,
  today: Date,
  orders: List<Papers> = [],
) -> Standing {
  claim identical(result.papers, papers) and identical(result.calendar, calendar)
  claim identical(result.orders, orders) and result.today == today
  claim result.period == period_on(papers, today)
  claim result.ending == ending_of(papers, calendar)
  claim result.stranded_on == stranded_on(papers, calendar)
  claim result.bills == bills_between(papers, today, result.committed_through)
  claim if result.next?.deadline is some(next) {
    next == deadline_for(papers, calendar, last_period(papers, calendar, today))
  }

  // A send-by date that's offered is never a day off, in the past, or on or after the renewal.
  claim if result.next?.deadline is some(next) {
    calendar.is_business_day(next.send_by()) and today <= next.send_by() < next.period.renewal
  }

  // Its send-from date is a business day too, and never after it.
  claim if result.next is some(next) {
    next.window == window_for(papers, calendar, next.deadline, today)
  }

  claim if result.next is some(next) and next.window is some(window) {
    calendar.is_business_day(window.send_from) and window.send_from <= next.deadline.count.send_by
  }

  // Nothing is committed after the contract's last day.
  claim if result.ending is some(ending) {
    every bill in result.bills { bill.due <= ending.last_day }
  }

  // A send-by date is offered whenever notice sent today would stop a renewal that's going to
  // happen.
  spec soonest = last_period(papers, calendar, today)
  spec is_settled = result.ending is some(fixed)
    and (counted_notice(papers, calendar) is not none or fixed.last_day <= soonest.last_day)
  claim (result.next is not none) == (renews_after(papers, soonest) and not is_settled)
  claim if is_settled {
    result.ending?.last_day == result.committed_through
  } else {
    soonest.last_day == result.committed_through
  }

  claim if result.missed is some(missed) {
    missed == deadline_for(papers, calendar, result.period) and missed.count.send_by < today
  }

  // Nothing but the person's own choice, or having only a month to lose, silences the warning.
  claim (result.status == :due_soon)
    == (result.to_decide is not none and result.status != :check_notice)
  claim every later: Period {
    if deadline_for(papers, calendar, later) returns other {
      if result.next is not none
          and follows(papers, soonest, later)
          and is_undecided(result, other) {
        result.to_decide?.deadline is some(flagged) and flagged.send_by() <= other.send_by()
      }
    }
  }

  claim if result.to_decide?.deadline is some(flagged) {
    result.next is not none
      and flagged == deadline_for(papers, calendar, flagged.period)
      and follows(papers, soonest, flagged.period)
      and is_undecided(result, flagged)
  }

  claim result.has_ended() == (result.ending is some(ending) and ending.last_day < today)
  claim (result.status == :ended)
    == (result.has_ended() and result.status != :check_notice and not result.never_runs())

  // No order is called ending or ended on the strength of a day that's before its start.
  claim if result.status is :ending | :ended
      and papers.order is some(order)
      and result.ending is some(ending) {
    order.original.effective <= ending.last_day
  }

  claim result.notice_fate == fate_of_notice(papers, calendar)
  claim result.doubts == findings_on(papers, calendar).doubts
  claim (result.status == :check_notice) == (result.doubts.size > 0)

  period = period_on(papers, today)
  last = last_period(papers, calendar, today)
  proof dates.nothing_between(last.last_day, last.renewal)
  ending = ending_of(papers, calendar)
  findings = findings_on(papers, calendar)
  notice_counts = findings.fate is some(:confirmed | :counts)

  var committed_through = last.last_day, next: Chance? = none
  if ending is some(fixed) and (notice_counts or fixed.last_day <= last.last_day) {
    committed_through = fixed.last_day
  } else if renews_after(papers, last) {
    deadline = deadline_for(papers, calendar, last)
    next = Chance { deadline, window: window_for(papers, calendar, deadline, today) }
  }

  has_missed = not notice_counts and committed_through > period.last_day
  var standing = Standing {
    id: papers.contract().id,
    papers,
    orders,
    calendar,
    today,
    period,
    notice_fate: findings.fate,
    ending,
    stranded_on: stranded_on(papers, calendar),
    doubts: findings.doubts,
    next,
    missed: if has_missed { deadline_for(papers, calendar, period) } else { none },
    committed_through,
    bills: bills_between(papers, today, committed_through),
  }

  prove if next is not none { not standing.has_ended() and not standing.never_runs() }
  if next is some(chance) { standing.to_decide = earliest_to_decide(standing, chance) }
  standing.status = if standing.doubts.is_empty() {
    standing.status_by_dates()
  } else {
    :check_notice
  }

  standing
}

fn Standing.status_by_dates(self) -> Status {
  if @never_runs() { return :check_dates }
  if @has_ended() { return :ended }
  deadline = @next?.deadline else return :ending
  if @to_decide is not none { return :due_soon }
  if @is_kept(deadline) { return :keeping }
  if @ending is not none { return :ending }
  if is_rolling(self, deadline) { return :rolling }

  missed = @missed else return :open
  if @is_kept(missed) { :keeping } else { :missed }
}

pub fn Standing.is_kept(self, deadline: Deadline) -> Bool {
  @contract().kept_renewal == deadline.period.renewal
}

// Returns the deadline of the period that an unconfirmed notice was sent in, if it came too late to
// stop that renewal.
pub fn Standing.missed_by_notice(self) -> Deadline? {
  notice = try @contract().cancellation
  period = period_on(@papers, notice.sent)
  if notice.confirmed_last_day is not none or @committed_through <= period.last_day { return none }

  deadline = deadline_for(@papers, @calendar, period)
  if deadline.send_by() < notice.sent { deadline } else { none }
}

// Returns why a choice has lapsed, for as long as it would have made a difference.
pub fn Standing.lapse(self) -> Lapse? {
  lapse = try @contract().lapse
  is_coming =
    [@next?.deadline, @missed, @to_decide?.deadline].any(it => it?.period.renewal == lapse.renewal)
  if is_coming { lapse } else { none }
}

pub fn total_committed(standings: [Standing]) -> Money {
  standings.sum(standing => standing.committed())
}
