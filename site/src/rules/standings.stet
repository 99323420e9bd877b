// Where a contract stands today. This is all that the page shows about its dates and its cost.
import time { Date }
import ./bills { Bill, added_cost, bills_between, total }
import ./calendar { Calendar }
import ./clauses { Money }
import ./contracts { Cancellation, Contract, Lapse }
import ./dates { add_days }
import ./deadlines {
  Deadline, could_fall_before, deadline_for, follows, last_period, last_period_from,
}
import ./doubts { Doubt, doubts_about }
import ./endings { Ending, counted_notice, ending_of, soonest_exit, stranded_on }
import ./papers { Papers }
import ./periods { Period, period_after, period_on, renews_after }
import ./register { Register }
import ./windows { Chance, first_day_with_maximum, window_for }

pub const warning_days = 30

// A contract that's `rolling` loses only a month by missing its deadline, so that isn't urgent.
// `check_dates` is for an order that's cut off before it starts.
pub type Status =
  | check_notice
  | check_dates
  | due_soon
  | missed
  | open
  | keeping
  | rolling
  | ending
  | ended

// It keeps the calendar and the day that it was counted by, so that no caller can go on counting by
// others.
//
// `next` is the first chance that hasn't gone by, and `missed` is this period's deadline if that
// has. `to_decide` is the earliest chance that needs a decision, which may be a later renewal's,
// and may go with another label if a notice was too early. `committed_through` is the last day if
// notice is sent as soon as it can be, or has been already. A notice that's too early doesn't make
// it `is_canceled`.
pub data Standing {
  key id: Int,
  papers: Papers,
  orders: List<Papers>,
  calendar: Calendar,
  today: Date,
  period: Period,
  is_canceled: Bool,
  ending: Ending?,
  stranded_on: Date?,
  doubts: List<Doubt>,
  next: Chance?,
  missed: Deadline?,
  committed_through: Date,
  bills: List<Bill>,
  status: Status = :open,
  to_decide: Chance? = none,
}

pub fn Standing.contract(self) -> read Contract { @papers.contract() }

pub fn Standing.committed(self) -> Money { total(@bills) }

pub fn Standing.has_ended(self) -> Bool { @ending is some(ending) and ending.last_day < @today }

// The day that a notice should wait for, if the next window has yet to open.
pub fn Standing.wait_until(self) -> Date? {
  first = try @next?.send_from()
  if @today < first { first } else { none }
}

pub fn Standing.first_day_to_send(self) -> Date { @wait_until() else @today }

// Whether its amounts may depend on waiting for a window, which could be a later one or an order's.
pub fn Standing.has_windows(self) -> Bool {
  @next is not none
    and (first_day_with_maximum(@papers, @today) is not none
      or @orders.any(order => first_day_with_maximum(order, @today) is not none))
}

// Such an order's ending still settles its amounts, but isn't a day to show.
pub fn Standing.never_runs(self) -> Bool {
  @ending is some(ending) and @papers.is_before_order(ending.last_day)
}

pub fn Standing.last_day(self) -> Date? {
  claim if result is some(day) and @papers.order is some(order) { order.original.effective <= day }
  claim if @ending is some(ending) and @contract().original.effective <= ending.last_day {
    result == ending.last_day
  }

  if @never_runs() { none } else { @ending?.last_day }
}

pub fn standing_in(register: Register, papers: Papers, today: Date) -> Standing {
  standing_of(papers, register.calendar, today, orders: register.orders_under(papers.contract().id))
}

pub fn standing_of(
  papers: Papers,
  calendar: Calendar,
  today: Date,
  orders: List<Papers> = [],
) -> Standing {
  claim identical(result.papers, papers) and identical(result.calendar, calendar)
  claim identical(result.orders, orders) and result.today == today
  claim result.period == period_on(papers, today)
  claim result.ending == ending_of(papers, calendar)
  claim result.stranded_on == stranded_on(papers, calendar)
  claim result.bills == bills_between(papers, today, result.committed_through)
  claim if result.next?.deadline is some(next) {
    next == deadline_for(papers, calendar, last_period(papers, calendar, today))
  }

  // A send-by date that's offered is never a day off, in the past, or on or after the renewal.
  claim if result.next?.deadline is some(next) {
    calendar.is_business_day(next.send_by()) and today <= next.send_by() < next.period.renewal
  }

  // Its send-from date is a business day too, and never after it.
  claim if result.next is some(next) {
    next.window == window_for(papers, calendar, next.deadline, today)
  }

  claim if result.next is some(next) and next.window is some(window) {
    calendar.is_business_day(window.send_from) and window.send_from <= next.deadline.count.send_by
  }

  // Nothing is committed after the contract's last day.
  claim if result.ending is some(ending) {
    every bill in result.bills { bill.due <= ending.last_day }
  }

  // A send-by date is offered whenever notice sent today would stop a renewal that's going to
  // happen.
  spec soonest = last_period(papers, calendar, today)
  spec is_settled = result.ending is some(fixed)
    and (counted_notice(papers, calendar) is not none or fixed.last_day <= soonest.last_day)
  claim (result.next is not none) == (renews_after(papers, soonest) and not is_settled)
  claim if is_settled {
    result.ending?.last_day == result.committed_through
  } else {
    soonest.last_day == result.committed_through
  }

  claim if result.missed is some(missed) {
    missed == deadline_for(papers, calendar, result.period) and missed.count.send_by < today
  }

  // Nothing but the person's own choice, or having only a month to lose, silences the warning.
  claim (result.status == :due_soon)
    == (result.to_decide is not none and result.status != :check_notice)
  claim every later: Period {
    if deadline_for(papers, calendar, later) returns other {
      if result.next is not none
          and follows(papers, soonest, later)
          and result.is_undecided(other) {
        result.to_decide?.deadline is some(flagged) and flagged.send_by() <= other.send_by()
      }
    }
  }

  claim if result.to_decide?.deadline is some(flagged) {
    result.next is not none
      and flagged == deadline_for(papers, calendar, flagged.period)
      and follows(papers, soonest, flagged.period)
      and result.is_undecided(flagged)
  }

  claim result.has_ended() == (result.ending is some(ending) and ending.last_day < today)
  claim (result.status == :ended)
    == (result.has_ended() and result.status != :check_notice and not result.never_runs())

  // No order is called ending or ended on the strength of a day that's before its start.
  claim if result.status is :ending | :ended
      and papers.order is some(order)
      and result.ending is some(ending) {
    order.original.effective <= ending.last_day
  }

  claim result.doubts == doubts_about(papers, calendar)
  claim (result.status == :check_notice) == (result.doubts.size > 0)

  period = period_on(papers, today)
  last = last_period(papers, calendar, today)
  proof dates.nothing_between(last.last_day, last.renewal)
  ending = ending_of(papers, calendar)
  is_canceled = counted_notice(papers, calendar) is not none

  var committed_through = last.last_day, next: Chance? = none
  if ending is some(fixed) and (is_canceled or fixed.last_day <= last.last_day) {
    committed_through = fixed.last_day
  } else if renews_after(papers, last) {
    deadline = deadline_for(papers, calendar, last)
    next = Chance { deadline, window: window_for(papers, calendar, deadline, today) }
  }

  has_missed = not is_canceled and committed_through > period.last_day
  var standing = Standing {
    id: papers.contract().id,
    papers,
    orders,
    calendar,
    today,
    period,
    is_canceled,
    ending,
    stranded_on: stranded_on(papers, calendar),
    doubts: doubts_about(papers, calendar),
    next,
    missed: if has_missed { deadline_for(papers, calendar, period) } else { none },
    committed_through,
    bills: bills_between(papers, today, committed_through),
  }

  prove if next is not none { not standing.has_ended() and not standing.never_runs() }
  if next is some(chance) { standing.to_decide = standing.earliest_to_decide(chance) }
  standing.status = if standing.doubts.is_empty() {
    standing.status_by_dates()
  } else {
    :check_notice
  }

  standing
}

// Whether this renewal is going to happen, has a send-by date from today to 30 days on, and is
// neither chosen nor month to month.
spec fn Standing.is_undecided(self, deadline: Deadline) -> Bool {
  @will_renew(deadline.period)
    and 0 <= deadline.count.send_by.day_number() - @today.day_number() <= 30
    and @papers.contract().kept_renewal != deadline.period.renewal
    and not is_month_to_month(@papers, @orders, @calendar, deadline)
}

fn Standing.earliest_to_decide(self, next: Chance) -> Chance? {
  claim every later: Period {
    if deadline_for(@papers, @calendar, later) returns other {
      if follows(@papers, next.deadline.period, later) and @is_undecided(other) {
        result?.deadline is some(flagged) and flagged.send_by() <= other.send_by()
      }
    }
  }

  claim if result?.deadline is some(flagged) {
    flagged == deadline_for(@papers, @calendar, flagged.period)
      and follows(@papers, next.deadline.period, flagged.period)
      and @is_undecided(flagged)
  }

  coming = @deadlines_from(next.deadline.period, add_days(@today, warning_days + 1))
  var found: Chance? = none
  for at, deadline in coming {
    invariant if found?.deadline is some(flagged) { coming.has(flagged) and @is_undecided(flagged) }
    invariant every other in coming[..at] {
      if @is_undecided(other) {
        found is some(flagged) and flagged.send_by() <= other.send_by()
      }
    }

    if found is some(earlier) and earlier.send_by() <= deadline.send_by() { continue }
    if not @needs_decision(deadline) { continue }
    found = if deadline == next.deadline { next } else { @chance_after(coming[..at], deadline) }
  }

  found
}

pub fn Standing.needs_decision(self, deadline: Deadline) -> Bool {
  0 <= time.days_between(@today, deadline.send_by()) <= warning_days
    and not @is_kept(deadline)
    and not @is_rolling(deadline)
}

fn Standing.status_by_dates(self) -> Status {
  if @never_runs() { return :check_dates }
  if @has_ended() { return :ended }
  deadline = @next?.deadline else return :ending
  if @to_decide is not none { return :due_soon }
  if @is_kept(deadline) { return :keeping }
  if @ending is not none { return :ending }
  if @is_rolling(deadline) { return :rolling }

  missed = @missed else return :open
  if @is_kept(missed) { :keeping } else { :missed }
}

fn is_a_month(from: Date, until: Date) -> Bool { time.days_between(from, until) <= 31 }

// Whether the period is a month at most, and a notice that's a day late adds no more than another,
// to the contract or to any order under it.
pub spec fn is_month_to_month(
  papers: Papers,
  orders: [Papers],
  calendar: Calendar,
  deadline: Deadline,
) -> Bool {
  next = period_after(papers, deadline.period) else return false
  if_late = last_period_from(papers, calendar, next, add_days(deadline.count.send_by, 1))
  renewal = deadline.period.renewal.day_number()
  renewal - deadline.period.first_day.day_number() <= 31
    and if_late.renewal.day_number() - renewal <= 31
    and every order in orders {
      soonest_exit(order, calendar, if_late.last_day, deadline.count.send_by).day_number()
          - soonest_exit(order, calendar, deadline.period.last_day, deadline.count.send_by)
            .day_number()
        <= 31
    }
}

pub fn Standing.is_rolling(self, deadline: Deadline) -> Bool {
  claim result == is_month_to_month(@papers, @orders, @calendar, deadline)

  period = deadline.period
  if not is_a_month(period.first_day, period.renewal) { return false }

  if_late = @last_if_missed(deadline)
  is_a_month(period.renewal, if_late.renewal)
    and @orders.all(
      order => is_a_month(
        soonest_exit(order, @calendar, period.last_day, deadline.send_by()),
        soonest_exit(order, @calendar, if_late.last_day, deadline.send_by()),
      )
    )
}

pub fn Standing.is_kept(self, deadline: Deadline) -> Bool {
  @contract().kept_renewal == deadline.period.renewal
}

// Returns the deadline of the period that an unconfirmed notice was sent in, if it came too late to
// stop that renewal.
pub fn Standing.missed_by_notice(self) -> Deadline? {
  notice = try @contract().cancellation
  period = period_on(@papers, notice.sent)
  if notice.confirmed_last_day is not none or @committed_through <= period.last_day { return none }

  deadline = deadline_for(@papers, @calendar, period)
  if deadline.send_by() < notice.sent { deadline } else { none }
}

// Returns why a choice has lapsed, for as long as it would have made a difference.
pub fn Standing.lapse(self) -> Lapse? {
  lapse = try @contract().lapse
  is_coming =
    [@next?.deadline, @missed, @to_decide?.deadline].any(it => it?.period.renewal == lapse.renewal)
  if is_coming { lapse } else { none }
}

// Returns the period that a notice sent a day late would make the last. That isn't always the next
// one, whose own deadline may have gone by then, as when an amendment lengthens the notice.
fn Standing.last_if_missed(self, deadline: Deadline) -> Period {
  next = period_after(@papers, deadline.period) else panic("only a renewal has a deadline")
  last_period_from(@papers, @calendar, next, add_days(deadline.send_by(), 1))
}

// What it adds to the commitment to let this deadline go by. That includes the orders under it,
// each up to its own earliest exit, so none of this is also in the cost of missing an order's
// deadline.
pub fn Standing.cost_of_missing(self, deadline: Deadline) -> Money {
  // Whatever becomes of its orders, it's never less than what the contract's own bills would add.
  spec if_late = @last_if_missed(deadline).last_day
  claim result
    >= added_cost(@papers, deadline.period.last_day, min(if_late, @ending?.last_day else if_late))

  renewed = @last_if_missed(deadline)
  last_day = if @ending is some(ending) and ending.last_day < renewed.last_day {
    ending.last_day
  } else {
    renewed.last_day
  }

  if_in_time = deadline.period.last_day
  var cost = added_cost(@papers, if_in_time, last_day)
  for order in @orders {
    added = added_cost(
      order,
      soonest_exit(order, @calendar, if_in_time, @today),
      soonest_exit(order, @calendar, last_day, @today),
    )

    // Renewing can bring in a clause that ends an order sooner, but that doesn't lower its price.
    if added > 0 { cost += added }
  }

  cost
}

pub spec fn Standing.will_renew(self, period: Period) -> Bool {
  renews_after(@papers, period) and if @ending is some(ending) { period.last_day < ending.last_day }
}

// Returns a deadline for each renewal that's still to come, from this period's on, until no more
// send-by dates can be before `limit`. Some on the way may not be.
fn Standing.deadlines_from(self, first: Period, limit: Date) -> List<Deadline> {
  claim every it in result {
    it == deadline_for(@papers, @calendar, it.period) and @will_renew(it.period)
  }

  claim every it in result { @calendar.is_business_day(it.count.send_by) }
  claim if result.first() is some(deadline) { deadline.period == first }
  claim every at in 1..result.size { result[at].period.first_day == result[at - 1].period.renewal }

  claim every it in result { follows(@papers, first, it.period) }

  // No send-by date that can still be met before the limit is left out.
  claim every later: Period {
    if deadline_for(@papers, @calendar, later) returns deadline {
      if follows(@papers, first, later)
          and @will_renew(later)
          and @today <= deadline.send_by() < limit {
        any it in result { it.period == later }
      }
    }
  }

  var found = List<Deadline>(), period = copy first
  proof deadlines.follows_itself(@papers, first)
  while period_after(@papers, period) is some(next) {
    invariant if found.is_empty() {
      period == first
    } else {
      found[0].period == first and period.first_day == found[found.size - 1].period.renewal
    }

    invariant follows(@papers, first, period)
      and every it in found { follows(@papers, first, it.period) }
    invariant every later: Period {
      if follows(@papers, first, later) {
        follows(@papers, period, later) or any it in found { it.period == later }
      }
    }

    proof deadlines.follows_by_next(@papers, period)
    proof deadlines.follows_on(@papers, first, period)
    if @ending is some(ending) and ending.last_day <= period.last_day { break }
    deadline = deadline_for(@papers, @calendar, period)
    if deadline.send_by() >= limit
        and not could_fall_before(@papers, @calendar, period.renewal, @today, limit) {
      break
    }

    found.push(deadline)
    period = next
  }

  proof deadlines.follows_by_next(@papers, period)
  found
}

// A notice isn't for a later renewal until the earlier ones can't be stopped, so its window is as
// it'll be seen then. It has none if its own deadline will have gone by.
fn Standing.chance_after(self, earlier: [Deadline], deadline: Deadline) -> Chance {
  from = match earlier.map(it => it.send_by()).max() {
    some(latest) => max(@today, add_days(latest, 1))
    none => @today
  }

  if deadline.send_by() < from { return Chance { deadline, window: none } }
  Chance { deadline, window: window_for(@papers, @calendar, deadline, from) }
}

// Returns each chance whose send-by date is before `limit`, from this period's on.
pub fn Standing.chances_before(self, limit: Date) -> List<Chance> {
  claim every it in result {
    it.deadline == deadline_for(@papers, @calendar, it.deadline.period)
      and @will_renew(it.deadline.period)
      and @calendar.is_business_day(it.deadline.count.send_by)
  }

  claim result.map(it => it.deadline)
    == @deadlines_from(@period, limit).filter(it => it.send_by() < limit)
  claim every it in result {
    if it.window is some(window) {
      @calendar.is_business_day(window.send_from) and window.send_from <= it.deadline.count.send_by
    }
  }

  coming = @deadlines_from(@period, limit)
  var found = List<Chance>()
  for at, deadline in coming {
    if deadline.send_by() < limit { found.push(@chance_after(coming[..at], deadline)) }
  }

  found
}

pub fn total_committed(standings: [Standing]) -> Money {
  standings.sum(standing => standing.committed())
}

// Returns where a contract would stand after this cancellation, and then each order under it.
pub fn if_canceled(
  take register: Register,
  id: Int,
  cancellation: Cancellation,
  today: Date,
) -> List<Standing> {
  // A preview is worked out as a saved contract is, by the register's own holidays.
  claim every standing in result {
    standing == standing_of(standing.papers, old register.calendar, today, orders: standing.orders)
  }

  register.apply(:update(id, :cancel(cancellation))) catch _ { return [] }
  prove identical(register.calendar, old register.calendar)
  var affected = List<Standing>()
  for papers in register.all_papers().filter(it => it.contract().id == id or it.master.id == id) {
    invariant every it in affected {
      it == standing_of(it.papers, register.calendar, today, orders: it.orders)
    }

    affected.push(standing_in(register, papers, today))
  }

  affected
}
