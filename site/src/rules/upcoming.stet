// The walk through a contract's coming renewals, and which of them needs a decision first.
import time { Date }
import ./dates { add_days }
import ./deadlines { Deadline, could_fall_before, deadline_for }
import ./month_to_month { is_month_to_month, is_rolling }
import ./periods { Period, period_after, renews_after }
import ./runs { follows }
import ./standings { Standing }
import ./windows { Chance, window_for }

pub const warning_days = 30

pub spec fn will_renew(standing: Standing, period: Period) -> Bool {
  renews_after(standing.papers, period)
    and if standing.ending is some(ending) { period.last_day < ending.last_day }
}

// Returns a deadline for each renewal that's still to come, from this period's on, until no more
// send-by dates can be before `limit`. Some on the way may not be.
fn deadlines_from(standing: Standing, first: Period, limit: Date) -> List<Deadline> {
  claim every it in result {
    it == deadline_for(standing.papers, standing.calendar, it.period)
      and will_renew(standing, it.period)
  }

  claim every it in result { standing.calendar.is_business_day(it.count.send_by) }
  claim if result.first() is some(deadline) { deadline.period == first }
  claim every at in 1..result.size { result[at].period.first_day == result[at - 1].period.renewal }

  claim every it in result { follows(standing.papers, first, it.period) }

  // No send-by date that can still be met before the limit is left out.
  claim every later: Period {
    if deadline_for(standing.papers, standing.calendar, later) returns deadline {
      if follows(standing.papers, first, later)
          and will_renew(standing, later)
          and standing.today <= deadline.send_by() < limit {
        any it in result { it.period == later }
      }
    }
  }

  Standing { papers, calendar, today, .. } = standing
  var found = List<Deadline>(), period = copy first
  proof runs.follows_itself(papers, first)
  while period_after(papers, period) is some(next) {
    invariant if found.is_empty() {
      period == first
    } else {
      found[0].period == first and period.first_day == found[found.size - 1].period.renewal
    }

    invariant follows(papers, first, period)
      and every it in found { follows(papers, first, it.period) }
    invariant every later: Period {
      if follows(papers, first, later) {
        follows(papers, period, later) or any it in found { it.period == later }
      }
    }

    proof runs.follows_by_next(papers, period)
    proof runs.follows_on(papers, first, period)
    if standing.ending is some(ending) and ending.last_day <= period.last_day { break }
    deadline = deadline_for(papers, calendar, period)
    if deadline.send_by() >= limit
        and not could_fall_before(papers, calendar, period.renewal, today, limit) {
      break
    }

    found.push(deadline)
    period = next
  }

  proof runs.follows_by_next(papers, period)
  found
}

// A notice isn't for a later renewal until the earlier ones can't be stopped, so its window is as
// it'll be seen then. It has none if its own deadline will have gone by.
fn chance_after(standing: Standing, earlier: [Deadline], deadline: Deadline) -> Chance {
  from = match earlier.map(it => it.send_by()).max() {
    some(latest) => max(standing.today, add_days(latest, 1))
    none => standing.today
  }

  if deadline.send_by() < from { return Chance { deadline, window: none } }
  Chance { deadline, window: window_for(standing.papers, standing.calendar, deadline, from) }
}

// Returns each chance whose send-by date is before `limit`, from this period's on.
pub fn chances_before(standing: Standing, limit: Date) -> List<Chance> {
  claim every it in result {
    it.deadline == deadline_for(standing.papers, standing.calendar, it.deadline.period)
      and will_renew(standing, it.deadline.period)
      and standing.calendar.is_business_day(it.deadline.count.send_by)
  }

  claim result.map(it => it.deadline)
    == deadlines_from(standing, standing.period, limit).filter(it => it.send_by() < limit)
  claim every it in result {
    if it.window is some(window) {
      standing.calendar.is_business_day(window.send_from)
        and window.send_from <= it.deadline.count.send_by
    }
  }

  coming = deadlines_from(standing, standing.period, limit)
  var found = List<Chance>()
  for at, deadline in coming {
    if deadline.send_by() < limit { found.push(chance_after(standing, coming[..at], deadline)) }
  }

  found
}

// Whether this renewal is going to happen, has a send-by date from today to 30 days on, and is
// neither chosen nor month to month.
pub spec fn is_undecided(standing: Standing, deadline: Deadline) -> Bool {
  will_renew(standing, deadline.period)
    and 0 <= deadline.count.send_by.day_number() - standing.today.day_number() <= 30
    and standing.papers.contract().kept_renewal != deadline.period.renewal
    and not is_month_to_month(standing.papers, standing.orders, standing.calendar, deadline)
}

pub fn needs_decision(standing: Standing, deadline: Deadline) -> Bool {
  0 <= time.days_between(standing.today, deadline.send_by()) <= warning_days
    and not standing.is_kept(deadline)
    and not is_rolling(standing, deadline)
}

pub fn earliest_to_decide(standing: Standing, next: Chance) -> Chance? {
  claim every later: Period {
    if deadline_for(standing.papers, standing.calendar, later) returns other {
      if follows(standing.papers, next.deadline.period, later) and is_undecided(standing, other) {
        result?.deadline is some(flagged) and flagged.send_by() <= other.send_by()
      }
    }
  }

  claim if result?.deadline is some(flagged) {
    flagged == deadline_for(standing.papers, standing.calendar, flagged.period)
      and follows(standing.papers, next.deadline.period, flagged.period)
      and is_undecided(standing, flagged)
  }

  coming =
    deadlines_from(standing, next.deadline.period, add_days(standing.today, warning_days + 1))
  var found: Chance? = none
  for at, deadline in coming {
    invariant if found?.deadline is some(flagged) {
      coming.has(flagged) and is_undecided(standing, flagged)
    }

    invariant every other in coming[..at] {
      if is_undecided(standing, other) {
        found is some(flagged) and flagged.send_by() <= other.send_by()
      }
    }

    if found is some(earlier) and earlier.send_by() <= deadline.send_by() { continue }
    if not needs_decision(standing, deadline) { continue }
    found = if deadline == next.deadline {
      next
    } else {
      chance_after(standing, coming[..at], deadline)
    }
  }

  found
}
