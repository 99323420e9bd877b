// Which renewals lose only a month if they're missed. Those are never flagged or reminded of.
import time { Date }
import ./calendar { Calendar }
import ./dates { add_days }
import ./deadlines { Deadline, last_period_from }
import ./endings { soonest_exit }
import ./misses { last_if_missed }
import ./papers { Papers }
import ./periods { period_after }
import ./standings { Standing }

// Whether the period is a month at most, and a notice that's a day late adds no more than another,
// to the contract or to any order under it.
pub spec fn is_month_to_month(
  papers: Papers,
  orders: [Papers],
  calendar: Calendar,
  deadline: Deadline,
) -> Bool {
  next = period_after(papers, deadline.period) else return false
  if_late = last_period_from(papers, calendar, next, add_days(deadline.count.send_by, 1))
  renewal = deadline.period.renewal.day_number()
  renewal - deadline.period.first_day.day_number() <= 31
    and if_late.renewal.day_number() - renewal <= 31
    and every order in orders {
      soonest_exit(order, calendar, if_late.last_day, deadline.count.send_by).day_number()
          - soonest_exit(order, calendar, deadline.period.last_day, deadline.count.send_by)
            .day_number()
        <= 31
    }
}

pub fn is_rolling(standing: Standing, deadline: Deadline) -> Bool {
  claim result == is_month_to_month(standing.papers, standing.orders, standing.calendar, deadline)

  period = deadline.period
  if not is_a_month(period.first_day, period.renewal) { return false }

  if_late = last_if_missed(standing, deadline)
  is_a_month(period.renewal, if_late.renewal)
    and standing.orders.all(
      order => is_a_month(
        soonest_exit(order, standing.calendar, period.last_day, deadline.send_by()),
        soonest_exit(order, standing.calendar, if_late.last_day, deadline.send_by()),
      )
    )
}

fn is_a_month(from: Date, until: Date) -> Bool { time.days_between(from, until) <= 31 }
