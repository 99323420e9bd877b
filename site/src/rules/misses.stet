// What follows from missing a send-by date: how long the contract then runs, and what that costs.
import ./bills { added_cost }
import ./clauses { Money }
import ./dates { add_days }
import ./deadlines { Deadline, last_period_from }
import ./endings { soonest_exit }
import ./periods { Period, period_after }
import ./standings { Standing }

// Returns the period that a notice sent a day late would make the last. That isn't always the next
// one, whose own deadline may have gone by then, as when an amendment lengthens the notice.
pub fn last_if_missed(standing: Standing, deadline: Deadline) -> Period {
  next = period_after(standing.papers, deadline.period) else panic("only a renewal has a deadline")
  last_period_from(standing.papers, standing.calendar, next, add_days(deadline.send_by(), 1))
}

// What it adds to the commitment to let this deadline go by. That includes the orders under it,
// each up to its own earliest exit, so none of this is also in the cost of missing an order's
// deadline.
pub fn cost_of_missing(standing: Standing, deadline: Deadline) -> Money {
  // Whatever becomes of its orders, it's never less than what the contract's own bills would add.
  spec if_late = last_if_missed(standing, deadline).last_day
  claim result >= added_cost(
    standing.papers,
    deadline.period.last_day,
    min(if_late, standing.ending?.last_day else if_late),
  )

  Standing { papers, calendar, today, .. } = standing
  renewed = last_if_missed(standing, deadline)
  last_day = if standing.ending is some(ending) and ending.last_day < renewed.last_day {
    ending.last_day
  } else {
    renewed.last_day
  }

  if_in_time = deadline.period.last_day
  var cost = added_cost(papers, if_in_time, last_day)
  for order in standing.orders {
    added = added_cost(
      order,
      soonest_exit(order, calendar, if_in_time, today),
      soonest_exit(order, calendar, last_day, today),
    )

    // Renewing can bring in a clause that ends an order sooner, but that doesn't lower its price.
    if added > 0 { cost += added }
  }

  cost
}
