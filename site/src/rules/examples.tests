import ./fixtures { date }
import ./standings { standing_of }

test "on any day, the examples have something that's due and something that was missed" {
  today = add_days(date("2027-12-01"), 3 * each(0..122))
  register = example_register(today)
  statuses =
    register.all_papers().map(papers => standing_of(papers, register.calendar, today).status)
  expect statuses.has(:due_soon) and statuses.has(:missed)
}
