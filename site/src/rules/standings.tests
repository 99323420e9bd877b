import ./clauses { Clauses, Months, Renewal }
import ./contracts { Document }
import ./dates { Anchor, add_days }
import ./fixtures { agreement, canceled, contract, date, days, document, monthly, usual }
import ./misses { cost_of_missing }
import ./reminders { reminders_for }

fn on(today: Str, master: Contract, order: Contract? = none) -> Standing {
  standing_of(Papers { supplier: "Acme", master, order }, Calendar {}, date(today))
}

fn yearly() -> Contract { contract("Master", "2027-01-01", usual) }

test "a contract is due for thirty days, and then missed until it renews" {
  dates = ["2027-10-31", "2027-11-01", "2027-12-01", "2027-12-02", "2027-12-31", "2028-01-01"]
  expect dates.map(today => on(today, yearly()).status)
    == [:open, :due_soon, :due_soon, :missed, :missed, :open]
}

test "missing the send-by date commits another year" {
  in_time = on("2027-12-01", yearly())
  expect in_time.committed() == 100
  expect in_time.next?.deadline is some(deadline) and cost_of_missing(in_time, deadline) == 1200
  expect on("2027-12-02", yearly()).committed() == 1200  // December's bill is now past.
}

test "a decision to keep a contract covers one renewal" {
  kept = Contract { ..yearly(), kept_renewal: date("2028-01-01") }
  expect ["2027-11-15", "2027-12-15", "2028-11-15"].map(today => on(today, kept).status)
    == [:keeping, :keeping, :due_soon]
}

test "a canceled contract is ending through its last day" {
  ending = on("2027-12-31", canceled(yearly(), "2027-06-01"))
  expect ending.status == :ending and ending.next is none and ending.committed() == 0
  expect on("2028-01-01", canceled(yearly(), "2027-06-01")).status == :ended
}

test "a month's trial that turns into a year is urgent, but a monthly renewal isn't" {
  expect on(
    "2027-01-08",
    contract("Trial", "2027-01-01", Clauses { ..usual, notice: days(5) }, months: 1),
  ).status == :due_soon
  expect on("2027-01-08", contract("Rolling", "2025-01-01", Clauses {
    ..usual,
    renewal: :renews(1),
  })).status == :rolling
}

test "a monthly contract is urgent if missing its date brings in a longer notice period" {
  // A day late, notice also misses July's send-by date, which was in April.
  (months, cost) = each((12, 1300), (1, 300))
  stricter = document("New", "2027-07-01", Clauses { renewal: :renews(months), notice: days(90) })
  easy = Clauses { ..usual, renewal: :renews(1), notice: days(14) }
  master = contract("Rolling", "2025-01-01", easy, amendments: [stricter])
  expect on("2027-05-01", master).status == :rolling

  last_chance = on("2027-06-16", master)
  expect last_chance.status == :due_soon
  expect last_chance.next?.deadline is some(next)
    and cost_of_missing(last_chance, next).units == cost * 100
  expect on("2027-06-17", master).committed().units == cost * 100
  expect reminders_for(on("2027-05-01", master)).first()?.day == date("2027-06-16")
}

test "an order that renews before its agreement ends still has a deadline" {
  order = contract("Order", "2026-04-01", Clauses { fee: monthly(5) })
  before = on("2027-02-15", canceled(yearly(), "2027-02-01"), order: order)
  expect before.status == :due_soon and before.committed() == 5
  expect before.next?.deadline is some(deadline) and cost_of_missing(before, deadline) == 45

  after = on("2027-03-15", canceled(yearly(), "2027-02-01"), order: order)
  expect after.status == :ending and after.next is none and after.committed() == 45
}

type Offset = Int where 0 <= it <= 1200
type Short = Int where 1 <= it <= 14
type Revision = notice(u8) | renews(Short) | expires | moves(Offset)

fn revised(months: Short, revisions: [(Offset, Revision)]) -> Papers {
  amendments = revisions.map(((offset, revision)) => {
    effective = add_days(date("2025-01-31"), offset)
    var amendment = document("Amendment", "{effective}", Clauses {})
    match revision {
      :notice(length) => amendment.clauses.notice = days(length)
      :renews(length) => amendment.clauses.renewal = :renews(length)
      :expires => amendment.clauses.renewal = :expires
      :moves(ahead) => amendment.moved_renewal = Anchor { date: add_days(effective, ahead + 1) }
    }

    amendment
  })

  agreement("2025-01-31", usual, months: months, amendments: amendments)
}

fn last_day_if_sent(papers: Papers, sent: Date) -> Date? {
  ending_of(Papers { ..papers, master: canceled(papers.master, "{sent}") }, Calendar {})?.last_day
}

fn paid_in_all(papers: Papers, last_day: Date) -> Money {
  total(bills_between(papers, papers.master.start(), last_day))
}

test "however it's amended, the send-by date is the last day that stops the renewal" (
  months: Short,
  revisions: [(Offset, Revision)],
  offset: Offset,
) {
  (papers, today) = (revised(months, revisions), add_days(date("2025-01-01"), offset))
  standing = standing_of(papers, Calendar {}, today)
  expect last_day_if_sent(papers, today) == standing.committed_through

  if standing.next?.deadline is some(deadline) {
    expect last_day_if_sent(papers, deadline.send_by()) == deadline.period.last_day
    expect last_day_if_sent(papers, add_days(deadline.send_by(), 1)) is some(day)
      and day > deadline.period.last_day
      and cost_of_missing(standing, deadline)
        == paid_in_all(papers, day) - paid_in_all(papers, deadline.period.last_day)
  } else {
    expect standing.ending?.last_day == standing.committed_through
  }
}
