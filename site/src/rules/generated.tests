// Compares the rules with their model, on the registers that dice.tests generates.
import ./calendar { Calendar, Closure }
import ./clauses { Clauses, Delivery, Dependence, Fee, Notice }
import ./comparisons {
  cents_if_canceled, expect_as_modeled, expect_notice_as_modeled, expect_reminders_as_modeled,
  measures, model_if_canceled, model_of, with_notice, without_maximums, workings,
}
import ./contracts { Agreement, Cancellation, Contract, Document }
import ./dates { Anchor }
import ./deadlines { deadline_for }
import ./dice { Changing, Dice }
import ./fixtures { canceled, contract, date, days, document, monthly, usual }
import ./misses { cost_of_missing }
import ./model { Model, shifted }
import ./papers { Papers }
import ./periods { period_on }
import ./previews { if_canceled }
import ./register { Register }
import ./reminders { reminders_for }
import ./standings { standing_in, standing_of }
import ./upcoming { chances_before }
import ./windows { is_too_early, window_for }

test "dates and amounts agree with the model, on any day and on each side of a deadline" (
  seed: u32,
) {
  set_time_limit(120s)
  var dice = Dice(seed, has_windows: each(false, true))
  (saved, today) = (dice.register(), dice.day(900))
  for papers in saved.all_papers() {
    edge = standing_of(papers, saved.calendar, today).next?.send_by() else today
    for day in [today, edge, shifted(edge, 1)] { expect_as_modeled(papers, saved.calendar, day) }
  }
}

test "a contract is flagged for just the 30 days before each date that needs a decision" (
  seed: u32,
) {
  set_time_limit(120s)
  var dice = Dice(seed, has_windows: each(false, true))
  Changing { papers, calendar, effective } = dice.changing()
  slow = Model.of(papers, calendar)
  send_by = slow.send_by(slow.term_on(shifted(effective, dice.below(120) - 40)))
  for days_before in [31, 30, dice.below(30), 0, -1] {
    today = shifted(send_by, -days_before)
    standing = standing_of(papers, calendar, today)
    earliest = slow.to_decide(today).min_by(it => slow.send_by(it))
    expect (standing.status == :due_soon) == (earliest is not none)
    expect standing.to_decide?.renewal() == earliest?.renewal
  }
}

test "there's a reminder on every day after which notice would cost over a month more" (seed: u32) {
  set_time_limit(120s)
  var dice = Dice(seed, has_windows: each(false, true))
  (saved, today) = (dice.register(), dice.day(900))
  expect_reminders_as_modeled(saved, today)
}

test "reminders cover two years from the first send-by date that isn't chosen" (seed: u32) {
  set_time_limit(120s)
  var dice = Dice(seed, has_windows: each(false, true))
  Changing { papers, calendar, effective } = dice.changing()
  today = shifted(effective, -dice.below(150))
  standing = standing_of(papers, calendar, today)
  expect reminders_for(standing).filter(it => it.has_alarms).map(it => it.day)
    == Model.of(papers, calendar).to_remind(today)
}

// The dice once drew this, and seldom draw a risky notice by themselves. The order's old wording
// needed notice by October, and its new one allows it until January 14.
test "an order's risky notice has its reminder, though both renewals have been moved" {
  by_mail = [3, 1].map(business_days => Delivery { method: :mail, business_days })
  yearly = Fee { amount: 64.5, per: :year }
  signed = Clauses {
    ..usual,
    renewal: :expires,
    notice: days(38),
    delivery: by_mail[0],
    fee: yearly,
  }

  master = contract("Master", "2027-08-15", signed, months: 3, amendments: [
    Document {
      ..document("Extension", "2028-06-15", Clauses {
        renewal: :expires,
        notice: days(29),
        fee: monthly(0.01),
      }),
      moved_renewal: Anchor { date: date("2029-02-16") },
    },
    document("Renewing", "2028-03-31", Clauses { renewal: :renews(12), delivery: by_mail[0] }),
    document("Faster", "2029-01-15", Clauses { renewal: :renews(12), delivery: by_mail[1] }),
    document("Orders", "2028-05-30", Clauses { dependence: :finishes_term }),
  ])
  ordered = Clauses {
    renewal: :renews(12),
    notice: Notice { length: 4, unit: :months },
    delivery: by_mail[0],
    fee: monthly(0.01),
  }

  order = contract(
    "Order",
    "2027-09-01",
    ordered,
    months: 1,
    amendments: [
      Document {
        ..document("Easier", "2028-01-01", Clauses { notice: days(41), fee: yearly }),
        moved_renewal: Anchor { date: date("2028-03-01") },
      },
    ],
    id: 2,
  )
  agreement = Agreement {
    supplier: "Acme",
    master: canceled(master, "2028-04-22"),
    orders: [canceled(order, "2027-12-06")],
  }

  saved = Register { agreements: [agreement], calendar: Calendar { region: :elsewhere } }
  today = date("2027-08-03")

  standing = standing_in(saved, saved.all_papers()[1], today)
  expect standing.doubts.any(it => it is :risky(_, _))
  expect reminders_for(standing).map(it => it.day) == [date("2028-01-14")]
  expect_reminders_as_modeled(saved, today)
}

test "a cancellation's preview is what's shown once it's saved" (seed: u32) {
  var dice = Dice(seed, has_windows: each(false, true))
  var saved = dice.register()
  saved.apply(:add_agreement("Bystander", dice.contract(3, 1)))
  (id, cancellation) = (dice.pick([1, 2]), dice.cancellation(date("2028-03-01")))
  today = shifted(cancellation.sent, dice.below(60))
  preview = if_canceled(copy saved, id, cancellation, today)

  saved.apply(:update(id, :cancel(cancellation)))
  shown = saved.all_papers().map(papers => standing_in(saved, papers, today))
  expect preview == if id == 1 { shown[..2] } else { shown[1..2] }
}

test "missing a date costs all that a day's delay adds to an agreement and its orders" (seed: u32) {
  var dice = Dice(seed, has_windows: each(false, true))
  var saved = dice.register()
  today = dice.day(900)

  // It takes a long order and a new clause for it to end sooner, which would otherwise be rare.
  if dice.one_in(2) {
    effective = model_of(saved, 0).last_term(today).renewal
    clauses = Clauses { dependence: dice.pick(Dependence.all) }
    saved.apply(:update(1, :amend(Document { id: 99, title: "Orders", effective, clauses })))
    edit order = saved.agreements[0].orders[0]
    order = Contract { ..order, first_term_months: 60, first_term_end: none }
  }

  standing = standing_in(saved, saved.all_papers()[0], today)
  deadline = standing.next?.deadline else return
  in_time = cents_if_canceled(saved, deadline.send_by(), today)
  late = cents_if_canceled(saved, shifted(deadline.send_by(), 1), today)
  added_by_order = if late[1] > in_time[1] { late[1] - in_time[1] } else { 0 }
  expect cost_of_missing(standing, deadline).units == late[0] - in_time[0] + added_by_order
}

test "nothing is month to month if a day's delay adds over a month to an order" (seed: u32) {
  var dice = Dice(seed)
  var saved = dice.register()
  saved.agreements[0].master.original.clauses.renewal = :renews(1)

  // It takes an order whose own date has gone by, which would otherwise be rare.
  saved.agreements[0].orders[0].original.clauses.notice = Notice { length: 6, unit: :months }
  saved.agreements[0].orders[0].original.clauses.renewal = :renews(dice.pick([1, 2, 3]))
  saved.agreements[0].orders[0].original.clauses.dependence = :finishes_term

  standing = standing_in(saved, saved.all_papers()[0], shifted(date("2028-01-01"), dice.below(500)))
  deadline = standing.next?.deadline else return
  exits = [0, 1].map(delay => {
    slow = model_if_canceled(saved, 1, shifted(deadline.send_by(), delay))
    slow.committed_through(deadline.send_by())
  })

  expect standing.status != :rolling or exits[1] <= shifted(exits[0], 31)
}

test "a choice lasts just until any change makes its term longer or dearer" (seed: u32) {
  set_time_limit(120s)
  var dice = Dice(seed, has_windows: each(false, true))
  var saved = dice.register()
  at = dice.below(2)
  renewal = model_of(saved, at).term_on(dice.day(600)).renewal
  chosen = measures(model_of(saved, at), renewal) else return

  // An older register has only the date.
  match (dice.one_in(2), at) {
    (true, 0) => saved.agreements[0].master.kept_renewal = renewal
    (true, _) => saved.agreements[0].orders[0].kept_renewal = renewal
    (false, _) => saved.apply(:update(at + 1, :keep(renewal)))
  }

  var has_lapsed = false
  for _ in 0..10 {
    saved.apply(dice.change(saved))
    for place, now in measures(model_of(saved, at), renewal) else [] {
      if now > chosen[place] { has_lapsed = true }
    }

    expect saved.all_papers()[at].contract().kept_renewal == if has_lapsed { none } else { renewal }
  }
}

test "a notice looks settled unless it was risky or before the start, or its last day has moved later" (
  seed: u32,
) {
  set_time_limit(120s)
  var dice = Dice(seed)
  var saved = dice.register()
  var accepted = [0, 1].map(at => model_of(saved, at).last_day())
  for _ in 0..10 {
    change = dice.change(saved)
    saved.apply(change)
    today = dice.day(1500)
    for at, papers in saved.all_papers() {
      if papers.contract().cancellation is none { continue }
      slow = model_of(saved, at)
      last_day = slow.last_day() else panic("a canceled contract ends")
      if change is :update(id, :cancel(_)) and id == at + 1 { accepted[at] = last_day }

      has_moved = accepted[at] is some(day) and day < last_day
      expect_notice_as_modeled(standing_in(saved, papers, today), slow, today, has_moved)
    }
  }
}

test "a notice that's sent as the terms ease is flagged and reminded of if it's risky" (seed: u32) {
  var dice = Dice(seed)
  var saved = dice.register()
  at = dice.below(2)
  term = model_of(saved, at).term_on(shifted(date("2028-06-01"), dice.below(300)))

  // It takes an amendment that's close to the send-by date, which would otherwise be rare.
  effective = shifted(term.renewal, -dice.below(30))
  clauses = Clauses { notice: Notice { length: dice.below(5), unit: :days } }
  saved.apply(:update(at + 1, :amend(Document { id: 99, title: "Easier", effective, clauses })))
  sent = shifted(effective, 5 - dice.below(30))
  saved.apply(:update(at + 1, :cancel(Cancellation { sent })))

  slow = model_of(saved, at)
  for today in [sent, slow.send_by(term), shifted(slow.send_by(term), 1), term.renewal] {
    expect_notice_as_modeled(standing_in(saved, saved.all_papers()[at], today), slow, today, false)
  }
}

test "a window agrees with the model, from any day" (seed: u32) {
  var dice = Dice(seed, has_windows: true)
  (saved, day) = (dice.register(), dice.day(900))
  for at, papers in saved.all_papers() {
    (slow, from) = (model_of(saved, at), shifted(day, -dice.below(400)))
    deadline = deadline_for(papers, saved.calendar, period_on(papers, day))
    window = window_for(papers, saved.calendar, deadline, from)
    expect window?.opens == slow.opens(slow.term_on(day), from)
    expect window?.send_from == slow.send_from(slow.term_on(day), from)
  }
}

test "days off that are added near a window never open it sooner, unless it's too narrow" (
  seed: u32,
) {
  var dice = Dice(seed, has_windows: true)
  var saved = dice.register()
  (at, today) = (dice.below(2), dice.day(700))
  before = standing_in(saved, saved.all_papers()[at], today)
  was = before.next?.window else return

  first = dice.pick(was.send_from.through(before.committed_through))
  saved.apply(:add_closure(Closure {
    name: "Shutdown",
    first,
    last: shifted(first, dice.below(20)),
  }))

  after = standing_in(saved, saved.all_papers()[at], today)
  if after.next?.deadline.period == before.next?.deadline.period {
    expect after.next?.window is some(now) and (was.send_from <= now.send_from or now.is_narrow())
  }
}

test "a notice near its window is flagged as modeled, and changes nothing if it's early" (
  seed: u32,
) {
  set_time_limit(120s)
  var dice = Dice(seed, has_windows: true)
  at = dice.below(2)
  unsent = with_notice(dice.register(), at, none)
  (before, day) = (model_of(unsent, at), dice.day(700))
  edge = before.send_from(before.last_term(day), day) else day
  sent = shifted(edge, dice.pick([-60, -3, -1, 0, 0, 1]))
  (saved, today) = (with_notice(unsent, at, Cancellation { sent }), shifted(sent, dice.below(200)))
  (slow, standing) = (model_of(saved, at), standing_in(saved, saved.all_papers()[at], today))

  if slow.is_too_early(sent) {
    ends_anyway = slow.last_day() is some(last_day) and last_day < slow.last_term(sent).renewal
    is_before_start = sent < standing.contract().original.effective
    expect (standing.status == :check_notice) == (is_before_start or not ends_anyway)
    expect workings(saved, today) == workings(unsent, today)
  } else {
    expect standing.ending?.last_day == slow.last_day()
    expect_notice_as_modeled(standing, slow, today, false)
  }
}

test "no day of a window that's offered is too early, and a maximum moves no send-by date" (
  seed: u32,
) {
  var dice = Dice(seed, has_windows: true)
  (saved, today) = (dice.register(), dice.day(700))
  for papers in saved.all_papers() {
    plain = Papers {
      ..papers,
      master: without_maximums(papers.master),
      order: papers.order.map(it => without_maximums(it)),
    }

    for it in chances_before(standing_in(saved, papers, today), shifted(today, 400)) {
      last = it.deadline.send_by()
      expect last == deadline_for(plain, saved.calendar, it.deadline.period).send_by()
      first = it.window?.send_from else continue
      for sent in [first, dice.pick(first.through(last)), last] {
        expect not is_too_early(papers, saved.calendar, sent)
      }
    }
  }
}
