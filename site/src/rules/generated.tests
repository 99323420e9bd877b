// Compares the rules with their model, on generated agreements, orders and calendars.
import random
import time { Date }
import ./calendar { Calendar, Closure }
import ./clauses { Billing, Clauses, Delivery, Dependence, Fee, Money, Notice, NoticeUnit }
import ./contracts { Agreement, Cancellation, Contract, Document, TermEnd }
import ./dates { Anchor, add_months }
import ./deadlines { deadline_for }
import ./fixtures { date }
import ./holidays { Region }
import ./misses { cost_of_missing }
import ./model { Model, shifted }
import ./papers { Papers }
import ./periods { period_on }
import ./previews { if_canceled }
import ./register { Change, Register }
import ./reminders { reminders_for }
import ./standings { Standing, standing_in, standing_of }
import ./upcoming { chances_before }
import ./windows { is_too_early, window_for }

type Dice { numbers: random.Rng, has_windows: Bool = false, has_last_days: Bool = true }

fn Dice.below(edit self, limit: Int) -> Int { @numbers.below(limit) }

fn Dice.one_in(edit self, odds: Int) -> Bool { @below(odds) == 0 }

fn Dice.pick<T: Copy + Owned>(edit self, choices: [T]) -> T { choices[@below(choices.size)] }

// There are few days to choose from, so that amendments often fall on a renewal or on each other.
fn Dice.day_from(edit self, first: Date, months: Int) -> Date {
  month = add_months(first, @below(months))
  max(first, month.with_day(@pick([first.day, first.day, 1, 28, 30, 31])))
}

// Each term is stated one time in `odds`.
fn Dice.clauses(edit self, odds: Int) -> Clauses {
  var stated = Clauses { address: "Here" }
  if @one_in(odds) {
    stated.renewal = if @one_in(6) { :expires } else { :renews(@pick([1, 1, 2, 3, 12])) }
  }

  if @one_in(odds) { stated.notice = @notice() }

  if @one_in(odds) {
    stated.delivery = Delivery { method: :mail, business_days: @below(6) }
  }

  if @one_in(odds) { stated.fee = @fee() }
  if @one_in(odds) { stated.dependence = @pick(Dependence.all) }
  stated
}

fn Dice.notice(edit self) -> Notice {
  unit = @pick(NoticeUnit.all)
  length = @below(if unit == :months { 5 } else { 61 })
  if not @has_windows or @one_in(4) { return Notice { length, unit } }

  // Some windows are too narrow, and some are wider than a term.
  width = if unit == :months { 4 } else { @pick([5, 40, 200]) }
  Notice { length, unit, max_length: length + 1 + @below(width) }
}

fn Dice.fee(edit self) -> Fee {
  Fee { amount: Money.units(@pick([0, 1, 6450, 123_457])), per: @pick(Billing.all) }
}

fn Dice.amendment(edit self, id: Int, start: Date) -> Document {
  effective = @day_from(start, 18)
  var amendment = Document { id, title: "Amendment", effective, clauses: @clauses(3) }
  if @one_in(3) {
    moved = @day_from(shifted(effective, 1), 9)
    amendment.moved_renewal = Anchor { date: moved, keeps_month_end: @one_in(2) }
  }

  amendment
}

fn Dice.cancellation(edit self, start: Date) -> Cancellation {
  var cancellation = Cancellation { sent: shifted(start, @below(600) - 30) }
  if @one_in(3) { cancellation.confirmed_last_day = @day_from(start, 24) }
  cancellation
}

// It renews on one of the few days that amendments fall on, or else after its first day.
fn Dice.with_last_day(edit self, contract: Contract) -> Contract {
  last_day = max(contract.start(), shifted(@day_from(contract.start(), 14), -1))
  first_term_end = TermEnd { last_day, keeps_month_end: @one_in(2) }
  Contract { ..contract, first_term_months: none, first_term_end }
}

fn Dice.contract(edit self, id: Int, odds: Int) -> Contract {
  start = @day_from(date("2027-01-15"), 14)
  clauses = Clauses { ..@clauses(odds), fee: @fee() }
  var contract = Contract {
    id,
    name: "Contract",
    original: Document { id, title: "Original", effective: start, clauses },
    first_term_months: @pick([1, 3, 12]),
    keeps_month_end: @one_in(2),
  }

  if @has_last_days and @one_in(2) { contract = @with_last_day(contract) }
  for number in 0..@below(5) {
    contract.amendments.push(@amendment(id * 10 + number, start))
  }

  if @one_in(4) { contract.cancellation = @cancellation(start) }
  contract
}

fn Dice.calendar(edit self) -> Calendar {
  var closures = List<Closure>()
  for _ in 0..@below(6) {
    (first, is_yearly) = (shifted(date("2027-01-01"), @below(1000)), @one_in(2))
    last = if is_yearly { first } else { shifted(first, @below(45)) }
    closures.push(Closure { name: "Closed", first, last, is_yearly })
  }

  Calendar { region: @pick(Region.all), closures }
}

fn Dice.register(edit self) -> Register {
  agreement = Agreement { supplier: "Acme", master: @contract(1, 1), orders: [@contract(2, 3)] }
  Register { agreements: [agreement], calendar: @calendar() }
}

// Any change to that register that leaves both of its contracts in it, apart from a choice.
fn Dice.change(edit self, saved: Register) -> Change {
  var contract = copy saved.all_papers()[@below(2)].contract()
  (id, start) = (contract.id, contract.start())
  amendment_id = id * 10 + @below(6)
  match @below(8) {
    0 | 1 => :update(id, :amend(@amendment(amendment_id, start)))
    2 => :update(id, :remove_amendment(amendment_id))
    3 => :update(id, :cancel(if @one_in(2) { @cancellation(start) } else { none }))
    4 => :update(id, :cancel(contract.cancellation))
    5 => match @calendar().closures.first() {
      some(closure) => :add_closure(closure)
      none => :set_region(@pick(Region.all))
    }
    else => {
      other = @contract(id, if id == 1 { 1 } else { 3 })
      contract.original.clauses = other.original.clauses
      if @one_in(4) {
        contract = Contract {
          ..contract,
          first_term_months: @pick([1, 3, 12]),
          first_term_end: none,
        }

        if @one_in(2) { contract = @with_last_day(contract) }
      }

      if id == 1 { :correct_agreement("Acme", contract) } else { :correct_order(contract) }
    }
  }
}

fn model_of(saved: Register, at: Int) -> Model {
  papers = saved.all_papers()[at]
  Model { master: papers.master, order: papers.order, calendar: saved.calendar }
}

fn expect_as_modeled(standing: Standing, calendar: Calendar, today: Date) {
  slow = Model { master: standing.papers.master, order: standing.papers.order, calendar }
  term = slow.term_on(today)
  through = slow.committed_through(today)
  expect (standing.period.first_day, standing.period.renewal) == (term.first_day, term.renewal)
  expect standing.ending?.last_day == slow.last_day()
  expect standing.last_day() == slow.shown_last_day()
  expect standing.stranded_on == slow.stranded_on()
  expect standing.committed_through == through
  expect standing.committed().units == slow.cents_billed(today, through)

  is_missed = slow.notice() is none and term.renewal <= through
  expect standing.missed?.send_by() == if is_missed { slow.send_by(term) } else { none }
  expect standing.next?.send_by() == slow.stoppable(today).first().map(it => slow.send_by(it))
  expect standing.next?.send_from()
    == slow.stoppable(today)
      .filter(it => it.renewal == shifted(through, 1))
      .filter_map(it => slow.send_from(it, today))
      .first()

  if standing.next?.deadline is some(deadline) {
    (start, if_late) =
      (standing.contract().start(), slow.committed_through(shifted(deadline.send_by(), 1)))
    expect cost_of_missing(standing, deadline).units
      == slow.cents_billed(start, if_late) - slow.cents_billed(start, through)
  } else {
    expect standing.ending?.last_day == through
  }
}

test "dates and amounts agree with the model, on any day and on each side of a deadline" (
  seed: u32,
) {
  set_time_limit(120s)
  var dice = Dice { numbers: random.new(seed), has_windows: each(false, true) }
  (saved, today) = (dice.register(), shifted(date("2027-01-01"), dice.below(900)))
  for papers in saved.all_papers() {
    edge = standing_of(papers, saved.calendar, today).next?.send_by() else today
    for day in [today, edge, shifted(edge, 1)] {
      expect_as_modeled(standing_of(papers, saved.calendar, day), saved.calendar, day)
    }
  }
}

// Returns an agreement whose terms change, and which may have chosen one of the renewals near then.
fn Dice.changing(edit self) -> Model {
  var master = Contract { ..@contract(1, 1), cancellation: none }
  master.original.clauses.renewal = :renews(@pick([1, 1, 2, 3]))
  effective = @day_from(add_months(master.start(), 6), 12)
  clauses = Clauses { renewal: :renews(@pick([1, 3, 12, 36])), notice: fixtures.days(@below(200)) }
  master.amendments.push(Document { id: 99, title: "Change", effective, clauses })

  var slow = Model { master, order: none, calendar: @calendar() }
  if @one_in(2) {
    slow.master.kept_renewal = slow.term_on(shifted(effective, -1)).renewal
  }

  slow
}

test "a contract is flagged for just the 30 days before each date that needs a decision" (
  seed: u32,
) {
  set_time_limit(120s)
  var dice = Dice { numbers: random.new(seed), has_windows: each(false, true) }
  slow = dice.changing()
  changed = slow.master.amendments[slow.master.amendments.size - 1].effective
  send_by = slow.send_by(slow.term_on(shifted(changed, dice.below(120) - 40)))
  for days_before in [31, 30, dice.below(30), 0, -1] {
    today = shifted(send_by, -days_before)
    standing = standing_of(Papers { supplier: "Acme", master: slow.master }, slow.calendar, today)
    earliest = slow.to_decide(today).min_by(it => slow.send_by(it))
    expect (standing.status == :due_soon) == (earliest is not none)
    expect standing.to_decide?.renewal() == earliest?.renewal
  }
}

fn expect_reminders_as_modeled(take dice: Dice) {
  (saved, today) = (dice.register(), shifted(date("2027-01-01"), dice.below(900)))
  for papers in saved.all_papers() {
    slow = Model { master: papers.master, order: papers.order, calendar: saved.calendar }
    standing = standing_of(papers, saved.calendar, today)
    if slow.notice() is not none {
      expect_notice_as_modeled(standing, slow, today, false)
      continue
    }

    reminded = reminders_for(standing).map(it => it.day)
    stoppable = slow.stoppable(today)
    expect reminded.all(day => day >= today and not stoppable.is_empty())

    for term in stoppable.filter(it => it.renewal < shifted(today, 730)) {
      day = slow.send_by(term)
      if day < today or slow.last_term(day) != term { continue }
      if slow.last_term(shifted(day, 1)).renewal > shifted(term.renewal, 31) {
        expect reminded.has(day)
        if slow.send_from(term, max(today, day)) is some(first) {
          expect first < today or reminded.has(first)
        }
      }
    }
  }
}

test "there's a reminder on every day after which notice would cost over a month more" (seed: u32) {
  set_time_limit(120s)
  expect_reminders_as_modeled(Dice { numbers: random.new(seed), has_windows: each(false, true) })
}

test "reminders cover two years from the first send-by date that isn't chosen" (seed: u32) {
  set_time_limit(120s)
  var dice = Dice { numbers: random.new(seed), has_windows: each(false, true) }
  slow = dice.changing()
  today =
    shifted(slow.master.amendments[slow.master.amendments.size - 1].effective, -dice.below(150))
  standing = standing_of(Papers { supplier: "Acme", master: slow.master }, slow.calendar, today)
  expect reminders_for(standing).filter(it => it.has_alarms).map(it => it.day)
    == slow.to_remind(today)
}

test "a generated notice that happens to be risky has its reminder" {
  expect_reminders_as_modeled(Dice { numbers: random.new(3_622_825_313), has_last_days: false })
}

test "a cancellation's preview is what's shown once it's saved" (seed: u32) {
  var dice = Dice { numbers: random.new(seed), has_windows: each(false, true) }
  var saved = dice.register()
  saved.apply(:add_agreement("Bystander", dice.contract(3, 1)))
  (id, cancellation) = (dice.pick([1, 2]), dice.cancellation(date("2028-03-01")))
  today = shifted(cancellation.sent, dice.below(60))
  preview = if_canceled(copy saved, id, cancellation, today)

  saved.apply(:update(id, :cancel(cancellation)))
  shown = saved.all_papers().map(papers => standing_in(saved, papers, today))
  expect preview == if id == 1 { shown[..2] } else { shown[1..2] }
}

// Returns each contract's bills. Every one counts, paid or not, since a cycle may straddle the
// renewal.
fn cents_if_canceled(saved: Register, from: Date, today: Date) -> List<Int> {
  var master = saved.agreements[0].master, sent = from
  alone = model_of(saved, 0)
  if alone.is_too_early(from) { sent = alone.send_by(alone.last_term(from)) }
  master.cancellation = Cancellation { sent }
  saved.all_papers().map(papers => {
    slow = Model { master, order: papers.order, calendar: saved.calendar }
    slow.cents_billed(papers.contract().start(), slow.committed_through(today))
  })
}

test "missing a date costs all that a day's delay adds to an agreement and its orders" (seed: u32) {
  var dice = Dice { numbers: random.new(seed), has_windows: each(false, true) }
  var saved = dice.register()
  today = shifted(date("2027-01-01"), dice.below(900))

  // It takes a long order and a new clause for it to end sooner, which would otherwise be rare.
  if dice.one_in(2) {
    effective = model_of(saved, 0).last_term(today).renewal
    clauses = Clauses { dependence: dice.pick(Dependence.all) }
    saved.apply(:update(1, :amend(Document { id: 99, title: "Orders", effective, clauses })))
    edit order = saved.agreements[0].orders[0]
    order = Contract { ..order, first_term_months: 60, first_term_end: none }
  }

  standing = standing_in(saved, saved.all_papers()[0], today)
  deadline = standing.next?.deadline else return
  in_time = cents_if_canceled(saved, deadline.send_by(), today)
  late = cents_if_canceled(saved, shifted(deadline.send_by(), 1), today)
  added_by_order = if late[1] > in_time[1] { late[1] - in_time[1] } else { 0 }
  expect cost_of_missing(standing, deadline).units == late[0] - in_time[0] + added_by_order
}

test "nothing is month to month if a day's delay adds over a month to an order" (seed: u32) {
  var dice = Dice { numbers: random.new(seed) }
  var saved = dice.register()
  saved.agreements[0].master.original.clauses.renewal = :renews(1)

  // It takes an order whose own date has gone by, which would otherwise be rare.
  saved.agreements[0].orders[0].original.clauses.notice = Notice { length: 6, unit: :months }
  saved.agreements[0].orders[0].original.clauses.renewal = :renews(dice.pick([1, 2, 3]))
  saved.agreements[0].orders[0].original.clauses.dependence = :finishes_term

  Agreement { master, orders, .. } = saved.agreements[0]
  standing = standing_in(saved, saved.all_papers()[0], shifted(date("2028-01-01"), dice.below(500)))
  deadline = standing.next?.deadline else return
  exits = [0, 1].map(delay => {
    cancellation = Cancellation { sent: shifted(deadline.send_by(), delay) }
    slow = Model {
      master: Contract { ..master, cancellation },
      order: orders[0],
      calendar: saved.calendar,
    }

    slow.committed_through(deadline.send_by())
  })

  expect standing.status != :rolling or exits[1] <= shifted(exits[0], 31)
}

// Returns the last day and the cost in cents of the term that begins on this day, first in full and
// then as far as the contract will run.
fn measures(slow: Model, renewal: Date) -> List<Int>? {
  term = try slow.terms()[1..].first_where(it => it.first_day == renewal)
  (start, eve) = (date("1950-01-01"), shifted(renewal, -1))
  var uncanceled = copy slow
  if edit uncanceled.order is some(order) {
    order.cancellation = none
  } else {
    uncanceled.master.cancellation = none
  }

  cut = max(eve, min(term.last_day(), uncanceled.last_day() else term.last_day()))
  [term.last_day(), cut].flat_map(last => [
    last.day_number(),
    slow.cents_billed(start, last) - slow.cents_billed(start, eve),
  ])
}

test "a choice lasts just until any change makes its term longer or dearer" (seed: u32) {
  set_time_limit(120s)
  var dice = Dice { numbers: random.new(seed), has_windows: each(false, true) }
  var saved = dice.register()
  at = dice.below(2)
  renewal = model_of(saved, at).term_on(shifted(date("2027-01-01"), dice.below(600))).renewal
  chosen = measures(model_of(saved, at), renewal) else return

  // An older register has only the date.
  match (dice.one_in(2), at) {
    (true, 0) => saved.agreements[0].master.kept_renewal = renewal
    (true, _) => saved.agreements[0].orders[0].kept_renewal = renewal
    (false, _) => saved.apply(:update(at + 1, :keep(renewal)))
  }

  var has_lapsed = false
  for _ in 0..10 {
    saved.apply(dice.change(saved))
    for place, now in measures(model_of(saved, at), renewal) else [] {
      if now > chosen[place] { has_lapsed = true }
    }

    expect saved.all_papers()[at].contract().kept_renewal == if has_lapsed { none } else { renewal }
  }
}

fn expect_notice_as_modeled(standing: Standing, slow: Model, today: Date, has_moved: Bool) {
  notice = standing.contract().cancellation else panic("it has been canceled")
  last_day = slow.committed_through(today)
  (term, is_confirmed) = (slow.last_term(notice.sent), notice.confirmed_last_day is not none)
  is_risky =
    not is_confirmed and slow.terms().last() != term and not slow.is_safe(notice.sent, term)
  is_narrow = slow.terms().last() != term
    and slow.opens(term, notice.sent) is some(opens)
    and opens > slow.send_by(term)
  is_before_start = notice.sent < standing.contract().original.effective
  expect standing.status
    == if is_risky or ((has_moved or is_narrow or is_before_start) and not is_confirmed) {
      :check_notice
    } else if slow.shown_last_day() is none {
      :check_dates
    } else if last_day < today {
      :ended
    } else {
      :ending
    }

  resend_by: List<Date> = if is_risky { [slow.send_by(term)] } else { [] }
  expect reminders_for(standing).map(it => it.day) == resend_by.filter(day => day >= today)
}

test "a notice looks settled unless it was risky or before the start, or its last day has moved later" (
  seed: u32,
) {
  set_time_limit(120s)
  var dice = Dice { numbers: random.new(seed) }
  var saved = dice.register()
  var accepted = [0, 1].map(at => model_of(saved, at).last_day())
  for _ in 0..10 {
    change = dice.change(saved)
    saved.apply(change)
    today = shifted(date("2027-01-01"), dice.below(1500))
    for at, papers in saved.all_papers() {
      if papers.contract().cancellation is none { continue }
      slow = model_of(saved, at)
      last_day = slow.last_day() else panic("a canceled contract ends")
      if change is :update(id, :cancel(_)) and id == at + 1 { accepted[at] = last_day }

      has_moved = accepted[at] is some(day) and day < last_day
      expect_notice_as_modeled(standing_in(saved, papers, today), slow, today, has_moved)
    }
  }
}

test "a notice that's sent as the terms ease is flagged and reminded of if it's risky" (seed: u32) {
  var dice = Dice { numbers: random.new(seed) }
  var saved = dice.register()
  at = dice.below(2)
  term = model_of(saved, at).term_on(shifted(date("2028-06-01"), dice.below(300)))

  // It takes an amendment that's close to the send-by date, which would otherwise be rare.
  effective = shifted(term.renewal, -dice.below(30))
  clauses = Clauses { notice: Notice { length: dice.below(5), unit: :days } }
  saved.apply(:update(at + 1, :amend(Document { id: 99, title: "Easier", effective, clauses })))
  sent = shifted(effective, 5 - dice.below(30))
  saved.apply(:update(at + 1, :cancel(Cancellation { sent })))

  slow = model_of(saved, at)
  for today in [sent, slow.send_by(term), shifted(slow.send_by(term), 1), term.renewal] {
    expect_notice_as_modeled(standing_in(saved, saved.all_papers()[at], today), slow, today, false)
  }
}

test "a window agrees with the model, from any day" (seed: u32) {
  var dice = Dice { numbers: random.new(seed), has_windows: true }
  (saved, day) = (dice.register(), shifted(date("2027-01-01"), dice.below(900)))
  for at, papers in saved.all_papers() {
    (slow, from) = (model_of(saved, at), shifted(day, -dice.below(400)))
    deadline = deadline_for(papers, saved.calendar, period_on(papers, day))
    window = window_for(papers, saved.calendar, deadline, from)
    expect window?.opens == slow.opens(slow.term_on(day), from)
    expect window?.send_from == slow.send_from(slow.term_on(day), from)
  }
}

test "days off that are added near a window never open it sooner, unless it's too narrow" (
  seed: u32,
) {
  var dice = Dice { numbers: random.new(seed), has_windows: true }
  var saved = dice.register()
  (at, today) = (dice.below(2), shifted(date("2027-01-01"), dice.below(700)))
  before = standing_in(saved, saved.all_papers()[at], today)
  was = before.next?.window else return

  first = dice.pick(was.send_from.through(before.committed_through))
  saved.apply(:add_closure(Closure {
    name: "Shutdown",
    first,
    last: shifted(first, dice.below(20)),
  }))

  after = standing_in(saved, saved.all_papers()[at], today)
  if after.next?.deadline.period == before.next?.deadline.period {
    expect after.next?.window is some(now) and (was.send_from <= now.send_from or now.is_narrow())
  }
}

fn with_notice(saved: Register, at: Int, notice: Cancellation?) -> Register {
  var changed = saved
  changed.apply(:update(at + 1, :cancel(notice)))
  changed
}

// Returns all that's worked out for each contract, without what's recorded or the label.
fn workings(saved: Register, today: Date) -> List<Text> {
  saved.all_papers().map(papers => {
    it = standing_in(saved, papers, today)
    cost = it.next.map(next => cost_of_missing(it, next.deadline)) else 0
    days = [
      it.ending?.last_day,
      it.next?.send_by(),
      it.to_decide?.send_by(),
      it.next?.send_from(),
      it.missed?.send_by(),
    ]
    reminded = reminders_for(it).map(event => "{event.day} {event.description}")
    "{days.map(day => day?.text() else "").join(",")} {it.committed()} {cost} {reminded.join(",")}"
  })
}

test "a notice near its window is flagged as modeled, and changes nothing if it's early" (
  seed: u32,
) {
  set_time_limit(120s)
  var dice = Dice { numbers: random.new(seed), has_windows: true }
  at = dice.below(2)
  unsent = with_notice(dice.register(), at, none)
  (before, day) = (model_of(unsent, at), shifted(date("2027-01-01"), dice.below(700)))
  edge = before.send_from(before.last_term(day), day) else day
  sent = shifted(edge, dice.pick([-60, -3, -1, 0, 0, 1]))
  (saved, today) = (with_notice(unsent, at, Cancellation { sent }), shifted(sent, dice.below(200)))
  (slow, standing) = (model_of(saved, at), standing_in(saved, saved.all_papers()[at], today))

  if slow.is_too_early(sent) {
    ends_anyway = slow.last_day() is some(last_day) and last_day < slow.last_term(sent).renewal
    is_before_start = sent < standing.contract().original.effective
    expect (standing.status == :check_notice) == (is_before_start or not ends_anyway)
    expect workings(saved, today) == workings(unsent, today)
  } else {
    expect standing.ending?.last_day == slow.last_day()
    expect_notice_as_modeled(standing, slow, today, false)
  }
}

test "no day of a window that's offered is too early, and a maximum moves no send-by date" (
  seed: u32,
) {
  var dice = Dice { numbers: random.new(seed), has_windows: true }
  (saved, today) = (dice.register(), shifted(date("2027-01-01"), dice.below(700)))
  for papers in saved.all_papers() {
    plain = Papers {
      ..papers,
      master: without_maximums(papers.master),
      order: papers.order.map(it => without_maximums(it)),
    }

    for it in chances_before(standing_in(saved, papers, today), shifted(today, 400)) {
      last = it.deadline.send_by()
      expect last == deadline_for(plain, saved.calendar, it.deadline.period).send_by()
      first = it.window?.send_from else continue
      for sent in [first, dice.pick(first.through(last)), last] {
        expect not is_too_early(papers, saved.calendar, sent)
      }
    }
  }
}

fn without_maximums(take contract: Contract) -> Contract {
  if edit contract.original.clauses.notice is some(notice) { notice.max_length = none }
  for edit amendment in contract.amendments {
    if edit amendment.clauses.notice is some(notice) { notice.max_length = none }
  }

  contract
}
