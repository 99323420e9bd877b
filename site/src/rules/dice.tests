// Generates agreements, orders, calendars and changes for generated.tests. What a seed draws
// changes whenever this file does, so write out any case that's worth keeping.
import random
import time { Date }
import ./calendar { Calendar, Closure }
import ./clauses { Billing, Clauses, Delivery, Dependence, Fee, Money, Notice, NoticeUnit }
import ./contracts { Agreement, Cancellation, Contract, Document, TermEnd }
import ./dates { Anchor, add_months }
import ./fixtures { date }
import ./holidays { Region }
import ./model { Model, shifted }
import ./papers { Papers }
import ./register { Change, Register }

pub type Dice { numbers: random.Rng, has_windows: Bool }

pub fn Dice.new(seed: u32, has_windows: Bool = false) -> Dice {
  Dice { numbers: random.new(seed), has_windows }
}

pub fn Dice.below(edit self, limit: Int) -> Int { @numbers.below(limit) }

pub fn Dice.one_in(edit self, odds: Int) -> Bool { @below(odds) == 0 }

pub fn Dice.pick<T: Copy + Owned>(edit self, choices: [T]) -> T { choices[@below(choices.size)] }

// Returns one of so many days from the start of 2027, which is about when the contracts start.
pub fn Dice.day(edit self, days: Int) -> Date { shifted(date("2027-01-01"), @below(days)) }

// There are few days to choose from, so that amendments often fall on a renewal or on each other.
fn Dice.day_from(edit self, first: Date, months: Int) -> Date {
  month = add_months(first, @below(months))
  max(first, month.with_day(@pick([first.day, first.day, 1, 28, 30, 31])))
}

// Each term is stated one time in `odds`.
fn Dice.clauses(edit self, odds: Int) -> Clauses {
  var stated = Clauses { address: "Here" }
  if @one_in(odds) {
    stated.renewal = if @one_in(6) { :expires } else { :renews(@pick([1, 1, 2, 3, 12])) }
  }

  if @one_in(odds) { stated.notice = @notice() }

  if @one_in(odds) {
    stated.delivery = Delivery { method: :mail, business_days: @below(6) }
  }

  if @one_in(odds) { stated.fee = @fee() }
  if @one_in(odds) { stated.dependence = @pick(Dependence.all) }
  stated
}

fn Dice.notice(edit self) -> Notice {
  unit = @pick(NoticeUnit.all)
  length = @below(if unit == :months { 5 } else { 61 })
  if not @has_windows or @one_in(4) { return Notice { length, unit } }

  // Some windows are too narrow, and some are wider than a term.
  width = if unit == :months { 4 } else { @pick([5, 40, 200]) }
  Notice { length, unit, max_length: length + 1 + @below(width) }
}

fn Dice.fee(edit self) -> Fee {
  Fee { amount: Money.units(@pick([0, 1, 6450, 123_457])), per: @pick(Billing.all) }
}

fn Dice.amendment(edit self, id: Int, start: Date) -> Document {
  effective = @day_from(start, 18)
  var amendment = Document { id, title: "Amendment", effective, clauses: @clauses(3) }
  if @one_in(3) {
    moved = @day_from(shifted(effective, 1), 9)
    amendment.moved_renewal = Anchor { date: moved, keeps_month_end: @one_in(2) }
  }

  amendment
}

pub fn Dice.cancellation(edit self, start: Date) -> Cancellation {
  var cancellation = Cancellation { sent: shifted(start, @below(600) - 30) }
  if @one_in(3) { cancellation.confirmed_last_day = @day_from(start, 24) }
  cancellation
}

// It renews on one of the few days that amendments fall on, or else after its first day.
fn Dice.with_last_day(edit self, contract: Contract) -> Contract {
  last_day = max(contract.start(), shifted(@day_from(contract.start(), 14), -1))
  first_term_end = TermEnd { last_day, keeps_month_end: @one_in(2) }
  Contract { ..contract, first_term_months: none, first_term_end }
}

pub fn Dice.contract(edit self, id: Int, odds: Int) -> Contract {
  start = @day_from(date("2027-01-15"), 14)
  clauses = Clauses { ..@clauses(odds), fee: @fee() }
  var contract = Contract {
    id,
    name: "Contract",
    original: Document { id, title: "Original", effective: start, clauses },
    first_term_months: @pick([1, 3, 12]),
    keeps_month_end: @one_in(2),
  }

  if @one_in(2) { contract = @with_last_day(contract) }
  for number in 0..@below(5) {
    contract.amendments.push(@amendment(id * 10 + number, start))
  }

  if @one_in(4) { contract.cancellation = @cancellation(start) }
  contract
}

fn Dice.calendar(edit self) -> Calendar {
  var closures = List<Closure>()
  for _ in 0..@below(6) {
    (first, is_yearly) = (@day(1000), @one_in(2))
    last = if is_yearly { first } else { shifted(first, @below(45)) }
    closures.push(Closure { name: "Closed", first, last, is_yearly })
  }

  Calendar { region: @pick(Region.all), closures }
}

// Returns an agreement whose id is 1, with an order whose id is 2.
pub fn Dice.register(edit self) -> Register {
  agreement = Agreement { supplier: "Acme", master: @contract(1, 1), orders: [@contract(2, 3)] }
  Register { agreements: [agreement], calendar: @calendar() }
}

// Any change to that register that leaves both of its contracts in it, apart from a choice.
pub fn Dice.change(edit self, saved: Register) -> Change {
  var contract = copy saved.all_papers()[@below(2)].contract()
  (id, start) = (contract.id, contract.start())
  amendment_id = id * 10 + @below(6)
  match @below(8) {
    0 | 1 => :update(id, :amend(@amendment(amendment_id, start)))
    2 => :update(id, :remove_amendment(amendment_id))
    3 => :update(id, :cancel(if @one_in(2) { @cancellation(start) } else { none }))
    4 => :update(id, :cancel(contract.cancellation))
    5 => match @calendar().closures.first() {
      some(closure) => :add_closure(closure)
      none => :set_region(@pick(Region.all))
    }
    else => {
      other = @contract(id, if id == 1 { 1 } else { 3 })
      contract.original.clauses = other.original.clauses
      if @one_in(4) {
        contract = Contract {
          ..contract,
          first_term_months: @pick([1, 3, 12]),
          first_term_end: none,
        }

        if @one_in(2) { contract = @with_last_day(contract) }
      }

      if id == 1 { :correct_agreement("Acme", contract) } else { :correct_order(contract) }
    }
  }
}

// An agreement that has no orders, and whose renewal and notice change on `effective`.
pub data Changing { papers: Papers, calendar: Calendar, effective: Date }

// It may have chosen the renewal that's next when its terms change.
pub fn Dice.changing(edit self) -> Changing {
  var master = Contract { ..@contract(1, 1), cancellation: none }
  master.original.clauses.renewal = :renews(@pick([1, 1, 2, 3]))
  effective = @day_from(add_months(master.start(), 6), 12)
  clauses = Clauses { renewal: :renews(@pick([1, 3, 12, 36])), notice: fixtures.days(@below(200)) }
  master.amendments.push(Document { id: 99, title: "Change", effective, clauses })

  var papers = Papers { supplier: "Acme", master }
  calendar = @calendar()
  if @one_in(2) {
    papers.master.kept_renewal = Model.of(papers, calendar).term_on(shifted(effective, -1)).renewal
  }

  Changing { papers, calendar, effective }
}
