// The whole register, which is what's saved, and the changes that can be made to it.
import json { Json }
import time { Date }
import ./calendar { Calendar, Closure }
import ./contracts {
  Agreement, Cancellation, Contract, Document, Master, Order, is_about_first_term,
}
import ./decisions { reviewed }
import ./drafts { refuse }
import ./holidays { Region }
import ./papers { Papers }

pub table Currency | code: Str | label: Str {
  usd              | "USD"     | "US dollar"
  gbp              | "GBP"     | "Pound sterling"
  eur              | "EUR"     | "Euro"
  cad              | "CAD"     | "Canadian dollar"
  aud              | "AUD"     | "Australian dollar"
}

Currency is Json

pub data Register is Json {
  agreements: List<Agreement>,
  calendar: Calendar = Calendar {},
  currency: Currency = :usd,
}

// The contract that was to be changed has been deleted, as by another tab.
pub data Missing {}

// Returns the agreement, and then each of its orders.
pub fn family_of(agreement: Agreement) -> List<Papers> {
  [Papers.of(agreement)] + agreement.orders.map(order => Papers.of(agreement, order: copy order))
}

pub fn Register.all_papers(self) -> List<Papers> { @agreements.flat_map(family_of) }

pub fn Register.orders_under(self, id: Int) -> List<Papers> {
  family_of(@agreements.first_where(it => it.master.id == id) else return [])[1..]
}

const not_a_backup = "That file isn't a backup of a register, so nothing was changed."

const bad_first_term = "That backup has a first term that isn't allowed, so nothing was changed. "
  + "A first term needs either a number of months, "
  + "or a last day from its start date to the day on which 240 months would end."

// Fails with the reason, unless the text is a register in which an id means just one thing.
pub fn read_backup(text: Str) -> Register {
  register = json.decode<Register>(text) catch e {
    refuse(if is_about_first_term(e) { bad_first_term } else { not_a_backup })
  }

  contracts = register.all_papers().map(papers => copy papers.contract())
  documents = contracts.flat_map(contract => [contract.original] + contract.amendments)
  if are_distinct(contracts.map(it => it.id)) and are_distinct(documents.map(it => it.id)) {
    register
  } else {
    refuse(not_a_backup)
  }
}

fn are_distinct(ids: [Int]) -> Bool { Set.of(ids).size == ids.size }

// What can happen to a contract after it's signed.
pub type Update = amend(Document) | remove_amendment(Int) | cancel(Cancellation?) | keep(Date?)

pub type Change =
  | add_agreement(supplier: Text, master: Master)
  | correct_agreement(supplier: Text, master: Master)
  | add_order(agreement_id: Int, order: Order)
  | correct_order(Order)
  | update(id: Int, update: Update)
  | remove(id: Int)
  | remove_examples
  | add_closure(Closure)
  | remove_closure(Closure)
  | set_region(Region)
  | set_currency(Currency)
  | restore(Register)

pub fn updated(take contract: Contract, update: Update) -> Contract {
  // An amendment never rewrites what was signed.
  claim identical(result.original, old contract.original)

  // An update changes what it names, and nothing else.
  claim identical(result, match update {
    :amend(_) | :remove_amendment(_) => Contract { ..old contract, amendments: result.amendments }
    :cancel(cancellation) => Contract { ..old contract, cancellation, accepted_last_day: none }
    :keep(kept_renewal) => Contract { ..old contract, kept_renewal, kept_term: none, lapse: none }
  })

  // The order of recording settles a tie, so a new amendment goes last and no other moves.
  spec recorded = old contract.amendments
  claim if update is :remove_amendment(id) {
    result.amendments == recorded.filter(it => it.id != id)
  }

  claim if update is :amend(amendment) {
    result.amendments == match recorded.find_where(it => it.id == amendment.id) {
      some(at) => recorded[..at] + [amendment] + recorded[at + 1..]
      none => recorded + [amendment]
    }
  }

  match update {
    :amend(amendment) => match contract.amendments.find_where(it => it.id == amendment.id) {
      some(at) => contract.amendments[at] = amendment
      none => contract.amendments.push(amendment)
    }
    :remove_amendment(id) => contract.amendments.retain(it => it.id != id)
    :cancel(cancellation) =>
      (contract.cancellation, contract.accepted_last_day) = (cancellation, none)
    :keep(renewal) =>
      (contract.kept_renewal, contract.kept_term, contract.lapse) = (renewal, none, none)
  }

  contract
}

// A correction changes what was signed, and keeps all that has happened since.
fn corrected(saved: Contract, entered: Contract) -> Contract {
  // This lists what may change, so that a field that's added later has to be kept too.
  claim identical(result, Contract {
    ..saved,
    id: entered.id,
    name: entered.name,
    original: entered.original,
    first_term_months: entered.first_term_months,
    first_term_end: entered.first_term_end,
    keeps_month_end: entered.keeps_month_end,
  })

  Contract {
    ..entered,
    amendments: copy saved.amendments,
    cancellation: saved.cancellation,
    accepted_last_day: saved.accepted_last_day,
    kept_renewal: saved.kept_renewal,
    kept_term: saved.kept_term,
    lapse: saved.lapse,
  }
}

// Returns the position of a contract's agreement, and its own among the orders if it's one of them.
fn Register.locate(self, id: Int) -> (Size, Size?) {
  for at, agreement in @agreements {
    if agreement.master.id == id { return (at, none) }
    if agreement.orders.find_where(order => order.id == id) is some(order_at) {
      return (at, order_at)
    }
  }

  fail Missing {}
}

// Whether the change is about this contract, and turns it into `now`.
spec fn is_edited(was: Contract, now: Contract, change: Change) -> Bool {
  match change {
    :correct_agreement(_, master) => was.id == master.id and identical(now, corrected(was, master))
    :correct_order(order) => was.id == order.id and identical(now, corrected(was, order))
    :update(id, update) => was.id == id and identical(now, updated(was, update))
    else => false
  }
}

spec fn is_carried_out(before: [Agreement], after: [Agreement], change: Change) -> Bool {
  any at in 0..min(before.size, after.size) {
    (was, now) = (before[at], after[at])
    is_edited(was.master, now.master, change)
      or any order in 0..min(was.orders.size, now.orders.size) {
        is_edited(was.orders[order], now.orders[order], change)
      }
  }
}

// Whether every contract is still in its place, and as it was unless the change is about it.
spec fn spares_the_rest(before: [Agreement], after: [Agreement], change: Change) -> Bool {
  after.size >= before.size and every at, was in before {
    now = after[at]
    (is_edited(was.master, now.master, change)
        or (identical(now.master, was.master) and now.supplier == was.supplier))
      and now.orders.size >= was.orders.size
      and every order_at, order in was.orders {
        identical(now.orders[order_at], order) or is_edited(order, now.orders[order_at], change)
      }
  }
}

// Whether all that has gone is the agreement with this id and its orders, or the order with it.
spec fn is_removed(before: [Agreement], after: [Agreement], id: Int) -> Bool {
  any at, was in before {
    if was.master.id == id {
      after == before[..at] + before[at + 1..]
    } else {
      after.size == before.size
        and (every other, agreement in before { other == at or after[other] == agreement })
        and after[at] == Agreement { ..was, orders: after[at].orders }
        and any order_at, order in was.orders {
          order.id == id and after[at].orders == was.orders[..order_at] + was.orders[order_at + 1..]
        }
    }
  }
}

pub spec fn Register.has_agreement(self, id: Int) -> Bool {
  any agreement in @agreements { agreement.master.id == id }
}

pub spec fn Register.has_order(self, id: Int) -> Bool {
  any agreement in @agreements {
    any order in agreement.orders { order.id == id }
  }
}

// Makes a change, and compares every decision with what it has become. An older register doesn't
// say what its decisions were made on, so that's noted first.
pub fn Register.apply(edit self, change: Change) {
  claim if fails { identical(self, old self) }

  // Every change is recorded and then reviewed, even one of a kind that's added later.
  claim match as_recorded((old self).reviewed(), change) {
    some(recorded) => succeeds and identical(self, recorded.reviewed())
    none => fails
  }

  var changed = @reviewed()
  changed.record(change)
  self = changed.reviewed()
}

spec fn as_recorded(was: Register, change: Change) -> Register? {
  var register = was
  register.record(change) catch _ { return none }
  register
}

fn Register.reviewed(self) -> Register {
  claim identical(result, Register { ..self, agreements: result.agreements })
  claim result.agreements.size == @agreements.size
  claim every at, was in @agreements {
    identical(result.agreements[at], reviewed_family(was, @calendar))
  }

  agreements = @agreements.map(it => reviewed_family(it, @calendar))
  Register { ..self, agreements }
}

fn reviewed_family(agreement: Agreement, calendar: Calendar) -> Agreement {
  claim identical(result, Agreement { ..agreement, master: result.master, orders: result.orders })
  claim identical(result.master, reviewed(Papers.of(agreement), calendar))
  claim result.orders.size == agreement.orders.size
  claim every at, order in agreement.orders {
    identical(result.orders[at], reviewed(Papers.of(agreement, order: order), calendar))
  }

  var orders = List<Order>()
  for order in agreement.orders {
    orders.push(reviewed(Papers.of(agreement, order: copy order), calendar))
  }

  Agreement { ..agreement, master: reviewed(Papers.of(agreement), calendar), orders }
}

fn Register.record(edit self, change: Change) {
  spec was = old self
  claim if fails { identical(self, old self) }

  // A change is only refused if its contract has gone, or its id is that of the other kind.
  claim if fails {
    match change {
      :correct_agreement(_, master) => not was.has_agreement(master.id) or was.has_order(master.id)
      :correct_order(order) => not was.has_order(order.id) or was.has_agreement(order.id)
      :add_order(id, _) | :update(id, _) | :remove(id) =>
        not was.has_agreement(id) and not was.has_order(id)
      else => false
    }
  }

  claim if succeeds {
    match change {
      :add_agreement(supplier, master) =>
        @agreements == was.agreements + [Agreement { supplier, master }]
      :add_order(id, order) => was.has_order(id) or any agreement in @agreements {
        agreement.master.id == id and agreement.orders.last() == order
      }
      :correct_agreement(_, _) | :correct_order(_) | :update(_, _) =>
        is_carried_out(was.agreements, @agreements, change)
      :remove(id) => is_removed(was.agreements, @agreements, id)
      :remove_examples => @agreements == was.agreements.filter(it => not it.is_example)
      :restore(backup) => identical(self, backup)
      else => identical(@agreements, was.agreements)
    }
  }

  // What has been corrected is the person's own, so removing the examples leaves it.
  claim if succeeds and change is :correct_agreement(supplier, master) {
    any it in @agreements {
      it.master.id == master.id and it.supplier == supplier and not it.is_example
    }
  }

  claim if succeeds and change is :correct_order(order) {
    any it in @agreements {
      it.orders.any(other => other.id == order.id) and not it.is_example
    }
  }

  // Nor does an example ever gain a document, even by a kind of change that's added later.
  claim change is :restore(_)
      | :remove(_)
      | :update(_, :remove_amendment(_) | :cancel(_) | :keep(_))
    or every it in @agreements {
      if it.is_example { was.agreements.has(it) }
    }

  // Nothing is lost unless someone asks for that, even by a kind of change that's added later.
  claim change is :remove(_) | :remove_examples | :restore(_)
    or spares_the_rest(was.agreements, @agreements, change)

  // Every date depends on the holidays, so they only change when someone changes them.
  claim if change is not :restore(_) {
    @calendar.region == (if change is :set_region(region) { region } else { was.calendar.region })
      and @currency == (if change is :set_currency(currency) { currency } else { was.currency })
      and match change {
        :add_closure(closure) => @calendar.closures == was.calendar.closures + [closure]
        :remove_closure(closure) =>
          @calendar.closures == was.calendar.closures.filter(it => it != closure)
        else => identical(@calendar.closures, was.calendar.closures)
      }
  }

  match change {
    :add_agreement(supplier, master) => @agreements.push(Agreement { supplier, master })
    :correct_agreement(supplier, master) => {
      (at, none) = @locate(master.id) else fail Missing {}
      edit agreement = @agreements[at]
      agreement.supplier = supplier
      agreement.master = corrected(agreement.master, master)
      agreement.is_example = false
    }
    :add_order(agreement_id, order) => {
      (at, _) = @locate(agreement_id)
      @agreements[at].orders.push(order)
      @agreements[at].is_example = false
    }
    :correct_order(order) => {
      (at, some(order_at)) = @locate(order.id) else fail Missing {}
      @agreements[at].orders[order_at] = corrected(@agreements[at].orders[order_at], order)
      @agreements[at].is_example = false
    }
    :update(id, update) => {
      (at, order_at) = @locate(id)
      edit agreement = @agreements[at]
      match order_at {
        some(order) => agreement.orders[order] = updated(copy agreement.orders[order], update)
        none => agreement.master = updated(copy agreement.master, update)
      }

      if update is :amend(_) { agreement.is_example = false }
    }
    :add_closure(closure) => @calendar.closures.push(closure)
    :remove_closure(closure) => @calendar.closures.retain(other => other != closure)
    :set_region(region) => @calendar.region = region
    :set_currency(currency) => @currency = currency
    :restore(backup) => self = backup
    :remove_examples => @agreements.retain(agreement => not agreement.is_example)
    :remove(id) => match @locate(id) {
      (at, none) => _ = @agreements.remove(at)
      (at, some(order_at)) => _ = @agreements[at].orders.remove(order_at)
    }
  }
}
