// The whole register, which is what's saved, and the changes that can be made to it.
import json { Json }
import time { Date }
import ./calendar { Calendar, Closure }
import ./contracts { Agreement, Cancellation, Contract, Document, Master, Order }
import ./holidays { Region }
import ./papers { Papers }

pub table Currency | code: Str | label: Str {
  usd              | "USD"     | "US dollar"
  gbp              | "GBP"     | "Pound sterling"
  eur              | "EUR"     | "Euro"
  cad              | "CAD"     | "Canadian dollar"
  aud              | "AUD"     | "Australian dollar"
}

Currency is Json

pub data Register is Json {
  agreements: List<Agreement>,
  calendar: Calendar = Calendar {},
  currency: Currency = :usd,
}

// The contract that was to be changed has been deleted, as by another tab.
pub data Missing {}

// Returns the agreement, and then each of its orders.
pub fn family_of(agreement: Agreement) -> List<Papers> {
  [Papers.of(agreement)] + agreement.orders.map(order => Papers.of(agreement, order: copy order))
}

pub fn Register.all_papers(self) -> List<Papers> { @agreements.flat_map(family_of) }

// Returns none unless the text is a register in which an id means just one thing.
pub fn read_backup(text: Str) -> Register? {
  register = try json.try_decode<Register>(text)
  contracts = register.all_papers().map(papers => copy papers.contract())
  documents = contracts.flat_map(contract => [contract.original] + contract.amendments)
  if are_distinct(contracts.map(it => it.id)) and are_distinct(documents.map(it => it.id)) {
    register
  } else {
    none
  }
}

fn are_distinct(ids: [Int]) -> Bool { Set.of(ids).size == ids.size }

// What can happen to a contract after it's signed.
pub type Update = amend(Document) | remove_amendment(Int) | cancel(Cancellation?) | keep(Date?)

pub type Change =
  | add_agreement(supplier: Text, master: Master)
  | correct_agreement(supplier: Text, master: Master)
  | add_order(agreement_id: Int, order: Order)
  | correct_order(Order)
  | update(id: Int, update: Update)
  | remove(id: Int)
  | remove_examples
  | add_closure(Closure)
  | remove_closure(Closure)
  | set_region(Region)
  | set_currency(Currency)
  | restore(Register)

pub fn updated(take contract: Contract, update: Update) -> Contract {
  // An amendment never rewrites what was signed.
  claim identical(result.original, old contract.original)

  match update {
    :amend(amendment) => match contract.amendments.find_where(it => it.id == amendment.id) {
      some(at) => contract.amendments[at] = amendment
      none => contract.amendments.push(amendment)
    }
    :remove_amendment(id) => contract.amendments.retain(it => it.id != id)
    :cancel(cancellation) => contract.cancellation = cancellation
    :keep(renewal) => contract.kept_renewal = renewal
  }

  contract
}

// A correction changes what was signed, and keeps all that has happened since.
fn corrected(saved: Contract, entered: Contract) -> Contract {
  Contract {
    ..entered,
    amendments: copy saved.amendments,
    cancellation: saved.cancellation,
    kept_renewal: saved.kept_renewal,
  }
}

// Returns the position of a contract's agreement, and its own among the orders if it's one of them.
fn Register.locate(self, id: Int) -> (Size, Size?) {
  for at, agreement in @agreements {
    if agreement.master.id == id { return (at, none) }
    if agreement.orders.find_where(order => order.id == id) is some(order_at) {
      return (at, order_at)
    }
  }

  fail Missing {}
}

pub fn Register.apply(edit self, change: Change) {
  claim if fails { identical(self, old self) }

  match change {
    :add_agreement(supplier, master) => @agreements.push(Agreement { supplier, master })
    :correct_agreement(supplier, master) => {
      (at, _) = @locate(master.id)
      edit agreement = @agreements[at]
      agreement.supplier = supplier
      agreement.master = corrected(agreement.master, master)
      agreement.is_example = false
    }
    :add_order(agreement_id, order) => {
      (at, _) = @locate(agreement_id)
      @agreements[at].orders.push(order)
    }
    :correct_order(order) => {
      (at, some(order_at)) = @locate(order.id) else fail Missing {}
      @agreements[at].orders[order_at] = corrected(@agreements[at].orders[order_at], order)
      @agreements[at].is_example = false
    }
    :update(id, update) => match @locate(id) {
      (at, none) => @agreements[at].master = updated(copy @agreements[at].master, update)
      (at, some(order_at)) =>
        @agreements[at].orders[order_at] = updated(copy @agreements[at].orders[order_at], update)
    }
    :add_closure(closure) => @calendar.closures.push(closure)
    :remove_closure(closure) => @calendar.closures.retain(other => other != closure)
    :set_region(region) => @calendar.region = region
    :set_currency(currency) => @currency = currency
    :restore(backup) => self = backup
    :remove_examples => @agreements.retain(agreement => not agreement.is_example)
    :remove(id) => match @locate(id) {
      (at, none) => _ = @agreements.remove(at)
      (at, some(order_at)) => _ = @agreements[at].orders.remove(order_at)
    }
  }
}
