// What's recorded about agreements and orders. Everything else is derived from this.
import json { Json }
import time { Date }
import ./clauses { Clauses, Money, Months, max_term_months }
import ./dates { Anchor, EnteredAnchor, EnteredDate, add_days }

// A contract as it was signed, or an amendment to one. An amendment can also move the renewal date.
pub data Document is Json {
  key id: Int,
  title: Text,
  effective: EnteredDate,
  clauses: Clauses,
  moved_renewal: EnteredAnchor? = none,
}

// The last day is derived from when the notice was sent, unless the supplier has confirmed one.
pub data Cancellation is Json { sent: EnteredDate, confirmed_last_day: EnteredDate? = none }

// How long a term lasts, and what the contract's own bills for it come to.
pub data Extent is Json { last_day: Date, cost: Money }

// An order may be ended by its agreement partway through a term, and `served` is the part before.
pub data ChosenTerm is Json { whole: Extent, served: Extent }

// Why the choice to let this renewal go ahead no longer stands.
pub data Lapse is Json { renewal: Date, chosen: Extent, became: Extent }

// A first term's last day. `keeps_month_end` is about the renewal on the day after it.
pub data TermEnd is Json { last_day: Date, keeps_month_end: Bool = true }

pub fn TermEnd.renewal(self) -> Anchor {
  Anchor { date: add_days(@last_day, 1), keeps_month_end: @keeps_month_end }
}

pub fn latest_last_day(start: Anchor) -> Date {
  claim result.day_number() + 1 == start.after(240).day_number()

  add_days(start.after(max_term_months), -1)
}

// An agreement or an order. Its first term is given either in months or by its end. Its amendments
// are in the order that they were recorded.
pub data Contract is Json {
  key id: Int,
  name: Text,
  original: Document,
  first_term_months: Months? = none,
  first_term_end: TermEnd? = none,
  keeps_month_end: Bool = true,
  amendments: List<Document> = [],
  cancellation: Cancellation? = none,
  accepted_last_day: Date? = none,  // This was the last day when the cancellation was last saved.
  kept_renewal: Date? = none,       // Someone has decided to let the renewal on this day go ahead.
  kept_term: ChosenTerm? = none,    // This is what they agreed to by that.
  lapse: Lapse? = none,
}
  where match first_term_end {
    some(end) => first_term_months is none
      and original.effective
        <= end.last_day
        <= latest_last_day(Anchor { date: original.effective, keeps_month_end })
    none => first_term_months is not none
  }, "has no valid first term"

pub fn Contract.start(self) -> Date { @original.effective }

pub fn Contract.anchor(self) -> Anchor {
  Anchor { date: @original.effective, keeps_month_end: @keeps_month_end }
}

// An agreement states every term. An order states its own fee, and may leave out the rest.
pub type Master = Contract where it.original.clauses.is_complete()
pub type Order = Contract where it.original.clauses.states(:fee)

pub data Agreement is Json {
  supplier: Text,
  master: Master,
  orders: List<Order> = [],
  is_example: Bool = false,
}

// Whether a contract couldn't be read because its last day isn't a date, or it broke Contract's
// `where`. That's the only rule about a whole contract that has a message of its own.
pub fn is_about_first_term(error: json.Error) -> Bool {
  fields = error.path.split('.').map(step => step.cut('[').0).list()
  is_whole_contract = fields.last() is some("master" | "orders")
  fields.has("first_term_end") or (is_whole_contract and error.has_own_message())
}
