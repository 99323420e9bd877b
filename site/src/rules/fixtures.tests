// Short ways to write the values that tests need.
import time { Date }
import ./clauses { Clauses, Delivery, Fee, Months, Notice, NoticeLength, NoticeUnit, Price }
import ./contracts { Cancellation, Contract, Document, TermEnd }
import ./papers { Papers }

pub fn date(text: Str) -> Date { Date.parse(text) else panic("that isn't a date") }

pub fn days(length: NoticeLength) -> Notice { Notice { length, unit: :days } }

pub fn between(length: NoticeLength, most: NoticeLength, unit: NoticeUnit = :days) -> Notice {
  Notice { length, unit, max_length: most }
}

pub fn monthly(amount: Price) -> Fee { Fee { amount, per: :month } }

pub const usual = Clauses {
  renewal: :renews(12),
  notice: days(30),
  delivery: Delivery { method: :email, business_days: 0 },
  address: "notices@acme.example",
  fee: monthly(100),
  dependence: :ends_with_it,
}

pub fn document(title: Str, effective: Str, clauses: Clauses) -> Document {
  Document { id: date(effective).day_number(), title, effective: date(effective), clauses }
}

pub fn contract(
  name: Str,
  start: Str,
  clauses: Clauses,
  months: Months = 12,
  amendments: List<Document> = [],
  id: Int = 1,
) -> Contract {
  Contract {
    id,
    name,
    original: document(name, start, clauses),
    first_term_months: months,
    amendments,
  }
}

pub fn agreement(
  start: Str,
  clauses: Clauses,
  months: Months = 12,
  amendments: List<Document> = [],
) -> Papers {
  Papers {
    supplier: "Acme",
    master: contract("Master", start, clauses, months: months, amendments: amendments),
  }
}

// Gives the contract's first term by its last day.
pub fn through(contract: Contract, last_day: Str, keeps_month_end: Bool = true) -> Contract {
  first_term_end = TermEnd { last_day: date(last_day), keeps_month_end }
  Contract { ..contract, first_term_months: none, first_term_end }
}

pub fn canceled(contract: Contract, sent: Str) -> Contract {
  Contract { ..contract, cancellation: Cancellation { sent: date(sent) } }
}

pub const windowed = Clauses { ..usual, notice: between(90, 120) }

// Its window for September 26, 2027 is from June 1 to June 25.
pub fn copier(clauses: Clauses = windowed, amendments: List<Document> = []) -> Contract {
  contract("Copier", "2026-09-26", clauses, amendments: amendments)
}

// An order for the copier, which doesn't renew until January 1, 2029.
pub fn two_year_toner() -> Contract {
  contract("Toner", "2027-01-01", Clauses { fee: monthly(500) }, months: 24, id: 2)
}
