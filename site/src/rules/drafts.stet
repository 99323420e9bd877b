// What a form holds while it's being filled in, and how that becomes a record.
import time { Date }
import unicode
import ./clauses {
  Billing, Clauses, Delivery, DeliveryDays, Dependence, Fee, Method, Months, Notice, NoticeLength,
  NoticeUnit, Price, Topic,
}
import ./contracts { Contract, Document }
import ./dates { EnteredDate }

pub data Invalid { message: Text }

pub fn refuse(message: Str) -> never { fail Invalid { message } }

pub fn entered_text(text: Str, name: Str) -> Text {
  trimmed = unicode.trim(text)
  if trimmed.is_empty() { refuse("Enter {name}.") }
  trimmed
}

pub fn entered_date(day: Date?, name: Str) -> EnteredDate {
  EnteredDate.of(day else refuse("Enter {name}.")) else refuse(
    "Check the year of {name}. It has to be from {dates.first_year} to {dates.last_year}."
  )
}

// Only the topics in `stated` are saved. The notice period starts out blank, since a guess that
// nobody noticed would give a wrong date.
pub data ClausesDraft {
  stated: List<Topic> = [],
  renews: Bool = true,
  renewal_months: Months? = 12,
  notice_length: NoticeLength? = none,
  notice_unit: NoticeUnit = :days,
  method: Method = :email,
  delivery_days: DeliveryDays? = 1,
  address: Text = "",
  amount: Price? = none,
  per: Billing = :month,
  dependence: Dependence = :ends_with_it,
}

pub fn ClausesDraft.of(saved: Clauses) -> ClausesDraft {
  var draft = ClausesDraft { stated: Topic.all.filter(topic => saved.states(topic)) }
  draft.renews = saved.renewal != :expires
  if saved.renewal is some(:renews(months)) { draft.renewal_months = months }
  if saved.notice is some(it) {
    (draft.notice_length, draft.notice_unit) = (it.length, it.unit)
  }

  if saved.delivery is some(it) {
    (draft.method, draft.delivery_days) = (it.method, it.business_days)
  }

  if saved.address is some(it) { draft.address = it }
  if saved.fee is some(it) { (draft.amount, draft.per) = (it.amount, it.per) }
  if saved.dependence is some(it) { draft.dependence = it }
  draft
}

pub fn ClausesDraft.set_stated(edit self, topic: Topic, is_stated: Bool) {
  @stated = Topic.all.filter(other => if other == topic { is_stated } else { @stated.has(other) })
}

pub fn ClausesDraft.read(self) -> Clauses {
  var entered = Clauses {}
  for topic in @stated {
    match topic {
      :renewal if not @renews => entered.renewal = :expires
      :renewal =>
        entered.renewal = :renews(@renewal_months else refuse("Enter how long it renews for."))
      :notice => entered.notice = @read_notice()
      :delivery => entered.delivery = Delivery {
        method: @method,
        business_days: @delivery_days else refuse("Enter the delivery time."),
      }
      :address => entered.address = unicode.trim(@address)
      :fee => entered.fee = Fee { amount: @amount else refuse("Enter the fee, or 0."), per: @per }
      :dependence => entered.dependence = @dependence
    }
  }

  entered
}

fn ClausesDraft.read_notice(self) -> Notice {
  length = @notice_length else refuse("Enter the notice period.")
  if @notice_unit == :months and length > clauses.max_notice_months {
    refuse("A notice period can be up to {clauses.max_notice_months} months. Did you mean days?")
  }

  Notice { length, unit: @notice_unit }
}

pub data ContractDraft {
  name: Text = "",
  title: Text = "",
  start: Date? = none,
  keeps_month_end: Bool = true,
  first_term_months: Months? = 12,
  clauses: ClausesDraft,
}

pub fn ContractDraft.of(saved: Contract) -> ContractDraft {
  ContractDraft {
    name: saved.name,
    title: saved.original.title,
    start: saved.start(),
    keeps_month_end: saved.keeps_month_end,
    first_term_months: saved.first_term_months,
    clauses: ClausesDraft.of(saved.original.clauses),
  }
}

// A document that's given no title is named for its contract, as in "Cleaning agreement".
pub fn ContractDraft.read(self, id: Int, kind: Str) -> Contract {
  name = entered_text(@name, "what it's for")
  title = if unicode.trim(@title).is_empty() { "{name} {kind}" } else { unicode.trim(@title) }
  effective = entered_date(@start, "the start date")
  Contract {
    id,
    name,
    first_term_months: @first_term_months else refuse("Enter the length of the first term."),
    original: Document { id, title, effective, clauses: @clauses.read() },
    keeps_month_end: @keeps_month_end,
  }
}
