// What a form holds while it's being filled in, and how that becomes a record.
import time { Date }
import unicode
import ./calendar { Calendar, Closure, max_closure_days, max_yearly_closures }
import ./clauses {
  Billing, Clauses, Delivery, DeliveryDays, Dependence, Fee, Method, Months, Notice, NoticeLength,
  NoticeUnit, Price, Topic,
}
import ./contracts { Cancellation, Contract, Document, TermEnd, latest_last_day }
import ./dates { Anchor, EnteredDate }
import ./month_ends { Answer, SavedRenewals, StartAnswer }

pub data Invalid { message: Text }

pub fn refuse(message: Str) -> never { fail Invalid { message } }

pub fn entered_text(text: Str, name: Str) -> Text {
  trimmed = unicode.trim(text)
  if trimmed.is_empty() { refuse("Enter {name}.") }
  trimmed
}

pub fn entered_date(day: Date?, name: Str) -> EnteredDate {
  EnteredDate.of(day else refuse("Enter {name}.")) else refuse(
    "Check the year of {name}. It has to be from {dates.first_year} to {dates.last_year}."
  )
}

// Only the topics in `stated` are saved. The notice period starts out blank, since a guess that
// nobody noticed would give a wrong date.
pub data ClausesDraft {
  stated: List<Topic> = [],
  renews: Bool = true,
  renewal_months: Months? = 12,
  notice_length: NoticeLength? = none,
  notice_max_length: NoticeLength? = none,
  notice_unit: NoticeUnit = :days,
  method: Method = :email,
  delivery_days: DeliveryDays? = 1,
  address: Text = "",
  amount: Price? = none,
  per: Billing = :month,
  dependence: Dependence = :ends_with_it,
}

// The fields of a term that isn't stated hold what's `suggested`, in case it's switched on.
pub fn ClausesDraft.of(saved: Clauses, suggested: Clauses = Clauses {}) -> ClausesDraft {
  var draft = ClausesDraft { stated: Topic.all.filter(topic => saved.states(topic)) }
  draft.fill(suggested)
  draft.fill(saved)
  draft
}

fn ClausesDraft.fill(edit self, saved: Clauses) {
  if saved.renewal is some(it) { @renews = it != :expires }
  if saved.renewal is some(:renews(months)) { @renewal_months = months }
  if saved.notice is some(it) {
    (@notice_length, @notice_max_length, @notice_unit) = (it.length, it.max_length, it.unit)
  }

  if saved.delivery is some(it) { (@method, @delivery_days) = (it.method, it.business_days) }

  if saved.address is some(it) { @address = it }
  if saved.fee is some(it) { (@amount, @per) = (it.amount, it.per) }
  if saved.dependence is some(it) { @dependence = it }
}

pub fn ClausesDraft.set_stated(edit self, topic: Topic, is_stated: Bool) {
  @stated = Topic.all.filter(other => if other == topic { is_stated } else { @stated.has(other) })
}

pub fn ClausesDraft.read(self) -> Clauses {
  var entered = Clauses {}
  for topic in @stated {
    match topic {
      :renewal if not @renews => entered.renewal = :expires
      :renewal =>
        entered.renewal = :renews(@renewal_months else refuse("Enter how long it renews for."))
      :notice => entered.notice = @read_notice()
      :delivery => entered.delivery = Delivery {
        method: @method,
        business_days: @delivery_days else refuse("Enter the delivery time."),
      }
      :address => entered.address = unicode.trim(@address)
      :fee => entered.fee = Fee { amount: @amount else refuse("Enter the fee, or 0."), per: @per }
      :dependence => entered.dependence = @dependence
    }
  }

  entered
}

fn ClausesDraft.read_notice(self) -> Notice {
  length = @notice_length else refuse("Enter the notice period.")
  if @notice_max_length is some(most) and most <= length {
    refuse("\"No more than\" has to be greater than the length of notice.")
  }

  if @notice_unit == :months and (@notice_max_length else length) > clauses.max_notice_months {
    refuse("A notice period can be up to {clauses.max_notice_months} months. Did you mean days?")
  }

  Notice { length, unit: @notice_unit, max_length: @notice_max_length }
}

const usual_term_months = 12

pub type TermForm = in_months | by_last_day

// Only the first term's fields for `term_form` are saved. Each checkbox about the month's end has
// one field: `start_answer` for the start date, and `renewal_answer` for the day after a last day.
pub data ContractDraft {
  name: Text = "",
  title: Text = "",
  start: Date? = none,
  start_answer: StartAnswer = :shared(true),
  term_form: TermForm = :in_months,
  first_term_months: Months? = usual_term_months,
  last_day: Date? = none,
  renewal_answer: Answer = :given(true),
  clauses: ClausesDraft,
}

pub fn ContractDraft.of(saved: Contract) -> ContractDraft {
  if_switched = Answer.carried(SavedRenewals.of(saved))
  basics = ContractDraft {
    name: saved.name,
    title: saved.original.title,
    start: saved.start(),
    clauses: ClausesDraft.of(saved.original.clauses),
  }

  match saved.first_term_end {
    none => ContractDraft {
      ..basics,
      first_term_months: saved.first_term_months,
      start_answer: :shared(saved.keeps_month_end),
      renewal_answer: if_switched,
    }
    some(end) => ContractDraft {
      ..basics,
      term_form: :by_last_day,
      last_day: end.last_day,
      start_answer: :apart(saved.keeps_month_end, if_switched),
      renewal_answer: :given(end.keeps_month_end),
    }
  }
}

// Whether the start date means the end of the month. The form shows this, and saves it.
pub fn ContractDraft.start_keeps_month_end(self) -> Bool {
  match @start_answer {
    :shared(answer) => answer
    :apart(bills, _) if @term_form == :by_last_day => bills
    :apart(bills, in_months) => in_months.for_renewal(@start, @first_term_months) else bills
  }
}

pub fn ContractDraft.answer_for_start(edit self, answer: Bool) {
  claim @start_keeps_month_end() == answer

  @start_answer = match @start_answer {
    :shared(_) => :shared(answer)
    :apart(_, in_months) if @term_form == :by_last_day => :apart(answer, in_months)
    :apart(bills, _) => :apart(bills, :given(answer))
  }
}

pub fn ContractDraft.day_after_last(self) -> Date? { @last_day?.plus_days(1) }

// Whether the day after the last day means the end of the month. The form shows this, and saves it.
pub fn ContractDraft.renewal_keeps_month_end(self) -> Bool {
  @renewal_answer.for_renewal(@day_after_last(), 0) else true
}

pub fn ContractDraft.answer_for_renewal(edit self, answer: Bool) {
  claim @renewal_keeps_month_end() == answer

  @renewal_answer = :given(answer)
}

// A document that's given no title is named for its contract, as in "Cleaning agreement".
// `saved` is the contract that's being corrected.
pub fn ContractDraft.read(self, id: Int, kind: Str, saved: Contract?) -> Contract {
  claim if succeeds {
    @start == result.original.effective and @start_keeps_month_end() == result.keeps_month_end
  }

  claim if succeeds {
    match @term_form {
      :in_months => @first_term_months == result.first_term_months and result.first_term_end is none
      :by_last_day => result.first_term_end is some(end)
        and @last_day == end.last_day
        and @renewal_keeps_month_end() == end.keeps_month_end
    }
  }

  claim if succeeds and saved is some(was) {
    (every it in was.amendments { result.original.effective <= it.effective })
      and if was.cancellation?.confirmed_last_day is some(last) {
        result.original.effective <= last
      }
  }

  name = entered_text(@name, "what it's for")
  title = if unicode.trim(@title).is_empty() { "{name} {kind}" } else { unicode.trim(@title) }
  effective = entered_date(@start, "the start date")
  if saved is some(was) { check_new_start(was, effective) }

  var first_term_months: Months? = none, first_term_end: TermEnd? = none
  match @term_form {
    :in_months => first_term_months =
      some(@first_term_months else refuse("Enter the length of the first term."))
    :by_last_day => first_term_end = @read_term_end(effective)
  }

  Contract {
    id,
    name,
    first_term_months,
    first_term_end,
    original: Document { id, title, effective, clauses: @clauses.read() },
    keeps_month_end: @start_keeps_month_end(),
  }
}

fn ContractDraft.read_term_end(self, start: EnteredDate) -> TermEnd {
  spec latest = latest_last_day(Anchor { date: start, keeps_month_end: @start_keeps_month_end() })
  claim succeeds == (@last_day is some(day) and start <= day <= latest)

  last_day = @last_day else refuse("Enter the last day of the first term.")
  if last_day < start {
    refuse("The first term's last day can't come before the start date.")
  }

  if last_day > latest_last_day(Anchor { date: start, keeps_month_end: @start_keeps_month_end() }) {
    refuse("A first term can be up to {clauses.max_term_months} months long. Check its last day.")
  }

  TermEnd { last_day, keeps_month_end: @renewal_keeps_month_end() }
}

fn check_new_start(saved: Contract, start: Date) {
  if saved.amendments.first_where(it => it.effective < start) is some(older) {
    refuse(
      "{older.title} would take effect before the contract starts. Correct or remove it first."
    )
  }

  if saved.cancellation?.confirmed_last_day is some(last_day) and last_day < start {
    refuse("It can't start after its confirmed last day. Update the cancellation first.")
  }
}

pub data AmendmentDraft {
  title: Text,
  effective: Date? = none,
  clauses: ClausesDraft,
  moves_renewal: Bool = false,
  renewal_date: Date? = none,
  keeps_month_end: Bool = true,
}

pub fn AmendmentDraft.of(saved: Document, suggested: Clauses) -> AmendmentDraft {
  AmendmentDraft {
    title: saved.title,
    effective: saved.effective,
    clauses: ClausesDraft.of(saved.clauses, suggested: suggested),
    moves_renewal: saved.moved_renewal is not none,
    renewal_date: saved.moved_renewal?.date,
    keeps_month_end: saved.moved_renewal?.keeps_month_end else true,
  }
}

pub fn AmendmentDraft.read(self, id: Int, contract_start: Date) -> Document {
  claim if succeeds {
    @effective == result.effective and contract_start <= result.effective
  }

  claim if succeeds { @moves_renewal == (result.moved_renewal is not none) }
  claim if succeeds and result.moved_renewal is some(moved) {
    @renewal_date == moved.date
      and @keeps_month_end == moved.keeps_month_end
      and result.effective < moved.date
  }

  title = entered_text(@title, "the document's title")
  effective = entered_date(@effective, "the day that it takes effect")
  if effective < contract_start { refuse("It can't take effect before the contract starts.") }
  if @clauses.stated.is_empty() and not @moves_renewal {
    refuse("Tick at least one term to replace.")
  }

  var amendment = Document { id, title, effective, clauses: @clauses.read() }
  if @moves_renewal {
    date = entered_date(@renewal_date, "the new renewal date")
    if date <= effective {
      refuse("The new renewal date has to come after the amendment takes effect.")
    }

    amendment.moved_renewal = Anchor { date, keeps_month_end: @keeps_month_end }
  }

  amendment
}

pub data CancellationDraft { sent: Date?, confirmed_last_day: Date? = none }

pub fn CancellationDraft.read(self, contract_start: Date, today: Date) -> Cancellation {
  // Recording a cancellation takes its send-by date away, so a mere plan to cancel mustn't count.
  claim if succeeds { result.sent <= today }
  claim if succeeds {
    @sent == result.sent and @confirmed_last_day == result.confirmed_last_day
  }

  sent = entered_date(@sent, "the day that notice was sent")
  if sent > today {
    refuse("Record it once the notice has been sent, and not before.")
  }

  if @confirmed_last_day is none { return Cancellation { sent } }

  last_day = entered_date(@confirmed_last_day, "the last day")
  if last_day < contract_start {
    refuse("The last day can't come before the contract starts.")
  }

  Cancellation { sent, confirmed_last_day: last_day }
}

pub data ClosureDraft {
  name: Text = "",
  first: Date? = none,
  last: Date? = none,
  is_yearly: Bool = false,
}

pub fn ClosureDraft.read(self, existing: Calendar) -> Closure {
  name = entered_text(@name, "a name")
  first = entered_date(@first, "the day")
  last = entered_date(@last else first, "the last day")
  if last < first { refuse("The last day can't come before the first.") }
  if time.days_between(first, last) >= max_closure_days {
    refuse("A closure can be up to {max_closure_days} days long.")
  }

  if @is_yearly and last != first { refuse("Only a single day can repeat every year.") }
  if @is_yearly and existing.closures.count(it => it.is_yearly) >= max_yearly_closures {
    refuse("Up to {max_yearly_closures} days can repeat every year.")
  }

  closure = Closure { name, first, last, is_yearly: @is_yearly }
  if existing.closures.has(closure) { refuse("That's already on the list.") }
  closure
}
