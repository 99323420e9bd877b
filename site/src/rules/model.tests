// A slow model of README.md's rules, which goes forward a day at a time. Of the real code it uses
// only the types and the public holidays, so keep it from calling any more.
import time { Date }
import ./calendar { Calendar }
import ./clauses { Clauses }
import ./contracts { Cancellation, Contract }
import ./dates { Anchor }
import ./papers { Papers }

// Generated contracts have to settle well before this.
const horizon = Date { year: 2037, month: 1, day: 1 }

pub data Model { master: Contract, order: Contract?, calendar: Calendar }
pub data Term { first_day: Date, renewal: Date }

pub fn Model.of(papers: Papers, calendar: Calendar) -> Model {
  Model { master: papers.master, order: papers.order, calendar }
}

pub fn shifted(day: Date, days: Int) -> Date { Date.from_day_number(day.day_number() + days) }

pub fn Term.last_day(self) -> Date { shifted(@renewal, -1) }

fn month_number(day: Date) -> Int { day.year * 12 + day.month }

// The end of the month is written as the 31st.
fn day_meant(anchor: Anchor) -> Int {
  if anchor.keeps_month_end and shifted(anchor.date, 1).day == 1 { 31 } else { anchor.date.day }
}

fn months_later(from: Date, months: Int, day: Int) -> Date {
  (from.plus_months(months) else panic("it's off the calendar")).with_day(day)
}

fn Model.own(self) -> read Contract {
  if @order is some(order) { order } else { @master }
}

fn Model.start(self) -> Anchor {
  Anchor { date: @own().original.effective, keeps_month_end: @own().keeps_month_end }
}

fn overwritten(under: Clauses, over: Clauses) -> Clauses {
  Clauses {
    renewal: over.renewal else under.renewal,
    notice: over.notice else under.notice,
    delivery: over.delivery else under.delivery,
    fee: over.fee else under.fee,
    dependence: over.dependence else under.dependence,
  }
}

fn amended(under: Clauses, contract: Contract, day: Date) -> Clauses {
  var wording = overwritten(under, contract.original.clauses)
  for amendment in contract.amendments.sorted_by(it => it.effective) {
    if amendment.effective <= day { wording = overwritten(wording, amendment.clauses) }
  }

  wording
}

fn Model.wording(self, day: Date) -> Clauses {
  agreed = amended(Clauses {}, @master, day)
  if @order is some(order) { amended(agreed, order, day) } else { agreed }
}

// Returns every term up to the horizon, as if nobody canceled. All but the last are renewed.
pub fn Model.terms(self) -> List<Term> {
  start: Date = @start().date
  var found = List<Term>(), place = day_meant(@start())
  var term = Term { first_day: start, renewal: start }
  if @own().first_term_months is some(months) { term.renewal = months_later(start, months, place) }
  if @own().first_term_end is some(end) {
    term.renewal = shifted(end.last_day, 1)
    place = day_meant(Anchor { date: term.renewal, keeps_month_end: end.keeps_month_end })
  }

  for day in start.through(horizon) {
    for amendment in @own().amendments {
      if amendment.effective == day and amendment.moved_renewal is some(anchor) {
        (term.renewal, place) = (anchor.date, day_meant(anchor))
      }
    }

    if day == term.renewal and @wording(term.last_day()).renewal is some(:renews(months)) {
      found.push(term)
      term = Term { first_day: day, renewal: months_later(day, months, place) }
    }
  }

  found + [term]
}

fn Model.is_open(self, day: Date) -> Bool {
  day.weekday() <= 5 and @calendar.region.holiday_on(day) is none and @calendar.closures.all(it => {
    is_anniversary = (day.month, day.day) == (it.first.month, it.first.day)
    not (it.first <= day <= it.last or (it.is_yearly and is_anniversary))
  })
}

fn Model.open_days_after(self, from: Date, count: Int) -> Date {
  var day = from
  for _ in 0..count {
    day = shifted(day, 1)
    while not @is_open(day) { day = shifted(day, 1) }
  }

  day
}

fn Model.is_in_time(self, sent: Date, renewal: Date, wording: Clauses) -> Bool {
  (some(notice), some(delivery)) = (wording.notice, wording.delivery) else panic("it's incomplete")
  arrived = @open_days_after(sent, delivery.business_days)
  begins = shifted(arrived, 1)
  match notice.unit {
    :days => shifted(arrived, notice.length) < renewal
    :business_days => @open_days_after(arrived, notice.length) < renewal
    :months =>
      (month_number(begins) + notice.length, begins.day) <= (month_number(renewal), renewal.day)
  }
}

// Returns the last business day that's in time by every wording from then to the renewal.
pub fn Model.send_by(self, term: Term) -> Date {
  var day = term.last_day(), wordings = List<Clauses>()
  loop {
    wording = @wording(day)
    if not wordings.has(wording) { wordings.push(wording) }
    if @is_open(day) and wordings.all(it => @is_in_time(day, term.renewal, it)) { return day }
    day = shifted(day, -1)
  }
}

// Whether notice is in time by every wording from the day that it's sent. On a day off, it doesn't
// leave until the next business day.
pub fn Model.is_safe(self, sent: Date, term: Term) -> Bool {
  leaves = @open_days_after(shifted(sent, -1), 1)
  sent.through(term.last_day()).all(day => @is_in_time(leaves, term.renewal, @wording(day)))
}

// Whether more than the wording's maximum would be left before the renewal, by the supplier's
// count.
fn Model.is_early(self, sent: Date, renewal: Date, wording: Clauses) -> Bool {
  notice = wording.notice else panic("it's incomplete")
  most = notice.max_length else return false
  match notice.unit {
    :days => shifted(sent, most) < renewal
    :business_days => {
      supplier = Model { ..self, calendar: Calendar { ..@calendar, closures: [] } }
      supplier.open_days_after(sent, most) < renewal
    }
    :months => (month_number(sent) + most, sent.day) < (month_number(renewal), renewal.day)
  }
}

// Returns the first business day that no wording from then on calls too early. There's none if no
// wording from `today` on has a maximum.
pub fn Model.opens(self, term: Term, today: Date) -> Date? {
  if today.through(term.last_day()).all(day => @wording(day).notice?.max_length is none) {
    return none
  }

  var day = term.last_day(), wordings = List<Clauses>()
  var first = @open_days_after(day, 1)
  loop {
    wording = @wording(day)
    if not wordings.has(wording) { wordings.push(wording) }
    if @is_open(day) {
      if wordings.any(it => @is_early(day, term.renewal, it)) { return first }
      first = day
    }

    day = shifted(day, -1)
  }
}

pub fn Model.send_from(self, term: Term, today: Date) -> Date? {
  min(try @opens(term, today), @send_by(term))
}

pub fn Model.term_on(self, day: Date) -> Term {
  terms = @terms()
  terms.first_where(it => day < it.renewal) else terms[terms.size - 1]
}

pub fn Model.last_term(self, sent: Date) -> Term {
  terms = @terms()
  terms.first_where(it => sent < it.renewal and sent <= @send_by(it)) else terms[terms.size - 1]
}

pub fn Model.is_too_early(self, sent: Date) -> Bool {
  term = @last_term(sent)
  @terms().last() != term and @send_from(term, sent) is some(first) and sent < first
}

pub fn Model.notice(self) -> Cancellation? {
  notice = try @own().cancellation
  if notice.confirmed_last_day is none and @is_too_early(notice.sent) { none } else { notice }
}

fn Model.own_last_day(self) -> Date? {
  if @notice() is some(notice) {
    return notice.confirmed_last_day else @last_term(notice.sent).last_day()
  }

  last = @term_on(horizon)
  if last.renewal <= horizon { last.last_day() } else { none }
}

pub fn Model.last_day(self) -> Date? {
  alone = @own_last_day()
  if @order is none { return alone }
  agreement_ends = Model { ..self, order: none }.own_last_day() else return alone
  limit = match @wording(agreement_ends).dependence {
    some(:ends_with_it) => agreement_ends
    some(:finishes_term) => @term_on(agreement_ends).last_day()
    else => return alone
  }

  min(alone else limit, limit)
}

pub fn Model.shown_last_day(self) -> Date? {
  day = try @last_day()
  if @order is none or day >= @start().date { day } else { none }
}

// Returns the agreement's last day, if this is an order that starts later and doesn't carry on.
pub fn Model.stranded_on(self) -> Date? {
  day = try Model { ..self, order: none }.own_last_day()
  is_stranded =
    @order is not none and @start().date > day and @wording(day).dependence != :carries_on
  if is_stranded { day } else { none }
}

pub fn Model.committed_through(self, today: Date) -> Date {
  if_sent = @last_term(today).last_day()
  last_day = @last_day() else return if_sent
  if @notice() is none { min(if_sent, last_day) } else { last_day }
}

// Returns the terms that will renew, from the first that can still be stopped.
pub fn Model.stoppable(self, today: Date) -> List<Term> {
  if @notice() is not none { return [] }
  (first, last_day) = (@last_term(today), @last_day() else horizon)
  @terms().filter(it => first.renewal <= it.renewal <= last_day)
}

// Whether a term is a month at most, and a day's delay adds only another. This leaves out orders.
fn Model.is_month_to_month(self, term: Term) -> Bool {
  if term.renewal > shifted(term.first_day, 31) { return false }
  (terms, late) = (@terms(), shifted(@send_by(term), 1))
  if_late = terms.first_where(it => term.renewal < it.renewal and late <= @send_by(it))
  (if_late else terms[terms.size - 1]).renewal <= shifted(term.renewal, 31)
}

// Returns the terms whose renewals need a decision. No generated notice takes 500 days.
pub fn Model.to_decide(self, today: Date) -> List<Term> {
  @stoppable(today).filter(
    it => it.renewal < shifted(today, 500)
      and today <= @send_by(it) <= shifted(today, 30)
      and @own().kept_renewal != it.renewal
      and not @is_month_to_month(it)
  )
}

// Returns the send-by dates to be reminded of, up to two years from the first that isn't chosen.
pub fn Model.to_remind(self, today: Date) -> List<Date> {
  stoppable = @stoppable(today)
  unchosen = stoppable.filter(it => @own().kept_renewal != it.renewal)
  first = @send_by(unchosen.first_where(it => today <= @send_by(it)) else return [])
  (from, until) = (min(first, @send_by(stoppable[0])), months_later(first, 24, first.day))
  unchosen
    .filter(
      it => it.renewal < shifted(until, 500)
        and from <= @send_by(it) < until
        and not @is_month_to_month(it)
    )
    .map(it => @send_by(it))
}

pub fn Model.cents_billed(self, from: Date, last_day: Date) -> Int {
  var cents = 0, due: Date = @start().date
  while due <= last_day {
    fee = @wording(due).fee else panic("it's incomplete")
    next = months_later(due, fee.per.months, day_meant(@start()))
    cycle = due.through(shifted(next, -1))
    tenths = 10 * fee.amount.units * cycle.count(day => day <= last_day) / cycle.size
    if due >= from { cents += (tenths + 5) / 10 }
    due = next
  }

  cents
}
