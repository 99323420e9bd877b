// What the checks in generated.tests compare, and how they ask the model for its answers.
import time { Date }
import ./calendar { Calendar }
import ./contracts { Cancellation, Contract }
import ./fixtures { date }
import ./misses { cost_of_missing }
import ./model { Model, shifted }
import ./papers { Papers }
import ./register { Register }
import ./reminders { reminders_for }
import ./standings { Standing, standing_in, standing_of }

pub fn model_of(saved: Register, at: Int) -> Model {
  Model.of(saved.all_papers()[at], saved.calendar)
}

// Models a contract as it would be if its agreement were given notice on this day.
pub fn model_if_canceled(saved: Register, at: Int, sent: Date) -> Model {
  var slow = model_of(saved, at)
  slow.master.cancellation = Cancellation { sent }
  slow
}

pub fn expect_as_modeled(papers: Papers, calendar: Calendar, today: Date) {
  (standing, slow) = (standing_of(papers, calendar, today), Model.of(papers, calendar))
  term = slow.term_on(today)
  through = slow.committed_through(today)
  expect (standing.period.first_day, standing.period.renewal) == (term.first_day, term.renewal)
  expect standing.ending?.last_day == slow.last_day()
  expect standing.last_day() == slow.shown_last_day()
  expect standing.stranded_on == slow.stranded_on()
  expect standing.committed_through == through
  expect standing.committed().units == slow.cents_billed(today, through)

  is_missed = slow.notice() is none and term.renewal <= through
  expect standing.missed?.send_by() == if is_missed { slow.send_by(term) } else { none }
  expect standing.next?.send_by() == slow.stoppable(today).first().map(it => slow.send_by(it))
  expect standing.next?.send_from()
    == slow.stoppable(today)
      .filter(it => it.renewal == shifted(through, 1))
      .filter_map(it => slow.send_from(it, today))
      .first()

  if standing.next?.deadline is some(deadline) {
    (start, if_late) =
      (standing.contract().start(), slow.committed_through(shifted(deadline.send_by(), 1)))
    expect cost_of_missing(standing, deadline).units
      == slow.cents_billed(start, if_late) - slow.cents_billed(start, through)
  } else {
    expect standing.ending?.last_day == through
  }
}

pub fn expect_notice_as_modeled(standing: Standing, slow: Model, today: Date, has_moved: Bool) {
  notice = standing.contract().cancellation else panic("it has been canceled")
  last_day = slow.committed_through(today)
  (term, is_confirmed) = (slow.last_term(notice.sent), notice.confirmed_last_day is not none)
  is_risky =
    not is_confirmed and slow.terms().last() != term and not slow.is_safe(notice.sent, term)
  is_narrow = slow.terms().last() != term
    and slow.opens(term, notice.sent) is some(opens)
    and opens > slow.send_by(term)
  is_before_start = notice.sent < standing.contract().original.effective
  expect standing.status
    == if is_risky or ((has_moved or is_narrow or is_before_start) and not is_confirmed) {
      :check_notice
    } else if slow.shown_last_day() is none {
      :check_dates
    } else if last_day < today {
      :ended
    } else {
      :ending
    }

  resend_by: List<Date> = if is_risky { [slow.send_by(term)] } else { [] }
  expect reminders_for(standing).map(it => it.day) == resend_by.filter(day => day >= today)
}

pub fn expect_reminders_as_modeled(saved: Register, today: Date) {
  for papers in saved.all_papers() {
    slow = Model.of(papers, saved.calendar)
    standing = standing_of(papers, saved.calendar, today)
    if slow.notice() is not none {
      expect_notice_as_modeled(standing, slow, today, false)
      continue
    }

    reminded = reminders_for(standing).map(it => it.day)
    stoppable = slow.stoppable(today)
    expect reminded.all(day => day >= today and not stoppable.is_empty())

    for term in stoppable.filter(it => it.renewal < shifted(today, 730)) {
      day = slow.send_by(term)
      if day < today or slow.last_term(day) != term { continue }
      if slow.last_term(shifted(day, 1)).renewal > shifted(term.renewal, 31) {
        expect reminded.has(day)
        if slow.send_from(term, max(today, day)) is some(first) {
          expect first < today or reminded.has(first)
        }
      }
    }
  }
}

// Returns each contract's bills. Every one counts, paid or not, since a cycle may straddle the
// renewal.
pub fn cents_if_canceled(saved: Register, from: Date, today: Date) -> List<Int> {
  alone = model_of(saved, 0)
  sent = if alone.is_too_early(from) { alone.send_by(alone.last_term(from)) } else { from }
  [0, 1].map(at => {
    slow = model_if_canceled(saved, at, sent)
    slow.cents_billed(saved.all_papers()[at].contract().start(), slow.committed_through(today))
  })
}

// Returns the last day and the cost in cents of the term that begins on this day, first in full and
// then as far as the contract will run.
pub fn measures(slow: Model, renewal: Date) -> List<Int>? {
  term = try slow.terms()[1..].first_where(it => it.first_day == renewal)
  (start, eve) = (date("1950-01-01"), shifted(renewal, -1))
  var uncanceled = copy slow
  if edit uncanceled.order is some(order) {
    order.cancellation = none
  } else {
    uncanceled.master.cancellation = none
  }

  cut = max(eve, min(term.last_day(), uncanceled.last_day() else term.last_day()))
  [term.last_day(), cut].flat_map(last => [
    last.day_number(),
    slow.cents_billed(start, last) - slow.cents_billed(start, eve),
  ])
}

pub fn with_notice(saved: Register, at: Int, notice: Cancellation?) -> Register {
  var changed = saved
  changed.apply(:update(at + 1, :cancel(notice)))
  changed
}

// Returns all that's worked out for each contract, without what's recorded or the label.
pub fn workings(saved: Register, today: Date) -> List<Text> {
  saved.all_papers().map(papers => {
    it = standing_in(saved, papers, today)
    cost = it.next.map(next => cost_of_missing(it, next.deadline)) else 0
    days = [
      it.ending?.last_day,
      it.next?.send_by(),
      it.to_decide?.send_by(),
      it.next?.send_from(),
      it.missed?.send_by(),
    ]
    reminded = reminders_for(it).map(event => "{event.day} {event.description}")
    "{days.map(day => day?.text() else "").join(",")} {it.committed()} {cost} {reminded.join(",")}"
  })
}

pub fn without_maximums(take contract: Contract) -> Contract {
  if edit contract.original.clauses.notice is some(notice) { notice.max_length = none }
  for edit amendment in contract.amendments {
    if edit amendment.clauses.notice is some(notice) { notice.max_length = none }
  }

  contract
}
