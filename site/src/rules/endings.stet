// When a contract ends, and which orders end along with an agreement.
import time { Date }
import ./calendar { Calendar }
import ./contracts { Cancellation, Order }
import ./deadlines { last_period }
import ./papers { Papers }
import ./periods { period_on, renews_after }
import ./windows { is_too_early }

// An order ends `after_agreement` if it runs out its own period first.
pub type Cause = expiry | cancellation | with_agreement | after_agreement
pub data Ending { last_day: Date, cause: Cause }

// Returns the contract's cancellation, unless it's unconfirmed and was sent too early.
pub fn counted_notice(papers: Papers, calendar: Calendar) -> Cancellation? {
  claim identical(
    result,
    if is_void(papers, calendar) { none } else { papers.contract().cancellation },
  )

  notice = try papers.contract().cancellation
  if notice.confirmed_last_day is not none { return notice }
  if is_too_early(papers, calendar, notice.sent) { none } else { notice }
}

// How a contract ends by its own documents.
fn own_ending(papers: Papers, calendar: Calendar) -> Ending? {
  spec cancellation = counted_notice(papers, calendar)
  claim if cancellation is some(it) {
    result?.last_day == (it.confirmed_last_day else last_period(papers, calendar, it.sent).last_day)
  }

  // Nothing that would renew itself is said to end unless someone has canceled it.
  claim if cancellation is none and result is some(ending) {
    papers.renewal(ending.last_day) is :expires
  }

  notice = counted_notice(papers, calendar) else return expiry(papers)
  Ending { last_day: last_day_after(papers, calendar, notice), cause: :cancellation }
}

fn last_day_after(papers: Papers, calendar: Calendar, notice: Cancellation) -> Date {
  notice.confirmed_last_day else last_period(papers, calendar, notice.sent).last_day
}

// No term changes after the last amendment, so a contract that still renews then does so for good.
fn expiry(papers: Papers) -> Ending? {
  period = period_on(papers, papers.amendment_days().max() else papers.contract().start())
  if renews_after(papers, period) { return none }
  Ending { last_day: period.last_day, cause: :expiry }
}

pub fn inherited_ending(papers: Papers, calendar: Calendar) -> Ending? {
  if papers.order is none { return none }
  cutoff(papers, (try own_ending(papers.of_agreement(), calendar)).last_day)
}

// How an order is ended by its agreement. The clause that counts is the one in force on the
// agreement's last day.
fn cutoff(papers: Papers, last_day: Date) -> Ending? {
  match papers.dependence(last_day) {
    :ends_with_it => Ending { last_day, cause: :with_agreement }
    :finishes_term => Ending {
      last_day: period_on(papers, last_day).last_day,
      cause: :after_agreement,
    }
    :carries_on => none
  }
}

// An order is stranded if it starts after its agreement's last day, and doesn't carry on. Returns
// that day if it is.
pub fn stranded_on(papers: Papers, calendar: Calendar) -> Date? {
  claim every day: Date {
    (result == day)
      == (papers.order is some(order)
        and ending_of(papers.of_agreement(), calendar)?.last_day == day
        and day < order.original.effective
        and papers.dependence(day) != :carries_on)
  }

  start = (try papers.order).start()
  last_day = (try own_ending(papers.of_agreement(), calendar)).last_day
  if last_day < start and cutoff(papers, last_day) is not none { last_day } else { none }
}

// Returns the agreement's last day if that rules out an order, which is new or corrects the one in
// `saved`. One that's stranded already can still be corrected, so long as its start isn't moved.
pub fn barring_day(saved: Papers, order: Order, calendar: Calendar) -> Date? {
  if saved.order?.start() == order.start() { return none }
  stranded_on(Papers { ..saved, order }, calendar)
}

// Returns the soonest that an order could end, as of today, if its agreement ended on `last_day`.
pub fn soonest_exit(order: Papers, calendar: Calendar, last_day: Date, today: Date) -> Date {
  alone = match counted_notice(order, calendar) {
    some(notice) => last_day_after(order, calendar, notice)
    none => last_period(order, calendar, today).last_day
  }

  min(alone, cutoff(order, last_day)?.last_day else alone)
}

// Returns none if the contract will go on renewing.
pub fn ending_of(papers: Papers, calendar: Calendar) -> Ending? {
  spec by_itself = own_ending(papers, calendar)
  claim if papers.order is none or own_ending(papers.of_agreement(), calendar) is none {
    result == by_itself
  }

  claim if papers.order is not none
      and own_ending(papers.of_agreement(), calendar) is some(parent) {
    match papers.dependence(parent.last_day) {
      :ends_with_it => is_cut_off(result, by_itself, parent.last_day)
      :finishes_term => is_cut_off(result, by_itself, period_on(papers, parent.last_day).last_day)
      :carries_on => result == by_itself
    }
  }

  // An unconfirmed notice that's too early ends nothing. Only an expiry or another notice can.
  claim if is_void(papers, calendar) and result is some(ending) {
    papers.renewal(ending.last_day) is :expires
      or ending.cause is :with_agreement | :after_agreement
  }

  claim if is_void(papers.of_agreement(), calendar)
      and result?.cause is some(:with_agreement | :after_agreement) {
    own_ending(papers.of_agreement(), calendar) is some(parent)
      and papers.of_agreement().renewal(parent.last_day) is :expires
  }

  // Ending an agreement never makes one of its orders last longer.
  claim if by_itself is some(alone) { result is some(ending) and ending.last_day <= alone.last_day }

  own = own_ending(papers, calendar)
  inherited = inherited_ending(papers, calendar) else return own
  if own is some(ending) and ending.last_day <= inherited.last_day { own } else { inherited }
}

spec fn is_void(papers: Papers, calendar: Calendar) -> Bool {
  papers.contract().cancellation is some(notice)
    and notice.confirmed_last_day is none
    and is_too_early(papers, calendar, notice.sent)
}

spec fn is_cut_off(ending: Ending?, by_itself: Ending?, limit: Date) -> Bool {
  if by_itself is some(own) and own.last_day <= limit {
    ending == by_itself
  } else {
    ending?.last_day == limit
  }
}
