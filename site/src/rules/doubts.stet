// What became of a notice that has been recorded, and the reasons to check it.
import time { Date }
import ./calendar { Calendar }
import ./deadlines { Deadline, Span, deadline_for, is_safe, last_period, risky_days }
import ./endings { counted_notice, ending_of }
import ./papers { Papers }
import ./periods { renews_after }
import ./windows { is_too_early, window_on }

// A notice `counts` toward a last day unless the supplier has `confirmed` one, or it's too early
// and so ends nothing. That does no harm if the contract `ends_anyway`, before that renewal.
pub type Fate = confirmed | counts | too_early(renewal: Date) | ends_anyway

// Returns none if no notice has been recorded.
pub fn fate_of_notice(papers: Papers, calendar: Calendar) -> Fate? {
  claim (result is none) == (papers.contract().cancellation is none)
  claim (result is some(:confirmed | :counts)) == (counted_notice(papers, calendar) is not none)
  claim (result is some(:confirmed))
    == (papers.contract().cancellation?.confirmed_last_day is not none)
  claim if result is some(:too_early(_) | :ends_anyway)
      and papers.contract().cancellation is some(notice) {
    (result is some(:too_early(_))) == is_premature(papers, calendar, notice.sent)
  }

  notice = try papers.contract().cancellation
  if notice.confirmed_last_day is not none { return :confirmed }
  if not is_too_early(papers, calendar, notice.sent) { return :counts }

  period = last_period(papers, calendar, notice.sent)
  if ending_of(papers, calendar) is some(ending) and ending.last_day <= period.last_day {
    :ends_anyway
  } else {
    :too_early(period.renewal)
  }
}

// A risky notice counts as meeting its deadline, but was sent on the first of those days. A narrow
// one counts too, though its window was yet to open. An early one ends nothing. One from before
// the start is treated as any other, but may have a mistyped year.
pub type Doubt =
  | before_start(sent: Date)
  | moved(from: Date, to: Date)
  | risky(deadline: Deadline, days: Span)
  | narrow(sent: Date, opens: Date)
  | early(sent: Date, renewal: Date)

// Whether some wording would make this notice too late for the renewal that it's counted as
// stopping.
spec fn is_risky(papers: Papers, calendar: Calendar, sent: Date) -> Bool {
  period = last_period(papers, calendar, sent)
  renews_after(papers, period)
    and not is_too_early(papers, calendar, sent)
    and not is_safe(papers, calendar, period, sent)
}

// Whether this notice is too early for a renewal that's going to happen, or counts only because its
// window is too narrow.
spec fn is_premature(papers: Papers, calendar: Calendar, sent: Date) -> Bool {
  if is_too_early(papers, calendar, sent) {
    last_day = last_period(papers, calendar, sent).last_day
    if ending_of(papers, calendar) is some(ending) { last_day < ending.last_day }
  } else {
    window_on(papers, calendar, sent) is some(window) and window.send_from < window.opens
  }
}

pub data Findings { fate: Fate?, doubts: List<Doubt> = [] }

// Returns a notice's fate, and the doubts about it. The supplier's confirmation settles them all.
pub fn findings_on(papers: Papers, calendar: Calendar) -> Findings {
  spec contract = papers.contract()
  claim result.fate == fate_of_notice(papers, calendar)

  // An unconfirmed notice is flagged if it was sent before the contract's own start, on a risky day
  // or before its window opened, or its last day has moved later.
  claim (result.doubts.size > 0)
    == (contract.cancellation is some(notice)
      and notice.confirmed_last_day is none
      and (notice.sent < contract.original.effective
        or is_risky(papers, calendar, notice.sent)
        or is_premature(papers, calendar, notice.sent)
        or (contract.accepted_last_day is some(accepted)
          and ending_of(papers, calendar) is some(ending)
          and accepted < ending.last_day)))

  // A risky notice keeps its send-by date, to be reminded of.
  claim if contract.cancellation is some(notice)
      and notice.confirmed_last_day is none
      and is_risky(papers, calendar, notice.sent) {
    any doubt in result.doubts { doubt is :risky(_, _) }
  }

  claim every doubt in result.doubts {
    if doubt is :risky(met, _) {
      contract.cancellation is some(notice)
        and met == deadline_for(papers, calendar, last_period(papers, calendar, notice.sent))
        and calendar.is_business_day(met.count.send_by)
    }
  }

  fate = fate_of_notice(papers, calendar)
  notice = papers.contract().cancellation else return Findings { fate }
  if fate == :confirmed { return Findings { fate } }

  var found = List<Doubt>()
  if notice.sent < papers.contract().start() { found.push(:before_start(notice.sent)) }
  if papers.contract().accepted_last_day is some(accepted)
      and ending_of(papers, calendar) is some(ending)
      and accepted < ending.last_day {
    found.push(:moved(accepted, ending.last_day))
  }

  if fate is some(:too_early(renewal)) { found.push(:early(notice.sent, renewal)) }
  if fate == :counts {
    found.append(doubts_if_counted(papers, calendar, notice.sent))
  }

  Findings { fate, doubts: found }
}

// Only a notice that counts can be narrow or risky, since one that ends nothing has nothing to
// lose.
fn doubts_if_counted(papers: Papers, calendar: Calendar, sent: Date) -> List<Doubt> {
  proved require not is_too_early(papers, calendar, sent)
  claim (result.size > 0)
    == (is_risky(papers, calendar, sent) or is_premature(papers, calendar, sent))
  claim if is_risky(papers, calendar, sent) {
    any doubt in result { doubt is :risky(_, _) }
  }

  claim every doubt in result {
    if doubt is :risky(met, _) {
      met == deadline_for(papers, calendar, last_period(papers, calendar, sent))
        and calendar.is_business_day(met.count.send_by)
    }
  }

  var found = List<Doubt>()
  if window_on(papers, calendar, sent) is some(window) and window.is_narrow() {
    found.push(:narrow(sent, window.opens))
  }

  period = last_period(papers, calendar, sent)
  if renews_after(papers, period) {
    deadline = deadline_for(papers, calendar, period)
    if risky_days(papers, calendar, deadline, sent) is some(days) and days.first == sent {
      found.push(:risky(deadline, days))
    }
  }

  found
}
