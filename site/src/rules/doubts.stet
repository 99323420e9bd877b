// Reasons to check a notice that has been recorded.
import time { Date }
import ./calendar { Calendar }
import ./deadlines { Deadline, Span, deadline_for, is_safe, last_period, risky_days }
import ./endings { ending_of }
import ./papers { Papers }
import ./periods { renews_after }

// A risky notice counts as meeting its deadline, but was sent on the first of those days.
pub type Doubt = moved(from: Date, to: Date) | risky(deadline: Deadline, days: Span)

// Whether some wording would make this notice too late for the renewal that it's counted as
// stopping.
pub spec fn is_risky(papers: Papers, calendar: Calendar, sent: Date) -> Bool {
  period = last_period(papers, calendar, sent)
  renews_after(papers, period) and not is_safe(papers, calendar, period, sent)
}

// The supplier's confirmation settles them all.
pub fn doubts_about(papers: Papers, calendar: Calendar) -> List<Doubt> {
  notice = papers.contract().cancellation else return []
  if notice.confirmed_last_day is not none { return [] }

  var found = List<Doubt>()
  if papers.contract().accepted_last_day is some(accepted)
      and ending_of(papers, calendar) is some(ending)
      and accepted < ending.last_day {
    found.push(:moved(accepted, ending.last_day))
  }

  period = last_period(papers, calendar, notice.sent)
  if renews_after(papers, period) {
    deadline = deadline_for(papers, calendar, period)
    if risky_days(papers, calendar, deadline, notice.sent) is some(days)
        and days.first == notice.sent {
      found.push(:risky(deadline, days))
    }
  }

  found
}
