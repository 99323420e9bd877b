// Reasons to check a notice that has been recorded.
import time { Date }
import ./calendar { Calendar }
import ./endings { ending_of }
import ./papers { Papers }

pub type Doubt = moved(from: Date, to: Date)

// The supplier's confirmation settles them all.
pub fn doubts_about(papers: Papers, calendar: Calendar) -> List<Doubt> {
  notice = papers.contract().cancellation else return []
  if notice.confirmed_last_day is not none { return [] }

  var found = List<Doubt>()
  if papers.contract().accepted_last_day is some(accepted)
      and ending_of(papers, calendar) is some(ending)
      and accepted < ending.last_day {
    found.push(:moved(accepted, ending.last_day))
  }

  found
}
