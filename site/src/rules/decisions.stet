// What someone saw when they made a decision, and whether later changes have overtaken it.
import time { Date }
import ./bills { added_cost }
import ./calendar { Calendar }
import ./contracts { ChosenTerm, Contract, Extent, Lapse }
import ./dates { add_days }
import ./endings { counted_notice, ending_of, inherited_ending }
import ./papers { Papers }
import ./periods { period_after, period_on }

// A backup can give any day as the chosen renewal, and counting to a later year than this could
// run off the calendar.
const last_countable_year = 9900

// Returns the term that follows a renewal, or none if the documents have no renewal on that day.
fn term_from(papers: Papers, calendar: Calendar, renewal: Date) -> ChosenTerm? {
  if renewal <= papers.contract().start() or renewal.year > last_countable_year { return none }
  before = period_on(papers, add_days(renewal, -1))
  if before.renewal != renewal { return none }

  last_day = (try period_after(papers, before)).last_day
  cutoff = inherited_ending(papers, calendar)?.last_day else last_day
  whole = extent_after(papers, before.last_day, last_day)
  if cutoff >= last_day { return ChosenTerm { whole, served: whole } }
  ChosenTerm { whole, served: extent_after(papers, before.last_day, max(before.last_day, cutoff)) }
}

fn extent_after(papers: Papers, eve: Date, last_day: Date) -> Extent {
  Extent { last_day, cost: added_cost(papers, eve, last_day) }
}

fn exceeds(now: Extent, chosen: Extent) -> Bool {
  now.last_day > chosen.last_day or now.cost > chosen.cost
}

spec fn is_within(now: Extent, chosen: Extent) -> Bool {
  now.last_day <= chosen.last_day and now.cost <= chosen.cost
}

// Notes what each decision was made on, unless that's known already, and lets a choice lapse if its
// term has grown.
pub fn reviewed(papers: Papers, calendar: Calendar) -> Contract {
  spec was = papers.contract()
  claim identical(result, Contract {
    ..was,
    accepted_last_day: result.accepted_last_day,
    kept_renewal: result.kept_renewal,
    kept_term: result.kept_term,
    lapse: result.lapse,
  })

  // Every cancellation that counts has a last day to compare with, and a review never accepts a new
  // one.
  claim if counted_notice(papers, calendar) is none {
    result.accepted_last_day == was.accepted_last_day
  } else {
    result.accepted_last_day is some(day)
      and day == (was.accepted_last_day else ending_of(papers, calendar)?.last_day)
  }

  // No choice is left standing for a term that's longer or dearer than the one that was chosen,
  // either in full or in the part that will be served.
  claim if result.kept_renewal is some(day) {
    was.kept_renewal == day
      and result.kept_term is some(noted)
      and (was.kept_term else term_from(papers, calendar, day)) == noted
      and if term_from(papers, calendar, day) is some(term) {
        is_within(term.whole, noted.whole) and is_within(term.served, noted.served)
      }
  }

  // It lapses for that and for nothing else, and the reason is kept.
  claim if was.kept_renewal is some(day) and was.kept_term is some(noted) {
    has_grown = term_from(papers, calendar, day) is some(term)
      and (not is_within(term.whole, noted.whole) or not is_within(term.served, noted.served))
    if has_grown {
      result.kept_renewal is none and result.lapse?.renewal == day
    } else {
      result.kept_renewal == day
    }
  }

  var contract = with_choice_reviewed(papers, calendar)
  if contract.accepted_last_day is none and counted_notice(papers, calendar) is not none {
    contract.accepted_last_day = ending_of(papers, calendar)?.last_day
  }

  contract
}

fn with_choice_reviewed(papers: Papers, calendar: Calendar) -> Contract {
  contract = papers.contract()
  renewal = contract.kept_renewal else return contract
  current = term_from(papers, calendar, renewal)
  chosen = contract.kept_term else {
    // If an older register's renewal has been moved, there's no telling what term was chosen.
    if current is none { return Contract { ..contract, kept_renewal: none } }
    return Contract { ..contract, kept_term: current }
  }

  now = current else return contract
  if exceeds(now.whole, chosen.whole) {
    return lapsed(contract, Lapse { renewal, chosen: chosen.whole, became: now.whole })
  }

  if exceeds(now.served, chosen.served) {
    return lapsed(contract, Lapse { renewal, chosen: chosen.served, became: now.served })
  }

  contract
}

fn lapsed(contract: Contract, lapse: Lapse) -> Contract {
  Contract { ..contract, kept_renewal: none, kept_term: none, lapse }
}
