// The days on which a wording changes. A wording is a notice period and its delivery.
//
// Looking ahead from a day, there's no telling when the last wording ends, so each is known by its
// first day. Counting back from a renewal, each is known by its last, since it has a say over any
// notice that's sent by then. Either list is in no particular order, and may give a wording twice,
// as when an amendment only changes the fee.
import time { Date }
import ./dates { add_days }
import ./papers { Papers, wording_holds }

// Returns the first day of each wording that's in force from this day on.
pub fn first_days_in_force(papers: Papers, from: Date) -> List<Date> {
  claim every first in result { from <= first }
  claim every day: Date {
    if from <= day {
      any first in result { first <= day and is_worded_alike(papers, first, day) }
    }
  } by {
    if from <= day {
      earlier = result.filter(it => it <= day)
      prove earlier.has(from)
      began = earlier.max() else never
      prove result.has(began) and from <= began <= day
      prove every change in papers.amendment_days() {
        if from < change <= day { earlier.has(change) }
      }

      wording_holds(papers, began, day)
    }
  }

  papers.amendment_days().filter(day => day > from) + [from]
}

// Returns the last day of each wording that's in force up to this day.
pub fn last_days_in_force(papers: Papers, until: Date) -> List<Date> {
  claim every last in result { last <= until }
  claim every day: Date {
    if day <= until { has_same_wording_later(papers, result, day) }
  }

  var found: List<Date> = [until]
  changes = papers.amendment_days()
  for change in changes {
    if change <= until { found.push(add_days(change, -1)) }
  }

  prove every day: Date {
    if day <= until { has_same_wording_later(papers, found, day) }
  } by {
    if day <= until { lasts_until_next(papers, found, until, day) }
  }

  found
}

// Whether no amendment takes effect after `first` and by `last`, so that one wording runs
// throughout.
pub fn has_one_wording(papers: Papers, first: Date, last: Date) -> Bool {
  claim every day: Date {
    if result and first <= day <= last { is_worded_alike(papers, day, last) }
  } by {
    if result and first <= day <= last { wording_holds(papers, day, last) }
  }

  papers.amendment_days().all(day => day <= first or last < day)
}

spec fn is_worded_alike(papers: Papers, day: Date, other: Date) -> Bool {
  identical(papers.notice(day), papers.notice(other))
    and identical(papers.delivery(day), papers.delivery(other))
}

spec fn has_same_wording_later(papers: Papers, days: [Date], day: Date) -> Bool {
  any last in days { day <= last and is_worded_alike(papers, day, last) }
}

// No amendment takes effect between a day and the next of the last days, so they're worded alike.
proof fn lasts_until_next(papers: Papers, last_days: [Date], until: Date, day: Date) {
  require day <= until and last_days.has(until)
  require every change in papers.amendment_days() {
    if change <= until {
      any last in last_days { last.day_number() + 1 == change.day_number() }
    }
  }

  claim has_same_wording_later(papers, last_days, day)

  later = last_days.filter(it => day <= it)
  next = later.min() else never
  prove every last in last_days {
    last.day_number() < day.day_number() or next.day_number() <= last.day_number()
  }

  wording_holds(papers, day, next)
}
