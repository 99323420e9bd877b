// A form's answers to whether a day such as April 30 means the end of the month.
import time { Date }
import ./contracts { Contract }
import ./dates { has_two_meanings }

// How the contract that's being corrected renews.
pub data SavedRenewals { first: Date, are_at_month_end: Bool }

pub fn SavedRenewals.of(saved: Contract) -> SavedRenewals {
  anchor = saved.first_term_end?.renewal() else saved.anchor()
  SavedRenewals {
    first: anchor.after(saved.first_term_months else 0),

    // Nobody is asked about the 31st, since it falls on each month's last day whatever the answer.
    are_at_month_end: anchor.is_at_month_end() or anchor.date.day == 31,
  }
}

// When a correction switches between months and a last day, the answer about renewing is `carried`
// over from the saved contract, until someone gives one.
pub type Answer = given(Bool) | carried(SavedRenewals)

// Returns the answer for a first renewal that's `months` after `from`. A switch that leaves that
// renewal where it was shouldn't move the later ones, but any other has nothing to carry over.
pub fn Answer.for_renewal(self, from: Date?, months: Int?) -> Bool? {
  match self {
    :given(answer) => answer
    :carried(saved) => {
      day = try from
      if not has_two_meanings(day) { return none }

      // Which of these the first renewal falls on depends on the answer, so either one will do.
      on_same_day = try day.plus_months(try months)
      on_last_day = on_same_day.with_day(time.days_in_month(on_same_day.year, on_same_day.month))
      if [on_same_day, on_last_day].has(saved.first) { saved.are_at_month_end } else { none }
    }
  }
}

// Bills count from the start date, and with a first term in months, renewals do too. One answer
// about it is `shared` by both ways of giving the term, unless the contract was saved with a last
// day. Its bills and its renewals may then differ, so the answer in months is kept `apart`.
pub type StartAnswer = shared(Bool) | apart(by_last_day: Bool, in_months: Answer)
