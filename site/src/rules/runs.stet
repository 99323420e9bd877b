// How periods follow one another, for claims about all of a contract's later renewals. None of this
// is built. The lemmas let `deadlines_from` prove that its walk passes over no renewal.
import ./papers { Papers }
import ./periods { Period, period_after }

// Whether renewals lead from one period to another, or they're the same.
pub spec fn follows(papers: Papers, first: Period, last: Period) -> Bool {
  any run: Run { run.is_path(papers, first, last) }
}

// The periods on the way from one to another, including both.
pub spec data Run { periods: [Period] }

pub spec fn Run.leads(self, first: Period, last: Period) -> Bool {
  @periods.size > 0
    and identical(@periods[0], first)
    and identical(@periods[@periods.size - 1], last)
}

spec fn Run.is_path(self, papers: Papers, first: Period, last: Period) -> Bool {
  @leads(first, last)
    and every at in 0..@periods.size - 1 { period_after(papers, @periods[at]) == @periods[at + 1] }
}

// A walk has reached the period that it starts from.
pub proof fn follows_itself(papers: Papers, period: Period) {
  claim follows(papers, period, period)

  prove Run { periods: [period] }.is_path(papers, period, period)
}

// A step of a walk reaches only a period that follows from its first.
pub proof fn follows_on(papers: Papers, first: Period, last: Period) {
  claim if follows(papers, first, last) and period_after(papers, last) returns some(next) {
    follows(papers, first, next)
  }

  if period_after(papers, last) returns some(next) {
    prove every run: Run {
      if run.is_path(papers, first, last) {
        Run { periods: run.periods + [next] }.is_path(papers, first, next)
      }
    }
  }
}

// Whatever follows a period is that period, or follows the next one, so a step skips nothing. Nor
// does any of them end sooner, so a walk can stop at a date.
pub proof fn follows_by_next(papers: Papers, first: Period) {
  claim every last: Period {
    if follows(papers, first, last) {
      first.renewal <= last.renewal
        and first.last_day <= last.last_day
        and (identical(last, first)
          or (period_after(papers, first) is some(next) and follows(papers, next, last)))
    }
  } by {
    prove every run: Run {
      if run.is_path(papers, first, last) {
        first.renewal <= last.renewal
          and (run.periods.size == 1
            or Run { periods: run.periods[1..] }.is_path(papers, run.periods[1], last))
      }
    } by {
      runs_forward(papers, run, first, last, run.periods.size - 1)
    }
  }
}

// This is the induction for `follows_by_next`: no renewal in a run is before its first.
proof fn runs_forward(papers: Papers, run: Run, first: Period, last: Period, at: Int) {
  require run.is_path(papers, first, last) and 0 <= at < run.periods.size
  claim first.renewal <= run.periods[at].renewal

  if at > 0 { runs_forward(papers, run, first, last, at - 1) }
}
