// A contract's first term and its renewals. They're called periods here, since "term" also means a
// clause.
import time { Date }
import ./contracts { Contract }
import ./dates { Anchor, add_days, is_month_end }
import ./papers { Papers }

// `renewal` is the day on which the next period begins, if there is one. It's `months` after the
// anchor, and `source` is the title of the document that says so.
pub type Period {
  pub readonly first_day: Date,
  pub readonly last_day: Date,
  pub readonly renewal: Date,
  pub readonly anchor: Anchor,
  pub readonly months: Int,
  pub readonly source: Text,
}
  claim @first_day < @renewal
  claim @renewal.day_number() == @last_day.day_number() + 1
  claim @renewal.year * 12 + @renewal.month == @anchor.date.year * 12 + @anchor.date.month + @months
  // However many Februaries it has been through, a renewal keeps its place in the month.
  claim if @anchor.is_at_month_end() {
    is_month_end(@renewal)
  } else {
    @renewal.day == min(@anchor.date.day, time.month_length(@renewal.year, @renewal.month))
  }

fn Period.new(first_day: Date, anchor: Anchor, months: Int, source: Str) -> Period {
  proved require if months == 0 {
    first_day < anchor.date
  } else {
    first_day.year * 12 + first_day.month < anchor.date.year * 12 + anchor.date.month + months
  }

  renewal = anchor.after(months)
  Period { first_day, last_day: add_days(renewal, -1), renewal, anchor, months, source }
}

pub fn renews_after(papers: Papers, period: Period) -> Bool {
  claim result == (papers.renewal(period.last_day) != :expires)

  papers.renewal(period.last_day) is :renews(_)
}

spec fn is_never_moved(contract: Contract) -> Bool {
  every amendment in contract.amendments { amendment.moved_renewal is none }
}

// Whether this is the day after the first term's last day, or the start if it's given in months.
spec fn is_signed(contract: Contract, anchor: Anchor) -> Bool {
  match contract.first_term_end {
    some(end) => anchor.date.day_number() == end.last_day.day_number() + 1
      and anchor.keeps_month_end == end.keeps_month_end
    none => anchor.date == contract.original.effective
      and anchor.keeps_month_end == contract.keeps_month_end
  }
}

// Whether the period lasts as long as the contract's own document says, and names that document.
spec fn is_as_signed(contract: Contract, period: Period) -> Bool {
  is_signed(contract, period.anchor)
    and period.source == contract.original.title
    and match contract.first_term_end {
      some(end) => period.last_day == end.last_day
      none => period.months == contract.first_term_months
    }
}

// Whether someone wrote this anchor in a document, so that it didn't come from counting.
spec fn is_written(contract: Contract, anchor: Anchor) -> Bool {
  is_signed(contract, anchor)
    or any amendment in contract.amendments { amendment.moved_renewal == anchor }
}

// Whether the period renews on a date that the amendment which it names has set.
spec fn is_moved(contract: Contract, period: Period) -> Bool {
  period.renewal == period.anchor.date and any amendment in contract.amendments {
    amendment.moved_renewal == period.anchor and amendment.title == period.source
  }
}

pub fn first_period(papers: Papers) -> Period {
  claim result.first_day == papers.contract().original.effective
    and is_written(papers.contract(), result.anchor)
  claim if is_never_moved(papers.contract()) { is_as_signed(papers.contract(), result) }
  claim is_moved(papers.contract(), result) or is_as_signed(papers.contract(), result)

  contract = papers.contract()
  (anchor, months) = match contract.first_term_end {
    some(end) => (end.renewal(), 0)
    none => (contract.anchor(), contract.first_term_months else never)
  }

  with_moves(papers, Period(contract.start(), anchor, months, contract.original.title))
}

// The renewal clause that counts is the one in force on the period's last day.
pub fn period_after(papers: Papers, period: Period) -> Period? {
  claim (result is not none) == renews_after(papers, period)
  claim if result is some(next) { next.first_day == period.renewal }
  claim if result is some(next) and is_written(papers.contract(), period.anchor) {
    is_written(papers.contract(), next.anchor)
  }

  claim if result is some(next) and is_never_moved(papers.contract()) {
    next.anchor == period.anchor
      and papers.renewal(period.last_day) is :renews(months)
      and next.months == period.months + months
  }

  claim if result is some(next) and not is_moved(papers.contract(), next) {
    next.anchor == period.anchor
      and papers.renewal(period.last_day) is :renews(months)
      and next.months == period.months + months
      and next.source == papers.source(:renewal, period.last_day).title
  }

  :renews(months) = papers.renewal(period.last_day) else return none
  source = papers.source(:renewal, period.last_day).title
  with_moves(papers, Period(period.renewal, period.anchor, period.months + months, source))
}

// An amendment that moves the renewal date changes the end of the period that it takes effect in,
// or of the one that has only just ended. If the contract had expired, it runs on with no gap.
fn with_moves(papers: Papers, take planned: Period) -> Period {
  claim result.first_day == planned.first_day
  claim result == planned or is_moved(papers.contract(), result)

  contract = papers.contract()
  is_first = planned.first_day == contract.start()
  var moves = contract.amendments.filter(amendment => amendment.moved_renewal is not none)
  moves.sort_by(amendment => amendment.effective)

  var period = planned
  for amendment in moves {
    anchor = amendment.moved_renewal else continue
    is_spent =
      anchor.date <= period.first_day or (amendment.effective <= period.first_day and not is_first)
    is_for_later = amendment.effective > period.renewal and renews_after(papers, period)
    if is_spent or is_for_later { continue }
    period = Period(period.first_day, anchor, 0, amendment.title)
  }

  period
}

// Returns the period that this day is in, as if nobody had canceled. Before the contract starts
// that's its first, and after it expires, its last.
pub fn period_on(papers: Papers, day: Date) -> Period {
  claim day <= result.last_day or not renews_after(papers, result)
  claim result.first_day <= day or result.first_day == papers.contract().start()
  claim papers.contract().start() <= result.first_day
  claim is_written(papers.contract(), result.anchor)

  // Nobody is told that a contract renews before the last day that they entered, or that a term
  // runs on through it, unless they've moved the renewal.
  claim if is_never_moved(papers.contract()) and papers.contract().first_term_end is some(end) {
    if day <= end.last_day {
      result.last_day == end.last_day
    } else {
      result.last_day == end.last_day or end.last_day < result.first_day
    }
  }

  var period = first_period(papers)
  while period.last_day < day {
    proof dates.nothing_between(period.last_day, period.renewal)
    period = period_after(papers, period) else break
  }

  period
}
