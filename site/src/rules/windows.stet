// Counting back from a renewal to the first day on which notice can be sent.
import time { Date }
import ./calendar { Calendar }
import ./clauses { Notice }
import ./dates { add_days, add_months }
import ./deadlines { Deadline, deadline_for, last_period }
import ./holidays { Region }
import ./papers { Papers }
import ./periods { Period, renews_after }
import ./wordings { first_days_in_force, last_days_in_force }

// Returns the first day that a maximum allows, which may be a day off. Delivery time plays no part,
// since notice may arrive early. Nor do the person's own days off, which a supplier needn't count.
fn first_allowed(region: Region, renewal: Date, notice: Notice) -> Date? {
  spec calendar = Calendar { region }
  claim (result is none) == (notice.max_length is none)
  claim if result is some(day) and notice.max_length is some(most) {
    month = renewal.year * 12 + renewal.month - 1 - most
    has_such_day = renewal.day <= time.month_length(month / 12, month % 12 + 1)
    match notice.unit {
      :days => renewal.day_number() - day.day_number() == most
      :business_days => calendar.is_business_day(day)
        and calendar.business_days(day.day_number(), renewal.day_number()) == most
      :months if has_such_day => day.year * 12 + day.month - 1 == month and day.day == renewal.day
      :months => day.year * 12 + day.month - 1 == month + 1 and day.day == 1
    }
  }

  most = try notice.max_length
  match notice.unit {
    :days => add_days(renewal, -most)
    :business_days => Calendar { region }.count_back(renewal, most)
    :months => {
      day = add_months(renewal, -most)
      if day.day < renewal.day { add_days(day, 1) } else { day }
    }
  }
}

// Whether any wording that's in force from this day to the period's last calls it too early.
pub spec fn is_called_early(papers: Papers, region: Region, period: Period, sent: Date) -> Bool {
  any day: Date {
    sent <= day <= period.last_day
      and first_allowed(region, period.renewal, papers.notice(day)) is some(first)
      and sent < first
  }
}

// The notice period that's in force on `terms_day` sets this day. Either it's counted from the
// maximum, or it's the day on which that wording replaces a stricter one.
pub data Limit { day: Date, terms_day: Date, is_counted: Bool }

// A wording has no say over a notice that's sent after `until`, its last day in force.
fn limit_under(papers: Papers, region: Region, period: Period, until: Date) -> Limit? {
  claim every sent: Date {
    (result is some(limit) and sent < limit.day)
      == (sent <= until
        and first_allowed(region, period.renewal, papers.notice(until)) is some(first)
        and sent < first)
  }

  counted = try first_allowed(region, period.renewal, papers.notice(until))
  replaced = add_days(until, 1)
  proof dates.nothing_between(until, replaced)
  if counted <= replaced {
    return Limit { day: counted, terms_day: until, is_counted: true }
  }

  Limit { day: replaced, terms_day: replaced, is_counted: false }
}

fn strictest_limit(papers: Papers, region: Region, period: Period) -> Limit? {
  claim every sent: Date {
    is_called_early(papers, region, period, sent) == (result is some(limit) and sent < limit.day)
  }

  last_days_in_force(papers, period.last_day)
    .filter_map(until => limit_under(papers, region, period, until))
    .max_by(limit => (limit.day, limit.terms_day))
}

// Returns the first day, from this one on, when the notice period has a maximum.
pub fn first_day_with_maximum(papers: Papers, from: Date) -> Date? {
  claim if result is some(first) {
    from <= first and papers.notice(first).max_length is not none
  }

  claim every day: Date {
    if from <= day and papers.notice(day).max_length is not none {
      result is some(first) and first <= day
    }
  }

  first_days_in_force(papers, from).filter(day => papers.notice(day).max_length is not none).min()
}

// `opens` is the first business day that the limit allows, and may be after the send-by date.
pub data Window { limit: Limit, opens: Date, send_from: Date }

pub fn Window.is_narrow(self) -> Bool { @send_from < @opens }

// Returns a deadline's window as it's seen on the day `from`. There's none once no wording, from
// then to the period's last day, has a maximum.
pub fn window_for(papers: Papers, calendar: Calendar, deadline: Deadline, from: Date) -> Window? {
  spec period = deadline.period
  claim (result is not none) == any day: Date {
    from <= day <= period.last_day and papers.notice(day).max_length is not none
  }

  // It opens on the first business day that no wording calls too early.
  claim if result is some(window) {
    calendar.is_business_day(window.opens) and every sent: Date {
      if sent >= window.opens {
        not is_called_early(papers, calendar.region, period, sent)
      } else {
        is_called_early(papers, calendar.region, period, sent) or not calendar.is_business_day(sent)
      }
    }
  }

  claim if result is some(window) {
    window.send_from == min(window.opens, deadline.count.send_by)
  }

  if (try first_day_with_maximum(papers, from)) > deadline.period.last_day { return none }
  limit =
    strictest_limit(papers, calendar.region, deadline.period) else panic("a maximum sets a limit")
  opens = calendar.on_or_after(limit.day)
  Window { limit, opens, send_from: min(opens, deadline.send_by()) }
}

// A chance to stop one renewal. Notice has to be sent by its deadline, and in its window if it has
// one.
pub data Chance { deadline: Deadline, window: Window? }

pub fn Chance.send_from(self) -> Date? { @window?.send_from }
pub fn Chance.send_by(self) -> Date { @deadline.send_by() }
pub fn Chance.renewal(self) -> Date { @deadline.period.renewal }

// Returns the window of the renewal that a notice sent on this day is for.
pub fn window_on(papers: Papers, calendar: Calendar, sent: Date) -> Window? {
  // Most contracts have no window, and are spared the counting.
  if first_day_with_maximum(papers, sent) is none { return none }

  period = last_period(papers, calendar, sent)
  if not renews_after(papers, period) { return none }
  window_for(papers, calendar, deadline_for(papers, calendar, period), sent)
}

pub fn is_too_early(papers: Papers, calendar: Calendar, sent: Date) -> Bool {
  spec period = last_period(papers, calendar, sent)
  spec has_later_day = sent < deadline_for(papers, calendar, period).count.send_by

  // Only a send-by date is excused from what the wordings say.
  claim if renews_after(papers, period)
      and has_later_day
      and is_called_early(papers, calendar.region, period, sent) {
    result
  }

  claim if result {
    renews_after(papers, period)
      and has_later_day
      and (is_called_early(papers, calendar.region, period, sent)
        or not calendar.is_business_day(sent))
  }

  window_on(papers, calendar, sent) is some(window) and sent < window.send_from
}

// Whenever someone was shown a renewal's window, a notice for it that's sent then isn't too early.
pub proof fn shown_window_is_good(papers: Papers, calendar: Calendar, shown_on: Date, sent: Date) {
  spec deadline = deadline_for(papers, calendar, last_period(papers, calendar, sent))
  claim if window_for(papers, calendar, deadline, shown_on) is some(window)
      and window.send_from <= sent {
    not is_too_early(papers, calendar, sent)
  }
}

// More days off of one's own never take a window away, or open it sooner unless it's too narrow.
pub proof fn days_off_open_no_window_sooner(
  papers: Papers,
  before: Calendar,
  after: Calendar,
  period: Period,
  from: Date,
) {
  require after.region == before.region
  require every closure in before.closures { after.closures.has(closure) }
  claim if window_for(papers, before, deadline_for(papers, before, period), from) returns some(was)
      and window_for(papers, after, deadline_for(papers, after, period), from) returns window {
    window is some(now)
      and was.opens <= now.opens
      and (was.send_from <= now.send_from or now.is_narrow())
  }

  prove every day: Date {
    if after.is_business_day(day) { before.is_business_day(day) }
  }
}
