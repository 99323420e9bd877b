// Dates to send notice as an iCalendar file (RFC 5545), since a closed page can't remind anyone.
import time { Date }
import ./dates { add_days, add_months }
import ./deadlines { Deadline, Span, deadline_for, last_period_from }
import ./doubts { Doubt }
import ./month_to_month { is_rolling }
import ./periods { period_after, renews_after }
import ./standings { Standing }
import ./upcoming { chances_before, will_renew }
import ./windows { Chance }

const months_ahead = 24
const days_of_warning = [14, 2]

// An alarm before a window opens would prompt a notice that's too early, so that event has none.
pub data Reminder {
  uid: Text,
  day: Date,
  summary: Text,
  description: Text,
  has_alarms: Bool = true,
}

pub fn reminders_for(standing: Standing) -> List<Reminder> {
  claim every it in result {
    (standing.calendar.is_business_day(it.day)
        and any deadline: Deadline { is_wanted(standing, deadline, it) })
      or any doubt in standing.doubts { is_resend_day(standing, doubt, it.day) }
  }

  claim every doubt in standing.doubts {
    every day: Date {
      if is_resend_day(standing, doubt, day) {
        any it in result { it.day == day }
      }
    }
  }

  var found = renewal_reminders(standing)
  for doubt in standing.doubts {
    if doubt is :risky(deadline, days) and standing.today <= deadline.send_by() {
      found.push(resend_reminder(standing, deadline, days))
    }
  }

  found
}

spec fn is_resend_day(standing: Standing, doubt: Doubt, day: Date) -> Bool {
  doubt is :risky(deadline, _) and day == deadline.count.send_by and standing.today <= day
}

// They cover two years from the first send-by date that isn't chosen, however far off that is.
fn renewal_reminders(standing: Standing) -> List<Reminder> {
  claim every it in result { standing.calendar.is_business_day(it.day) }
  claim every it in result {
    any deadline: Deadline { is_wanted(standing, deadline, it) }
  }

  next = standing.next?.deadline else return []
  first = first_unchosen(standing, next) else return []
  chances_before(standing, add_months(first.send_by(), months_ahead))
    .filter(
      it => it.send_by() >= min(next.send_by(), first.send_by())
        and not standing.is_kept(it.deadline)
        and not is_rolling(standing, it.deadline)
    )
    .flat_map(it => events_for(standing, it))
}

// A choice is for one renewal, so there's at most one to pass over.
fn first_unchosen(standing: Standing, next: Deadline) -> Deadline? {
  if not standing.is_kept(next) { return next }

  (papers, calendar) = (standing.papers, standing.calendar)
  chosen = period_after(papers, next.period) else panic("only a renewal has a deadline")
  period = last_period_from(papers, calendar, chosen, standing.today)
  if renews_after(papers, period) { deadline_for(papers, calendar, period) } else { none }
}

// Whether this is for a renewal that's coming, and hasn't been chosen. It's on the send-by date, or
// else has no alarms, and is on an earlier day that isn't past.
spec fn is_wanted(standing: Standing, deadline: Deadline, event: Reminder) -> Bool {
  is_on_its_day = if event.has_alarms {
    event.day == deadline.count.send_by
  } else {
    standing.today <= event.day < deadline.count.send_by
  }

  deadline == deadline_for(standing.papers, standing.calendar, deadline.period)
    and is_on_its_day
    and will_renew(standing, deadline.period)
    and standing.papers.contract().kept_renewal != deadline.period.renewal
}

fn events_for(standing: Standing, chance: Chance) -> List<Reminder> {
  (deadline, last) = (chance.deadline, chance.send_by())
  plain = reminder(standing, deadline)
  first = chance.send_from() else return [plain]
  days = if first == last { "on {last}" } else { "from {first} to {last}" }
  closing = Reminder {
    ..plain,
    description: "Send notice to {standing.papers.supplier} {days}, and no sooner, "
      + "or it renews on {deadline.period.renewal}.",
  }

  if first < standing.today or first == last { return [closing] }
  opening = Reminder {
    ..closing,
    uid: "opens-{closing.uid}",
    day: first,
    summary: "First day to cancel {standing.contract().name}",
    has_alarms: false,
  }

  [opening, closing]
}

fn reminder(standing: Standing, deadline: Deadline) -> Reminder {
  Reminder {
    uid: "{standing.id}-{deadline.period.renewal}@renewal-register",
    day: deadline.send_by(),
    summary: "Last day to cancel {standing.contract().name}",
    description: "Send notice to {standing.papers.supplier} by this day, or it renews on {deadline.period.renewal}.",
  }
}

// It has the uid of the renewal's own reminder, whose place it takes.
fn resend_reminder(standing: Standing, deadline: Deadline, risky: Span) -> Reminder {
  Reminder {
    ..reminder(standing, deadline),
    summary: "Last day to send the notice again for {standing.contract().name}",
    description: "The notice sent on {risky.first} may be too late. "
      + "Send the notice again to {standing.papers.supplier}, from {add_days(risky.last, 1)} to this day, "
      + "or it may renew on {deadline.period.renewal}.",
  }
}

// `today` is the person's own day, which may not be that of `now` in UTC.
pub fn calendar_file(reminders: [Reminder], now: Moment, today: Date) -> Text {
  stamp = time.Timestamp.of(now).format_fixed(0).replace("-", "").replace(":", "")
  var lines: List<Text> = ["BEGIN:VCALENDAR", "VERSION:2.0", "PRODID:-//Renewal Register//EN"]
  for it in reminders { lines.append(event_lines(it, stamp, today)) }
  lines.push("END:VCALENDAR")
  lines.map(line => "{folded(line)}\r\n").join("")
}

fn event_lines(event: Reminder, stamp: Str, today: Date) -> List<Text> {
  var lines: List<Text> = [
    "BEGIN:VEVENT",
    "UID:{event.uid}",
    "DTSTAMP:{stamp}",
    "DTSTART;VALUE=DATE:{event.day.text().replace("-", "")}",
    "SUMMARY:{escaped(event.summary)}",
    "DESCRIPTION:{escaped(event.description)} Downloaded on {today}.",
  ]

  for days in days_of_warning {
    if not event.has_alarms { break }
    lines.append([
      "BEGIN:VALARM",
      "ACTION:DISPLAY",
      "TRIGGER:-P{days}D",
      "DESCRIPTION:{escaped(event.summary)}",
      "END:VALARM",
    ])
  }

  lines.push("END:VEVENT")
  lines
}

fn escaped(text: Str) -> Text {
  text
    .replace(`\`, `\\`)
    .replace(";", `\;`)
    .replace(",", `\,`)
    .replace("\n", `\n`)
    .replace("\r", "")
}

// A line may have 75 bytes, and goes on in the next after a space.
fn folded(line: Str) -> Text {
  var parts = List<Text>(), rest = line
  while not rest.is_empty() {
    part = rest.first_bytes(74)
    parts.push(part)
    rest = rest.strip_prefix(part) else panic("a text begins with its first bytes")
  }

  parts.join("\r\n ")
}
