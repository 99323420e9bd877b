// Steps by days and by months, including the rule for the end of a month.
import json { Json }
import time { Date }

pub const first_year = 1950
pub const last_year = 2149

// A date that someone has entered. The range catches a mistyped year, and keeps everything that's
// counted from such a date far from the ends of the calendar.
pub type EnteredDate = Date where first_year <= it.year <= last_year

pub type Weekday = monday | tuesday | wednesday | thursday | friday | saturday | sunday

pub fn weekday_of(day: Date) -> Weekday { Weekday.all[day.weekday() - 1] }

pub fn add_days(day: Date, count: Int) -> Date {
  claim result.day_number() == day.day_number() + count

  day.plus_days(count) else panic("a date is off the calendar")
}

pub proof fn nothing_between(day: Date, next: Date) {
  require next.day_number() == day.day_number() + 1
  claim every other: Date { (other <= day) == (other < next) }
}

pub fn add_months(day: Date, count: Int) -> Date {
  day.plus_months(count) else panic("a date is off the calendar")
}

pub fn is_month_end(day: Date) -> Bool { day.day == time.days_in_month(day.year, day.month) }

// Whether this day could mean either its own number or the end of the month.
pub fn has_two_meanings(day: Date) -> Bool { is_month_end(day) and day.day < 31 }

// The date from which renewals and bills are counted. Each is counted from here, and never from the
// one before it, so a short month can't pull the later ones forward.
//
// April 30 could mean "the 30th" or "the last day", and `keeps_month_end` says which.
pub data Anchor is Json { date: Date, keeps_month_end: Bool = true }

// Not every anchor is one of these, since a first term can end 240 months after the latest start.
pub type EnteredAnchor = Anchor where first_year <= it.date.year <= last_year

pub fn Anchor.is_at_month_end(self) -> Bool {
  claim result == (@keeps_month_end and @date.day == time.month_length(@date.year, @date.month))

  @keeps_month_end and is_month_end(@date)
}

pub fn Anchor.after(self, months: Int) -> Date {
  spec length = time.month_length(result.year, result.month)
  claim result.year * 12 + result.month == @date.year * 12 + @date.month + months
  claim result.day == if @is_at_month_end() { length } else { min(@date.day, length) }

  day = add_months(@date, months)
  if @is_at_month_end() { day.with_day(31) } else { day }
}
