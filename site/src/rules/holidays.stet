// Public holidays, worked out by rule for any year. One-off holidays, as for a coronation, aren't
// known here, and are entered as closures.
import json { Json }
import time { Date }
import ./dates { Weekday, weekday_of }

pub table Region | label: Str {
  united_states  | "United States (federal)"
  england        | "England and Wales"
  elsewhere      | "None, only my own"
}

Region is Json

// Returns the name of the public holiday that falls on this day, or is observed on it.
pub fn Region.holiday_on(self, day: Date) -> Text? {
  match self {
    :united_states => federal_holiday(day)
    :england => bank_holiday(day)
    :elsewhere => none
  }
}

table fixed_federal_holiday(month: Int, day: Int) -> Str? {
  1  | 1  => "New Year's Day"
  6  | 19 => "Juneteenth"
  7  | 4  => "Independence Day"
  11 | 11 => "Veterans Day"
  12 | 25 => "Christmas Day"
  _  | _  => none
}

table floating_federal_holiday(month: Int, day: Int, weekday: Weekday) -> Str? {
  1  | 15..=21 | :monday   => "Martin Luther King Jr. Day"
  2  | 15..=21 | :monday   => "Presidents' Day"
  5  | 25..=31 | :monday   => "Memorial Day"
  9  | 1..=7   | :monday   => "Labor Day"
  10 | 8..=14  | :monday   => "Columbus Day"
  11 | 22..=28 | :thursday => "Thanksgiving"
  _  | _       | _         => none
}

// One that falls on a Saturday is observed on the Friday, and one on a Sunday on the Monday.
fn federal_holiday(day: Date) -> Text? {
  if fixed_federal_holiday(day.month, day.day) is some(name) { return name }
  if floating_federal_holiday(day.month, day.day, weekday_of(day)) is some(name) { return name }

  neighbor = match weekday_of(day) {
    :friday => try day.plus_days(1)
    :monday => try day.plus_days(-1)
    else => return none
  }

  "{try fixed_federal_holiday(neighbor.month, neighbor.day)} (observed)"
}

// One that falls on a weekend is made up on the next free weekday.
table dated_bank_holiday(month: Int, day: Int, weekday: Weekday) -> Str? {
  1  | 1       | _                   => "New Year's Day"
  1  | 2..=3   | :monday             => "New Year's Day (substitute)"
  5  | 1..=7   | :monday             => "Early May bank holiday"
  5  | 25..=31 | :monday             => "Spring bank holiday"
  8  | 25..=31 | :monday             => "Summer bank holiday"
  12 | 25      | _                   => "Christmas Day"
  12 | 26      | _                   => "Boxing Day"
  12 | 27      | :monday or :tuesday => "Christmas Day (substitute)"
  12 | 28      | :monday or :tuesday => "Boxing Day (substitute)"
  _  | _       | _                   => none
}

fn bank_holiday(day: Date) -> Text? {
  if dated_bank_holiday(day.month, day.day, weekday_of(day)) is some(name) { return name }

  match time.days_between(easter(day.year), day) {
    -2 => "Good Friday"
    1 => "Easter Monday"
    else => none
  }
}

// This is Gauss's method, in Lichtenberg's form. The full moon and Sunday are days of March.
fn easter(year: time.Year) -> Date {
  century = year / 100
  leap_days_dropped = (3 * century + 3) / 4
  lunar_year = year % 19
  moon = (19 * lunar_year + 15 + leap_days_dropped - (8 * century + 13) / 25) % 30
  full_moon = 21 + moon - (moon + lunar_year / 11) / 29
  first_sunday = 7 - (year + year / 4 + 2 - leap_days_dropped) % 7
  sunday = full_moon + 7 - (full_moon - first_sunday) % 7
  if sunday <= 31 {
    Date { year, month: 3, day: sunday }
  } else {
    Date { year, month: 4, day: sunday - 31 }
  }
}
