// Small calendars of the months from a send-by date, or its window, to its renewal.
import locale
import time { Date }
import ../rules/calendar { Calendar }
import ../rules/windows { Chance }

const max_months = 4

table Part | label: Str {
  opens    | "Send from"
  window   | "Window"
  send     | "Send by"
  transit  | "Time to arrive"
  notice   | "Notice period"
  renewal  | "Renews"
}

fn part_of(day: Date, chance: Chance) -> Part? {
  if chance.send_from() is some(first) and first <= day < chance.send_by() {
    return if day == first { :opens } else { :window }
  }

  if day < chance.send_by() or day > chance.renewal() { return none }
  if day == chance.send_by() { return :send }
  if day == chance.renewal() { return :renewal }
  if day <= chance.deadline.count.due { :transit } else { :notice }
}

// A long notice period or window is drawn without the months in its middle.
fn first_days(chance: Chance) -> List<Date> {
  first = chance.send_from() else chance.send_by()
  landmarks = [first, chance.send_by(), chance.deadline.count.due, chance.renewal()].map(
    day => day.year_month()
  )
  months = landmarks[0].through(landmarks[3])
  months
    .filter(month => months.size <= max_months or landmarks.has(month))
    .map(month => month.first_day())
}

// The steps above it say the same in words, so screen readers are spared the grid.
pub view MonthGrids(calendar: Calendar, chance: Chance) {
  is_window_drawn = chance.send_from() is some(opens) and opens < chance.send_by()

  <div class="months" aria-hidden="true">
    for first in first_days(chance) key first {
      <Month first={first} calendar={calendar} chance={chance}/>
    }
  </div>
  <div class="legend" aria-hidden="true">
    for part in Part.all if is_window_drawn or part is not :opens | :window {
      <span><i data-part={part}></i>{part.label}</span>
    }
    <span><i class="holiday"></i>"Holiday"</span>
  </div>
}

view Month(first: Date, calendar: Calendar, chance: Chance) {
  days = first.through(first.with_day(31))

  <div class="month">
    <b>{locale.date(first, :month_and_year)}</b>
    for at, letter in ["M", "T", "W", "T", "F", "S", "S"] key at { <small>{letter}</small> }
    for blank in 1..first.weekday() key blank { <span></span> }
    for day in days key day.day {
      <span
        data-part={part_of(day, chance)}
        class.off={not calendar.is_business_day(day)}
        class.holiday={calendar.holiday_on(day) is not none}
      >
        "{day.day}"
      </span>
    }
    for name in Set.of(days.filter_map(day => calendar.holiday_on(day))) {
      numbers = days.filter(day => calendar.holiday_on(day) == name).map(day => "{day.day}")
      <small class="caption">"{name}: {numbers.join(", ")}"</small>
    }
  </div>
}
