// How the page words dates, terms and outcomes.
import locale
import time { Date }
import ./rules/standings { Status }

pub fn date(day: Date) -> Text { locale.date(day) }

pub fn weekday_and_date(day: Date) -> Text { "{locale.date(day, :short_weekday)}, {date(day)}" }

pub fn countdown(today: Date, day: Date) -> Text {
  match time.days_between(today, day) {
    0 => "today"
    1 => "tomorrow"
    days => "in {days} days"
  }
}

pub table status(status: Status) -> Str {
  :due_soon => "Decide now"
  :missed   => "Window missed"
  :open     => "Not yet due"
  :keeping  => "Keeping"
  :rolling  => "Month to month"
  :ending   => "Ending"
  :ended    => "Ended"
}
