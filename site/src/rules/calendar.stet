// Which days are business days, and counting through them.
import json { Json }
import time { Date }
import ./dates { EnteredDate, add_days }
import ./holidays { Region }

pub const max_closure_days = 92

// With many more than this, a year could be left with no business day to count back to.
pub const max_yearly_closures = 100

// Days off that the region doesn't have. Only a single day can repeat every year.
pub data Closure is Json {
  name: Text,
  first: EnteredDate,
  last: EnteredDate,
  is_yearly: Bool = false,
} where 0 <= time.days_between(first, last) < if is_yearly { 1 } else { max_closure_days }

pub fn Closure.covers(self, day: Date) -> Bool {
  if @is_yearly {
    day.month == @first.month and day.day == @first.day
  } else {
    @first <= day <= @last
  }
}

pub data Calendar is Json { region: Region = :united_states, closures: List<Closure> = [] }
  where closures.count(closure => closure.is_yearly) <= max_yearly_closures

pub fn is_weekend(day: Date) -> Bool { day.weekday() >= 6 }

pub fn Calendar.holiday_on(self, day: Date) -> Text? {
  if @region.holiday_on(day) is some(name) { return name }
  @closures.first_where(closure => closure.covers(day))?.name
}

pub fn Calendar.is_business_day(self, day: Date) -> Bool {
  claim result
    == (day.weekday() <= 5
      and @region.holiday_on(day) is none
      and every closure in @closures { not closure.covers(day) })

  not is_weekend(day) and @holiday_on(day) is none
}

// How many business days there are from the day numbered `from`, up to but not including `until`.
pub spec fn Calendar.business_days(self, from: Int, until: Int) -> Int {
  decreases max(until - from, 0)

  if from >= until { return 0 }
  Int(@is_business_day(time.date_of_epoch_day(from))) + @business_days(from + 1, until)
}

// A day off moves earlier, and no further than it has to.
pub fn Calendar.on_or_before(self, day: Date) -> Date {
  claim result <= day and @is_business_day(result)
  claim @business_days(result.day_number() + 1, day.day_number() + 1) == 0

  @count_back(add_days(day, 1), 1)
}

// A day off moves later, and no further than it has to.
pub fn Calendar.on_or_after(self, day: Date) -> Date {
  claim day <= result and @is_business_day(result)
  claim every other: Date {
    if day <= other < result { not @is_business_day(other) }
  }

  var reached = day
  while not @is_business_day(reached) { reached = add_days(reached, 1) }
  reached
}

// Returns the day that is `count` business days before `day`.
pub fn Calendar.count_back(self, day: Date, count: Size) -> Date {
  claim if count == 0 { result == day } else { result < day and @is_business_day(result) }
  claim @business_days(result.day_number(), day.day_number()) == count

  var reached = day, counted = 0
  while counted < count {
    invariant 0 <= counted <= count and reached <= day

    // Each business day that has been passed is counted once.
    invariant @business_days(reached.day_number(), day.day_number()) == counted

    reached = add_days(reached, -1)
    if @is_business_day(reached) { counted += 1 }
  }

  reached
}

// Counting back from a later day never reaches an earlier one.
pub proof fn Calendar.keeps_order(self, day: Date, later: Date, count: Size) {
  claim if day <= later
      and @count_back(day, count) returns reached
      and @count_back(later, count) returns from_later {
    reached <= from_later
  }

  if day <= later
      and @count_back(day, count) returns reached
      and @count_back(later, count) returns from_later
      and from_later < reached {
    @days_add_up(from_later.day_number() + 1, reached.day_number(), later.day_number())
  }
}

proof fn Calendar.days_add_up(self, from: Int, middle: Int, until: Int) {
  require from <= middle <= until
  claim @business_days(from, until) == @business_days(from, middle) + @business_days(middle, until)
  claim @business_days(from, middle) >= 0 and @business_days(middle, until) >= 0
}
