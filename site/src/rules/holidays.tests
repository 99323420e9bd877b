import ./fixtures { date }

fn weekdays_off(region: Region, year: Int) -> Text {
  days = date("{year}-01-01").through(date("{year}-12-31"))
  days_off = days.filter(day => day.weekday() <= 5 and region.holiday_on(day) is not none)
  days_off.map(day => "{day.month}/{day.day}").join(" ")
}

test "federal holidays are observed on the nearest weekday, even in the year before" {
  expect weekdays_off(:united_states, 2026)
    == "1/1 1/19 2/16 5/25 6/19 7/3 9/7 10/12 11/11 11/26 12/25"
  expect weekdays_off(:united_states, 2027)
    == "1/1 1/18 2/15 5/31 6/18 7/5 9/6 10/11 11/11 11/25 12/24 12/31"
}

test "bank holidays are made up on the next free weekday" {
  expect weekdays_off(:england, 2016) == "1/1 3/25 3/28 5/2 5/30 8/29 12/26 12/27"
  expect weekdays_off(:england, 2026) == "1/1 4/3 4/6 5/4 5/25 8/31 12/25 12/28"
  expect weekdays_off(:england, 2027) == "1/1 3/26 3/29 5/3 5/31 8/30 12/27 12/28"
  expect weekdays_off(:england, 2028) == "1/3 4/14 4/17 5/1 5/29 8/28 12/25 12/26"
}

expect weekdays_off(:elsewhere, 2027) == ""

test "Easter is right in its earliest, latest and exceptional years" {
  sunday = date(each("1954-04-18", "1981-04-19", "2008-03-23", "2038-04-25", "2100-03-28"))
  expect easter(sunday.year) == sunday
}
