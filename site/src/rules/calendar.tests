import ./fixtures { date }

test "a business day stays where it is" {
  expect Calendar {}.on_or_before(date("2027-01-19")) == date("2027-01-19")
}

test "a Monday holiday moves back over the weekend" {
  expect Calendar {}.on_or_before(date("2027-01-18")) == date("2027-01-15")
}

test "counting skips weekends and holidays" {
  expect Calendar {}.count_back(date("2027-11-29"), 3) == date("2027-11-23")
  expect Calendar { region: :england }.count_back(date("2027-11-29"), 3) == date("2027-11-24")
}

test "a closure includes both of its ends, and only its own year" {
  shutdown = Closure { name: "Shutdown", first: date("2027-12-28"), last: date("2028-01-04") }
  calendar = Calendar { closures: [shutdown] }
  expect calendar.on_or_before(date("2028-01-04")) == date("2027-12-27")
  expect calendar.is_business_day(date("2028-01-05"))
    and calendar.is_business_day(date("2028-12-28"))
}

test "a yearly holiday comes round again" {
  day = date("2020-07-14")
  calendar = Calendar {
    closures: [Closure { name: "Fête", first: day, last: day, is_yearly: true }],
  }

  expect calendar.holiday_on(date("2027-07-14")) == "Fête"
  expect calendar.holiday_on(date("2027-08-14")) is none
}
