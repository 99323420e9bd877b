// A contract's form asks whether a day such as April 30 means the end of the month.
import test_tabs { BrowserTab, css, open_tab }
import ../rules/clauses { Clauses }
import ../rules/contracts { Contract }
import ../rules/fixtures { contract, through, usual }
import ./steps {
  begin_agreement, column, days_later, entering_lease, fill, headline, open_agreement, term,
}

with test_tabs

test "a contract from the last day of a short month renews as the person says" {
  is_ticked = each(true, false)
  tab = open_tab("/")
  begin_agreement(tab)
  fill(tab, [
    ("Start date", "2026-11-30"),
    ("First term in months", "1"),
    ("Months each time", "1"),
  ])
  if not is_ticked { tab.click("Renews at the end of the month, not on day 30") }
  tab.click("Save")
  expect term(tab, "Term")
    == "Feb 28, 2027 to Mar {if is_ticked { 30 } else { 29 }}, 2027, from Plants agreement"
  tab.click("Correct")
  tab.type("Length of notice", "40")
  tab.click("Save")
  expect column(tab, 1) == ["Mar {if is_ticked { 31 } else { 30 }}, 2027"]
}

test "the form asks apart whether bills and renewals keep to the end of the month" {
  (bills_do, renewals_do) = (each(true, false), each(true, false))
  tab = entering_lease("2027-04-29", start: "2026-11-30")
  tab.type("Months each time", "1")
  if not bills_do { tab.click("Billed at the end of the month, not on day 30") }
  if not renewals_do { tab.click("Renews at the end of the month, not on day 30") }
  tab.click("Save")
  expect column(tab, 1) == [if bills_do { "Mar 31, 2027" } else { "Mar 30, 2027" }]
  tab.type("See another day", "2027-04-30")
  expect term(tab, "Term")
    == "Apr 30, 2027 to May {if renewals_do { 30 } else { 29 }}, 2027, from Lease"
}

const month_end_question = "Renews at the end of the month, not on day 30"

fn monthly_lease(start: Str, months: Int, keeps_month_end: Bool) -> Contract {
  signed = contract("Lease", start, Clauses { ..usual, renewal: :renews(1) }, months: months)
  Contract { ..signed, keeps_month_end }
}

// Gives the renewal after April 30, 2027, and its send-by date.
fn renewal_in_may(tab: BrowserTab) -> Text {
  tab.type("See another day", "2027-04-29")
  expect term(tab, "Term").ends_with("to Apr 29, 2027, from Lease")
  later = days_later(tab, 45, "/?contract=1")
  "{later.texts(css(".steps strong"))[0]}; {headline(later)}"
}

const on_day_30 = "Sun, May 30, 2027; To cancel, send notice by Thu, Apr 29, 2027"
const at_month_end = "Mon, May 31, 2027; To cancel, send notice by Fri, Apr 30, 2027"

test "switching a first term from months to the same last day moves no renewal" {
  (start, months, keeps_month_end, expected) = each(
    ("2026-04-30", 12, false, on_day_30),
    ("2027-01-30", 3, true, on_day_30),
    ("2026-04-30", 12, true, at_month_end),
    ("2027-01-31", 3, false, at_month_end),
  )
  tab = open_agreement(monthly_lease(start, months, keeps_month_end))
  tab.click("Correct")
  fill(tab, [("First term is given", "by_last_day"), ("First term's last day", "2027-04-29")])
  expect tab.is_checked(month_end_question) == (expected == at_month_end)
  tab.click("Save")
  expect renewal_in_may(tab) == expected
}

test "switching a first term to the same months moves no renewal, whatever was said of its bills" {
  (bills_do, renewals_do) = (each(true, false), each(true, false))
  signed = monthly_lease("2026-04-30", 12, bills_do)
  tab = open_agreement(through(signed, "2027-04-29", keeps_month_end: renewals_do))
  tab.click("Correct")
  fill(tab, [("First term is given", "in_months"), ("First term in months", "12")])
  expect tab.is_checked(month_end_question) == renewals_do
  tab.click("Save")
  expect renewal_in_may(tab) == if renewals_do { at_month_end } else { on_day_30 }
}

test "the month's end opens ticked after a switch to another last day, and can be answered" {
  tab = open_agreement(monthly_lease("2026-04-30", 12, false))
  tab.click("Correct")
  fill(tab, [("First term is given", "by_last_day"), ("First term's last day", "2027-06-29")])
  expect tab.is_checked(month_end_question)
  tab.type("First term's last day", "2027-04-29")
  expect not tab.is_checked(month_end_question)
  tab.click(month_end_question)
  tab.click("Save")
  expect renewal_in_may(tab) == at_month_end
}

test "each way of giving a first term keeps its own answer about the month's end" {
  tab = open_agreement(monthly_lease("2026-04-30", 12, false))
  tab.click("Correct")
  fill(tab, [("First term is given", "by_last_day"), ("First term's last day", "2027-04-29")])
  expect not tab.is_checked("Billed at the end of the month, not on day 30")
  expect not tab.is_checked(month_end_question)
  tab.click(month_end_question)
  for (form, is_ticked) in [("in_months", false), ("by_last_day", true), ("in_months", false)] {
    tab.type("First term is given", form)
    expect tab.is_checked(month_end_question) == is_ticked
  }

  tab.click("Save")
  tab.type("See another day", "2027-04-30")
  expect term(tab, "Term") == "Apr 30, 2027 to May 29, 2027, from Lease"
}

test "switching to months moves the bills to the day of the month that it renews on" {
  signed = monthly_lease("2026-04-30", 12, true)
  tab = open_agreement(through(signed, "2027-04-29", keeps_month_end: false))
  expect column(tab, 1) == ["Mar 31, 2027"]
  tab.click("Correct")
  fill(tab, [("First term is given", "in_months"), ("First term in months", "12")])
  tab.click("Save")
  expect column(tab, 1) == ["Mar 30, 2027"]
  tab.type("See another day", "2027-04-30")
  expect term(tab, "Term") == "Apr 30, 2027 to May 29, 2027, from Lease"
}

test "a term from January 30 that's switched to its last day renews on day 28, or the month's end" {
  tab = open_agreement(monthly_lease("2027-01-30", 1, true))
  expect term(tab, "Term") == "Feb 28, 2027 to Mar 29, 2027, from Lease"
  tab.click("Correct")
  fill(tab, [("First term is given", "by_last_day"), ("First term's last day", "2027-02-27")])
  tab.click("Save")
  expect term(tab, "Term") == "Feb 28, 2027 to Mar 27, 2027, from Lease"
  tab.click("Correct")
  tab.click("Renews at the end of the month, not on day 28")
  tab.click("Save")
  expect term(tab, "Term") == "Feb 28, 2027 to Mar 30, 2027, from Lease"
}
