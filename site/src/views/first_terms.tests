import test_tabs { BrowserTab, css, open_tab }
import ../rules/clauses { Clauses }
import ../rules/contracts { Contract }
import ../rules/fixtures { between, contract, through, usual }
import ./steps {
  backup_of, chosen_elsewhere, column, days_later, fill, headline, open_agreement,
  restored_elsewhere, save_notice, summary, term,
}

with test_tabs

fn lease_through_june(clauses: Clauses = usual) -> Contract {
  through(contract("Lease", "2026-10-10", clauses), "2027-06-14")
}

fn first_term_entry(tab: BrowserTab) -> Text {
  tab.texts(css(".documents ul li")).filter(it => it.starts_with("First term")).join("")
}

fn expect_the_lease(tab: BrowserTab) {
  expect term(tab, "Term") == "Oct 10, 2026 to Jun 14, 2027, from Lease"
  expect first_term_entry(tab) == "First term: through Jun 14, 2027"
  expect summary(tab) == "Not yet due; To cancel, send notice by Fri, May 14, 2027; $316.67"
  expect tab.has_text(css(".verdict"), "renews on Jun 15, 2027, and commits another $1,200.00.")
  expect column(tab, 1)
    == ["Mar 10, 2027", "Apr 10, 2027", "May 10, 2027", "Jun 10, 2027 (part of a cycle)"]
  expect tab.has_text(css(".bills tbody tr:last-child"), "$16.67")
  tab.type("See another day", "2027-06-15")
  expect term(tab, "Term") == "Jun 15, 2027 to Jun 14, 2028, from Lease"
  tab.type("See another day", "2028-06-15")
  expect term(tab, "Term") == "Jun 15, 2028 to Jun 14, 2029, from Lease"
}

fn entering_lease(last_day: Str, start: Str = "2026-10-10") -> BrowserTab {
  tab = open_tab("/")
  tab.click("Add agreement")
  fill(tab, [("Supplier", "Acme"), ("What it's for", "Office"), ("Document's title", "Lease")])
  fill(tab, [("Start date", start), ("First term is given", "by_last_day")])
  fill(tab, [("First term's last day", last_day), ("Length of notice", "30")])
  fill(tab, [("Business days to arrive", "0"), ("Amount in USD", "100")])
  tab
}

test "a first term ends on its last day, is billed from its start, and outlasts a reload" {
  tab = entering_lease("2027-06-14")
  tab.click("Save")
  expect_the_lease(tab)
  tab.reload()
  expect_the_lease(tab)
}

test "one that doesn't renew ends on that day" {
  tab = open_agreement(lease_through_june(clauses: Clauses { ..usual, renewal: :expires }))
  expect summary(tab) == "Ending; Ends by itself on Jun 14, 2027; $316.67"
}

test "one that ended with the year renews on the first of a month" {
  (months, last_day, expected) = each(
    (12, "Dec 31, 2027", "Not yet due; To cancel, send notice by Wed, Dec 1, 2027; $970.97"),
    (3, "Mar 31, 2027", "Decide now; To cancel, send notice by Mon, Mar 1, 2027; $70.97"),
  )
  signed = contract("Lease", "2026-03-10", Clauses { ..usual, renewal: :renews(months) })
  tab = open_agreement(through(signed, "2026-12-31"))
  expect term(tab, "Term") == "Jan 1, 2027 to {last_day}, from Lease" and summary(tab) == expected
}

test "an order that finishes its own term ends on its own last day" {
  tab = open_agreement(lease_through_june())
  tab.click("Add order")
  fill(tab, [("What it's for", "Toner"), ("Start date", "2027-02-08"), ("Amount in USD", "500")])
  fill(tab, [("First term is given", "by_last_day"), ("First term's last day", "2027-08-19")])
  tab.click("If the agreement ends")
  tab.type("What becomes of an order", "finishes_term")
  tab.click("Save")
  save_notice(tab)
  expect summary(tab) == "Ending; Ends by notice on Jun 14, 2027; $316.67"
  tab.click(css(".orders a"))
  expect summary(tab) == "Ending; Ends after its own term on Aug 19, 2027; $2,693.55"
  expect first_term_entry(tab) == "First term: through Aug 19, 2027"
}

test "its window is counted from the day after" {
  tab = open_agreement(lease_through_june(clauses: Clauses { ..usual, notice: between(60, 90) }))
  expect headline(tab)
    == "Don't send notice yet. To cancel, send notice from Wed, Mar 17, 2027 to Thu, Apr 15, 2027"
}

test "an amendment moves its renewal, and its document still gives the day that was entered" {
  tab = open_agreement(lease_through_june())
  tab.click("Add amendment")
  tab.click("Renewal date")
  fill(tab, [("Takes effect on", "2027-02-01"), ("Day after the term now ends", "2027-09-15")])
  tab.click("Save")
  expect term(tab, "Term") == "Oct 10, 2026 to Sep 14, 2027, from Amendment 1"
  expect summary(tab) == "Not yet due; To cancel, send notice by Fri, Aug 13, 2027; $616.67"
  expect first_term_entry(tab) == "First term: through Jun 14, 2027"
}

test "correcting the start leaves the last day alone, and a correction can switch to months" {
  tab = open_agreement(lease_through_june())
  tab.click("Correct")
  expect tab.value("First term's last day") == "2027-06-14"
  tab.type("Start date", "2026-10-20")
  tab.click("Save")
  by_last_day = "Not yet due; To cancel, send notice by Fri, May 14, 2027; $283.87"
  expect summary(tab) == by_last_day and tab.has_text(css(".verdict"), "renews on Jun 15, 2027")

  tab.click("Correct")
  fill(tab, [("First term is given", "in_months"), ("First term in months", "12")])
  tab.click("Save")
  expect summary(tab) == "Not yet due; To cancel, send notice by Fri, Sep 17, 2027; $700.00"
  expect tab.has_text(css(".verdict"), "renews on Oct 20, 2027")
  expect first_term_entry(tab) == "First term: 12 months"
  tab.click("Undo")
  expect summary(tab) == by_last_day and tab.has_text(css(".verdict"), "renews on Jun 15, 2027")
}

test "an agreement or an order can be switched to a last day, whatever was typed for its months" {
  (id, term_of_other) =
    each((1, "Oct 11, 2026 to Oct 10, 2027"), (2, "Oct 10, 2026 to Oct 9, 2027"))
  order = contract("Lease", "2026-10-11", usual, id: 2)
  tab = open_agreement(contract("Lease", "2026-10-10", usual), orders: [order])
  tab.visit("/?contract={id}")
  tab.click("Correct")
  fill(tab, [("First term in months", "8.2"), ("First term is given", "by_last_day")])
  expect tab.value("First term's last day") == ""
  tab.type("First term's last day", "2027-06-14")
  tab.click("Save")
  expect term(tab, "Term") == "Oct {9 + id}, 2026 to Jun 14, 2027, from Lease"
  tab.visit("/?contract={3 - id}")
  expect term(tab, "Term") == "{term_of_other}, from Lease"
}

test "a last day can be from the start date to the end of 240 months" {
  (last_day, expected) = each(
    ("2026-10-10", "Oct 11, 2026 to Oct 10, 2027"),
    ("2046-10-09", "Oct 10, 2026 to Oct 9, 2046"),
  )
  tab = entering_lease(last_day)
  tab.click("Save")
  expect term(tab, "Term") == "{expected}, from Lease"
}

const before_the_start = "The first term's last day can't come before the start date."

test "any other last day, or none, is refused" {
  (last_day, reason) = each(
    ("2026-10-09", before_the_start),
    ("2046-10-10", "A first term can be up to 240 months long. Check its last day."),
    ("", "Enter the last day of the first term."),
  )
  tab = entering_lease(last_day)
  tab.click("Save")
  expect tab.is_visible(reason) and tab.stored(:unsent, "register") is none
}

test "so is correcting the start to after the last day" {
  tab = open_agreement(lease_through_june())
  saved = tab.stored(:unsent, "register")
  tab.click("Correct")
  tab.type("Start date", "2027-06-15")
  tab.click("Save")
  expect tab.is_visible(before_the_start) and tab.stored(:unsent, "register") == saved
}

test "the form asks apart whether bills and renewals keep to the end of the month" {
  (bills_do, renewals_do) = (each(true, false), each(true, false))
  tab = entering_lease("2027-04-29", start: "2026-11-30")
  tab.type("Months each time", "1")
  if not bills_do { tab.click("Billed at the end of the month, not on day 30") }
  if not renewals_do { tab.click("Renews at the end of the month, not on day 30") }
  tab.click("Save")
  expect column(tab, 1) == [if bills_do { "Mar 31, 2027" } else { "Mar 30, 2027" }]
  tab.type("See another day", "2027-04-30")
  expect term(tab, "Term")
    == "Apr 30, 2027 to May {if renewals_do { 30 } else { 29 }}, 2027, from Lease"
}

const month_end_question = "Renews at the end of the month, not on day 30"

fn monthly_lease(start: Str, months: Int, keeps_month_end: Bool) -> Contract {
  signed = contract("Lease", start, Clauses { ..usual, renewal: :renews(1) }, months: months)
  Contract { ..signed, keeps_month_end }
}

// Gives the renewal after April 30, 2027, and its send-by date.
fn renewal_in_may(tab: BrowserTab) -> Text {
  tab.type("See another day", "2027-04-29")
  expect term(tab, "Term").ends_with("to Apr 29, 2027, from Lease")
  later = days_later(tab, 45, "/?contract=1")
  "{later.texts(css(".steps strong"))[0]}; {headline(later)}"
}

const on_day_30 = "Sun, May 30, 2027; To cancel, send notice by Thu, Apr 29, 2027"
const at_month_end = "Mon, May 31, 2027; To cancel, send notice by Fri, Apr 30, 2027"

test "switching to the same term's last day moves no renewal" {
  (start, months, keeps_month_end, expected) = each(
    ("2026-04-30", 12, false, on_day_30),
    ("2027-01-30", 3, true, on_day_30),
    ("2026-04-30", 12, true, at_month_end),
    ("2027-01-31", 3, false, at_month_end),
  )
  tab = open_agreement(monthly_lease(start, months, keeps_month_end))
  tab.click("Correct")
  fill(tab, [("First term is given", "by_last_day"), ("First term's last day", "2027-04-29")])
  expect tab.is_checked(month_end_question) == (expected == at_month_end)
  tab.click("Save")
  expect renewal_in_may(tab) == expected
}

test "nor does switching back to months, whatever was said of its bills" {
  (bills_do, renewals_do) = (each(true, false), each(true, false))
  signed = monthly_lease("2026-04-30", 12, bills_do)
  tab = open_agreement(through(signed, "2027-04-29", keeps_month_end: renewals_do))
  tab.click("Correct")
  fill(tab, [("First term is given", "in_months"), ("First term in months", "12")])
  expect tab.is_checked(month_end_question) == renewals_do
  tab.click("Save")
  expect renewal_in_may(tab) == if renewals_do { at_month_end } else { on_day_30 }
}

test "the question opens ticked for another last day, and can be answered either way" {
  tab = open_agreement(monthly_lease("2026-04-30", 12, false))
  tab.click("Correct")
  fill(tab, [("First term is given", "by_last_day"), ("First term's last day", "2027-06-29")])
  expect tab.is_checked(month_end_question)
  tab.type("First term's last day", "2027-04-29")
  expect not tab.is_checked(month_end_question)
  tab.click(month_end_question)
  tab.click("Save")
  expect renewal_in_may(tab) == at_month_end
}

test "each way of giving a first term keeps its own answer about the month's end" {
  tab = open_agreement(monthly_lease("2026-04-30", 12, false))
  tab.click("Correct")
  fill(tab, [("First term is given", "by_last_day"), ("First term's last day", "2027-04-29")])
  expect not tab.is_checked("Billed at the end of the month, not on day 30")
  expect not tab.is_checked(month_end_question)
  tab.click(month_end_question)
  for (form, is_ticked) in [("in_months", false), ("by_last_day", true), ("in_months", false)] {
    tab.type("First term is given", form)
    expect tab.is_checked(month_end_question) == is_ticked
  }

  tab.click("Save")
  tab.type("See another day", "2027-04-30")
  expect term(tab, "Term") == "Apr 30, 2027 to May 29, 2027, from Lease"
}

test "switching to months moves the bills to the day of the month that it renews on" {
  signed = monthly_lease("2026-04-30", 12, true)
  tab = open_agreement(through(signed, "2027-04-29", keeps_month_end: false))
  expect column(tab, 1) == ["Mar 31, 2027"]
  tab.click("Correct")
  fill(tab, [("First term is given", "in_months"), ("First term in months", "12")])
  tab.click("Save")
  expect column(tab, 1) == ["Mar 30, 2027"]
  tab.type("See another day", "2027-04-30")
  expect term(tab, "Term") == "Apr 30, 2027 to May 29, 2027, from Lease"
}

test "a term from January 30 that's switched to its last day renews on day 28, or the month's end" {
  tab = open_agreement(monthly_lease("2027-01-30", 1, true))
  expect term(tab, "Term") == "Feb 28, 2027 to Mar 29, 2027, from Lease"
  tab.click("Correct")
  fill(tab, [("First term is given", "by_last_day"), ("First term's last day", "2027-02-27")])
  tab.click("Save")
  expect term(tab, "Term") == "Feb 28, 2027 to Mar 27, 2027, from Lease"
  tab.click("Correct")
  tab.click("Renews at the end of the month, not on day 28")
  tab.click("Save")
  expect term(tab, "Term") == "Feb 28, 2027 to Mar 30, 2027, from Lease"
}

test "a backup carries a last day to another browser" {
  laptop = restored_elsewhere(backup_of(open_agreement(lease_through_june())))
  laptop.visit("/?contract=1")
  expect_the_lease(laptop)
}

test "a backup with any other last day, or none, is refused with the reason" {
  backup = backup_of(open_agreement(lease_through_june()))
  laptop = chosen_elsewhere(backup.replace("2027-06-14", each("2026-10-09", "2046-10-10", "")))
  expect laptop.is_visible(
    "That backup has a first term that isn't allowed, so nothing was changed. "
      + "A first term needs either a number of months, "
      + "or a last day from its start date to the day on which 240 months would end."
  )
  expect laptop.stored(:unsent, "register") is none
}
