// A first term that's given by its last day.
import test_tabs { BrowserTab, css }
import ../rules/clauses { Clauses }
import ../rules/contracts { Contract }
import ../rules/fixtures { between, contract, through, usual }
import ./steps {
  backup_of, chosen_elsewhere, column, entering_lease, fill, headline, open_agreement,
  restored_elsewhere, save_notice, summary, term,
}

with test_tabs

fn lease_through_june(clauses: Clauses = usual) -> Contract {
  through(contract("Lease", "2026-10-10", clauses), "2027-06-14")
}

fn first_term_entry(tab: BrowserTab) -> Text {
  tab.texts(css(".documents ul li")).filter(it => it.starts_with("First term")).join("")
}

fn expect_the_lease(tab: BrowserTab) {
  expect term(tab, "Term") == "Oct 10, 2026 to Jun 14, 2027, from Lease"
  expect first_term_entry(tab) == "First term: through Jun 14, 2027"
  expect summary(tab) == "Not yet due; To cancel, send notice by Fri, May 14, 2027; $316.67"
  expect tab.has_text(css(".verdict"), "renews on Jun 15, 2027, and commits another $1,200.00.")
  expect column(tab, 1)
    == ["Mar 10, 2027", "Apr 10, 2027", "May 10, 2027", "Jun 10, 2027 (part of a cycle)"]
  expect tab.has_text(css(".bills tbody tr:last-child"), "$16.67")
  tab.type("See another day", "2027-06-15")
  expect term(tab, "Term") == "Jun 15, 2027 to Jun 14, 2028, from Lease"
  tab.type("See another day", "2028-06-15")
  expect term(tab, "Term") == "Jun 15, 2028 to Jun 14, 2029, from Lease"
}

test "a first term ends on its last day, is billed from its start, and outlasts a reload" {
  tab = entering_lease("2027-06-14")
  tab.click("Save")
  expect_the_lease(tab)
  tab.reload()
  expect_the_lease(tab)
}

test "a contract that doesn't renew ends on its first term's last day" {
  tab = open_agreement(lease_through_june(clauses: Clauses { ..usual, renewal: :expires }))
  expect summary(tab) == "Ending; Ends by itself on Jun 14, 2027; $316.67"
}

test "a first term that ended with the year renews on the first of a month" {
  (months, last_day, expected) = each(
    (12, "Dec 31, 2027", "Not yet due; To cancel, send notice by Wed, Dec 1, 2027; $970.97"),
    (3, "Mar 31, 2027", "Decide now; To cancel, send notice by Mon, Mar 1, 2027; $70.97"),
  )
  signed = contract("Lease", "2026-03-10", Clauses { ..usual, renewal: :renews(months) })
  tab = open_agreement(through(signed, "2026-12-31"))
  expect term(tab, "Term") == "Jan 1, 2027 to {last_day}, from Lease" and summary(tab) == expected
}

test "an order that finishes its own term ends on its own last day" {
  tab = open_agreement(lease_through_june())
  tab.click("Add order")
  fill(tab, [("What it's for", "Toner"), ("Start date", "2027-02-08"), ("Amount in USD", "500")])
  fill(tab, [("First term is given", "by_last_day"), ("First term's last day", "2027-08-19")])
  tab.click("If the agreement ends")
  tab.type("What becomes of an order", "finishes_term")
  tab.click("Save")
  save_notice(tab)
  expect summary(tab) == "Ending; Ends by notice on Jun 14, 2027; $316.67"
  tab.click(css(".orders a"))
  expect summary(tab) == "Ending; Ends after its own term on Aug 19, 2027; $2,693.55"
  expect first_term_entry(tab) == "First term: through Aug 19, 2027"
}

test "a window is counted from the day after a first term's last day" {
  tab = open_agreement(lease_through_june(clauses: Clauses { ..usual, notice: between(60, 90) }))
  expect headline(tab)
    == "Don't send notice yet. To cancel, send notice from Wed, Mar 17, 2027 to Thu, Apr 15, 2027"
}

test "an amendment moves a first term's last day, and the document still gives the day entered" {
  tab = open_agreement(lease_through_june())
  tab.click("Add amendment")
  tab.click("Renewal date")
  fill(tab, [("Takes effect on", "2027-02-01"), ("Day after the term now ends", "2027-09-15")])
  tab.click("Save")
  expect term(tab, "Term") == "Oct 10, 2026 to Sep 14, 2027, from Amendment 1"
  expect summary(tab) == "Not yet due; To cancel, send notice by Fri, Aug 13, 2027; $616.67"
  expect first_term_entry(tab) == "First term: through Jun 14, 2027"
}

test "correcting the start leaves the last day alone, and a correction can switch to months" {
  tab = open_agreement(lease_through_june())
  tab.click("Correct")
  expect tab.value("First term's last day") == "2027-06-14"
  tab.type("Start date", "2026-10-20")
  tab.click("Save")
  by_last_day = "Not yet due; To cancel, send notice by Fri, May 14, 2027; $283.87"
  expect summary(tab) == by_last_day and tab.has_text(css(".verdict"), "renews on Jun 15, 2027")

  tab.click("Correct")
  fill(tab, [("First term is given", "in_months"), ("First term in months", "12")])
  tab.click("Save")
  expect summary(tab) == "Not yet due; To cancel, send notice by Fri, Sep 17, 2027; $700.00"
  expect tab.has_text(css(".verdict"), "renews on Oct 20, 2027")
  expect first_term_entry(tab) == "First term: 12 months"
  tab.click("Undo")
  expect summary(tab) == by_last_day and tab.has_text(css(".verdict"), "renews on Jun 15, 2027")
}

test "an agreement or an order can be switched to a last day, whatever was typed for its months" {
  (id, term_of_other) =
    each((1, "Oct 11, 2026 to Oct 10, 2027"), (2, "Oct 10, 2026 to Oct 9, 2027"))
  order = contract("Lease", "2026-10-11", usual, id: 2)
  tab = open_agreement(contract("Lease", "2026-10-10", usual), orders: [order])
  tab.visit("/?contract={id}")
  tab.click("Correct")
  fill(tab, [("First term in months", "8.2"), ("First term is given", "by_last_day")])
  expect tab.value("First term's last day") == ""
  tab.type("First term's last day", "2027-06-14")
  tab.click("Save")
  expect term(tab, "Term") == "Oct {9 + id}, 2026 to Jun 14, 2027, from Lease"
  tab.visit("/?contract={3 - id}")
  expect term(tab, "Term") == "{term_of_other}, from Lease"
}

test "a first term's last day can be from the start date to the end of 240 months" {
  (last_day, expected) = each(
    ("2026-10-10", "Oct 11, 2026 to Oct 10, 2027"),
    ("2046-10-09", "Oct 10, 2026 to Oct 9, 2046"),
  )
  tab = entering_lease(last_day)
  tab.click("Save")
  expect term(tab, "Term") == "{expected}, from Lease"
}

const before_the_start = "The first term's last day can't come before the start date."

test "a first term's last day is refused if it's blank, before the start or past 240 months" {
  (last_day, reason) = each(
    ("2026-10-09", before_the_start),
    ("2046-10-10", "A first term can be up to 240 months long. Check its last day."),
    ("", "Enter the last day of the first term."),
  )
  tab = entering_lease(last_day)
  tab.click("Save")
  expect tab.is_visible(reason) and tab.stored(:unsent, "register") is none
}

test "the start can't be corrected to after the first term's last day" {
  tab = open_agreement(lease_through_june())
  saved = tab.stored(:unsent, "register")
  tab.click("Correct")
  tab.type("Start date", "2027-06-15")
  tab.click("Save")
  expect tab.is_visible(before_the_start) and tab.stored(:unsent, "register") == saved
}

test "a backup carries a first term's last day to another browser" {
  laptop = restored_elsewhere(backup_of(open_agreement(lease_through_june())))
  laptop.visit("/?contract=1")
  expect_the_lease(laptop)
}

test "a backup is refused with the reason if a first term's last day is blank or out of range" {
  backup = backup_of(open_agreement(lease_through_june()))
  laptop = chosen_elsewhere(backup.replace("2027-06-14", each("2026-10-09", "2046-10-10", "")))
  expect laptop.is_visible(
    "That backup has a first term that isn't allowed, so nothing was changed. "
      + "A first term needs either a number of months, "
      + "or a last day from its start date to the day on which 240 months would end."
  )
  expect laptop.stored(:unsent, "register") is none
}
