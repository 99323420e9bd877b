import test_tabs { css, open_tab, wait }
import ./steps { begin_agreement, column, figures, fill }

with test_tabs

test "the table lists every contract by its send-by date" {
  tab = open_tab("/")
  tab.click("List")
  expect tab.texts(css(".row-link")) == [
    "Alarm monitoring",
    "Office cleaning",
    "Managed IT services",
    "Desk phones",
    "Cloud backup",
    "Laptop lease",
    "Payroll software",
    "Copier lease",
    "Water coolers",
  ]
  expect column(tab, 3).join("|")
    == "Decide now|Month to month|Decide now|" + "Not yet due|".repeat(4) + "Window missed|Ending"
  expect column(tab, 4).join("|").replace(", 2027", "")
    == "Mar 9|Mar 15|Mar 16|Jul 13|Aug 27|Oct 28|Nov 23|Jan 26, 2028 not before Dec 30|"
  expect column(tab, 5).join("|").replace(", 2027", "")
    == "Apr 15|Mar 31|May 20|Sep 15|Nov 1|Feb 1, 2028|Dec 26|Apr 30, 2028|"
  expect column(tab, 6).join("|") == "||||||||Jul 8, 2027"
  expect column(tab, 7).join(" ")
    == "$0.00 $0.00 $2,700.00 $1,080.00 $1,920.00 $6,765.00 $1,857.00 $3,480.00 $258.00"
}

test "the totals add up" {
  tab = open_tab("/")
  expect figures(tab) == ["$18,060.00", "$18,272.90", "9"]
  expect tab.is_visible("6 agreements and 3 orders")
}

test "a page that's left open overnight drops the bills that fell due" {
  tab = open_tab("/")
  wait(16h)
  expect tab.is_visible("Tuesday, March 2, 2027")
  expect figures(tab)[0] == "$17,205.00"
}

test "today is the person's own day" {
  tab = test_tabs.open_blank_tab()
  tab.set_time_zone("Pacific/Honolulu")
  tab.visit("/")
  expect tab.is_visible("Sunday, February 28, 2027")
}

test "removing the examples keeps a person's own agreements" {
  tab = open_tab("/")
  begin_agreement(tab)
  tab.click("Save")
  tab.click("Renewal Register")
  tab.click("Remove the examples")
  tab.click("Remove them")
  expect figures(tab) == ["$401.25", "$0.00", "1"]
  expect tab.is_visible("Nothing needs a decision in the next 30 days.")
}

test "an example that's corrected is kept, along with the rest of its agreement" {
  tab = open_tab("/?contract={each(1, 2)}")
  tab.click("Correct")
  tab.type("What it's for", "Our own")
  tab.click("Save")
  tab.click("Renewal Register")
  tab.click("Remove the examples")
  tab.click("Remove them")
  expect tab.is_visible("Our own") and tab.is_visible("1 agreement and 3 orders")
}

test "an order that was added to an example isn't removed with the examples" {
  tab = open_tab("/?contract=5")
  tab.click("Add order")
  fill(tab, [("What it's for", "Cameras"), ("Start date", "2026-10-01"), ("Amount in USD", "50")])
  tab.click("Save")
  tab.click("Renewal Register")
  tab.click("Remove the examples")
  tab.click("Remove them")
  expect tab.is_visible("Cameras") and tab.is_visible("1 agreement and 1 order")
}

test "an emptied register stays empty" {
  tab = open_tab("/")
  tab.click("Remove the examples")
  tab.click("Remove them")
  tab.reload()
  expect tab.is_visible("No contracts yet")
}
