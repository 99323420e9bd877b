import test_tabs { css, open_tab, wait }
import ./steps { column, figures }

with test_tabs

test "the table lists every contract by its send-by date" {
  tab = open_tab("/")
  tab.click("List")
  expect tab.texts(css(".row-link")) == [
    "Alarm monitoring",
    "Office cleaning",
    "Managed IT services",
    "Desk phones",
    "Cloud backup",
    "Laptop lease",
    "Payroll software",
    "Copier lease",
    "Water coolers",
  ]
  expect column(tab, 3).join("|")
    == "Decide now|Month to month|Decide now|" + "Not yet due|".repeat(4) + "Window missed|Ending"
  expect column(tab, 4).join("|").replace(", 2027", "")
    == "Mar 9|Mar 15|Mar 16|Jul 13|Aug 27|Oct 28|Nov 23|Jan 26, 2028|"
  expect column(tab, 5).join("|").replace(", 2027", "")
    == "Apr 15|Mar 31|May 20|Sep 15|Nov 1|Feb 1, 2028|Dec 26|Apr 30, 2028|"
  expect column(tab, 6).join("|") == "||||||||Jul 8, 2027"
  expect column(tab, 7).join(" ")
    == "$0.00 $0.00 $2,700.00 $1,080.00 $1,920.00 $6,765.00 $1,857.00 $3,480.00 $258.00"
}

test "the totals add up" {
  tab = open_tab("/")
  expect figures(tab) == ["$18,060.00", "$16,980.00", "9"]
  expect tab.is_visible("6 agreements and 3 orders")
}

test "a page that's left open overnight drops the bills that fell due" {
  tab = open_tab("/")
  wait(16h)
  expect tab.is_visible("Tuesday, March 2, 2027")
  expect figures(tab)[0] == "$17,205.00"
}
