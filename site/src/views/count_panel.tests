import test_tabs { BrowserTab, css, open_tab }

with test_tabs

fn marked(tab: BrowserTab, part: Str) -> List<Text> { tab.texts(css(".month [data-part={part}]")) }

test "the count goes back through notice, a weekend and delivery" {
  tab = open_tab("/?contract=1")
  expect tab.is_visible("To cancel, send notice by Tue, Mar 16, 2027")
  expect tab.is_visible(
    "That's in 15 days. Otherwise it renews on May 20, 2027, and commits another $16,200.00."
  )
  expect tab.texts(css(".steps strong"))
    == ["Thu, May 20, 2027", "Sat, Mar 20, 2027", "Fri, Mar 19, 2027", "Tue, Mar 16, 2027"]
  expect tab.texts(css(".steps cite"))
    == ["Master services agreement", "Amendment 1", "Amendment 1"]
  expect marked(tab, "send") == ["16"] and marked(tab, "renewal") == ["20"]
  expect marked(tab, "transit") == ["17", "18", "19", "20"] and marked(tab, "notice").size == 60
}

test "the holiday that moved a date is named" {
  tab = open_tab("/?contract=7")
  expect tab.is_visible("Earlier, for Thanksgiving")
  expect tab.is_visible("Holidays skipped: Thanksgiving, Nov 25, 2027.")
  expect tab.texts(css(".month .holiday")) == ["11", "25", "24", "25", "31"]
}

test "a missed window is owned up to, beside the next one" {
  tab = open_tab("/?contract=6")
  expect tab.is_visible("To cancel, send notice by Wed, Jan 26, 2028")
  expect tab.is_visible(
    "It's too late to stop the renewal on Apr 30, 2027. Notice had to be sent by Jan 27, 2027."
  )
}
