// The example in README.md, step by step. Change the two together.
import test_tabs { BrowserTab, css, open_tab }
import ./steps { badge, days_later, fill, headline, save_notice, summary }

with test_tabs

fn add_office_plants(tab: BrowserTab) {
  tab.click("Add agreement")
  fill(tab, [("Supplier", "Verdant"), ("What it's for", "Office plants")])
  fill(tab, [("Start date", "2026-08-05"), ("First term in months", "36")])
  fill(tab, [("Length of notice", "30"), ("Amount in USD", "80")])
  tab.click("Save")
}

test "README.md's example runs as shown" {
  tab = open_tab("/")
  add_office_plants(tab)
  expect summary(tab) == "Not yet due; To cancel, send notice by Tue, Jul 3, 2029; $2,320.00"
  expect tab.is_visible(
    "That's in 855 days. Otherwise it renews on Aug 5, 2029, and commits another $960.00."
  )
  expect tab.texts(css(".steps strong"))[1] == "Thu, Jul 5, 2029"
  expect tab.is_visible("Holidays skipped: Independence Day, Jul 4, 2029.")

  tab.click("Draft the notice")
  tab.click("Copy")
  expect tab.copied()?.starts_with("March 1, 2027\n\nVerdant\n") == true

  save_notice(tab)
  expect summary(tab) == "Ending; Ends by notice on Aug 4, 2029; $2,320.00"
}

test "README.md's example has the same dates on June 2, June 3 and July 3, 2029" {
  (days, label) = each((824, "Not yet due"), (825, "Decide now"), (855, "Decide now"))
  tab = days_later(open_tab("/"), days, "/")
  add_office_plants(tab)
  expect (badge(tab), headline(tab)) == (label, "To cancel, send notice by Tue, Jul 3, 2029")
  expect tab.has_text(css(".verdict"), "renews on Aug 5, 2029, and commits another $960.00.")
  save_notice(tab)
  expect (badge(tab), headline(tab)) == ("Ending", "Ends by notice on Aug 4, 2029")
}
