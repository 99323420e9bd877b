import test_tabs { css, open_tab, wait }
import ../rules/fixtures { contract, usual }
import ./steps { open_agreement, term }

with test_tabs

const changed = "The contract or the date has changed since you opened this."

test "a form that was left open doesn't quietly undo another tab's correction" {
  (first, second) = (open_tab("/?contract=7"), open_tab("/?contract=7"))
  first.click("Correct")
  first.type("Supplier", "Ledgerly Inc")
  second.click("Correct")
  second.type("Length of notice", "90")
  second.click("Save")
  first.click("Save")
  expect term(second, "Notice period") == "90 days, from Subscription terms"

  (answer, length) = each(("Go ahead", 30), ("Keep editing", 90))
  first.click(answer)
  expect term(second, "Notice period") == "{length} days, from Subscription terms"
}

test "a draft that's left open past its send-by date says that it's out of date" {
  tab = open_agreement(contract("Lease", "2026-04-01", usual))
  tab.click("Draft the notice")
  wait(16h)
  expect tab.has_text(css("dialog"), changed)
  tab.click("Start again")
  expect tab.value("Letter").contains("is to end on March 31, 2028,")
}
