import test_tabs { css, open_tab, wait }
import ../rules/fixtures { contract, usual }
import ./steps { open_agreement, term }

with test_tabs

const changed = "The contract or the date has changed since you opened this."

test "a form that was left open doesn't quietly undo another tab's correction" {
  (first, second) = (open_tab("/?contract=7"), open_tab("/?contract=7"))
  first.click("Correct")
  first.type("Supplier", "Ledgerly Inc")
  second.click("Correct")
  second.type("Length of notice", "90")
  second.click("Save")
  first.click("Save")
  expect term(second, "Notice period") == "90 days, from Subscription terms"

  (answer, length) = each(("Go ahead", 30), ("Keep editing", 90))
  first.click(answer)
  expect term(second, "Notice period") == "{length} days, from Subscription terms"
}

test "a draft that's left open past its send-by date says that it's out of date" {
  tab = open_agreement(contract("Lease", "2026-04-01", usual))
  tab.click("Draft the notice")
  wait(16h)
  expect tab.has_text(css("dialog"), changed)
  tab.click("Start again")
  expect tab.value("Letter").contains("is to end on March 31, 2028,")
}

test "every form notices that its record has changed, and can start again from it" {
  (id, path, field, text) = each(
    (7, "Correct", "Supplier", "Ledgerly Inc"),
    (2, "Correct", "First term in months", "18"),
    (1, "Change Amendment 1>Correct amendment", "Length of notice", "45"),
    (9, "Update cancellation", "Notice sent on", "2027-02-01"),
  )
  (first, second) = (open_tab("/?contract={id}"), open_tab("/?contract={id}"))
  for button in path.split('>') {
    first.click(button)
    second.click(button)
  }

  second.type(field, text)
  expect not second.has_text(css("dialog"), changed)
  second.click(css("dialog .primary"))
  expect first.has_text(css("dialog"), changed)
  first.click("Start again")
  expect first.value(field) == text and not first.has_text(css("dialog"), changed)
}
