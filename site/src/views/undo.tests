// Undo and Redo, in one tab and beside another.
import test_tabs { css, open_tab }
import ../rules/fixtures { contract, usual }
import ./steps { badge, begin_agreement, figures, open_agreement, term }

with test_tabs

test "deleting an agreement warns of its orders, and can be undone" {
  tab = open_tab("/?contract=1")
  tab.click("Delete")
  expect tab.has_text(css("dialog"), "Its amendments and 3 orders will go too.")
  tab.click("Delete it")
  expect figures(tab) == ["$5,595.00", "$780.00", "5"]
  tab.click("Undo")
  expect figures(tab) == ["$18,060.00", "$18,272.90", "9"]
}

test "an agreement that's undone by mistake can be brought back" {
  tab = open_tab("/")
  begin_agreement(tab)
  tab.click("Save")
  tab.click("Undo")
  expect tab.is_visible("That contract isn't in this register")
  tab.click("Redo")
  tab.reload()
  expect term(tab, "Fee") == "$80.25 a month, from Plants agreement"
}

test "Undo goes back 50 changes, and no further" {
  tab = open_agreement(contract("Lease", "2026-04-15", usual))
  for _ in 0..51 { tab.click("Let it renew") }
  for _ in 0..50 { tab.click("Undo") }
  expect tab.is_disabled("Undo") and badge(tab) == "Keeping"
}

test "two tabs keep each other's agreements, and Undo takes back only its own" {
  (first, second) = (open_tab("/"), open_tab("/"))
  begin_agreement(first)
  begin_agreement(second)
  first.click("Save")
  second.click("Save")
  first.click("Renewal Register")
  expect figures(first)[2] == "11" and first.is_disabled("Undo")
  second.click("Undo")
  expect figures(first)[2] == "10"
}

test "Redo doesn't reach past another tab's change" {
  (first, second) = (open_tab("/?contract=1"), open_tab("/?contract=7"))
  first.click("Let it renew")
  first.click("Undo")
  expect not first.is_disabled("Redo")
  second.click("Let it renew")
  expect first.is_disabled("Redo")
}
