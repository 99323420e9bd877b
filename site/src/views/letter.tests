import test_tabs { open_tab }
import ./steps { headline }

test "the letter cites the amended notice period, and copying it cancels nothing" with test_tabs {
  tab = open_tab("/?contract=1")
  tab.click("Draft the notice")
  tab.click("Copy")
  letter = tab.copied() else ""
  expect letter.contains("Brightline IT\nContracts Desk, 400 Harbor Way")
  expect letter.contains("is to end on May 19, 2027,")
  expect letter.contains("The notice period is 60 days, as set out in Amendment 1.")
  expect headline(tab) == "To cancel, send notice by Tue, Mar 16, 2027"
}
