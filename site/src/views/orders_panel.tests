import test_tabs { BrowserTab, css }
import ../rules/clauses { Clauses }
import ../rules/contracts { Contract }
import ../rules/fixtures { contract, monthly, usual }
import ./steps { column, fill, headline, open_agreement }

with test_tabs

const refusal = "It can't start after its agreement's last day, Dec 31, 2025, unless it carries on."

fn ordering_after_expiry(start: Str) -> BrowserTab {
  tab = open_agreement(contract("Lease", "2025-01-01", Clauses { ..usual, renewal: :expires }))
  tab.click("Add order")
  fill(tab, [("What it's for", "Toner"), ("Start date", start), ("Amount in USD", "500")])
  tab
}

fn june_order() -> Contract {
  contract("Toner", "2027-06-01", Clauses { fee: monthly(500) }, id: 2)
}

test "an order can start on its agreement's last day, but can't be moved past it" {
  tab = ordering_after_expiry("2025-12-31")
  tab.click("Save")
  tab.click(css(".orders a"))
  expect headline(tab) == "Ended with its agreement on Dec 31, 2025"
  tab.click("Correct")
  tab.type("Start date", "2026-06-01")
  tab.click("Save")
  expect tab.is_visible(refusal)
}

test "an order that a notice leaves behind is said to start after its agreement ends" {
  tab = open_agreement(contract("Lease", "2026-04-01", usual), orders: [june_order()])
  tab.click("Record cancellation")
  expect tab.texts(css(".outcome"))
    == ["Ends by notice on Mar 31, 2027", "Starts after its agreement ends"]
  tab.click("Record it")
  tab.click("Contracts")
  tab.click("List")
  expect column(tab, 6) == ["Mar 31, 2027", "Starts after its agreement ends"]
  expect column(tab, 7) == ["$100.00", "$0.00"]

  tab.click("Toner")
  expect headline(tab) == "Starts after its agreement ends"
  expect tab.texts(css(".bills .amount")) == ["$0.00"]
  tab.click("Correct")
  tab.type("What it's for", "Ink")
  tab.click("Save")
  expect tab.texts(css("h1")) == ["Ink"]
}
