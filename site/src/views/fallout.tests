import test_tabs { BrowserTab, css }
import ../rules/clauses { Clauses, Dependence, Renewal }
import ../rules/fixtures { canceled, contract, monthly, usual }
import ./steps { badge, headline, open_agreement }

with test_tabs

fn canceling_with_order(terms: Clauses) -> BrowserTab {
  order = contract("Toner", "2026-04-01", Clauses { ..terms, fee: monthly(1000) }, id: 2)
  tab = open_agreement(contract("Lease", "2026-01-01", usual), orders: [order])
  tab.click("Record cancellation")
  tab
}

test "an order that ends with its agreement says what it costs until then" {
  tab = canceling_with_order(Clauses { renewal: :renews(1) })
  expect tab.texts(css(".fallout td:nth-child(3)"))[1] == "$1,000.00"
  expect tab.texts(css(".outcome"))[1]
    == "Ends with its agreement on Dec 31, 2027, with $10,000.00 to pay. "
      + "To end it on Mar 31, 2027 instead, send notice by Mar 1, 2027"
}

test "a row whose amount depends on a notice gives that notice's date" {
  renewal = each(Renewal.expires, Renewal.renews(1), Renewal.renews(12))
  tab = canceling_with_order(Clauses { renewal, dependence: each(Dependence.all) })
  row = tab.texts(css(".outcome"))[1]
  tab.click("Record it")
  tab.visit("/?contract=2")
  expect row.ends_with("notice by Mar 1, 2027")
    == tab.has_text(css(".bills"), "if you send notice today")
}

test "an order that would renew before its agreement ends is counted to its own earliest exit" {
  order = contract("Toner", "2026-07-01", Clauses { fee: monthly(500) }, id: 2)
  lease = canceled(contract("Lease", "2026-01-01", usual), "2027-02-01")
  tab = open_agreement(lease, orders: [order])
  expect tab.has_text(
    css(".fallout .total"),
    "Still committed, if you also give notice on the orders that would renew",
  )
  expect tab.texts(css(".fallout .amount")) == ["$3,000.00"]

  tab.click(css(".orders a"))
  expect badge(tab) == "Ending" and tab.texts(css(".bills .amount")) == ["$2,000.00"]
  expect headline(tab) == "To cancel, send notice by Fri, May 28, 2027"
  expect tab.has_text(css(".verdict"), "renews on Jul 1, 2027, and commits another $3,000.00.")
  expect tab.is_visible("Ends with its agreement on Dec 31, 2027 at the latest.")
}
