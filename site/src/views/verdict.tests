import test_tabs { css, open_tab }
import ../rules/clauses { Clauses }
import ../rules/fixtures { canceled, contract, date, days, document, monthly, usual }
import ./steps { badge, column, figures, headline, open_agreement, reminded_days, term }

with test_tabs

test "a decision to let it renew can be taken back" {
  tab = open_tab("/?contract=1")
  tab.click("Let it renew")
  expect tab.is_visible("Keeping")
  tab.click("Let it renew")
  expect tab.is_visible("Decide now")
}

test "a renewal that was chosen isn't called missed" {
  is_chosen = each(true, false)
  var lease = contract("Lease", "2026-03-18", usual)
  if is_chosen { lease.kept_renewal = date("2027-03-18") }
  expect open_agreement(lease).has_text(css("main"), "It's too late") == not is_chosen
}

test "a contract that expires today hasn't ended yet, and needs no notice" {
  tab = open_agreement(contract("Lease", "2026-03-02", Clauses { ..usual, renewal: :expires }))
  expect headline(tab) == "Ends by itself on Mar 1, 2027"
  expect tab.is_visible("There's no notice to send.")
  expect term(tab, "Renewal") == "Doesn't renew, from Lease"
}

test "an order that would renew before its agreement ends shows both dates" {
  order = contract("Toner", "2026-04-01", Clauses { fee: monthly(5) }, id: 2)
  tab = open_agreement(canceled(contract("Lease", "2026-01-01", usual), "2027-02-01"), orders: [
    order,
  ])
  expect tab.texts(css(".orders small")) == ["Send notice by Mar 1, 2027"]
  tab.click("Contracts")
  tab.click("List")
  expect column(tab, 4) == ["Mar 1, 2027", ""]
  expect column(tab, 6) == ["Dec 31, 2027", "Dec 31, 2027"]
}

test "a recorded notice that an amendment has since made late says so" {
  longer = document("Longer notice", "2027-03-01", Clauses { notice: days(90) })
  lease = contract("Lease", "2026-04-01", usual, amendments: [longer])
  expect open_agreement(canceled(lease, "2027-02-01")).texts(css(".alert.warning"))
    == ["That misses the send-by date of Dec 31, 2026, so it still renews on Apr 1, 2027."]
}

test "missing an agreement's date costs what its orders would go on to charge" {
  order = contract("Toner", "2026-04-01", Clauses { fee: monthly(1000) }, months: 36, id: 2)
  tab = open_agreement(
    contract("Lease", "2026-04-01", Clauses { ..usual, fee: monthly(0) }),
    orders: [order],
  )
  expect tab.has_text(css(".verdict"), "commits another $12,000.00.")
  tab.click("Contracts")
  expect tab.texts(css(".due p")) == ["Or Acme renews it on Apr 1, 2027, for $12,000.00."]
  expect figures(tab)[1] == "$12,000.00"
}

test "a contract's last renewal needs a decision, and once it's chosen there's no reminder" {
  last = document("Last year", "2027-04-15", Clauses { renewal: :expires })
  tab = open_agreement(contract("Lease", "2026-04-15", usual, amendments: [last]))
  expect badge(tab) == "Decide now"
  expect tab.is_visible("Ends by itself on Apr 14, 2028 at the latest.")
  overview = open_tab("/")
  overview.click("Download reminders")
  expect reminded_days(overview) == ["20270315"]

  tab.click("Let it renew")
  expect badge(tab) == "Keeping"
  overview.click("Download reminders")
  expect overview.is_visible("There are no send-by dates to be reminded of.")
}
