import test_tabs { BrowserTab, css, open_tab, wait }
import ../rules/clauses { Clauses }
import ../rules/contracts { Contract }
import ../rules/fixtures { canceled, contract, date, days, document, monthly, usual }
import ./steps { amend, badge, fill, headline, open_agreement, reminded_days, save_notice }

with test_tabs

fn april_lease() -> Contract { contract("Lease", "2026-04-15", usual) }

fn april_toner() -> Contract {
  contract("Toner", "2026-04-15", Clauses { fee: monthly(500) }, id: 2)
}

fn reasons(tab: BrowserTab) -> List<Text> {
  opening = "Your choice to let it renew lapsed when a change made that term "
  tab.texts(css(".alert.warning")).filter_map(text => "{try text.strip_prefix(opening)}")
}

fn remove_amendment(tab: BrowserTab, title: Str) {
  tab.click("Change {title}")
  tab.click("Remove amendment")
}

// Opens an agreement's screen, having chosen to let its order renew.
fn keeping_toner(master: Contract) -> BrowserTab {
  tab = open_agreement(master, orders: [april_toner()])
  tab.click(css(".orders a"))
  tab.click("Let it renew")
  tab.click("Lease")
  tab
}

test "a renewal that was chosen at $1,200 is flagged again at $54,000" {
  tab = open_agreement(contract("Lease", "2026-04-15", usual))
  tab.click("Let it renew")
  amend(tab, "2027-04-15", "Fee", "Amount in USD", "4500")
  expect badge(tab) == "Decide now" and not tab.is_checked("Let it renew")
  expect tab.has_text(css(".verdict"), "commits another $54,000.00.")
  tab.click("Contracts")
  tab.click("Download reminders")
  expect reminded_days(tab)[0] == "20270315"
}

test "a choice outlasts a new address or a lower fee, and Undo or choosing again restores it" {
  tab = open_agreement(april_lease())
  tab.click("Let it renew")
  amend(tab, "2027-04-15", "Notice goes to", "Address for notices", "Elsewhere")
  amend(tab, "2027-04-15", "Fee", "Amount in USD", "90")
  expect badge(tab) == "Keeping" and reasons(tab).is_empty()

  amend(tab, "2027-04-15", "Fee", "Amount in USD", "4500")
  expect badge(tab) == "Decide now" and reasons(tab) == ["cost $54,000.00 instead of $1,200.00."]
  expect reasons(open_tab("/")) == reasons(tab)
  tab.click("Undo")
  expect badge(tab) == "Keeping" and reasons(tab).is_empty()

  tab.click("Redo")
  tab.click("Let it renew")
  if each(false, true) { tab.reload() }
  expect badge(tab) == "Keeping" and reasons(tab).is_empty()
}

test "going back to the chosen fee leaves a choice standing, but doesn't revive a lapsed one" {
  (fee, label) = each(("90", "Keeping"), ("100.01", "Decide now"))
  tab = open_agreement(april_lease())
  tab.click("Let it renew")
  amend(tab, "2028-03-15", "Fee", "Amount in USD", fee)
  remove_amendment(tab, "Amendment 1")
  expect badge(tab) == label
}

test "a choice in an older register lapses by a correction, or by removing a discount" {
  discount = document("Discount", "2027-10-15", Clauses { fee: monthly(90) })
  tab = open_agreement(Contract {
    ..april_lease(),
    amendments: [discount],
    kept_renewal: date("2027-04-15"),
  })

  expect badge(tab) == "Keeping"
  if each(true, false) {
    remove_amendment(tab, "Discount")
  } else {
    tab.click("Correct")
    tab.type("Amount in USD", "110")
    tab.click("Save")
  }

  expect badge(tab) == "Decide now" and reasons(tab) == ["cost $1,200.00 instead of $1,140.00."]
}

test "a later term's fee, or a new order, leaves a choice standing" {
  tab = open_agreement(april_lease())
  tab.click("Let it renew")
  amend(tab, "2028-04-15", "Fee", "Amount in USD", "4500")
  tab.click("Add order")
  fill(tab, [("What it's for", "Ink"), ("Start date", "2027-01-01"), ("Amount in USD", "50")])
  tab.click("Save")
  expect badge(tab) == "Keeping" and tab.is_visible("Ink")
}

test "an order's choice lapses when its agreement lengthens the renewal" {
  tab = keeping_toner(contract("Lease", "2026-01-01", usual))
  amend(tab, "2027-03-01", "Renewal", "Months each time", "24")
  expect reasons(tab)
    == ["run to Apr 14, 2029 instead of Apr 14, 2028, and cost $12,000.00 instead of $6,000.00."]
  tab.click("Toner")
  expect badge(tab) == "Decide now" and reasons(tab).size == 1
  expect headline(tab) == "To cancel, send notice by Mon, Mar 15, 2027"
  expect tab.has_text(css(".verdict"), "commits another $12,000.00.")
}

test "an order's choice lapses when an amendment stops its agreement from cutting it short" {
  tab = keeping_toner(contract("Lease", "2026-06-15", usual, amendments: [
    document("Stop", "2027-05-01", Clauses { renewal: :expires }),
  ]))
  remove_amendment(tab, "Stop")
  expect reasons(tab) == [runs_whole_term]
}

const runs_whole_term =
  "run to Apr 14, 2028 instead of Jun 14, 2027, and cost $6,000.00 instead of $1,000.00."

// The agreement's notice is in time to end it on June 14, two months into the order's next term.
fn keeping_two_months() -> BrowserTab {
  master = contract("Lease", "2026-06-15", Clauses { ..usual, notice: days(90) })
  order = contract("Toner", "2026-04-15", Clauses { fee: monthly(500), notice: days(30) }, id: 2)
  tab = open_agreement(canceled(master, "2027-02-01"), orders: [order])
  tab.click(css(".orders a"))
  expect tab.has_text(css(".verdict"), "commits another $1,000.00.")
  tab.click("Let it renew")
  tab.click("Lease")
  tab
}

test "an order's choice lapses when its agreement's notice is removed, or becomes too early" {
  tab = keeping_two_months()
  if each(true, false) {
    tab.click("Remove cancellation")
  } else {
    tab.click("Correct")
    tab.type("No more than", "120")
    tab.click("Save")
    expect badge(tab) == "Check notice"
    expect tab.has_text(css("main"), "Send it again from Feb 16, 2027 to Mar 16, 2027.")
  }

  tab.click(css(".orders a"))
  expect badge(tab) == "Decide now" and reasons(tab) == [runs_whole_term]
  expect tab.has_text(css(".verdict"), "commits another $6,000.00.")
  tab.click("Undo")
  expect badge(tab) == "Keeping" and reasons(tab).is_empty()
}

test "an order's choice lapses when days off make its agreement's notice late" {
  tab = keeping_two_months()
  settings = open_tab("/?screen=settings")
  fill(settings, [("Name", "Shut"), ("Day", "2027-02-01"), ("Through (optional)", "2027-03-31")])
  settings.click("Add days off")
  expect reasons(tab) == [runs_whole_term]
}

test "canceling an agreement and taking that back leaves an order's choice standing" {
  tab = keeping_toner(contract("Lease", "2026-06-15", usual))
  save_notice(tab)
  tab.click("Remove cancellation")
  expect tab.texts(css(".orders .badge")) == ["Keeping"]
}

test "a choice that lapses after its send-by date is a missed window, until it renews" {
  tab = open_agreement(Contract {
    ..contract("Lease", "2026-03-03", usual),
    kept_renewal: date("2027-03-03"),
  })

  amend(tab, "2027-03-01", "Fee", "Amount in USD", "200")
  expect badge(tab) == "Window missed" and reasons(tab) == ["cost $2,400.00 instead of $1,200.00."]
  wait(48h)
  expect badge(tab) == "Not yet due" and reasons(tab).is_empty()
}

test "a choice that another tab makes while an amendment is being entered lapses too" {
  tab = open_agreement(april_lease())
  tab.click("Add amendment")
  tab.click("Fee")
  fill(tab, [("Takes effect on", "2027-04-15"), ("Amount in USD", "4500")])
  other = open_tab("/?contract=1")
  other.click("Let it renew")
  tab.click("Save")
  expect [badge(tab), badge(other)] == ["Decide now", "Decide now"]
}
