// A notice that's dated before its contract starts may be real, or may have the wrong year.
import test_tabs { BrowserTab, css }
import ../rules/clauses { Clauses }
import ../rules/contracts { Contract }
import ../rules/fixtures { canceled, contract, copier, monthly, usual }
import ./steps { badge, days_later, open_agreement, save_notice, summary }

with test_tabs

fn reason(sent: Str, start: Str) -> Text {
  "The notice is dated before the contract starts: it was sent on {sent}, "
    + "and the start date is {start}. Check both dates."
}

// Opens it on May 10, 2027.
fn open_in_may(master: Contract) -> BrowserTab {
  days_later(open_agreement(master), 70, "/?contract=1")
}

fn june_lease() -> Contract { contract("Lease", "2026-06-01", usual) }

test "a notice with a mistyped year is warned of and flagged, until it's corrected" {
  why = reason("May 10, 2026", "Jun 1, 2026")
  tab = open_in_may(june_lease())
  tab.click("Record cancellation")
  tab.type("Notice sent on", "2026-05-10")
  expect tab.texts(css("dialog .alert.warning")) == [why]
  tab.click("Record it")
  expect summary(tab) == "Check notice; Ends by notice on May 31, 2027; $0.00"
  tab.click("Contracts")
  expect tab.texts(css(".due strong, .due p"))[..2] == ["Check notice", why]

  tab.click(css(".due a"))
  save_notice(tab)
  expect badge(tab) == "Check notice" and tab.is_visible(why)

  save_notice(tab, sent: "2027-05-10")
  expect summary(tab) == "Ending; Ends by notice on May 31, 2028; $1,200.00"
}

test "a notice sent on the start date is flagged only while the start is corrected to later" {
  tab = open_in_may(canceled(june_lease(), "2026-06-01"))
  expect badge(tab) == "Ending"
  for (start, label) in [("2026-06-02", "Check notice"), ("2026-06-01", "Ending")] {
    tab.click("Correct")
    tab.type("Start date", start)
    tab.click("Save")
    expect badge(tab) == label
    expect tab.is_visible(reason("Jun 1, 2026", "Jun 2, 2026")) == (label == "Check notice")
  }
}

test "a notice from before the start counts, and confirming or removing it clears the flag" {
  tab = open_agreement(contract("Lease", "2027-06-01", usual))
  save_notice(tab)
  expect summary(tab) == "Check notice; Ends by notice on May 31, 2028; $1,200.00"

  if each(true, false) {
    save_notice(tab, confirmed: "2028-05-31")
    expect summary(tab) == "Ending; Ends by notice on May 31, 2028; $1,200.00"
  } else {
    tab.click("Remove cancellation")
    expect badge(tab) == "Not yet due"
  }
}

test "an order is flagged for a notice before its own start, and not for its agreement's notice" {
  toner = contract("Toner", "2027-02-01", Clauses { fee: monthly(5) }, id: 2)
  tab = open_agreement(canceled(june_lease(), "2027-01-15"), orders: [
    canceled(toner, "2027-01-31"),
    contract("Paper", "2027-02-01", Clauses { fee: monthly(5) }, id: 3),
  ])
  tab.click("Contracts")
  expect tab.texts(css(".due h2")) == ["Toner"]
  expect tab.is_visible(reason("Jan 31, 2027", "Feb 1, 2027"))
}

test "a notice from before both the start and its window ends nothing, and says both" {
  tab = open_agreement(canceled(copier(), "2026-06-10"))
  expect tab.is_visible(reason("Jun 10, 2026", "Sep 26, 2026"))
  expect tab.has_text(
    css("main"),
    "is too early for the renewal on Sep 26, 2027, so it ends nothing",
  )

  // Its agreement ends an order before the renewal that its own notice is too early for.
  order = Contract { ..canceled(copier(), "2026-06-10"), id: 2 }
  ending = open_agreement(canceled(june_lease(), "2027-01-15"), orders: [order])
  ending.visit("/?contract=2")
  expect ending.is_visible(reason("Jun 10, 2026", "Sep 26, 2026"))
  expect ending.is_visible("That's too early, but the contract ends before that renewal anyway.")
}
