import test_tabs { BrowserTab, css, open_tab }
import ../rules/clauses { Clauses, Delivery }
import ../rules/contracts { Order }
import ../rules/fixtures { contract, document, monthly, usual }
import ./steps { amend, badge, column, figures, fill, headline, open_agreement }

with test_tabs

fn summary(tab: BrowserTab) -> Text {
  ([badge(tab), headline(tab)] + tab.texts(css(".bills .amount"))).join("; ")
}

fn moved(from: Str, to: Str) -> Text {
  "Its last day has moved from {from} to {to} since you saved the cancellation. "
    + "Update that with a day that the supplier confirmed, or save it again to accept the new one."
}

fn moved_by_a_year(orders: List<Order> = []) -> BrowserTab {
  tab = open_agreement(contract("Lease", "2026-04-01", usual), orders: orders)
  tab.click("Record cancellation")
  tab.type("Notice sent on", "2027-02-10")
  tab.click("Record it")
  expect summary(tab) == "Ending; Ends by notice on Mar 31, 2027; $100.00"
  amend(tab, "2027-03-01", "Notice period", "Length of notice", "90")
  tab
}

test "a moved last day is flagged with both days, also after a reload and in a backup" {
  tab = moved_by_a_year()
  tab.click("Holidays and settings")
  tab.click("Download a backup")
  laptop = open_tab("/", browser: "laptop")
  steps.choose_backup(laptop, steps.downloaded(tab))
  laptop.click("Restore it")

  for it in [tab, laptop] {
    it.visit("/?contract=1")
    expect summary(it) == "Check notice; Ends by notice on Mar 31, 2028; $1,300.00"
    expect it.is_visible(moved("Mar 31, 2027", "Mar 31, 2028"))
  }
}

test "the first screen gives the reason, and flags only the contract whose notice it is" {
  tab = moved_by_a_year(orders: [contract("Ink", "2026-04-01", Clauses { fee: monthly(5) }, id: 2)])
  tab.click("Contracts")
  expect tab.texts(css(".due h2, .due strong, .due p"))
    == ["Lease", "Check notice", moved("Mar 31, 2027", "Mar 31, 2028")]
  expect not tab.is_visible("Nothing needs a decision in the next 30 days.")
  expect figures(tab) == ["$1,365.00", "$0.00", "2"]
  tab.click("List")
  expect column(tab, 3) == ["Check notice", "Ending"]
}

test "a confirmed last day clears the flag, and so does saving the cancellation again" {
  (confirmed, outcome) = each(("2027-03-31", "2027; $100.00"), ("", "2028; $1,300.00"))
  tab = moved_by_a_year()
  tab.click("Update cancellation")
  tab.type("Last day, if the supplier confirmed one", confirmed)
  tab.click("Record it")
  expect summary(tab) == "Ending; Ends by notice on Mar 31, {outcome}"
}

// This is as the page wrote it before it kept accepted last days.
const older_register = `{"agreements":[{"supplier":"Acme","master":{"id":1,"name":"Lease",`
  + `"original":{"id":20454,"title":"Lease","effective":"2026-01-01","clauses":{`
  + `"renewal":{"renews":12},"notice":{"length":30,"unit":"days"},`
  + `"delivery":{"method":"email","business_days":0},"address":"notices@acme.example",`
  + `"fee":{"amount":100.00,"per":"month"},"dependence":"ends_with_it"}},"first_term_months":12,`
  + `"keeps_month_end":true,"amendments":[],"cancellation":{"sent":"2026-12-01"}},"orders":[],`
  + `"is_example":false}],"calendar":{"region":"united_states","closures":[]},"currency":"usd"}`

test "an older register's last days are accepted as they stand, until a day off moves one" {
  tab = open_tab("/?contract=1")
  tab.store(:unsent, "register", older_register)
  tab.reload()
  expect summary(tab) == "Ended; Ended by notice on Dec 31, 2026"

  settings = open_tab("/?screen=settings")
  fill(settings, [("Name", "Feast"), ("Day", "2027-12-01")])
  settings.click("Repeats every year")
  settings.click("Add days off")
  expect summary(tab) == "Check notice; Ends by notice on Dec 31, 2027; $1,000.00"
  expect tab.is_visible(moved("Dec 31, 2026", "Dec 31, 2027"))
  settings.click("Remove Feast")
  expect summary(tab) == "Ended; Ended by notice on Dec 31, 2026"
}

test "a notice that was already late when it was saved isn't flagged" {
  tab = open_agreement(contract("Lease", "2026-01-01", usual))
  tab.click("Record cancellation")
  tab.type("Notice sent on", "2026-12-02")
  tab.click("Record it")
  expect summary(tab) == "Ending; Ends by notice on Dec 31, 2027; $1,000.00"
}

// Notice is due on March 5, and what's mailed today arrives on the 15th.
fn mailed_on_a_risky_day() -> BrowserTab {
  by_mail = Clauses { ..usual, delivery: Delivery { method: :mail, business_days: 10 } }
  by_email = document("Email", "2027-03-04", Clauses { delivery: usual.delivery })
  tab = open_agreement(contract("Lease", "2026-04-05", by_mail, amendments: [by_email]))
  tab.click("Record cancellation")
  tab.click("Record it")
  tab
}

test "a notice sent on a risky day counts as in time, but is flagged and keeps its reminder" {
  tab = mailed_on_a_risky_day()
  expect summary(tab) == "Check notice; Ends by notice on Apr 4, 2027; $100.00"
  tab.click("Contracts")
  tab.click("Download reminders")
  expect steps.reminded_days(tab) == ["20270305"]
}
