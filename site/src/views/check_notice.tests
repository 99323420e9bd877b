// A notice that counts is still flagged if its last day has moved later, or it was sent on a risky
// day.
import test_tabs { BrowserTab, css, open_tab, wait }
import ../rules/clauses { Clauses, Delivery }
import ../rules/contracts { Order }
import ../rules/fixtures { canceled, contract, document, monthly, usual }
import ./steps {
  amend, backup_of, badge, column, downloaded, figures, fill, headline, open_agreement,
  reminded_days, restored_elsewhere, save_notice, summary,
}

with test_tabs

fn moved(from: Str, to: Str) -> Text {
  "Its last day has moved from {from} to {to} since you saved the cancellation. "
    + "Saving that again accepts the new day."
}

fn moved_by_a_year(orders: List<Order> = []) -> BrowserTab {
  tab = open_agreement(contract("Lease", "2026-04-01", usual), orders: orders)
  save_notice(tab, sent: "2027-02-10")
  expect summary(tab) == "Ending; Ends by notice on Mar 31, 2027; $100.00"
  amend(tab, "2027-03-01", "Notice period", "Length of notice", "90")
  tab
}

test "a last day that an amendment moves by a year is flagged" {
  tab = open_agreement(canceled(contract("Lease", "2026-04-01", usual), "2027-02-10"))
  expect (badge(tab), headline(tab)) == ("Ending", "Ends by notice on Mar 31, 2027")
  amend(tab, "2027-03-01", "Notice period", "Length of notice", "90")
  expect (badge(tab), headline(tab)) == ("Check notice", "Ends by notice on Mar 31, 2028")
}

test "a moved last day is flagged with both days, also after a reload and in a backup" {
  tab = moved_by_a_year()
  laptop = restored_elsewhere(backup_of(tab))

  for it in [tab, laptop] {
    it.visit("/?contract=1")
    expect summary(it) == "Check notice; Ends by notice on Mar 31, 2028; $1,300.00"
    expect it.is_visible(moved("Mar 31, 2027", "Mar 31, 2028"))
  }
}

test "the first screen says that a last day has moved, only on the contract whose notice it is" {
  tab = moved_by_a_year(orders: [contract("Ink", "2026-04-01", Clauses { fee: monthly(5) }, id: 2)])
  tab.click("Contracts")
  expect tab.texts(css(".due h2, .due strong, .due p")) == [
    "Lease",
    "Check notice",
    moved("Mar 31, 2027", "Mar 31, 2028"),
    "A last day that Acme confirms would settle it.",
  ]
  expect not tab.is_visible("Nothing needs a decision in the next 30 days.")
  expect figures(tab) == ["$1,365.00", "$0.00", "2"]
  tab.click("List")
  expect column(tab, 3) == ["Check notice", "Ending"]
}

test "a moved last day's flag is cleared by a confirmation, or by saving the cancellation again" {
  (confirmed, outcome) = each(("2027-03-31", "2027; $100.00"), ("", "2028; $1,300.00"))
  tab = moved_by_a_year()
  save_notice(tab, confirmed: confirmed)
  expect summary(tab) == "Ending; Ends by notice on Mar 31, {outcome}"
}

// This is as the page wrote it before it kept accepted last days.
const older_register = `{"agreements":[{"supplier":"Acme","master":{"id":1,"name":"Lease",`
  + `"original":{"id":20454,"title":"Lease","effective":"2026-01-01","clauses":{`
  + `"renewal":{"renews":12},"notice":{"length":30,"unit":"days"},`
  + `"delivery":{"method":"email","business_days":0},"address":"notices@acme.example",`
  + `"fee":{"amount":100.00,"per":"month"},"dependence":"ends_with_it"}},"first_term_months":12,`
  + `"keeps_month_end":true,"amendments":[],"cancellation":{"sent":"2026-12-01"}},"orders":[],`
  + `"is_example":false}],"calendar":{"region":"united_states","closures":[]},"currency":"usd"}`

test "an older register's last days are accepted as they stand, until a day off moves one" {
  tab = open_tab("/?contract=1")
  tab.store(:unsent, "register", older_register)
  tab.reload()
  expect summary(tab) == "Ended; Ended by notice on Dec 31, 2026"

  settings = open_tab("/?screen=settings")
  fill(settings, [("Name", "Feast"), ("Day", "2027-12-01")])
  settings.click("Repeats every year")
  settings.click("Add days off")
  expect summary(tab) == "Check notice; Ends by notice on Dec 31, 2027; $1,000.00"
  expect tab.is_visible(moved("Dec 31, 2026", "Dec 31, 2027"))
  settings.click("Remove Feast")
  expect summary(tab) == "Ended; Ended by notice on Dec 31, 2026"
}

test "a notice that was already late when it was saved isn't flagged" {
  tab = open_agreement(contract("Lease", "2026-01-01", usual))
  save_notice(tab, sent: "2026-12-02")
  expect summary(tab) == "Ending; Ends by notice on Dec 31, 2027; $1,000.00"
}

// Notice is due on March 5, and what's mailed today arrives on the 15th.
fn mailed_on_a_risky_day() -> BrowserTab {
  by_mail = Clauses { ..usual, delivery: Delivery { method: :mail, business_days: 10 } }
  by_email = document("Email", "2027-03-04", Clauses { delivery: usual.delivery })
  tab = open_agreement(contract("Lease", "2026-04-05", by_mail, amendments: [by_email]))
  save_notice(tab)
  tab
}

test "a notice sent on a risky day counts as in time, but is flagged and keeps its reminder" {
  tab = mailed_on_a_risky_day()
  expect summary(tab) == "Check notice; Ends by notice on Apr 4, 2027; $100.00"
  tab.click("Contracts")
  expect tab.texts(css(".due p"))[0]
    == "Notice sent from Mar 1, 2027 to Mar 3, 2027 may be too late, since stricter terms "
      + "are in force until then. It's in time if it's sent from Mar 4, 2027 to Mar 5, 2027."
  tab.click("Download reminders")
  expect reminded_days(tab) == ["20270305"]
  expect downloaded(tab)
    .replace("\r\n ", "")
    .contains(
      `Send the notice again to Acme\, from 2027-03-04 to this day\, or it may renew on 2027-04-05.`
    )
}

test "a risky notice is cleared by a safe sent date or a confirmation, and not by saving it" {
  (sent, confirmed, label) = each(
    ("2027-03-01", "", "Check notice"),
    ("2027-03-03", "", "Check notice"),
    ("2027-03-04", "", "Ending"),
    ("2027-03-01", "2027-04-04", "Ending"),
  )
  tab = mailed_on_a_risky_day()
  wait(24h * 3)
  save_notice(tab, sent: sent, confirmed: confirmed)
  expect badge(tab) == label
  tab.click("Contracts")
  tab.click("Download reminders")
  expect tab.is_visible("There are no send-by dates to be reminded of.") == (label == "Ending")
}

test "a risky notice stays flagged after its last day, with no reminder and no change to a total" {
  mailed_on_a_risky_day().close()
  wait(24h * 40)
  tab = open_tab("/")
  expect tab.is_visible("Saturday, April 10, 2027")
  expect tab.texts(css(".due strong")) == ["Check notice"]
  expect figures(tab) == ["$0.00", "$0.00", "0"]
  tab.click("Download reminders")
  expect tab.is_visible("There are no send-by dates to be reminded of.")
  tab.click("List")
  expect column(tab, 3) == ["Check notice"] and column(tab, 6) == ["Apr 4, 2027"]
  tab.visit("/?contract=1")
  expect summary(tab) == "Check notice; Ended by notice on Apr 4, 2027"
}
