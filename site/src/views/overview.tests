import test_tabs { css, open_tab, wait }
import ../rules/clauses { Clauses }
import ../rules/fixtures { contract, days, monthly, usual }
import ./steps { begin_agreement, column, downloaded, figures, fill, open_agreement, reminded_days }

with test_tabs

test "the table lists every contract by its send-by date" {
  tab = open_tab("/")
  tab.click("List")
  expect tab.texts(css(".row-link")) == [
    "Alarm monitoring",
    "Office cleaning",
    "Managed IT services",
    "Desk phones",
    "Cloud backup",
    "Laptop lease",
    "Payroll software",
    "Copier lease",
    "Water coolers",
  ]
  expect column(tab, 3).join("|")
    == "Decide now|Month to month|Decide now|" + "Not yet due|".repeat(4) + "Window missed|Ending"
  expect column(tab, 4).join("|").replace(", 2027", "")
    == "Mar 9|Mar 15|Mar 16|Jul 13|Aug 27|Oct 28|Nov 23|Jan 26, 2028 not before Dec 30|"
  expect column(tab, 5).join("|").replace(", 2027", "")
    == "Apr 15|Mar 31|May 20|Sep 15|Nov 1|Feb 1, 2028|Dec 26|Apr 30, 2028|"
  expect column(tab, 6).join("|") == "||||||||Jul 8, 2027"
  expect column(tab, 7).join(" ")
    == "$0.00 $0.00 $2,700.00 $1,080.00 $1,920.00 $6,765.00 $1,857.00 $3,480.00 $258.00"
}

test "the totals add up" {
  tab = open_tab("/")
  expect figures(tab) == ["$18,060.00", "$18,272.90", "9"]
  expect tab.is_visible("6 agreements and 3 orders")
}

test "a page that's left open overnight drops the bills that fell due" {
  tab = open_tab("/")
  wait(16h)
  expect tab.is_visible("Tuesday, March 2, 2027")
  expect figures(tab)[0] == "$17,205.00"
}

test "what's due comes first, up to its send-by date and not a day longer" {
  tab = open_tab("/")
  expect tab.texts(css(".due strong"))
    == ["Send by Mar 9, 2027, in 8 days", "Send by Mar 16, 2027, in 15 days"]
  expect tab.texts(css(".due p"))[0] == "Or Sentry Security renews it on Apr 15, 2027, for $780.00."
  wait(24h * 8)
  expect tab.texts(css(".due strong"))[0] == "Send by Mar 9, 2027, today"
  wait(24h)
  expect tab.texts(css(".due h2")) == ["Managed IT services"]
}

test "today is the person's own day" {
  tab = test_tabs.open_blank_tab()
  tab.set_time_zone("Pacific/Honolulu")
  tab.visit("/")
  expect tab.is_visible("Sunday, February 28, 2027")
}

test "removing the examples keeps a person's own agreements" {
  tab = open_tab("/")
  begin_agreement(tab)
  tab.click("Save")
  tab.click("Renewal Register")
  tab.click("Remove the examples")
  tab.click("Remove them")
  expect figures(tab) == ["$401.25", "$0.00", "1"]
  expect tab.is_visible("Nothing needs a decision in the next 30 days.")
}

test "an example that's corrected is kept, along with the rest of its agreement" {
  tab = open_tab("/?contract={each(1, 2)}")
  tab.click("Correct")
  tab.type("What it's for", "Our own")
  tab.click("Save")
  tab.click("Renewal Register")
  tab.click("Remove the examples")
  tab.click("Remove them")
  expect tab.is_visible("Our own") and tab.is_visible("1 agreement and 3 orders")
}

test "an order that was added to an example isn't removed with the examples" {
  tab = open_tab("/?contract=5")
  tab.click("Add order")
  fill(tab, [("What it's for", "Cameras"), ("Start date", "2026-10-01"), ("Amount in USD", "50")])
  tab.click("Save")
  tab.click("Renewal Register")
  tab.click("Remove the examples")
  tab.click("Remove them")
  expect tab.is_visible("Cameras") and tab.is_visible("1 agreement and 1 order")
}

test "an emptied register stays empty" {
  tab = open_tab("/")
  tab.click("Remove the examples")
  tab.click("Remove them")
  tab.reload()
  expect tab.is_visible("No contracts yet")
}

test "the reminders leave out what's missed, canceled or month to month" {
  tab = open_tab("/")
  tab.click("Download reminders")
  file = downloaded(tab)
  expect file.starts_with("BEGIN:VCALENDAR\r\n") and file.ends_with("END:VCALENDAR\r\n")
  expect file.contains("DTSTAMP:20270301T0900")
  expect file.contains("DATE:20270316\r\nSUMMARY:Last day to cancel Managed IT services\r\n")
  expect file.contains("DATE:20280315\r\nSUMMARY:Last day to cancel Managed IT services\r\n")
  expect file.contains("DATE:20280126\r\nSUMMARY:Last day to cancel Copier lease\r\n")
  expect not ["DATE:20270127", "Water coolers", "Office cleaning"].any(it => file.contains(it))
}

test "a monthly agreement is flagged if a day's delay would renew a yearly order" {
  easy = Clauses { ..usual, renewal: :renews(1), notice: days(14) }
  yearly = Clauses { ..usual, notice: days(90), fee: monthly(1000), dependence: :finishes_term }
  tab = open_agreement(contract("Lease", "2026-01-01", easy), orders: [
    contract("Toner", "2026-04-15", yearly, id: 2),
  ])
  tab.click("Contracts")
  expect tab.texts(css(".due p")) == ["Or Acme renews it on Apr 1, 2027, for $12,100.00."]
  tab.click("Download reminders")
  expect reminded_days(tab).has("20270317")
}

test "a download says how to replace old events, and each event gives the person's day" {
  (zone, today) = each(("UTC", "2027-03-01"), ("Pacific/Honolulu", "2027-02-28"))
  open_agreement(contract("Lease", "2026-01-01", usual)).close()
  tab = test_tabs.open_blank_tab()
  tab.set_time_zone(zone)
  tab.visit("/")
  tab.click("Download reminders")
  wait(20s)
  expect tab.screen()
    .contains("keep them in a calendar of their own, and empty it before importing again.")
  lines = downloaded(tab).replace("\r\n ", "").lines()
  expect reminded_days(tab) == ["20271201", "20281201", "20291130"]
  expect lines.count(line => line.ends_with(" Downloaded on {today}.")) == 3
}
