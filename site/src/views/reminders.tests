// The file of reminders, as it's downloaded from the first screen.
import test_tabs { open_tab, wait }
import ../rules/clauses { Clauses }
import ../rules/fixtures { contract, usual }
import ./steps { downloaded, open_agreement, reminded_days }

with test_tabs

test "the reminders leave out what's missed, canceled or month to month" {
  tab = open_tab("/")
  tab.click("Download reminders")
  file = downloaded(tab)
  expect file.starts_with("BEGIN:VCALENDAR\r\n") and file.ends_with("END:VCALENDAR\r\n")
  expect file.contains("DTSTAMP:20270301T0900")
  expect file.contains("DATE:20270316\r\nSUMMARY:Last day to cancel Managed IT services\r\n")
  expect file.contains("DATE:20280315\r\nSUMMARY:Last day to cancel Managed IT services\r\n")
  expect file.contains("DATE:20280126\r\nSUMMARY:Last day to cancel Copier lease\r\n")
  expect not ["DATE:20270127", "Water coolers", "Office cleaning"].any(it => file.contains(it))
}

test "a download says how to replace old events, and each event gives the person's day" {
  (zone, today) = each(("UTC", "2027-03-01"), ("Pacific/Honolulu", "2027-02-28"))
  open_agreement(contract("Lease", "2026-01-01", usual)).close()
  tab = test_tabs.open_blank_tab()
  tab.set_time_zone(zone)
  tab.visit("/")
  tab.click("Download reminders")
  wait(20s)
  expect tab.screen()
    .contains("keep them in a calendar of their own, and empty it before importing again.")
  lines = downloaded(tab).replace("\r\n ", "").lines()
  expect reminded_days(tab) == ["20271201", "20281201", "20291130"]
  expect lines.count(line => line.ends_with(" Downloaded on {today}.")) == 3
}

test "letting a long contract renew leaves reminders for two years from the date after" {
  (months, expected) = each((36, "20300315"), (24, "20290315 20310314"), (12, "20280315 20290315"))
  tab = open_agreement(
    contract("Lease", "2024-04-15", Clauses { ..usual, renewal: :renews(months) }, months: 36)
  )
  tab.click("Let it renew")
  tab.click("Contracts")
  tab.click("Download reminders")
  expect not tab.is_visible("There are no send-by dates to be reminded of.")
  expect reminded_days(tab).join(" ") == expected
}
