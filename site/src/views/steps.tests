// Steps that the page tests share. Each test begins on Monday, March 1, 2027, with the examples.
import json
import test_tabs { BrowserTab, css, open_tab, wait }
import ../rules/calendar { Calendar }
import ../rules/contracts { Agreement, Master, Order }
import ../rules/register { Register }

// Opens the screen of an agreement that has been saved in place of the examples.
pub fn open_agreement(
  master: Master,
  orders: List<Order> = [],
  calendar: Calendar = Calendar {},
) -> BrowserTab {
  saved = Register { agreements: [Agreement { supplier: "Acme", master, orders }], calendar }
  tab = open_tab("/?contract={master.id}")
  tab.store(:unsent, "register", json.encode(saved))
  tab.reload()
  tab
}

pub fn column(tab: BrowserTab, number: Int) -> List<Text> {
  tab.texts(css("tbody tr > :nth-child({number})"))
}

pub fn figures(tab: BrowserTab) -> List<Text> { tab.texts(css(".stats dt + dd")) }

pub fn fill(tab: BrowserTab, entries: [(Str, Str)]) {
  for (label, text) in entries { tab.type(label, text) }
}

pub fn headline(tab: BrowserTab) -> Text { tab.texts(css(".verdict h2")).join("") }

// Returns what the contract's screen gives for a term, and the document that it names.
pub fn term(tab: BrowserTab, name: Str) -> Text {
  at = tab.texts(css(".terms dt")).find_where(it => it == name) else panic("no term has that name")
  tab.texts(css(".terms dd"))[2 * at..2 * at + 2].join(", from ")
}

pub fn begin_agreement(tab: BrowserTab) {
  tab.click("Add agreement")
  fill(tab, [("Supplier", "Verdant"), ("What it's for", "Plants"), ("Start date", "2026-08-05")])
  fill(tab, [("Length of notice", "29"), ("Amount in USD", "80.25")])
}

// Fills in an agreement whose first term is given by its last day, and leaves the form open.
pub fn entering_lease(last_day: Str, start: Str = "2026-10-10") -> BrowserTab {
  tab = open_tab("/")
  tab.click("Add agreement")
  fill(tab, [("Supplier", "Acme"), ("What it's for", "Office"), ("Document's title", "Lease")])
  fill(tab, [("Start date", start), ("First term is given", "by_last_day")])
  fill(tab, [("First term's last day", last_day), ("Length of notice", "30")])
  fill(tab, [("Business days to arrive", "0"), ("Amount in USD", "100")])
  tab
}

pub fn downloaded(tab: BrowserTab) -> Text {
  (tab.downloads().last() else panic("nothing was downloaded")).text()
}

pub fn reminded_days(tab: BrowserTab) -> List<Text> {
  downloaded(tab).lines().filter_map(line => "{try line.strip_prefix("DTSTART;VALUE=DATE:")}")
}

pub fn badge(tab: BrowserTab) -> Text { tab.texts(css("hgroup .badge")).join("") }

// Gives the label, the headline, and what's committed unless the contract has ended.
pub fn summary(tab: BrowserTab) -> Text {
  ([badge(tab), headline(tab)] + tab.texts(css(".bills .amount"))).join("; ")
}

// Records a notice, or updates the one that's there. A day that isn't given is left as the form
// opens, so a new notice is sent today.
pub fn save_notice(tab: BrowserTab, sent: Str? = none, confirmed: Str? = none) {
  is_recorded = tab.is_visible("Update cancellation")
  tab.click(if is_recorded { "Update cancellation" } else { "Record cancellation" })
  if sent is some(day) { tab.type("Notice sent on", day) }
  if confirmed is some(day) { tab.type("Last day, if the supplier confirmed one", day) }
  tab.click("Record it")
}

// Adds an amendment that replaces one term, by filling in one of its fields.
pub fn amend(tab: BrowserTab, effective: Str, topic: Str, field: Str, text: Str) {
  tab.click("Add amendment")
  tab.type("Takes effect on", effective)
  tab.click(topic)
  tab.type(field, text)
  tab.click("Save")
}

pub fn backup_of(tab: BrowserTab) -> Text {
  tab.click("Holidays and settings")
  tab.click("Download a backup")
  downloaded(tab)
}

pub fn choose_backup(tab: BrowserTab, text: Str) {
  tab.click("Holidays and settings")
  tab.add_file("backup.json", "application/json", text.bytes)
  tab.type(css("input[type=file]"), "backup.json")
}

// Chooses a backup in another browser, and leaves its question or its refusal on the screen.
pub fn chosen_elsewhere(backup: Str) -> BrowserTab {
  laptop = open_tab("/", browser: "laptop")
  choose_backup(laptop, backup)
  laptop
}

pub fn restored_elsewhere(backup: Str) -> BrowserTab {
  laptop = chosen_elsewhere(backup)
  laptop.click("Restore it")
  laptop
}

// Opens a screen on a later day. A tab that was left open would tick through every minute.
pub fn days_later(tab: BrowserTab, days: Int, address: Str) -> BrowserTab {
  tab.close()
  wait(24h * days)
  open_tab(address)
}
