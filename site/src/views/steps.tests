// Steps that the page tests share. Each test begins on Monday, March 1, 2027, with the examples.
import json
import test_tabs { BrowserTab, css, open_tab, wait }
import ../rules/calendar { Calendar }
import ../rules/contracts { Agreement, Master, Order }
import ../rules/register { Register }

// Opens the screen of an agreement that has been saved in place of the examples.
pub fn open_agreement(
  master: Master,
  orders: List<Order> = [],
  calendar: Calendar = Calendar {},
) -> BrowserTab {
  saved = Register { agreements: [Agreement { supplier: "Acme", master, orders }], calendar }
  tab = open_tab("/?contract={master.id}")
  tab.store(:unsent, "register", json.encode(saved))
  tab.reload()
  tab
}

pub fn column(tab: BrowserTab, number: Int) -> List<Text> {
  tab.texts(css("tbody tr > :nth-child({number})"))
}

pub fn figures(tab: BrowserTab) -> List<Text> { tab.texts(css(".stats dt + dd")) }

pub fn fill(tab: BrowserTab, entries: [(Str, Str)]) {
  for (label, text) in entries { tab.type(label, text) }
}

pub fn headline(tab: BrowserTab) -> Text { tab.texts(css(".verdict h2")).join("") }

// Returns what the contract's screen gives for a term, and the document that it names.
pub fn term(tab: BrowserTab, name: Str) -> Text {
  at = tab.texts(css(".terms dt")).find_where(it => it == name) else panic("no term has that name")
  tab.texts(css(".terms dd"))[2 * at..2 * at + 2].join(", from ")
}

pub fn begin_agreement(tab: BrowserTab) {
  tab.click("Add agreement")
  fill(tab, [("Supplier", "Verdant"), ("What it's for", "Plants"), ("Start date", "2026-08-05")])
  fill(tab, [("Length of notice", "29"), ("Amount in USD", "80.25")])
}

pub fn downloaded(tab: BrowserTab) -> Text {
  (tab.downloads().last() else panic("nothing was downloaded")).text()
}

pub fn reminded_days(tab: BrowserTab) -> List<Text> {
  downloaded(tab).lines().filter_map(line => "{try line.strip_prefix("DTSTART;VALUE=DATE:")}")
}

pub fn badge(tab: BrowserTab) -> Text { tab.texts(css("hgroup .badge")).join("") }

// Adds an amendment that replaces one term, by filling in one of its fields.
pub fn amend(tab: BrowserTab, effective: Str, topic: Str, field: Str, text: Str) {
  tab.click("Add amendment")
  tab.type("Takes effect on", effective)
  tab.click(topic)
  tab.type(field, text)
  tab.click("Save")
}

pub fn choose_backup(tab: BrowserTab, text: Str) {
  tab.click("Holidays and settings")
  tab.add_file("backup.json", "application/json", text.bytes)
  tab.type(css("input[type=file]"), "backup.json")
}

// Opens a screen on a later day. A tab that was left open would tick through every minute.
pub fn days_later(tab: BrowserTab, days: Int, address: Str) -> BrowserTab {
  tab.close()
  wait(24h * days)
  open_tab(address)
}
