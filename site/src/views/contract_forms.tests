import test_tabs { css, open_tab }
import ../rules/contracts { Cancellation }
import ../rules/fixtures { contract, date, document, usual }
import ./steps { begin_agreement, figures, fill, headline, open_agreement, save_notice, term }

with test_tabs

test "a new agreement gets a send-by date before the holiday, and outlasts a reload" {
  tab = open_tab("/")
  begin_agreement(tab)
  tab.double_click("Save")
  tab.reload()

  // Notice is due on Tuesday, July 6, and Independence Day is observed on the Monday.
  expect headline(tab) == "To cancel, send notice by Fri, Jul 2, 2027"
  expect term(tab, "Fee") == "$80.25 a month, from Plants agreement"
  tab.visit("/")
  expect figures(tab) == ["$18,461.25", "$18,272.90", "10"]
}

test "a mistake is explained, and the rest of the form is kept" {
  (label, text, message) = each(
    ("Supplier", "  ", "Enter the supplier."),
    ("Length of notice", "", "Enter the notice period."),
    (
      "Start date",
      "2926-08-05",
      "Check the year of the start date. It has to be from 1950 to 2149.",
    ),
  )
  tab = open_tab("/")
  begin_agreement(tab)
  tab.type(label, text)
  tab.click("Save")
  expect tab.is_visible(message) and tab.value("What it's for") == "Plants"
}

test "a maximum is saved with its notice period, and can be taken out again" {
  tab = open_tab("/")
  begin_agreement(tab)
  tab.type("No more than", "30")
  tab.click("Save")
  tab.reload()
  expect term(tab, "Notice period") == "29 to 30 days, from Plants agreement"
  tab.click("Correct")
  expect tab.value("No more than") == "30"
  tab.type("No more than", "")
  tab.click("Save")
  expect term(tab, "Notice period") == "29 days, from Plants agreement"
}

test "a maximum has to be over the minimum, and within the same limits" {
  too_small = "\"No more than\" has to be greater than the length of notice."
  (length, most, unit, message) = each(
    ("90", "90", "days", some(too_small)),
    ("90", "89", "business_days", some(too_small)),
    ("3", "37", "months", some("A notice period can be up to 36 months. Did you mean days?")),
    ("90", "731", "days", none),
    ("90", "12o", "days", none),
  )
  tab = open_tab("/")
  begin_agreement(tab)
  fill(tab, [("Length of notice", length), ("Counted in", unit), ("No more than", most)])
  tab.click("Save")
  expect tab.value("No more than") == most and tab.stored(:unsent, "register") is none
  if message is some(text) { expect tab.is_visible(text) }
}

test "a half-filled form asks before it's thrown away" {
  tab = open_tab("/")
  begin_agreement(tab)
  tab.press("escape")
  tab.click("Keep editing")
  expect tab.value("Supplier") == "Verdant"

  tab.click("Close")
  tab.click("Discard")
  tab.click("Add agreement")
  expect tab.value("Supplier") == ""
  tab.press("escape")
  expect tab.count(css("dialog")) == 0
}

test "a correction keeps what another tab recorded while its form was open" {
  (first, second) = (open_tab("/?contract=7"), open_tab("/?contract=7"))
  first.click("Correct")
  first.type("Supplier", "Ledgerly Inc")
  save_notice(second)
  first.click("Save")
  expect headline(second) == "Ends by notice on Dec 25, 2027"
  expect second.has_text(css("hgroup"), "Agreement with Ledgerly Inc")
}

test "an order sets some terms, and can hand one back to its agreement" {
  tab = open_tab("/?contract=1")
  tab.click("Add order")
  fill(tab, [("What it's for", "Firewall"), ("Start date", "2026-10-01"), ("Amount in USD", "50")])
  tab.click("Notice period")
  expect tab.value("Length of notice") == "60"
  tab.type("Length of notice", "10")
  tab.click("Save")
  expect tab.texts(css(".orders small")).last() == "Send notice by Sep 15, 2027"

  tab.click("Firewall")
  expect term(tab, "Notice period") == "10 days, from Firewall order"
  tab.click("Correct")
  tab.click("Notice period")
  tab.click("Save")
  expect term(tab, "Notice period") == "60 days, from Amendment 1"
}

test "correcting an agreement keeps its amendments and orders" {
  tab = open_tab("/?contract=1")
  tab.click("Correct")
  expect tab.value("Length of notice") == "30"
  tab.type("First term in months", "25")
  tab.click("Save")
  expect headline(tab) == "To cancel, send notice by Thu, Apr 15, 2027"
  expect tab.count(css(".orders li")) == 3
}

test "correcting an agreement or an order keeps the decision to let it renew" {
  tab = open_tab("/?contract={each(1, 2)}")
  tab.click("Let it renew")
  tab.click("Correct")
  tab.type("What it's for", "Renamed")
  tab.click("Save")
  expect tab.texts(css("h1")) == ["Renamed"] and tab.is_checked("Let it renew")
}

test "a correction can't leave an amendment older than its contract" {
  tab = open_tab("/?contract=1")
  tab.click("Correct")
  fill(tab, [("Start date", "2027-01-01"), ("Length of notice", "120")])
  tab.click("Save")
  expect tab.is_visible(
    "Amendment 1 would take effect before the contract starts. Correct or remove it first."
  )
}

test "a correction accepts just the dates that the other forms would" {
  (id, is_amended) = (each(1, 2), each(true, false))
  var saved = [1, 2].map(it => contract("Lease", "2026-0{it}-01", usual, id: it))
  if is_amended {
    saved[id - 1].amendments.push(document("Change", "2026-06-15", usual))
  } else {
    saved[id - 1].cancellation = Cancellation {
      sent: date("2026-03-01"),
      confirmed_last_day: date("2026-06-15"),
    }
  }

  tab = open_agreement(saved[0], orders: [saved[1]])
  tab.visit("/?contract={id}")
  tab.click("Correct")
  for (start, dialogs) in [("2026-06-16", 1), ("2026-06-15", 0)] {
    tab.type("Start date", start)
    tab.click("Save")
    expect tab.count(css("dialog")) == dialogs
  }
}
