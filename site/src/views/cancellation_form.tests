import test_tabs { BrowserTab, css, open_tab }
import ./steps { downloaded, figures, headline }

with test_tabs

fn canceling(contract: Int) -> BrowserTab {
  tab = open_tab("/?contract={contract}")
  tab.click("Record cancellation")
  tab
}

fn amounts(tab: BrowserTab) -> List<Text> {
  tab.texts(css(".fallout td:nth-child(3), .fallout .amount"))
}

test "a cancellation shows which orders end and what's committed, before and after it's saved" {
  tab = canceling(1)
  if each(false, true) {
    tab.click("Record it")
    tab.reload()
  }

  expect tab.texts(css(".outcome")) == [
    "Ends by notice on May 19, 2027",
    "Ends with its agreement on May 19, 2027",
    "Ends after its own term on Sep 14, 2027",
    "Carries on. Send notice by Oct 28, 2027",
  ]
  expect tab.texts(css(".fallout cite"))
    == ["Master services agreement", "Order form 102", "Order form 103"]

  // The backup costs $240 for each of March and April, and 19/31 of that for May.
  expect amounts(tab) == ["$2,700.00", "$627.10", "$1,080.00", "$6,765.00", "$11,172.10"]
}

test "canceling an order leaves its agreement alone" {
  tab = canceling(2)
  expect tab.texts(css(".outcome")) == ["Ends by notice on Oct 31, 2027"]
  tab.click("Record it")
  tab.click("Managed IT services")
  expect headline(tab) == "To cancel, send notice by Tue, Mar 16, 2027"
}

test "notice that was a day late costs another year, unless the supplier lets it go" {
  tab = canceling(6)
  warning =
    "Your notice misses the send-by date of Jan 27, 2027, so it still renews on Apr 30, 2027."
  tab.type("Notice sent on", "2027-01-27")
  expect amounts(tab) == ["$0.00", "$0.00"] and not tab.is_visible(warning)
  tab.type("Notice sent on", "2027-01-28")
  expect amounts(tab) == ["$3,480.00", "$3,480.00"] and tab.is_visible(warning)

  tab.type("Last day, if the supplier confirmed one", "2027-04-29")
  tab.click("Record it")
  expect headline(tab) == "Ends by notice on Apr 29, 2027"
}

test "a notice that hasn't been sent yet can't be recorded" {
  tab = canceling(1)
  tab.type("Notice sent on", "2027-03-02")
  tab.click("Record it")
  expect tab.is_visible("Record it once the notice has been sent, and not before.")
}

test "removing a cancellation brings the send-by date back" {
  tab = open_tab("/?contract=9")
  tab.click("Remove cancellation")
  expect headline(tab) == "To cancel, send notice by Mon, Jun 7, 2027"
}

test "a contract that's being kept no longer needs a decision" {
  tab = open_tab("/?contract=1")
  tab.click("Let it renew")
  expect headline(tab) == "You're keeping it, but can still cancel by Tue, Mar 16, 2027"
  tab.click("Renewal Register")
  expect figures(tab) == ["$18,060.00", "$780.00", "9"]

  tab.click("Download reminders")
  reminders = downloaded(tab)
  expect not reminders.contains("DATE:20270316") and reminders.contains("DATE:20280315")
}

test "the supplier's confirmation can be added later" {
  tab = open_tab("/?contract=9")
  tab.click("Update cancellation")
  expect tab.value("Notice sent on") == "2027-02-17"
  tab.type("Last day, if the supplier confirmed one", "2027-04-23")
  tab.click("Record it")
  expect tab.texts(css(".bills td:nth-child(1)"))
    == ["Mar 9, 2027", "Apr 9, 2027 (part of a cycle)"]
  expect tab.texts(css(".bills .amount")) == ["$96.75"]
  tab.click("Update cancellation")
  expect tab.value("Last day, if the supplier confirmed one") == "2027-04-23"
}

test "next year's warning can't be switched off in mistake for a renewal that was missed" {
  expect open_tab("/?contract=7").is_visible("Let it renew")
  expect not open_tab("/?contract=6").is_visible("Let it renew")
}

test "a contract that has ended is only in the list" {
  tab = canceling(6)
  tab.type("Last day, if the supplier confirmed one", "2027-02-28")
  tab.click("Record it")
  expect headline(tab) == "Ended by notice on Feb 28, 2027"
  tab.click("Renewal Register")
  expect figures(tab) == ["$14,580.00", "$18,272.90", "8"] and not tab.is_visible("Copier lease")
  tab.click("List")
  expect tab.is_visible("Copier lease")
}

test "a notice from an earlier term is measured against that term's date" {
  tab = open_tab("/?contract=9")
  tab.click("Update cancellation")
  tab.type("Notice sent on", "2026-07-01")
  expect tab.is_visible(
    "That misses the send-by date of Jun 5, 2026, so it still renews on Jul 9, 2026."
  )
}

test "an order that ends first by its own notice isn't put down to its agreement" {
  tab = canceling(2)
  tab.type("Last day, if the supplier confirmed one", "2024-10-31")
  tab.click("Record it")
  expect tab.is_visible("The last day can't come before the contract starts.")
  tab.type("Last day, if the supplier confirmed one", "2027-03-31")
  tab.click("Record it")

  agreement = canceling(1)
  expect agreement.texts(css(".outcome"))[1] == "Ends by notice on Mar 31, 2027"
  expect agreement.texts(css(".fallout cite")) == ["Order form 102", "Order form 103"]
}

test "whatever a preview warns of is still said once it's saved" {
  (id, sent) = (each(1, 2, 6, 8), each("2026-05-01", "2026-10-20", "2027-03-01"))
  tab = canceling(id)
  tab.type("Notice sent on", sent)
  var warnings = tab.texts(css("dialog .alert.warning"))
  tab.click("Record it")

  // Each of those is too early for the copier, whose screen goes on saying what it has missed.
  // The last was sent after that date, so its preview has said so already.
  if id == 6 and sent != "2027-03-01" {
    warnings.push(
      "It's too late to stop the renewal on Apr 30, 2027. Notice had to be sent by Jan 27, 2027."
    )
  }

  expect tab.texts(css(".alert.warning")) == warnings
}
