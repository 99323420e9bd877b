import test_tabs { BrowserTab, css, open_tab }
import ../rules/fixtures { contract, copier, usual }
import ./steps { amend, headline, open_agreement, term }

with test_tabs

fn amending(id: Int, effective: Str) -> BrowserTab {
  tab = open_tab("/?contract={id}")
  tab.click("Add amendment")
  tab.type("Takes effect on", effective)
  tab
}

test "a shorter notice period moves the agreement's date, and those of the orders that follow it" {
  tab = amending(1, "2027-02-01")
  tab.click("Notice period")
  expect tab.value("Length of notice") == "60"
  tab.type("Length of notice", "20")
  tab.click("Save")
  expect headline(tab) == "To cancel, send notice by Mon, Apr 26, 2027"
  expect term(tab, "Notice period") == "20 days, from Amendment 3"
  expect term(tab, "Fee") == "$1,350.00 a month, from Amendment 2"
  expect tab.texts(css(".orders small"))
    == ["Oct 5", "Aug 20", "Oct 28"].map(day => "Send notice by {day}, 2027")
}

test "an extension reopens a window that was missed" {
  tab = amending(6, "2027-03-01")
  tab.click("Renewal date")
  tab.type("Day after the term now ends", "2027-03-01")
  tab.click("Save")
  expect tab.is_visible("The new renewal date has to come after the amendment takes effect.")

  tab.type("Day after the term now ends", "2027-10-01")
  tab.click("Save")
  expect headline(tab)
    == "Don't send notice yet. To cancel, send notice from Tue, Jun 1, 2027 to Mon, Jun 28, 2027"
  expect term(tab, "Term") == "Apr 30, 2024 to Sep 30, 2027, from Amendment 1"
}

test "an amendment has to change something, once the contract has started" {
  tab = amending(1, "2024-05-19")
  tab.click("Save")
  expect tab.is_visible("It can't take effect before the contract starts.")
  tab.type("Takes effect on", "2024-05-20")
  tab.click("Save")
  expect tab.is_visible("Tick at least one term to replace.")
}

test "correcting or removing an amendment brings back what it replaced" {
  tab = open_tab("/?contract=1")
  tab.click("Change Amendment 1")
  tab.click("Correct amendment")
  tab.click("Notice period")
  expect tab.texts(css(".unchanged > span")).has("30 days")
  tab.click("Save")
  expect term(tab, "Notice period") == "30 days, from Master services agreement"
  expect term(tab, "Delivery") == "Registered mail, 3 business days, from Amendment 1"

  tab.click("Change Amendment 2")
  tab.click("Remove amendment")
  expect term(tab, "Fee") == "$1,200.00 a month, from Master services agreement"
}

test "the count uses a longer notice period that takes effect before the renewal" {
  tab = amending(7, "2027-12-01")
  tab.click("Notice period")
  tab.type("Length of notice", "60")
  tab.click("Save")
  expect term(tab, "Notice period") == "30 days, from Subscription terms"
  expect tab.is_visible("Leaves 60 days clear")
    and tab.texts(css(".steps cite"))[1] == "Amendment 2"
  expect headline(tab) == "To cancel, send notice by Mon, Oct 25, 2027"
}

test "a renewal that's moved to the last day of a short month goes on as the person says" {
  (at_month_end, last_day) = each((true, 30), (false, 29))
  tab = amending(8, "2027-03-01")
  tab.click("Renewal date")
  tab.type("Day after the term now ends", "2027-04-30")
  if not at_month_end { tab.click("Renews at the end of the month, not on day 30") }
  tab.click("Save")
  tab.type("See another day", "2027-05-01")
  expect term(tab, "Term") == "Apr 30, 2027 to May {last_day}, 2027, from Service agreement"
}

test "an amendment can free the orders from ending with their agreement" {
  tab = amending(1, "2027-05-19")
  tab.click("If the agreement ends")
  tab.type("What becomes of an order", "carries_on")
  tab.click("Save")
  tab.click("Record cancellation")
  expect tab.texts(css(".outcome"))[1] == "Carries on. Send notice by Aug 27, 2027"
  expect tab.texts(css(".fallout cite"))[0] == "Amendment 3"
}

test "an order's amendment belongs to the order, and leaves its agreement alone" {
  (tab, agreement) = (amending(2, "2024-10-31"), open_tab("/?contract=1"))
  tab.click("Notice period")
  tab.type("Length of notice", "10")
  tab.click("Save")
  expect tab.is_visible("It can't take effect before the contract starts.")
  tab.type("Takes effect on", "2024-11-01")
  tab.click("Save")
  expect term(tab, "Notice period") == "10 days, from Order amendment 1"
  expect term(agreement, "Notice period") == "60 days, from Amendment 1"

  tab.click("Change Order amendment 1")
  tab.click("Correct amendment")
  tab.click("Notice period")
  expect tab.texts(css(".unchanged > span")).has("30 days")  // Amendment 1 came later.
  tab.click("Close")
  tab.click("Discard")

  tab.click("Change Order amendment 1")
  tab.click("Remove amendment")
  expect term(tab, "Notice period") == "60 days, from Amendment 1"
}

test "a coming amendment is struck out for an order that has its own term" {
  tab = amending(1, "2027-06-01")
  tab.click("Notice period")
  tab.type("Length of notice", "10")
  tab.click("Save")
  expect tab.texts(css("ins")) == ["Notice period: 10 days"]
  tab.click("Laptop lease")
  expect tab.count(css("ins")) == 0 and tab.texts(css("del")).has("Notice period: 10 days")
}

test "an amendment's notice period replaces the maximum too" {
  tab = open_agreement(copier())
  amend(tab, "2027-03-01", "Notice period", "No more than", "")
  expect term(tab, "Notice period") == "90 days, from Amendment 1"
  expect tab.texts(css(".documents del")) == ["Notice period: 90 to 120 days"]
  tab.click("Change Amendment 1")
  tab.click("Correct amendment")
  expect tab.value("No more than") == ""
}

test "a new renewal clause counts from a term's last day, and is a day late on the renewal day" {
  (effective, last_day, send_by, committed) = each(
    ("2027-03-01", "Feb 29, 2028, from Lease", "Fri, Jan 28, 2028", "$1,200.00"),
    ("2027-02-28", "May 31, 2027, from Amendment 1", "Fri, Apr 30, 2027", "$300.00"),
  )
  tab = open_agreement(contract("Lease", "2026-03-01", usual))
  amend(tab, effective, "Renewal", "Months each time", "3")
  expect term(tab, "Term") == "Mar 1, 2027 to {last_day}"
  expect headline(tab) == "To cancel, send notice by {send_by}"
  expect tab.texts(css(".bills .amount")) == [committed]
}
