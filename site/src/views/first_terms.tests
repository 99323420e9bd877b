import test_tabs { BrowserTab, css }
import ../rules/clauses { Clauses }
import ../rules/contracts { Contract }
import ../rules/fixtures { between, contract, monthly, through, usual }
import ./steps { badge, column, fill, headline, open_agreement, term }

with test_tabs

fn lease(clauses: Clauses = usual) -> Contract {
  through(contract("Lease", "2026-10-10", clauses), "2027-06-14")
}

// Gives the label, the headline and what's committed.
fn summary(tab: BrowserTab) -> Text {
  "{badge(tab)}; {headline(tab)}; {tab.texts(css(".bills .amount")).join("")}"
}

fn first_term_entry(tab: BrowserTab) -> Text {
  tab.texts(css(".documents ul li")).filter(it => it.starts_with("First term")).join("")
}

fn expect_the_lease(tab: BrowserTab) {
  expect term(tab, "Term") == "Oct 10, 2026 to Jun 14, 2027, from Lease"
  expect first_term_entry(tab) == "First term: through Jun 14, 2027"
  expect summary(tab) == "Not yet due; To cancel, send notice by Fri, May 14, 2027; $316.67"
  expect tab.has_text(css(".verdict"), "renews on Jun 15, 2027, and commits another $1,200.00.")
  expect column(tab, 1)
    == ["Mar 10, 2027", "Apr 10, 2027", "May 10, 2027", "Jun 10, 2027 (part of a cycle)"]
  expect tab.has_text(css(".bills tbody tr:last-child"), "$16.67")
  tab.type("See another day", "2027-06-15")
  expect term(tab, "Term") == "Jun 15, 2027 to Jun 14, 2028, from Lease"
  tab.type("See another day", "2028-06-15")
  expect term(tab, "Term") == "Jun 15, 2028 to Jun 14, 2029, from Lease"
}

test "a first term ends on its last day, and is billed from its start" {
  expect_the_lease(open_agreement(lease()))
}

test "one that doesn't renew ends on that day" {
  tab = open_agreement(lease(clauses: Clauses { ..usual, renewal: :expires }))
  expect summary(tab) == "Ending; Ends by itself on Jun 14, 2027; $316.67"
}

test "one that ended with the year renews on the first of a month" {
  (months, last_day, expected) = each(
    (12, "Dec 31, 2027", "Not yet due; To cancel, send notice by Wed, Dec 1, 2027; $970.97"),
    (3, "Mar 31, 2027", "Decide now; To cancel, send notice by Mon, Mar 1, 2027; $70.97"),
  )
  signed = contract("Lease", "2026-03-10", Clauses { ..usual, renewal: :renews(months) })
  tab = open_agreement(through(signed, "2026-12-31"))
  expect term(tab, "Term") == "Jan 1, 2027 to {last_day}, from Lease" and summary(tab) == expected
}

test "an order that finishes its own term ends on its own last day" {
  clauses = Clauses { fee: monthly(500), dependence: :finishes_term }
  toner = through(contract("Toner", "2027-02-08", clauses, id: 2), "2027-08-19")
  tab = open_agreement(lease(), orders: [toner])
  tab.click("Record cancellation")
  tab.click("Record it")
  expect summary(tab) == "Ending; Ends by notice on Jun 14, 2027; $316.67"
  tab.click(css(".orders a"))
  expect summary(tab) == "Ending; Ends after its own term on Aug 19, 2027; $2,693.55"
  expect first_term_entry(tab) == "First term: through Aug 19, 2027"
}

test "its window is counted from the day after" {
  tab = open_agreement(lease(clauses: Clauses { ..usual, notice: between(60, 90) }))
  expect headline(tab)
    == "Don't send notice yet. To cancel, send notice from Wed, Mar 17, 2027 to Thu, Apr 15, 2027"
}

test "an amendment moves its renewal, and its document still gives the day that was entered" {
  tab = open_agreement(lease())
  tab.click("Add amendment")
  tab.click("Renewal date")
  fill(tab, [("Takes effect on", "2027-02-01"), ("Day after the term now ends", "2027-09-15")])
  tab.click("Save")
  expect term(tab, "Term") == "Oct 10, 2026 to Sep 14, 2027, from Amendment 1"
  expect summary(tab) == "Not yet due; To cancel, send notice by Fri, Aug 13, 2027; $616.67"
  expect first_term_entry(tab) == "First term: through Jun 14, 2027"
}
