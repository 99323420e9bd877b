import test_tabs { BrowserTab, css, open_tab }
import ../rules/clauses { Clauses, Delivery, Notice }
import ../rules/fixtures { contract, document, usual }
import ./steps { open_agreement }

with test_tabs

fn marked(tab: BrowserTab, part: Str) -> List<Text> { tab.texts(css(".month [data-part={part}]")) }

test "the count goes back through notice, a weekend and delivery" {
  tab = open_tab("/?contract=1")
  expect tab.is_visible("To cancel, send notice by Tue, Mar 16, 2027")
  expect tab.is_visible(
    "That's in 15 days. Otherwise it renews on May 20, 2027, and commits another $17,492.90."
  )
  expect tab.texts(css(".steps strong"))
    == ["Thu, May 20, 2027", "Sat, Mar 20, 2027", "Fri, Mar 19, 2027", "Tue, Mar 16, 2027"]
  expect tab.texts(css(".steps cite"))
    == ["Master services agreement", "Amendment 1", "Amendment 1"]
  expect marked(tab, "send") == ["16"] and marked(tab, "renewal") == ["20"]
  expect marked(tab, "transit") == ["17", "18", "19", "20"] and marked(tab, "notice").size == 60
}

test "the holiday that moved a date is named" {
  tab = open_tab("/?contract=7")
  expect tab.is_visible("Earlier, for Thanksgiving")
  expect tab.is_visible("Holidays skipped: Thanksgiving, Nov 25, 2027.")
  expect tab.texts(css(".month .holiday")) == ["11", "25", "24", "25", "31"]
  expect tab.texts(css(".month .caption"))[..2] == ["Veterans Day: 11", "Thanksgiving: 25"]
}

test "a missed window is owned up to, beside the next one" {
  tab = open_tab("/?contract=6")
  expect tab.is_visible("To cancel, send notice by Wed, Jan 26, 2028")
  expect tab.is_visible(
    "It's too late to stop the renewal on Apr 30, 2027. Notice had to be sent by Jan 27, 2027."
  )
}

test "each step names its own document, even one that isn't in force yet" {
  tab = open_agreement(contract("Lease", "2026-01-01", usual, amendments: [
    document("Half-yearly", "2026-06-01", Clauses { renewal: :renews(6) }),
    document("Ten days", "2026-07-01", Clauses {
      notice: Notice { length: 10, unit: :business_days },
    }),
    document("By mail", "2027-06-01", Clauses {
      delivery: Delivery { method: :mail, business_days: 2 },
    }),
  ]))
  expect tab.texts(css(".steps strong"))
    == ["Thu, Jul 1, 2027", "Tue, Jun 15, 2027", "Fri, Jun 11, 2027"]
  expect tab.texts(css(".steps cite")) == ["Half-yearly", "Ten days", "By mail"]
  expect tab.is_visible("Registered mail, 2 business days")
  expect tab.is_visible("Holidays skipped: Juneteenth (observed), Jun 18, 2027.")
}
