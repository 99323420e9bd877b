import test_tabs { BrowserTab, css, open_tab }
import ../rules/clauses { Clauses, Delivery, Notice }
import ../rules/fixtures { between, contract, copier, days, document, usual, windowed }
import ./steps { headline, open_agreement }

with test_tabs

fn marked(tab: BrowserTab, part: Str) -> List<Text> { tab.texts(css(".month [data-part={part}]")) }

test "the count goes back through notice, a weekend and delivery" {
  tab = open_tab("/?contract=1")
  expect tab.is_visible("To cancel, send notice by Tue, Mar 16, 2027")
  expect tab.is_visible(
    "That's in 15 days. Otherwise it renews on May 20, 2027, and commits another $17,492.90."
  )
  expect tab.texts(css(".steps strong"))
    == ["Thu, May 20, 2027", "Sat, Mar 20, 2027", "Fri, Mar 19, 2027", "Tue, Mar 16, 2027"]
  expect tab.texts(css(".steps cite"))
    == ["Master services agreement", "Amendment 1", "Amendment 1"]
  expect marked(tab, "send") == ["16"] and marked(tab, "renewal") == ["20"]
  expect marked(tab, "transit") == ["17", "18", "19", "20"] and marked(tab, "notice").size == 60
}

test "the holiday that moved a date is named" {
  tab = open_tab("/?contract=7")
  expect tab.is_visible("Earlier, for Thanksgiving")
  expect tab.is_visible("Holidays skipped: Thanksgiving, Nov 25, 2027.")
  expect tab.texts(css(".month .holiday")) == ["11", "25", "24", "25", "31"]
  expect tab.texts(css(".month .caption"))[..2] == ["Veterans Day: 11", "Thanksgiving: 25"]
}

test "a missed window is owned up to, beside the next one" {
  tab = open_tab("/?contract=6")
  expect headline(tab)
    == "Don't send notice yet. To cancel, send notice from Thu, Dec 30, 2027 to Wed, Jan 26, 2028"
  expect tab.is_visible(
    "It's too late to stop the renewal on Apr 30, 2027. Notice had to be sent by Jan 27, 2027."
  )
}

test "each step names its own document, even one that isn't in force yet" {
  tab = open_agreement(contract("Lease", "2026-01-01", usual, amendments: [
    document("Half-yearly", "2026-06-01", Clauses { renewal: :renews(6) }),
    document("Ten days", "2026-07-01", Clauses {
      notice: Notice { length: 10, unit: :business_days },
    }),
    document("By mail", "2027-06-01", Clauses {
      delivery: Delivery { method: :mail, business_days: 2 },
    }),
  ]))
  expect tab.texts(css(".steps strong"))
    == ["Thu, Jul 1, 2027", "Tue, Jun 15, 2027", "Fri, Jun 11, 2027"]
  expect tab.texts(css(".steps cite")) == ["Half-yearly", "Ten days", "By mail"]
  expect tab.is_visible("Registered mail, 2 business days")
  expect tab.is_visible("Holidays skipped: Juneteenth (observed), Jun 18, 2027.")
}

fn window_steps(tab: BrowserTab) -> List<Text> { tab.texts(css(".steps.window li > *")) }

test "the count to a send-from date names its document, and the calendars mark the window" {
  tab = open_agreement(copier())
  expect tab.is_visible("Leaves 90 days clear")
  expect window_steps(tab) == [
    "Earliest",
    "Sat, May 29, 2027",
    "No more than 120 days before it renews",
    "Copier",
    "Send from",
    "Tue, Jun 1, 2027",
    "Later, for the weekend and Memorial Day",
  ]
  expect marked(tab, "opens") == ["1"] and marked(tab, "send") == ["25"]
  expect marked(tab, "window").size == 23 and marked(tab, "window")[0] == "2"
  expect tab.texts(css(".legend span"))[..3] == ["Send from", "Window", "Send by"]
  expect open_agreement(copier(clauses: usual)).texts(css(".legend span"))[0] == "Send by"
}

test "an amendment that sets the send-from date is named" {
  (effective, notice, day, reason) = each(
    ("2027-04-15", days(90), "Thu, Apr 15", "An earlier maximum is replaced on this day"),
    ("2027-08-01", between(90, 100), "Fri, Jun 18", "No more than 100 days before it renews"),
  )
  tab = open_agreement(copier(amendments: [document("Change", effective, Clauses { notice })]))
  expect window_steps(tab)[1..4] == ["{day}, 2027", reason, "Change"]
}

test "a maximum in months explains a short month, and one in business days its holidays" {
  in_months = Clauses { ..usual, notice: between(2, 3, unit: :months) }
  tab = open_agreement(contract("Lease", "2026-07-31", in_months))
  expect window_steps(tab)[1..3] == [
    "Sat, May 1, 2027",
    "No more than 3 months before it renews, and the month before has no day 31",
  ]

  in_business_days = Clauses { ..usual, notice: between(20, 40, unit: :business_days) }
  expect open_agreement(contract("Lease", "2026-07-31", in_business_days)).is_visible(
    "Holidays skipped: Juneteenth (observed), Jun 18, 2027; Independence Day (observed), Jul 5, 2027."
  )
}

test "a window that's too narrow shows when it would have opened" {
  delivery = Delivery { method: :mail, business_days: 5 }
  tab = open_agreement(copier(clauses: Clauses { ..windowed, notice: between(90, 99), delivery }))
  expect tab.texts(css(".steps.window strong"))
    == ["Sat, Jun 19, 2027", "Mon, Jun 21, 2027", "Thu, Jun 17, 2027"]
  expect marked(tab, "send") == ["17"] and marked(tab, "opens").is_empty()
}

test "a long window is drawn with the months in which it opens and closes" {
  tab = open_agreement(copier(clauses: Clauses { ..usual, notice: between(90, 200) }))
  expect tab.texts(css(".month b")) == ["March 2027", "June 2027", "September 2027"]
}
