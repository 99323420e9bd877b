import test_tabs { css, open_tab }
import ../rules/clauses { Clauses }
import ../rules/fixtures { contract, days, document, monthly, usual }
import ./steps { open_agreement, term }

with test_tabs

test "every term names the document that it came from" {
  tab = open_tab("/?contract=1")
  expect tab.texts(css(".terms dd")) == [
    "May 20, 2026 to May 19, 2027",
    "Master services agreement",
    "Renews itself for 12 months",
    "Master services agreement",
    "60 days",
    "Amendment 1",
    "Registered mail, 3 business days",
    "Amendment 1",
    "Contracts Desk, 400 Harbor Way, Oakland CA 94607",
    "Master services agreement",
    "$1,350.00 a month",
    "Amendment 2",
    "An order ends with it",
    "Master services agreement",
  ]
  expect tab.texts(css("del"))
    == ["Notice period: 30 days", "Delivery: Email, 1 business day", "Fee: $1,200.00 a month"]
}

test "an order's terms come from its own form and from its agreement's documents" {
  tab = open_tab("/?contract=4")
  (form, master) = ("Order form 103", "Master services agreement")
  expect tab.texts(css(".terms cite")) == [form, master, form, "Amendment 1", master, form, form]
  expect tab.texts(css(".documents strong")) == [master, "Amendment 1", form]
  expect tab.texts(css(".documents ul li")).filter(it => it.starts_with("Fee"))
    == ["Fee: $615.00 a month"]
}

test "the terms can be seen as they will be on another day" {
  tab = open_tab("/?contract=7")
  expect tab.is_visible("$189.00 a month") and tab.texts(css("ins")) == ["Fee: $215.00 a month"]
  tab.type("See another day", "2027-06-26")
  expect tab.is_visible("Terms on Jun 26, 2027") and tab.is_visible("$215.00 a month")
  tab.type("See another day", "9999-12-31")
  expect tab.is_visible("Terms now in force")
}

test "a canceled contract has no terms after its last day" {
  tab = open_tab("/?contract=9")
  tab.type("See another day", "2030-01-01")
  expect tab.is_visible("Terms on Jul 8, 2027")
  expect tab.texts(css(".terms dd"))[0] == "Jul 9, 2026 to Jul 8, 2027"
}

test "a link to a contract that isn't here says so" {
  tab = open_tab("/?contract=77")
  tab.click("See all contracts")
  expect tab.texts(css("h1")) == ["Your contracts"]
}

test "an order that hasn't started shows the terms that it will start with" {
  longer = document("Longer notice", "2027-04-01", Clauses { notice: days(90) })
  tab = open_agreement(contract("Lease", "2026-01-01", usual, amendments: [longer]), orders: [
    contract("Toner", "2027-05-01", Clauses { fee: monthly(5) }, id: 2),
  ])
  tab.click("Toner")
  expect term(tab, "Notice period") == "90 days, from Longer notice"
  expect tab.is_visible("Terms on May 1, 2027")
    and tab.is_visible("That's the contract's first day.")
}

test "terms are only shown for a day on which the contract runs" {
  tab = open_tab("/?contract=9")
  for (asked, shown) in [
    ("1950-01-01", "Jul 9, 2025"),
    ("2025-07-08", "Jul 9, 2025"),
    ("2025-07-10", "Jul 10, 2025"),
    ("2027-07-07", "Jul 7, 2027"),
    ("2027-07-09", "Jul 8, 2027"),
  ] {
    tab.type("See another day", asked)
    expect tab.is_visible("Terms on {shown}")
  }
}
