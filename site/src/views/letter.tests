import test_tabs { css, open_tab }
import ../rules/clauses { Clauses, Delivery }
import ../rules/contracts { Contract }
import ../rules/fixtures { contract, copier, days, document, monthly, usual }
import ./steps { days_later, headline, open_agreement }

with test_tabs

test "the letter cites the amended notice period, and copying it cancels nothing" {
  tab = open_tab("/?contract=1")
  tab.click("Draft the notice")
  tab.click("Copy")
  letter = tab.copied() else ""
  expect letter.contains("Brightline IT\nContracts Desk, 400 Harbor Way")
  expect letter.contains("is to end on May 19, 2027,")
  expect letter.contains("The notice period is 60 days, as set out in Amendment 1.")
  expect headline(tab) == "To cancel, send notice by Tue, Mar 16, 2027"
}

// The first two amendments are in force, and the last will be before the send-by date.
fn much_amended() -> Contract {
  by_courier = Clauses { delivery: Delivery { method: :courier, business_days: 2 } }
  contract("Lease", "2026-01-01", usual, amendments: [
    document("Courier only", "2026-09-01", by_courier),
    document("New office", "2027-03-01", Clauses { address: "2 New Street" }),
    document("Takeover", "2027-03-02", Clauses { address: "3 Later Lane", notice: days(60) }),
  ])
}

test "the letter goes to the address in force today, and cites the notice that was counted" {
  tab = open_agreement(much_amended())
  tab.click("Draft the notice")
  expect tab.has_text(css("dialog"), "Send it by Thu, Oct 28, 2027. Method: Courier.")
  expect tab.texts(css("dialog cite")) == ["Courier only", "Takeover"]
  expect tab.value("Letter").starts_with("March 1, 2027\n\nAcme\n2 New Street\n\n")
  expect tab.value("Letter").contains("The notice period is 60 days, as set out in Takeover.")
}

test "an order's letter names the order, and goes to its agreement's address unless it has one" {
  address: Text? = each(none, some("4 Order Road"))
  order = contract("Toner", "2026-07-01", Clauses { fee: monthly(5), address }, id: 2)
  tab = open_agreement(much_amended(), orders: [order])
  tab.click("Toner")
  tab.click("Draft the notice")
  expect tab.value("Letter").contains("Acme\n{address else "2 New Street"}\n\n")
  expect tab.value("Letter").contains("non-renewal: Toner (Toner, effective July 1, 2026)")
  expect tab.value("Letter").contains("is to end on June 30, 2027,")
}

test "the draft warns that the address is about to change" {
  tab = open_agreement(much_amended())
  tab.click("Draft the notice")
  expect tab.texts(css("dialog .alert.warning")) == [
    "A new term applies from Mar 2, 2027, so follow it too unless your notice arrives before then. "
      + "Notice goes to: 3 Later Lane. Takeover",
  ]
}

// An order's notice has to arrive by May 28, and may be governed by its agreement's amendment.
test "the draft names each change of address or delivery that could apply to it, and no other" {
  change = each(
    Clauses { address: "3 Later Lane" },
    Clauses { delivery: Delivery { method: :portal, business_days: 0 } },
  )
  (effective, has_own_term, applies) = each(
    ("2027-03-01", false, false),
    ("2027-05-28", false, true),
    ("2027-05-28", true, false),
    ("2027-05-29", false, false),
  )
  own = if has_own_term { usual } else { Clauses { fee: monthly(5) } }
  tab = open_agreement(
    contract("Lease", "2026-01-01", usual, amendments: [document("Change", effective, change)]),
    orders: [contract("Toner", "2026-07-01", own, id: 2)],
  )
  tab.click("Toner")
  tab.click("Draft the notice")
  expect tab.texts(css("dialog .warning cite")).join("") == if applies { "Change" } else { "" }
}

// The window opens on June 1, and notice by courier has to arrive by June 25.
test "until a window opens, the draft is for its first day, and says not to send it sooner" {
  by_courier = Delivery { method: :courier, business_days: 2 }
  tab = open_agreement(copier(amendments: [
    document("Move", "2027-06-01", Clauses { address: "2 New Street", delivery: by_courier }),
    document("Takeover", "2027-06-02", Clauses { address: "3 Later Lane" }),
  ]))
  tab.click("Draft the notice")
  expect tab.value("Letter").starts_with("June 1, 2027\n\nAcme\n2 New Street\n\n")
  expect tab.value("Letter").contains("The notice period is 90 to 120 days, as set out in Copier.")
  expect tab.has_text(
    css("dialog"),
    "Send it from Tue, Jun 1, 2027 to Wed, Jun 23, 2027. Method: Courier.",
  )
  expect tab.texts(css("dialog cite")) == ["Move", "Takeover"]
  expect tab.texts(css("dialog .alert.warning"))[0]
    == "Don't send notice before Jun 1, 2027. "
      + "The letter is dated that day, and would end nothing if it went sooner."
}

test "once a window is open, the draft is dated today" {
  (later, day) = each((92, "June 1"), (99, "June 8"))
  tab = days_later(open_agreement(copier()), later, "/?contract=1")
  tab.click("Draft the notice")
  expect tab.value("Letter").starts_with("{day}, 2027\n") and tab.count(css("dialog .alert")) == 0
}
