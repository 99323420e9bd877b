import test_tabs { css, open_tab }
import ../rules/clauses { Clauses, Fee }
import ../rules/fixtures { canceled, contract, document, monthly, usual }
import ./steps { open_agreement, save_notice }

test "the bills change price when an amendment takes effect" with test_tabs {
  tab = open_tab("/?contract=7")
  expect steps.column(tab, 1)
    == "Mar Apr May Jun Jul Aug Sep Oct Nov".split(' ').list().map(it => "{it} 26, 2027")
  expect steps.column(tab, 2)[2..4] == ["Subscription terms", "Price change letter"]
  expect steps.column(tab, 3).join("") == "$189.00".repeat(3) + "$215.00".repeat(6)
  expect tab.texts(css(".bills .amount")) == ["$1,857.00"]
}

test "after a missed window, the bills run to the end of the next term" with test_tabs {
  expect open_tab("/?contract=6").is_visible(
    "These bills fall due from today to Apr 29, 2028, "
      + "its last day if you wait for the window to open on Dec 30, 2027, and then send notice."
  )
}

fn remark(amount: Str) -> Text {
  "The last bill is for part of a cycle. It would be {amount} more if the cycle were charged whole."
}

test "a bill that's cut short says what the whole cycle would add" with test_tabs {
  (last_day, committed, expected) =
    each(("2028-03-14", "$242.62", remark("$957.38")), ("2028-12-31", "$1,200.00", ""))
  yearly = Clauses { ..usual, fee: Fee { amount: 1200, per: :year } }
  tab = open_agreement(contract("Lease", "2026-01-01", yearly))
  save_notice(tab, confirmed: last_day)
  expect tab.texts(css(".bills .amount")) == [committed]
  expect tab.texts(css(".bills .alert")).join("") == expected
}

test "an order's whole cycle is priced at the fee on its last bill's day" with test_tabs {
  order = contract(
    "Toner",
    "2026-06-01",
    Clauses { fee: monthly(30) },
    amendments: [
      document("Dearer", "2027-03-20", Clauses { fee: monthly(60) }),
      document("Dearer still", "2027-04-05", Clauses { fee: monthly(90) }),
    ],
    id: 2,
  )
  lease = canceled(contract("Lease", "2026-04-11", usual), "2027-03-01")
  tab = open_agreement(lease, orders: [order])
  tab.click(css(".orders a"))
  expect tab.texts(css(".bills .amount, .bills .alert")) == ["$50.00", remark("$40.00")]
}
