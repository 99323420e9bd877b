import test_tabs { css, open_tab, wait }
import ../rules/clauses { Clauses }
import ../rules/contracts { Order }
import ../rules/fixtures { contract, days, document, monthly, usual }
import ./steps { begin_agreement, figures, fill, open_agreement, reminded_days }

with test_tabs

test "what's due comes first, up to its send-by date and not a day longer" {
  tab = open_tab("/")
  expect tab.texts(css(".due strong"))
    == ["Send by Mar 9, 2027, in 8 days", "Send by Mar 16, 2027, in 15 days"]
  expect tab.texts(css(".due p"))[0] == "Or Sentry Security renews it on Apr 15, 2027, for $780.00."
  wait(24h * 8)
  expect tab.texts(css(".due strong"))[0] == "Send by Mar 9, 2027, today"
  wait(24h)
  expect tab.texts(css(".due h2")) == ["Managed IT services"]
}

test "a monthly agreement is flagged if a day's delay would renew a yearly order" {
  easy = Clauses { ..usual, renewal: :renews(1), notice: days(14) }
  yearly = Clauses { ..usual, notice: days(90), fee: monthly(1000), dependence: :finishes_term }
  tab = open_agreement(contract("Lease", "2026-01-01", easy), orders: [
    contract("Toner", "2026-04-15", yearly, id: 2),
  ])
  tab.click("Contracts")
  expect tab.texts(css(".due p")) == ["Or Acme renews it on Apr 1, 2027, for $12,100.00."]
  tab.click("Download reminders")
  expect reminded_days(tab).has("20270317")
}

test "an order that would end sooner takes nothing off a renewal, or off another order" {
  (has_second_order, cost, total) =
    each((false, "$1,200.00", "$12,000.00"), (true, "$7,200.00", "$18,000.00"))
  tied = document("Tied", "2027-04-15", Clauses { dependence: :ends_with_it })
  lease = contract(
    "Lease",
    "2026-04-15",
    Clauses { ..usual, dependence: :carries_on },
    amendments: [tied],
  )
  var orders: List<Order> = [
    contract("Toner", "2026-04-15", Clauses { fee: monthly(1000) }, months: 36, id: 2),
  ]
  if has_second_order {
    own_terms = Clauses { fee: monthly(500), dependence: :ends_with_it }
    orders.push(contract("Paper", "2026-04-15", own_terms, months: 36, id: 3))
  }

  tab = open_agreement(lease, orders: orders)
  expect tab.has_text(css(".verdict"), "commits another {cost}.")
  tab.click("Contracts")
  begin_agreement(tab)
  fill(tab, [("Start date", "2026-04-15"), ("Length of notice", "30")])
  fill(tab, [("Business days to arrive", "0"), ("Amount in USD", "900")])
  tab.click("Save")
  tab.click("Contracts")
  expect tab.texts(css(".due p")) == [
    "Or Acme renews it on Apr 15, 2027, for {cost}.",
    "Or Verdant renews it on Apr 15, 2027, for $10,800.00.",
  ]
  expect figures(tab)[1] == total
}
