import test_tabs { BrowserTab, css }
import ../rules/clauses { Clauses, Dependence }
import ../rules/contracts { Cancellation, Contract }
import ../rules/fixtures { canceled, contract, copier, date, monthly, two_year_toner, usual }
import ./steps { column, fill, headline, open_agreement }

with test_tabs

const refusal = "It can't start after its agreement's last day, Dec 31, 2025, unless it carries on."

fn ordering_after_expiry(start: Str) -> BrowserTab {
  tab = open_agreement(contract("Lease", "2025-01-01", Clauses { ..usual, renewal: :expires }))
  tab.click("Add order")
  fill(tab, [("What it's for", "Toner"), ("Start date", start), ("Amount in USD", "500")])
  tab
}

fn june_order() -> Contract {
  contract("Toner", "2027-06-01", Clauses { fee: monthly(500) }, id: 2)
}

test "an order that starts after its agreement's last day is refused, unless it carries on" {
  dependence = each(Dependence.all)
  tab = ordering_after_expiry("2026-01-01")
  if dependence != :ends_with_it {
    tab.click("If the agreement ends")
    tab.type("What becomes of an order", dependence.name)
  }

  tab.click("Save")
  expect tab.is_visible(refusal) == (dependence != :carries_on)
  expect tab.texts(css(".orders small")).join("")
    == if dependence == :carries_on { "Ended by itself on Dec 31, 2026" } else { "" }
}

test "an order can start on its agreement's last day, but can't be moved past it" {
  tab = ordering_after_expiry("2025-12-31")
  tab.click("Save")
  tab.click(css(".orders a"))
  expect headline(tab) == "Ended with its agreement on Dec 31, 2025"
  tab.click("Correct")
  tab.type("Start date", "2026-06-01")
  tab.click("Save")
  expect tab.is_visible(refusal)
}

test "an order that a notice leaves behind is said to start after its agreement ends" {
  tab = open_agreement(contract("Lease", "2026-04-01", usual), orders: [june_order()])
  tab.click("Record cancellation")
  expect tab.texts(css(".outcome"))
    == ["Ends by notice on Mar 31, 2027", "Starts after its agreement ends"]
  tab.click("Record it")
  tab.click("Contracts")
  tab.click("List")
  expect column(tab, 6) == ["Mar 31, 2027", "Starts after its agreement ends"]
  expect column(tab, 7) == ["$100.00", "$0.00"]

  tab.click("Toner")
  expect headline(tab) == "Starts after its agreement ends"
  expect tab.texts(css(".bills .amount")) == ["$0.00"]
  tab.click("Correct")
  tab.type("What it's for", "Ink")
  tab.click("Save")
  expect tab.texts(css("h1")) == ["Ink"]
}

test "an order that starts late but finishes its term says so, and keeps its last day and bills" {
  master = contract("Lease", "2026-04-01", Clauses { ..usual, dependence: :finishes_term })
  tab = open_agreement(canceled(master, "2027-03-01"), orders: [june_order()])
  expect tab.texts(css(".outcome"))[1]
    == "Starts after its agreement ends. Ends after its own term on May 31, 2028"
  tab.click("Contracts")
  tab.click("List")
  expect column(tab, 6)[1] == "May 31, 2028 Starts after its agreement ends"
  expect column(tab, 7)[1] == "$6,000.00"
}

type Way = expiry | notice | both_canceled | own_confirmation | corrected_start

test "no screen ends an order before it starts, however that comes about" {
  (start, last_day, shown) =
    each(("2026-04-01", "2027-03-31", "Mar 31, 2027"), ("2026-01-01", "2026-12-31", "Dec 31, 2026"))
  var master = contract("Lease", start, usual), order = june_order()
  (way, sent) = (each(Way.all), "2026-10-01")
  match way {
    :expiry => master.original.clauses.renewal = :expires
    :notice => master = canceled(master, sent)
    :both_canceled => (master, order) = (canceled(master, sent), canceled(order, sent))
    :own_confirmation => order.cancellation = Cancellation {
      sent: date(sent),
      confirmed_last_day: date(last_day),
    }
    :corrected_start => order = Contract {
      ..canceled(order, sent),
      accepted_last_day: date(last_day),
    }
  }

  tab = open_agreement(master, orders: [order])
  var said = tab.texts(css(".orders li"))
  if way is :own_confirmation | :corrected_start { tab.click("Record cancellation") }
  said += tab.texts(css(".fallout tbody tr")).filter(row => row.starts_with("Toner"))
  tab.visit("/")
  said += tab.texts(css(".timeline .order"))
  expect tab.count(css(".timeline .order .last")) == 0
  tab.click("List")
  said += tab.texts(css("tbody tr")).filter(row => row.starts_with("Toner"))
  tab.visit("/?contract=2")
  expect tab.texts(css(".leaf small")).all(year => year == "2028")
  said.push(tab.screen().replace("its agreement's last day is {shown}", ""))

  expect said.filter(text => text.contains(shown) or text.contains("Ended")) == []
  expect said.size == 5 and not tab.is_visible("That's the contract's last day.")
}

test "an order's window is shown whole, on a laptop and on a phone" {
  tab = open_agreement(copier(), orders: [two_year_toner()])
  tab.resize(each(1280, 360), 800)
  expect tab.texts(css(".orders small")) == ["Send notice from Sep 5, 2028 to Oct 2, 2028"]
  expect not tab.overflows_horizontally(css(".orders small"))
  expect not tab.overflows_horizontally(css("html"))
}
