// A renewal can need a decision before the one ahead of it has had its send-by date.
import test_tabs { BrowserTab, css }
import ../rules/clauses { Clauses, Delivery }
import ../rules/contracts { Contract }
import ../rules/fixtures { between, contract, days, document, usual }
import ./steps { badge, column, days_later, figures, headline, open_agreement }

with test_tabs

const all_clear = "Nothing needs a decision in the next 30 days."

fn cards(tab: BrowserTab) -> List<Text> { tab.texts(css(".due strong, .due p")) }

fn turning_yearly(terms: Clauses = Clauses { renewal: :renews(12), notice: days(60) }) -> Contract {
  contract("Lease", "2026-01-01", Clauses { ..usual, renewal: :renews(1) }, months: 1, amendments: [
    document("Yearly", "2027-05-01", terms),
  ])
}

fn quarterly(later_notice: Int) -> Contract {
  contract("Lease", "2026-01-15", Clauses { ..usual, renewal: :renews(3) }, months: 3, amendments: [
    document("Longer notice", "2027-04-15", Clauses { notice: days(later_notice) }),
  ])
}

test "a monthly contract that turns yearly is flagged from 30 days before that send-by date" {
  march_1 = open_agreement(turning_yearly())
  expect badge(march_1) == "Month to month"
  march_1.click("Contracts")
  expect march_1.is_visible(all_clear)

  (days_on, countdown) = each((1, "in 30 days"), (30, "tomorrow"))
  tab = days_later(march_1, days_on, "/")
  expect cards(tab)
    == ["Send by Apr 1, 2027, {countdown}", "Or Acme renews it on Jun 1, 2027, for $1,200.00."]
  expect figures(tab) == ["$100.00", "$1,200.00", "1"]
  expect tab.is_visible("1 renewal to decide within 30 days") and not tab.is_visible(all_clear)
  tab.click("List")
  expect column(tab, 3) == ["Decide now"] and column(tab, 4) == ["Mar 31, 2027"]

  tab.click(css(".due a"))
  expect (badge(tab), headline(tab))
    == ("Decide now", "To cancel, send notice by Wed, Mar 31, 2027")
  expect tab.has_text(css(".verdict"), "renews on May 1, 2027, and commits another $100.00.")
  expect tab.texts(css(".alert.warning")).has(
    "A later renewal needs a decision. Send notice by Apr 1, 2027, "
      + "or it renews on Jun 1, 2027, and commits another $1,200.00. "
      + "A notice that's sent by Mar 31, 2027 is for the renewal on May 1, 2027."
  )
  expect not tab.is_visible("Let it renew")
}

test "letting one renewal go ahead leaves the next one flagged" {
  tab = open_agreement(quarterly(110))
  expect tab.count(css(".alert.warning")) == 0
  tab.click("Contracts")
  expect cards(tab)
    == ["Send by Mar 15, 2027, in 14 days", "Or Acme renews it on Apr 15, 2027, for $300.00."]
  expect figures(tab)[1] == "$300.00" and tab.is_visible("1 renewal to decide within 30 days")

  tab.click(css(".due a"))
  tab.click("Let it renew")
  expect badge(tab) == "Decide now" and tab.is_checked("Let it renew")
  expect headline(tab) == "You're keeping it, but can still cancel by Mon, Mar 15, 2027"
  expect tab.has_text(css(".alert.warning"), "by Mar 26, 2027, or it renews on Jul 15, 2027")
  tab.click("Contracts")
  expect cards(tab)
    == ["Send by Mar 26, 2027, in 25 days", "Or Acme renews it on Jul 15, 2027, for $300.00."]
  expect figures(tab)[1] == "$300.00"
}

test "a longer notice period can give a later renewal the earlier date" {
  tab = open_agreement(quarterly(130))
  expect headline(tab) == "To cancel, send notice by Mon, Mar 15, 2027"
  if each(true, false) { tab.click("Let it renew") }
  tab.click("Contracts")
  expect cards(tab)
    == ["Send by Mar 5, 2027, in 4 days", "Or Acme renews it on Jul 15, 2027, for $300.00."]
}

test "cards are in the order of their flagged dates, and each has its own date's window" {
  lease = turning_yearly(terms: Clauses { renewal: :renews(12), notice: between(60, 70) })
  toner = contract("Toner", "2026-05-01", Clauses { ..usual, dependence: :carries_on }, id: 2)
  tab = days_later(open_agreement(lease, orders: [toner]), 1, "/")
  expect cards(tab) == [
    "Send by Mar 31, 2027, in 29 days",
    "Or Acme renews it on May 1, 2027, for $1,200.00.",
    "Send by Apr 1, 2027, in 30 days",
    "Don't send notice before Mar 23, 2027.",
    "Or Acme renews it on Jun 1, 2027, for $1,200.00.",
  ]
  tab.visit("/?contract=1")
  expect tab.has_text(css(".alert.warning"), "Send notice from Mar 23, 2027 to Apr 1, 2027, or it")
}

test "a later renewal's window that's too narrow is one day, on its card and in its warning" {
  lease = turning_yearly(terms: Clauses {
    renewal: :renews(12),
    notice: between(50, 52),
    delivery: Delivery { method: :mail, business_days: 5 },
  })

  tab = days_later(open_agreement(lease), 2, "/")
  expect cards(tab) == [
    "Send by Apr 2, 2027, in 30 days",
    "Don't send notice before Apr 2, 2027.",
    "Or Acme renews it on Jun 1, 2027, for $1,200.00.",
  ]
  tab.click(css(".due a"))
  expect headline(tab) == "To cancel, send notice by Wed, Mar 31, 2027"
  expect tab.has_text(css(".verdict"), "renews on May 1, 2027, and commits another $100.00.")
  expect tab.texts(css(".alert.warning")).has(
    "A later renewal needs a decision. Send notice on Apr 2, 2027, "
      + "or it renews on Jun 1, 2027, and commits another $1,200.00. "
      + "A notice that's sent by Mar 31, 2027 is for the renewal on May 1, 2027. "
      + "The window is too narrow: it wouldn't open until Apr 12, 2027, after the send-by date. "
      + "Send notice on Apr 2, 2027, and ask the supplier to confirm the last day."
  )
}

test "a later renewal isn't flagged if the contract ends before it" {
  order = Contract { ..turning_yearly(), id: 2 }
  master = contract("Master", "2026-06-01", Clauses { ..usual, renewal: :expires })
  expect days_later(open_agreement(master, orders: [order]), 1, "/").is_visible(all_clear)
}
