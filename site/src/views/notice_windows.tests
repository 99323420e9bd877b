// A notice period with a maximum has a first day to send, as well as a last.
import test_tabs { BrowserTab, css }
import ../rules/calendar { Calendar, Closure }
import ../rules/clauses { Clauses, Delivery }
import ../rules/contracts { Contract }
import ../rules/fixtures {
  between, contract, copier, date, days, document, monthly, usual, windowed,
}
import ./steps { amend, badge, column, days_later, headline, open_agreement, save_notice, term }

with test_tabs

const not_yet = "Don't send notice yet. "
const in_june = "To cancel, send notice from Tue, Jun 1, 2027 to Fri, Jun 25, 2027"
const amounts_wait = "Amounts assume that you wait for each notice window to open."

fn by_mail(most: Int) -> Contract {
  delivery = Delivery { method: :mail, business_days: 5 }
  copier(clauses: Clauses { ..windowed, notice: between(90, most), delivery })
}

test "the headline and the list give both ends of a window, and the amounts say that they wait" {
  tab = open_agreement(copier())
  expect (badge(tab), headline(tab)) == ("Not yet due", not_yet + in_june)
  expect tab.texts(css(".verdict p")) == [
    "The window closes in 116 days. Otherwise it renews on Sep 26, 2027, and commits another $1,200.00.",
    amounts_wait,
  ]
  expect tab.texts(css(".bills .amount, .bills p")) == [
    "$600.00",
    "These bills fall due from today to Sep 25, 2027, "
      + "its last day if you wait for the window to open on Jun 1, 2027, and then send notice.",
  ]
  tab.click("Contracts")
  expect tab.is_visible("Send notice from Jun 1, 2027 to Jun 25, 2027")
    and tab.is_visible(amounts_wait)
  tab.click("List")
  expect column(tab, 4) == ["Jun 25, 2027 not before Jun 1, 2027"]
}

test "Decide now keeps its timing, and the card says not to send until the window opens" {
  tab = days_later(open_agreement(copier()), 85, "/")
  expect tab.is_visible("Nothing needs a decision in the next 30 days.")
  may_26 = days_later(tab, 1, "/")
  expect may_26.texts(css(".due strong"))
    == ["Send by Jun 25, 2027, in 30 days", "Don't send notice before Jun 1, 2027."]
  may_26.click(css(".due a"))
  expect (badge(may_26), headline(may_26)) == ("Decide now", not_yet + in_june)

  june_1 = days_later(may_26, 6, "/")
  expect june_1.texts(css(".due strong")) == ["Send by Jun 25, 2027, in 24 days"]
  expect june_1.is_visible("The window opened on Jun 1, 2027.")
  june_1.click(css(".due a"))
  expect headline(june_1) == in_june and june_1.has_text(css(".bills"), "if you send notice today.")
}

test "a window that's too narrow is one day, with a warning" {
  wide = open_agreement(by_mail(120))
  expect headline(wide).ends_with("from Tue, Jun 1, 2027 to Thu, Jun 17, 2027")
  expect wide.count(css(".alert.warning")) == 0

  tab = open_agreement(by_mail(95))
  expect headline(tab) == not_yet + "To cancel, send notice on Thu, Jun 17, 2027"
  expect tab.texts(css(".alert.warning")) == [
    "The window is too narrow: it wouldn't open until Jun 23, 2027, after the send-by date. "
      + "Send notice on Jun 17, 2027, and ask the supplier to confirm the last day.",
  ]
}

test "once an amendment has dropped the maximum, no window is shown" {
  tab = open_agreement(copier())
  amend(tab, "2027-04-15", "Notice period", "No more than", "")
  expect headline(tab).ends_with("from Thu, Apr 15, 2027 to Fri, Jun 25, 2027")
  later = days_later(tab, 45, "/?contract=1")
  expect headline(later) == "To cancel, send notice by Fri, Jun 25, 2027"
  expect not later.is_visible(amounts_wait)
}

test "an order follows its agreement's window, unless it states a notice period" {
  tab = open_agreement(copier(), orders: [
    contract("Toner", "2026-07-15", Clauses { fee: monthly(5) }, id: 2),
    contract("Paper", "2026-07-15", Clauses { fee: monthly(5), notice: days(30) }, id: 3),
  ])
  expect tab.texts(css(".orders small"))
    == ["Send notice from Mar 17, 2027 to Apr 15, 2027", "Send notice by Jun 14, 2027"]
  tab.click("Toner")
  expect term(tab, "Notice period") == "90 to 120 days, from Copier"
}

// The old terms need notice by June 25, and the new ones allow it from July 28.
test "days before a window aren't called risky, or offered as safe" {
  easier = document("Easier", "2027-07-15", Clauses { notice: between(30, 60) })
  tab = open_agreement(copier(amendments: [easier]))
  expect headline(tab).ends_with("from Wed, Jul 28, 2027 to Thu, Aug 26, 2027")
  expect tab.count(css(".alert.warning")) == 0
}

fn closed(name: Str, first: Str, last: Str) -> Closure {
  Closure { name, first: date(first), last: date(last) }
}

// Opens it on May 24, 2027.
fn in_business_days(closures: List<Closure>) -> BrowserTab {
  notice = between(30, 60, unit: :business_days)
  lease = contract("Lease", "2026-09-01", Clauses { ..usual, notice })
  days_later(open_agreement(lease, calendar: Calendar { closures }), 84, "/?contract=1")
}

test "a window can be counted in business days" {
  expect headline(in_business_days([])).ends_with("from Mon, Jun 7, 2027 to Tue, Jul 20, 2027")
}

test "an office shutdown moves a send-by date earlier, but opens no window sooner" {
  tab = in_business_days([closed("Shutdown", "2027-07-26", "2027-08-06")])
  expect headline(tab).ends_with("from Mon, Jun 7, 2027 to Tue, Jul 6, 2027")
  save_notice(tab)
  expect badge(tab) == "Check notice" and headline(tab).starts_with(not_yet)
  expect tab.has_text(
    css(".alert.warning"),
    "too early for the renewal on Sep 1, 2027, so it ends nothing",
  )
}

test "a send-from date moves past a day off, which isn't listed as skipped by the count" {
  tab = in_business_days([
    closed("Shutdown", "2027-07-26", "2027-08-06"),
    closed("Outing", "2027-06-07", "2027-06-07"),
    closed("Training", "2027-06-15", "2027-06-15"),
  ])
  expect headline(tab).ends_with("from Tue, Jun 8, 2027 to Tue, Jul 6, 2027")
  expect tab.is_visible("Later, for Outing")
  expect tab.has_text(
    css("main"),
    "Holidays skipped: Juneteenth (observed), Jun 18, 2027; Independence Day (observed), Jul 5, 2027; Shutdown, Jul 26, 2027;",
  )
}
