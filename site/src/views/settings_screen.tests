import test_tabs { BrowserTab, css, open_tab }
import ../rules/calendar { Calendar }
import ../rules/clauses { Clauses, Delivery }
import ../rules/fixtures { date, usual }
import ./steps { downloaded, figures, fill, headline, open_agreement, reminded_days }

with test_tabs

fn open_settings() -> BrowserTab {
  tab = open_tab("/")
  tab.click("Holidays and settings")
  tab
}

test "a closure moves a send-by date earlier, for as long as it's there" {
  (tab, contract) = (open_settings(), open_tab("/?contract=1"))
  fill(tab, [("Name", "Moving"), ("Day", "2027-03-15"), ("Through (optional)", "2027-03-16")])
  tab.click("Add days off")
  expect tab.texts(css(".coming small"))[..3]
    == ["Mon, Mar 15, 2027", "Tue, Mar 16, 2027", "Mon, May 31, 2027"]
  expect headline(contract) == "To cancel, send notice by Fri, Mar 12, 2027"
  tab.click("Remove Moving")
  expect headline(contract) == "To cancel, send notice by Tue, Mar 16, 2027"
}

test "a closure can't run backward, or for too long, or repeat if it has several days" {
  (last, message) = each(
    ("2027-03-14", "The last day can't come before the first."),
    ("2027-06-15", "A closure can be up to 92 days long."),
    ("2027-03-16", "Only a single day can repeat every year."),
  )
  tab = open_settings()
  fill(tab, [("Name", "Moving"), ("Day", "2027-03-15"), ("Through (optional)", last)])
  tab.click("Repeats every year")
  tab.click("Add days off")
  expect tab.is_visible(message) and tab.count(css(".closures li")) == 0
}

test "England has pounds and no Thanksgiving" {
  tab = open_settings()
  fill(tab, [("Public holidays", "england"), ("Currency", "gbp")])
  tab.click("Contracts")
  expect figures(tab)[0] == "£18,060.00"
  tab.click("Payroll software")
  expect headline(tab) == "To cancel, send notice by Wed, Nov 24, 2027"
}

// Notice was due on Monday, February 15, which is a business day in England, and takes a day to
// arrive. So it had to go on the 10th, before the two days off. Without those that would be the
// 12th, with the federal holidays the 9th, and with both mistakes the 11th. In 2028 it's due on
// Wednesday the 16th, and the 15th is a day off.
fn open_with_own_calendar() -> BrowserTab {
  closures: List<Closure> = [
    Closure { name: "Retreat", first: date("2027-02-11"), last: date("2027-02-12") },
    Closure { name: "Stocktaking", first: date("2028-02-15"), last: date("2028-02-15") },
  ]
  terms = Clauses { ..usual, delivery: Delivery { method: :courier, business_days: 1 } }
  open_agreement(fixtures.contract("Lease", "2026-03-18", terms), calendar: Calendar {
    region: :england,
    closures,
  })
}

test "a contract's screen counts around the person's own holidays" {
  tab = open_with_own_calendar()
  expect headline(tab) == "To cancel, send notice by Mon, Feb 14, 2028"
  expect tab.has_text(css(".alert.warning"), "Notice had to be sent by Feb 10, 2027.")
  expect tab.is_visible("Holidays skipped: Stocktaking, Feb 15, 2028.")
  expect tab.texts(css(".month .holiday")) == ["15"]
}

test "the timeline and the reminders count around the person's own holidays" {
  tab = open_with_own_calendar()
  tab.click("Contracts")
  expect tab.attribute(css(".track .send"), "data-tip") == "Send by Feb 14, 2028"
  tab.click("Download reminders")
  expect reminded_days(tab) == ["20280214", "20290214"]
}

test "the reminders follow a change of public holidays" {
  tab = open_settings()
  tab.type("Public holidays", "england")
  tab.click("Contracts")
  tab.click("Download reminders")
  expect downloaded(tab).contains("20271124\r\nSUMMARY:Last day to cancel Payroll software")
}

test "a cancellation counts around the person's own holidays, before and after it's saved" {
  (sent, last_day, committed, is_late) = each(
    ("2027-02-10", "Mar 17, 2027", "$0.00", false),
    ("2027-02-11", "Mar 17, 2028", "$1,200.00", true),
  )
  tab = open_with_own_calendar()
  tab.click("Record cancellation")
  tab.type("Notice sent on", sent)
  warning = "That misses the send-by date of Feb 10, 2027, so it still renews on Mar 18, 2027."
  expect tab.is_visible(warning) == is_late
  expect tab.texts(css(".outcome, .fallout .amount")) == ["Ends by notice on {last_day}", committed]

  tab.click("Record it")
  expect headline(tab) == "Ends by notice on {last_day}"
  expect tab.texts(css(".bills .amount")) == [committed]
}
