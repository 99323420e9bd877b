import test_tabs { css }
import ../rules/calendar { Calendar }
import ../rules/clauses { Clauses, Delivery }
import ../rules/fixtures { contract, date, days, document, usual }
import ../rules/model { Model }
import ./steps { headline, open_agreement }

with test_tabs

test "mail that would arrive late is warned of, though email will soon be allowed" {
  by_mail = Clauses { ..usual, delivery: Delivery { method: :mail, business_days: 10 } }
  by_email = document("Email", "2027-03-04", Clauses { delivery: usual.delivery })
  tab = open_agreement(contract("Lease", "2026-04-05", by_mail, amendments: [by_email]))
  expect headline(tab) == "To cancel, send notice by Fri, Mar 5, 2027"

  // Notice is due on March 5, and what's mailed today arrives on the 15th.
  warning = "Notice sent from Mar 1, 2027 to Mar 3, 2027 may be too late, since stricter terms "
    + "are in force until then. It's in time if it's sent from Mar 4, 2027 to Mar 5, 2027."
  expect tab.texts(css(".alert.warning")) == [warning]
  tab.click(each("Draft the notice", "Record cancellation"))
  expect tab.texts(css("dialog .alert.warning")).has(warning)
}

test "no notice is accepted quietly if a wording that it runs under makes it late" {
  stricter = each(
    Clauses { notice: days(60) },
    Clauses { delivery: Delivery { method: :mail, business_days: 20 } },
  )
  lease = contract("Lease", "2026-04-01", usual, amendments: [
    document("Stricter", "2027-02-10", stricter),
    document("Easier", "2027-02-20", usual),
  ])
  slow = Model { master: lease, order: none, calendar: Calendar {} }
  tab = open_agreement(lease)
  tab.click("Record cancellation")

  for sent in date("2027-01-25").through(date("2027-02-22")) {
    tab.type("Notice sent on", "{sent}")
    expect (tab.count(css("dialog .alert.warning")) == 0) == slow.is_safe(sent, slow.term_on(sent))
  }
}
