import test_tabs { css }
import ../rules/clauses { Clauses, Delivery }
import ../rules/fixtures { contract, document, usual }
import ./steps { headline, open_agreement }

with test_tabs

test "mail that would arrive late is warned of, though email will soon be allowed" {
  by_mail = Clauses { ..usual, delivery: Delivery { method: :mail, business_days: 10 } }
  by_email = document("Email", "2027-03-04", Clauses { delivery: usual.delivery })
  tab = open_agreement(contract("Lease", "2026-04-05", by_mail, amendments: [by_email]))
  expect headline(tab) == "To cancel, send notice by Fri, Mar 5, 2027"

  // Notice is due on March 5, and what's mailed today arrives on the 15th.
  warning = "Notice sent from Mar 1, 2027 to Mar 3, 2027 may be too late, since stricter terms "
    + "are in force until then. It's in time if it's sent from Mar 4, 2027 to Mar 5, 2027."
  expect tab.texts(css(".alert.warning")) == [warning]
  tab.click(each("Draft the notice", "Record cancellation"))
  expect tab.texts(css("dialog .alert.warning")).has(warning)
}
