// A notice that's sent before its window opens ends nothing.
import test_tabs { BrowserTab, css, open_tab }
import ../rules/clauses { Clauses, Delivery }
import ../rules/fixtures {
  between, canceled, contract, copier, document, two_year_toner, usual, windowed,
}
import ./steps {
  amend, backup_of, badge, column, days_later, figures, fill, headline, open_agreement,
  reminded_days, restored_elsewhere, save_notice, summary,
}

with test_tabs

const too_early = "The notice sent on Mar 1, 2027 is too early for the renewal on Sep 26, 2027, "
  + "so it ends nothing. "

const send_again = too_early + "Send it again from Jun 1, 2027 to Jun 25, 2027."

const wait_for_june =
  "Don't send notice yet. To cancel, send notice from Tue, Jun 1, 2027 to Fri, Jun 25, 2027"

const wait_for_january =
  "Don't send notice yet. To cancel, send notice from Mon, Jan 3, 2028 to Mon, Jan 31, 2028"

fn sent_too_early() -> BrowserTab {
  open_agreement(canceled(copier(), "2027-03-01"), orders: [two_year_toner()])
}

test "a notice that's too early is previewed as that, and ends neither agreement nor order" {
  tab = open_agreement(copier(), orders: [two_year_toner()])
  tab.click("Record cancellation")
  expect tab.texts(css("dialog .alert")) == [send_again]
  expect tab.texts(css("dialog .outcome")) == [
    "Carries on. Send notice from Jun 1, 2027 to Jun 25, 2027",
    "Carries on. Send notice from Sep 5, 2028 to Oct 2, 2028",
  ]
  expect tab.texts(css("dialog .amount")) == ["$11,600.00"] and tab.count(css("dialog cite")) == 0
  tab.click("Record it")
  expect summary(tab) == "Check notice; {wait_for_june}; $600.00"
  expect tab.texts(css(".alert.warning")) == [send_again] and tab.is_visible("Draft the notice")
  tab.click("Toner")
  expect summary(tab)
    == "Not yet due; Don't send notice yet. "
      + "To cancel, send notice from Tue, Sep 5, 2028 to Mon, Oct 2, 2028; $11,000.00"
}

test "an early notice stays flagged after saving it again, a reload and a backup" {
  tab = sent_too_early()
  save_notice(tab, sent: "2027-03-01")
  laptop = restored_elsewhere(backup_of(tab))

  for it in [tab, laptop] {
    it.visit("/?contract=1")
    expect summary(it) == "Check notice; {wait_for_june}; $600.00"
    it.click("Contracts")
    expect it.texts(css(".due h2")) == ["Copier"] and it.is_visible(send_again)
    expect it.is_visible("Don't send notice before Jun 1, 2027.")
    expect figures(it) == ["$11,600.00", "$0.00", "2"]
    it.click("Download reminders")
    expect reminded_days(it)[..2] == ["20270601", "20270625"]
  }
}

test "an early notice ends an agreement and its order once it's sent in its window, or confirmed" {
  (sent, confirmed) = each(("2027-06-01", ""), ("2027-03-01", "2027-09-25"))
  tab = days_later(sent_too_early(), 92, "/?contract=1")
  save_notice(tab, sent: "2027-05-31")
  expect summary(tab)
    == "Check notice; To cancel, send notice from Tue, Jun 1, 2027 to Fri, Jun 25, 2027; $300.00"
  save_notice(tab, sent: sent, confirmed: confirmed)
  expect summary(tab) == "Ending; Ends by notice on Sep 25, 2027; $300.00"
  tab.click(css(".orders a"))
  expect summary(tab) == "Ending; Ends with its agreement on Sep 25, 2027; $1,916.67"
}

test "removing an early notice, or an amendment that allows it, clears the flag" {
  tab = sent_too_early()
  tab.click("Remove cancellation")
  expect summary(tab) == "Not yet due; {wait_for_june}; $600.00"
  tab.click("Undo")
  amend(tab, "2027-03-02", "Notice period", "No more than", "")
  expect tab.is_visible(too_early + "Send it again from Mar 2, 2027 to Jun 25, 2027.")
  amend(tab, "2027-03-01", "Notice period", "No more than", "")
  expect summary(tab) == "Ending; Ends by notice on Sep 25, 2027; $600.00"
}

test "an early notice and a due decision share one card, and count in what's about to renew" {
  tab = days_later(sent_too_early(), 86, "/")
  expect tab.texts(css(".due strong"))
    == ["Check notice", "Send by Jun 25, 2027, in 30 days", "Don't send notice before Jun 1, 2027."]
  expect figures(tab)[1] == "$7,200.00"
  tab.click("List")
  expect column(tab, 3) == ["Check notice", "Not yet due"] and column(tab, 6) == ["", ""]
}

test "an early notice that's left alone past its window gives the next window" {
  tab = days_later(sent_too_early(), 122, "/?contract=1")
  reason = too_early
    + "Send it again from May 30, 2028 to Jun 27, 2028, to stop the renewal on Sep 26, 2028."
  expect summary(tab)
    == "Check notice; Don't send notice yet. "
      + "To cancel, send notice from Tue, May 30, 2028 to Tue, Jun 27, 2028; $1,400.00"
  expect tab.texts(css(".alert.warning")) == [
    reason,
    "It's too late to stop the renewal on Sep 26, 2027. Notice had to be sent by Jun 25, 2027.",
  ]
  expect open_tab("/").is_visible(reason)
}

test "a notice that's late for one window is early for the next, unless there's no maximum" {
  tab = open_agreement(contract("Lease", "2026-05-01", windowed))
  save_notice(tab, sent: "2027-01-29")
  expect summary(tab) == "Ending; Ends by notice on Apr 30, 2027; $200.00"
  save_notice(tab, sent: "2027-02-01")
  expect summary(tab) == "Check notice; {wait_for_january}; $1,400.00"
  expect tab.has_text(css("main"), "Send it again from Jan 3, 2028 to Jan 31, 2028.")
  tab.click("Correct")
  tab.type("No more than", "")
  tab.click("Save")
  expect summary(tab) == "Ending; Ends by notice on Apr 30, 2028; $1,400.00"
}

const late_for_may =
  "Your notice misses the send-by date of Jan 29, 2027, " + "so it still renews on May 1, 2027."

const early_for_next_may = "The notice sent on Feb 1, 2027 is too early for the renewal on "
  + "May 1, 2028, so it ends nothing. "

fn sent_between_windows() -> BrowserTab {
  open_agreement(canceled(contract("Lease", "2026-05-01", windowed), "2027-02-01"))
}

test "a notice between two windows is warned of once as late, and once as too early" {
  tab = sent_between_windows()
  warnings = [late_for_may, early_for_next_may + "Send it again from Jan 3, 2028 to Jan 31, 2028."]
  expect tab.texts(css(".alert")) == warnings
  tab.click("Update cancellation")
  expect tab.texts(css("dialog .alert")) == warnings
}

test "after a notice between two windows, missing the second has a warning of its own" {
  tab = days_later(sent_between_windows(), 337, "/?contract=1")
  expect tab.texts(css(".alert")) == [
    late_for_may,
    early_for_next_may
      + "Send it again from Jan 2, 2029 to Jan 30, 2029, to stop the renewal on May 1, 2029.",
    "It's too late to stop the renewal on May 1, 2028. Notice had to be sent by Jan 31, 2028.",
  ]
}

test "a day off can make a good notice too early" {
  tab = open_agreement(canceled(contract("Lease", "2026-05-01", windowed), "2027-01-04"))
  expect badge(tab) == "Ending"
  settings = open_tab("/?screen=settings")
  fill(settings, [("Name", "Feast"), ("Day", "2027-01-04")])
  settings.click("Add days off")
  expect summary(tab) == "Check notice; {wait_for_january}; $1,400.00"
}

test "an order's early notice isn't flagged if its agreement ends before that renewal" {
  (start, label) = each(("2026-09-26", "Ending"), ("2026-09-27", "Check notice"))
  master = contract("Lease", start, usual)
  order = canceled(contract("Toner", "2025-09-26", windowed, id: 2), "2027-03-01")
  tab = open_agreement(canceled(master, "2027-03-01"), orders: [order])
  tab.click(css(".orders a"))
  expect badge(tab) == label
  expect tab.is_visible("That's too early, but the contract ends before that renewal anyway.")
    == (label == "Ending")
}

test "an early notice stays flagged once there's no renewal left to stop" {
  last = document("Last year", "2027-10-01", Clauses { renewal: :expires })
  tab = days_later(open_agreement(canceled(copier(amendments: [last]), "2027-03-01")), 122, "/")
  expect tab.is_visible(too_early + "There's no renewal left that can be stopped.")
}

test "in a window that's too narrow, notice counts on its one day, flagged until it's confirmed" {
  by_mail = Delivery { method: :mail, business_days: 5 }
  narrow = copier(clauses: Clauses { ..windowed, notice: between(90, 95), delivery: by_mail })
  tab = days_later(open_agreement(narrow), 108, "/?contract=1")
  save_notice(tab, sent: "2027-06-16")
  expect summary(tab) == "Check notice; To cancel, send notice on Thu, Jun 17, 2027; $300.00"
  expect tab.has_text(css("main"), "so it ends nothing. Send it again on Jun 17, 2027.")
  save_notice(tab, sent: "2027-06-17")
  expect summary(tab) == "Check notice; Ends by notice on Sep 25, 2027; $300.00"
  expect tab.texts(css(".alert.warning")) == [
    "The notice sent on Jun 17, 2027 counts, but the window is too narrow. "
      + "The supplier could call it too early, since it was sent before Jun 23, 2027.",
  ]
  save_notice(tab, sent: "2027-06-17", confirmed: "2027-09-25")
  expect badge(tab) == "Ending"
}

test "an order's last day is only watched once its own notice has counted" {
  (has_counted, label) = each((false, "Ending"), (true, "Check notice"))
  order = contract("Toner", "2025-09-26", if has_counted { usual } else { windowed }, id: 2)
  lease = contract("Lease", "2026-06-01", usual)
  tab = open_agreement(canceled(lease, "2027-03-01"), orders: [canceled(order, "2027-03-01")])
  save_notice(tab, sent: "2027-03-01", confirmed: "2027-08-31")
  tab.click(css(".orders a"))
  if has_counted {
    amend(tab, "2027-01-01", "Notice period", "No more than", "60")
  }

  expect (badge(tab), headline(tab)) == (label, "Ends with its agreement on Aug 31, 2027")
  expect tab.is_visible("That's too early, but the contract ends before that renewal anyway.")
    == not has_counted
}
