import test_tabs { open_tab }
import ./steps {
  backup_of, begin_agreement, choose_backup, chosen_elsewhere, downloaded, figures, fill, headline,
  restored_elsewhere, term,
}

with test_tabs

fn backup_with_plants() -> Text {
  tab = open_tab("/")
  begin_agreement(tab)
  tab.click("Save")
  backup_of(tab)
}

test "a backup carries the register to another browser" {
  laptop = restored_elsewhere(backup_with_plants())
  laptop.click("Contracts")
  expect figures(laptop) == ["$18,461.25", "$18,272.90", "10"]
}

test "a backup carries the settings too, but only once the person agrees" {
  tab = open_tab("/?screen=settings")
  fill(tab, [("Name", "Moving"), ("Day", "2027-11-24")])
  tab.click("Add days off")
  fill(tab, [("Public holidays", "england"), ("Currency", "gbp")])
  tab.click("Download a backup")

  (answer, sign, skipped) =
    each(("Restore it", "£", "Moving, Nov 24"), ("Cancel", "$", "Thanksgiving, Nov 25"))
  laptop = chosen_elsewhere(downloaded(tab))
  laptop.click(answer)
  laptop.visit("/?contract=7")
  expect term(laptop, "Fee") == "{sign}189.00 a month, from Subscription terms"
  expect laptop.is_visible("Holidays skipped: {skipped}, 2027.")
}

test "a file that's damaged, or isn't a backup, changes nothing" {
  good = backup_with_plants()
  tab = open_tab("/")
  choose_backup(
    tab,
    each(
      "\{}",
      good.first_bytes(300),
      good.replace(`"id":2,`, `"id":1,`),
      good.replace("2026-08-05", "9999-08-05"),
    ),
  )
  expect tab.is_visible("That file isn't a backup of a register, so nothing was changed.")
}

test "a backup's maximum has to be over its minimum, and within the same limits" {
  (notice, is_valid) = each(
    (`"length":29,"unit":"days","max_length":30`, true),
    (`"length":29,"unit":"months","max_length":36`, true),
    (`"length":29,"unit":"days","max_length":29`, false),
    (`"length":29,"unit":"days","max_length":731`, false),
    (`"length":29,"unit":"months","max_length":37`, false),
  )
  backup = backup_with_plants().replace(`"length":29,"unit":"days"`, notice)
  tab = open_tab("/")
  choose_backup(tab, backup)
  expect tab.is_visible("Restore it") == is_valid
}

test "a saved register that can't be read is offered back" {
  tab = open_tab("/")
  tab.store(:unsent, "register", "\{ torn")
  tab.reload()
  tab.click("Download what was saved")
  expect downloaded(tab) == "\{ torn"
}

test "what the browser couldn't save can still be downloaded" {
  tab = open_tab("/")
  tab.set_storage_full(true)
  begin_agreement(tab)
  tab.click("Save")
  expect headline(tab) == "To cancel, send notice by Fri, Jul 2, 2027"
  tab.click("Download them before you leave")
  expect downloaded(tab).contains("Verdant")
}

test "a register that can't be read is still offered after a new one is begun" {
  tab = open_tab("/")
  tab.store(:unsent, "register", "\{ torn")
  tab.reload()
  begin_agreement(tab)
  tab.click("Save")
  if each(false, true) { tab.reload() }
  tab.click("Download the earlier register")
  expect downloaded(tab) == "\{ torn"

  tab.click("Discard it")
  tab.click("Discard")
  expect not tab.is_visible("Download the earlier register")
  tab.reload()
  expect not tab.is_visible("Download the earlier register")
}

test "the browser asks before unsaved changes are left behind" {
  is_full = each(true, false)
  tab = open_tab("/?contract=1")
  tab.set_storage_full(is_full)
  tab.click("Let it renew")
  tab.reload()
  expect tab.browser_messages().has("Leave site?") == is_full
}

type Event = own_change | other_change | undo_and_redo

test "whatever follows a failed save, neither tab's work is lost" {
  (tab, other) = (open_tab("/"), open_tab("/?contract=7"))
  tab.set_storage_full(true)
  begin_agreement(tab)
  tab.click("Save")
  tab.set_storage_full(false)

  events = [each(Event.all), each(Event.all)]
  for event in events {
    match event {
      :own_change => tab.click("Let it renew")
      :undo_and_redo => for button in ["Undo", "Redo"] { tab.click(button) }
      :other_change => {
        other.click("Correct")
        other.type("Supplier", "Renamed")
        other.click("Save")
      }
    }
  }

  stored = tab.stored(:unsent, "register") else ""
  expect stored.contains("Renamed") == events.has(:other_change)
  if not stored.contains("Verdant") {
    tab.click("Download them before you leave")
    expect downloaded(tab).contains("Verdant")
  }
}
