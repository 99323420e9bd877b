import test_tabs { BrowserTab, css, open_tab }
import ../rules/fixtures { canceled, contract, copier, usual, windowed }
import ./steps { open_agreement }

with test_tabs

// Returns how far a part of a lane is from one side, as a whole percentage.
fn inset(tab: BrowserTab, lane: Int, part: Str, side: Str) -> Int? {
  style = try tab.attribute(css(".timeline li:nth-child({lane}) .{part}"), "style")
  number = (try style.cut_text("{side}:").1).cut('%').0
  (try number.trim().to_float()).round().to_int()
}

test "each mark stands at its date in the 366 days from March 1" {
  tab = open_tab("/")

  // The IT agreement's dates are 15 and 80 days away, and the water coolers end in 129.
  expect tab.attribute(css(".timeline li:nth-child(1) .send"), "data-tip") == "Send by Mar 16, 2027"
  expect inset(tab, 1, "send", "left") == 4 and inset(tab, 1, "renewal", "left") == 22
  expect inset(tab, 1, "late", "left") == 4 and inset(tab, 1, "late", "right") == 78
  expect inset(tab, 9, "last", "left") == 35 and inset(tab, 9, "runs", "left") == 0
  expect tab.attribute(css(".timeline li:nth-child(9) .runs"), "style")?.contains("64.5%") == true
}

test "a lane has a mark for each renewal, and none once it has been canceled" {
  tab = open_tab("/")
  lanes = [1, 6, 8, 9].map(lane => ".timeline li:nth-child({lane})")
  expect lanes.map(lane => tab.count(css("{lane} .renewal"))) == [1, 1, 12, 0]
  expect lanes.map(lane => tab.count(css("{lane} .send"))) == [1, 1, 1, 0]
  expect lanes.map(lane => tab.count(css("{lane} .late"))) == [1, 2, 1, 0]
}

test "a mark's date can be read with the keyboard" {
  tab = open_tab("/")
  tab.focus(css(".timeline li:nth-child(1) a"))
  tab.press("tab")
  expect tab.is_focused(css(".timeline li:nth-child(1) .send"))
  test_tabs.wait(1s)
  expect tab.texts(css("[role=tooltip]")) == ["Send by Mar 16, 2027"]
}

fn marks(tab: BrowserTab) -> List<Text> {
  ["opens", "send", "renewal"]
    .filter(kind => tab.count(css(".track .{kind}")) > 0)
    .filter_map(kind => tab.attribute(css(".track .{kind}"), "data-tip"))
}

test "a window is marked from its send-from date, even after a notice that was too early" {
  tab = open_agreement(each(copier(), canceled(copier(), "2027-03-01")))
  tab.click("Contracts")
  expect marks(tab) == ["Send from Jun 1, 2027", "Send by Jun 25, 2027", "Renews Sep 26, 2027"]
  expect inset(tab, 1, "window", "left") == 25 and inset(tab, 1, "window", "right") == 68
  expect tab.is_visible("Notice window")
}

test "a window that closes beyond the year is marked as far as the edge" {
  tab = open_agreement(contract("Lease", "2026-06-15", windowed, months: 24))
  tab.click("Contracts")
  expect marks(tab) == ["Send from Feb 16, 2028"] and inset(tab, 1, "window", "right") == 0
}

test "no window is marked for a contract that has none, or has been canceled" {
  tab = open_agreement(
    each(copier(clauses: usual), canceled(contract("Lease", "2026-05-01", windowed), "2027-01-29"))
  )
  tab.click("Contracts")
  expect tab.count(css(".window, .opens")) == 0
}
