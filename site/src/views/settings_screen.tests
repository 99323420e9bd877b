import test_tabs { BrowserTab, css, open_tab }
import ./steps { figures, fill, headline }

with test_tabs

fn open_settings() -> BrowserTab {
  tab = open_tab("/")
  tab.click("Holidays and settings")
  tab
}

test "a closure moves a send-by date earlier, for as long as it's there" {
  (tab, contract) = (open_settings(), open_tab("/?contract=1"))
  fill(tab, [("Name", "Moving"), ("Day", "2027-03-15"), ("Through (optional)", "2027-03-16")])
  tab.click("Add days off")
  expect tab.texts(css(".coming small"))[..3]
    == ["Mon, Mar 15, 2027", "Tue, Mar 16, 2027", "Mon, May 31, 2027"]
  expect headline(contract) == "To cancel, send notice by Fri, Mar 12, 2027"
  tab.click("Remove Moving")
  expect headline(contract) == "To cancel, send notice by Tue, Mar 16, 2027"
}

test "a closure can't run backward, or for too long, or repeat if it has several days" {
  (last, message) = each(
    ("2027-03-14", "The last day can't come before the first."),
    ("2027-06-15", "A closure can be up to 92 days long."),
    ("2027-03-16", "Only a single day can repeat every year."),
  )
  tab = open_settings()
  fill(tab, [("Name", "Moving"), ("Day", "2027-03-15"), ("Through (optional)", last)])
  tab.click("Repeats every year")
  tab.click("Add days off")
  expect tab.is_visible(message) and tab.count(css(".closures li")) == 0
}

test "England has pounds and no Thanksgiving" {
  tab = open_settings()
  fill(tab, [("Public holidays", "england"), ("Currency", "gbp")])
  tab.click("Contracts")
  expect figures(tab)[0] == "£18,060.00"
  tab.click("Payroll software")
  expect headline(tab) == "To cancel, send notice by Wed, Nov 24, 2027"
}
