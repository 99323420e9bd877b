import test_tabs { css, open_tab }
import ./steps

test "the bills change price when an amendment takes effect" with test_tabs {
  tab = open_tab("/?contract=7")
  expect steps.column(tab, 1)
    == "Mar Apr May Jun Jul Aug Sep Oct Nov".split(' ').list().map(it => "{it} 26, 2027")
  expect steps.column(tab, 2)[2..4] == ["Subscription terms", "Price change letter"]
  expect steps.column(tab, 3).join("") == "$189.00".repeat(3) + "$215.00".repeat(6)
  expect tab.texts(css(".bills .amount")) == ["$1,857.00"]
}

test "after a missed window, the bills run to the end of the next term" with test_tabs {
  expect open_tab("/?contract=6").is_visible(
    "These bills fall due from today to Apr 29, 2028, its last day if you send notice today."
  )
}
