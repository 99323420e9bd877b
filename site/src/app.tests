import test_tabs { css, open_tab }

with test_tabs

test "every screen fits a phone" {
  tab = open_tab(each("/", "/?contract=1", "/?contract=6", "/?contract=9", "/?screen=settings"))
  tab.resize(360, 740)
  expect not tab.overflows_horizontally(css("html"))
}

test "a contract opens at its top, and Back returns to the register" {
  tab = open_tab("/")
  tab.click("Water coolers")
  expect tab.bounding_box(css("h1")).y >= 0
  tab.back()
  expect tab.texts(css("h1")) == ["Your contracts"]
}

test "clicking and typing at random breaks nothing" {
  set_time_limit(5m)
  open_tab(each("/", "/?contract=1", "/?contract=3", "/?contract=9", "/?screen=settings"))
    .run_random_steps(80)
}

test "no screen has a tooltip that the keyboard can't reach" {
  tab = open_tab(each("/", "/?contract=2", "/?contract=7", "/?screen=settings"))
  expect tab.count(css(`[data-tip]:not(a, button, input, [tabindex="0"])`)) == 0
}
