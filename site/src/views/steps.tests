// Steps that the page tests share. Each test begins on Monday, March 1, 2027, with the examples.
import test_tabs { BrowserTab, css }

pub fn column(tab: BrowserTab, number: Int) -> List<Text> {
  tab.texts(css("tbody tr > :nth-child({number})"))
}

pub fn figures(tab: BrowserTab) -> List<Text> { tab.texts(css(".stats dt + dd")) }
