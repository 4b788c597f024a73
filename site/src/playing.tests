// Helpers that the page tests share.
import test_tabs { BrowserTab, css, open_tab }

pub fn choose(tab: BrowserTab, day: Str) { tab.click(css(".ticket strong", text: day)) }

pub fn start(day: Str) -> BrowserTab {
  tab = open_tab("/")
  choose(tab, day)
  tab
}
