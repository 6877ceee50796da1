// What the page tests do and look at.
import test_tabs { BrowserTab, css, open_tab }

pub fn start_night() -> BrowserTab {
  tab = open_tab("/")
  tab.click("Play")
  tab
}

pub fn dancers(tab: BrowserTab) -> List<Text> { tab.texts(css(".name-tag")) }

pub fn time(tab: BrowserTab) -> Text { tab.texts(css("[role=timer]")).join("") }
