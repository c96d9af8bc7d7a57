// Helpers for the page's tests.
import test_tabs { BrowserTab, css, open_blank_tab }

// Every frame is really painted, so a small window and few frames keep the tests quick.
pub fn open_title(address: Str) -> BrowserTab {
  tab = open_blank_tab()
  tab.resize(640, 400)
  tab.set_frame_rate(10)
  tab.visit(address)
  tab
}

pub fn start_rally() -> BrowserTab {
  tab = open_title("/?rally=1")
  tab.click("Start the rally")
  tab
}

pub fn text_of(tab: BrowserTab, selector: Str) -> Text { tab.texts(css(selector)).join("|") }

pub fn speed_of(tab: BrowserTab) -> Int { text_of(tab, "#speed").to_int() else panic("no speed") }
