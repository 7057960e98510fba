// Steps that the page tests share.
import test_tabs { BrowserTab, becomes_true, css, open_tab, role }

pub const question = "Which side of the lamp was the spark?"

// A small window and few frames keep a whole voyage quick.
pub fn open_page() -> BrowserTab {
  tab = open_tab("/")
  tab.resize(400, 520)
  tab.set_frame_rate(15)
  tab
}

pub fn begin_first_watch(tab: BrowserTab) {
  tab.click("Come aboard")
  tab.click("Take the watch")
}

pub fn await_question(tab: BrowserTab) { expect becomes_true(10s, () => tab.is_visible(question)) }

pub fn sparks_done(tab: BrowserTab) -> Int { tab.count(css(".pips .done")) }
