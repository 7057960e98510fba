// Steps that the page tests share.
import test_tabs { BrowserTab, TestColor, becomes_true, css, open_tab, role }

pub const question = "Which side of the lamp was the spark?"

// A small window and few frames keep a whole voyage quick.
pub fn open_page() -> BrowserTab {
  tab = open_tab("/")
  tab.resize(400, 520)
  tab.set_frame_rate(15)
  tab
}

pub fn begin_first_watch(tab: BrowserTab) {
  tab.click("Come aboard")
  tab.click("Take the watch")
}

pub fn await_question(tab: BrowserTab) { expect becomes_true(10s, () => tab.is_visible(question)) }

pub fn sparks_done(tab: BrowserTab) -> Int { tab.count(css(".pips .done")) }

pub fn is_spark(color: TestColor) -> Bool { color.b > 200 and color.b > color.r + 25 }
pub fn is_lamp(color: TestColor) -> Bool { color.r > 200 and color.r > color.b + 80 }

// The columns, in one row of a canvas, whose pixels have some color.
pub fn columns(
  tab: BrowserTab,
  canvas: Str,
  y: F64,
  from: Int,
  to: Int,
  has_color: fn(TestColor) -> Bool,
) -> List<Int> {
  List.filled_by(to - from, i => from + i).filter(x => has_color(tab.color_at(canvas, F64(x), y)))
}

pub fn middle(found: [Int]) -> F64 {
  expect not found.is_empty()
  F64(found.sum()) / F64(found.size)
}
