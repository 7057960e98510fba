// Steps that the page tests share.
import json
import test_tabs { BrowserTab, TestColor, becomes_true, css, open_tab, role }
import ./estimate { Answer, Side }
import ./logbook { Entry, Logbook }
import ./sailors { Eye }
import ./swing { Heading }

pub const question = "Which side of the lamp was the spark?"

// A small window and few frames keep a whole voyage quick.
pub fn open_page() -> BrowserTab {
  tab = open_tab("/")
  tab.resize(400, 520)
  tab.set_frame_rate(15)
  tab
}

pub fn skip_to_watches(tab: BrowserTab) {
  tab.click("Come aboard")
  tab.click("Skip practice")
}

pub fn begin_first_watch(tab: BrowserTab) {
  skip_to_watches(tab)
  tab.click("Take the watch")
}

pub fn await_question(tab: BrowserTab) { expect becomes_true(10s, () => tab.is_visible(question)) }

pub fn sparks_done(tab: BrowserTab) -> Int { tab.count(css(".pips .done")) }

pub fn is_spark(color: TestColor) -> Bool { color.b > 200 and color.b > color.r + 25 }
pub fn is_lamp(color: TestColor) -> Bool { color.r > 200 and color.r > color.b + 80 }

// The columns, in one row of a canvas, whose pixels have some color.
pub fn columns(
  tab: BrowserTab,
  canvas: Str,
  y: F64,
  from: Int,
  to: Int,
  has_color: fn(TestColor) -> Bool,
) -> List<Int> {
  List.filled_by(to - from, i => from + i).filter(x => has_color(tab.color_at(canvas, F64(x), y)))
}

pub fn middle(found: [Int]) -> F64 {
  expect not found.is_empty()
  F64(found.sum()) / F64(found.size)
}

fn let_spark_go(tab: BrowserTab, keys: [Str]) {
  await_question(tab)
  for key in keys { tab.press(key) }
}

pub fn stand_watches(tab: BrowserTab, eyes: [Eye; 3], is_distracted: Bool = false) {
  answer_watches(tab, is_distracted, (index, heading, offset) => eyes[index].judge(heading, offset))
}

// The page doesn't say where a spark was, so a player follows the searches that place them. These
// are their answers, for each sea and then each direction.
pub data Notes { series: List<List<Answer>> = List.filled(6, List<Answer>()) }

// Answers the next spark. The judge is given its direction, its offset, and how many have gone that
// way in this watch.
pub fn Notes.answer(edit self, tab: BrowserTab, sea: Int, judge: fn(Heading, Int, Int) -> Side) {
  tab.press(@decide(tab, sea, judge).name)
}

// The same, but it's left to the caller to press the side.
pub fn Notes.decide(
  edit self,
  tab: BrowserTab,
  sea: Int,
  judge: fn(Heading, Int, Int) -> Side,
) -> Side {
  await_question(tab)
  is_leftward = tab.name_of(css("#seascape")).ends_with("leftward")
  heading: Heading = if is_leftward { :leftward } else { :rightward }
  edit answers = @series[2 * sea + Int(heading)]
  offset = estimate.next_offset(answers)
  said = judge(heading, offset, answers.size % 8)
  answers.push(Answer { offset, said })
  said
}

// Stands all three watches. A distracted player also lets two sparks go in each watch.
pub fn answer_watches(tab: BrowserTab, is_distracted: Bool, judge: fn(Int, Heading, Int) -> Side) {
  skip_to_watches(tab)
  var notes = Notes {}
  for index, speed in [3, 5, 7] {
    expect tab.is_visible("Watch {index + 1} of 3")
    expect tab.is_visible("16 sparks, with the masthead passing at {speed} m/s.")
    tab.click("Take the watch")
    for round in 0..16 {
      if is_distracted and round == 1 { let_spark_go(tab, ["down", "left"]) }
      if is_distracted and round == 15 { let_spark_go(tab, ["escape", "right", "escape", "right"]) }
      notes.answer(tab, index, (heading, offset, _) => judge(index, heading, offset))
    }
  }

  expect notes.series.all(answers => answers.size == 8)
}

pub const skip = "Skip to your reading"

// The lead and margin of each entry that's saved.
pub fn logged(tab: BrowserTab) -> List<(Int, Int)> {
  saved_entries(tab).map(entry => (entry.lead_ms, entry.margin_ms))
}

pub fn saved_entries(tab: BrowserTab) -> List<Entry> {
  saved = tab.stored(:local, "logbook") else return []
  json.decode<Logbook>(saved).entries
}

pub fn await_landfall(tab: BrowserTab) {
  expect becomes_true(40s, () => tab.count(css(".top-bar")) == 0)
}
