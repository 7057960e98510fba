// The player that stands watches in the page tests, and what those tests read back.
import json
import test_tabs { BrowserTab, becomes_true, css, open_tab, wait }
import ./estimate { Answer, Side }
import ./logbook { Entry, Logbook }
import ./sailors { Eye }
import ./swing { Heading }

pub const question = "Which side of the lamp was the spark?"
pub const skip = "Skip to your reading"
pub const offer = "Stay out for 48 more sparks"
pub const back = "Back to your reading"
pub const dropped = "That round was too one-sided to count."

pub const sixty = Eye { lead: 60 }

// How long a player takes to put a slip right.
pub const at_once = 200ms

// A small window and few frames keep a whole voyage quick.
pub fn open_page() -> BrowserTab {
  tab = open_tab("/")
  tab.resize(400, 520)
  tab.set_frame_rate(15)
  tab
}

pub fn skip_to_watches(tab: BrowserTab) {
  tab.click("Come aboard")
  tab.click("Skip practice")
}

pub fn begin_first_watch(tab: BrowserTab) {
  skip_to_watches(tab)
  tab.click("Take the watch")
}

pub fn await_question(tab: BrowserTab) { expect becomes_true(10s, () => tab.is_visible(question)) }

pub fn await_landfall(tab: BrowserTab) {
  expect becomes_true(40s, () => tab.count(css(".top-bar")) == 0)
}

pub type Input = keys | buttons

pub fn Input.press(self, tab: BrowserTab, side: Side) {
  match self {
    :keys => tab.press(side.name)
    :buttons => tab.click(if side == :left { "Left" } else { "Right" })
  }
}

pub fn opposite(side: Side) -> Side {
  if side == :left { :right } else { :left }
}

// What a player does, apart from judging the sparks.
pub data Habits {
  input: Input = :keys,
  // The sparks each way in a watch, counting from 1, that get the wrong side.
  slips: List<Int> = [],
  puts_slips_right: Bool = false,
  // Misses one spark in each watch, and pauses over another.
  is_distracted: Bool = false,
}

// A spark that's up for judging. Its number counts from 1, among those that way in its watch.
pub data Spark { sea: Int, heading: Heading, offset: Int, number: Int }

// The page doesn't say where a spark was, so a player follows the searches that place them.
pub data Player {
  tab: BrowserTab,
  // Their answers, for each sea and then each direction.
  series: List<List<Answer>> = List.filled(6, List<Answer>()),
  last_said: Side = :left,
}

// Comes aboard, and stops at the first briefing.
pub fn Player.new(tab: BrowserTab) -> Player {
  skip_to_watches(tab)
  Player { tab }
}

// Comes aboard and stands a first round, which ends at the storm's warning.
pub fn stand_first_round(tab: BrowserTab, eyes: [Eye; 3], habits: Habits = Habits {}) -> Player {
  var player = Player(tab)
  player.stand_round(eyes, habits)
  player
}

pub fn Player.stay_out(edit self, eyes: [Eye; 3], habits: Habits = Habits {}) {
  @tab.click(offer)
  @stand_round(eyes, habits)
}

fn Player.stand_round(edit self, eyes: [Eye; 3], habits: Habits) {
  for eye in eyes { @stand_watch(eye, habits: habits) }
  expect @tab.is_visible("Here comes the storm")
}

pub fn Player.stand_watch(edit self, eye: Eye, habits: Habits = Habits {}) {
  @stand_watch_by(spark => eye.judge(spark.heading, spark.offset), habits: habits)
}

// Goes from a briefing to the screen that follows its watch.
pub fn Player.stand_watch_by(edit self, judge: fn(Spark) -> Side, habits: Habits = Habits {}) {
  @take_watch()
  for _ in 0..16 { @answer_next(judge, habits) }
  expect @series.chunks(2).all(both_ways => both_ways[0].size == both_ways[1].size)
}

// Answers so many sparks of a watch that has begun.
pub fn Player.answer(edit self, count: Int, eye: Eye) {
  for _ in 0..count {
    @answer_next(spark => eye.judge(spark.heading, spark.offset), Habits {})
  }
}

// The player knows which round and watch they're in by the answers that they've given.
fn Player.answered(self) -> Int { @series.sum(answers => answers.size) }
fn Player.round(self) -> Int { @answered() / 48 + 1 }
fn Player.sea(self) -> Int { @answered() % 48 / 16 }

const seas = [("Long swell", 3), ("Stiff breeze", 5), ("Full gale", 7)]

fn Player.take_watch(self) {
  (title, speed) = seas[@sea()]
  watch = "Watch {@sea() + 1} of 3"
  if @round() == 1 {
    expect @tab.texts(css("hgroup > *")) == [watch, title]
    expect not @tab.screen().lower_ascii().contains("round") and not @tab.is_visible(back)
  } else {
    expect @tab.texts(css("hgroup > *")) == ["Round {@round()} · {watch}", title]
  }

  expect @tab.is_visible("16 sparks, with the masthead passing at {speed} m/s.")
  @tab.click("Take the watch")
  expect @tab.is_visible("Round {@round()}") == (@round() > 1)
  expect @tab.count(css(".pips span")) == 16 and sparks_done(@tab) == 0
}

fn Player.answer_next(edit self, judge: fn(Spark) -> Side, habits: Habits) {
  if habits.is_distracted { @get_distracted() }
  await_question(@tab)
  (sea, heading) = (@sea(), sweep(@tab))
  edit answers = @series[2 * sea + Int(heading)]
  spark = Spark {
    sea,
    heading,
    offset: estimate.next_offset(answers),
    number: answers.size % 8 + 1,
  }

  meant = judge(spark)
  var said = if habits.slips.has(spark.number) { opposite(meant) } else { meant }
  habits.input.press(@tab, said)
  if said != meant and habits.puts_slips_right {
    wait(at_once)
    said = meant
    habits.input.press(@tab, said)
  }

  answers.push(Answer { offset: spark.offset, said })
  @last_said = said
}

// The sides that are pressed after the miss and around the pause come too late to count.
fn Player.get_distracted(self) {
  keys: List<Text> = match @answered() % 16 {
    1 => ["down", "left"]
    15 => ["escape", "right", "escape", "right"]
    else => return
  }

  await_question(@tab)
  for key in keys { @tab.press(key) }
}

// The way that the mast is going.
pub fn sweep(tab: BrowserTab) -> Heading {
  if tab.name_of(css("#seascape")).ends_with("leftward") { :leftward } else { :rightward }
}

pub fn sparks_done(tab: BrowserTab) -> Int { tab.count(css(".pips .done")) }

// The reading's headline, its count, and what it was before.
pub fn reading(tab: BrowserTab) -> List<Text> { tab.texts(css(".report h2, .report .basis")) }

pub fn ahead_by(ms: Int) -> Text { "Your eye runs {ms} ms ahead of the world" }

// Each sea's leftward and rightward figures in the table.
pub fn figures(tab: BrowserTab) -> List<Int> {
  tab.texts(css(".report td:nth-child(3), .report td:nth-child(4)"))
    .filter_map(cell => cell.strip_suffix(" ms")?.to_int())
}

pub fn mean_leads(tab: BrowserTab) -> List<Text> { tab.texts(css(".report td:nth-child(5)")) }

// What the first screen says of the log, if anything.
pub fn last_voyage(tab: BrowserTab) -> List<Text> {
  expect tab.is_visible("Come aboard")
  tab.texts(css(".last-voyage"))
}

// The lead and margin of each entry that's saved.
pub fn logged(tab: BrowserTab) -> List<(Int, Int)> {
  saved_entries(tab).map(entry => (entry.lead_ms, entry.margin_ms))
}

pub fn saved_entries(tab: BrowserTab) -> List<Entry> {
  saved = tab.stored(:local, "logbook") else return []
  json.decode<Logbook>(saved).entries
}
