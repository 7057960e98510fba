// Staying out for further rounds, as a player sees it.
import test_tabs { BrowserTab, css, wait }
import ./players { Notes, await_landfall, logged, open_page, saved_entries, skip, skip_to_watches }
import ./sailors { Eye }

with test_tabs

const offer = "Stay out for 48 more sparks"
const suggestion = "stay out for more sparks"
const sixty = Eye { lead: 60 }

type Player { tab: BrowserTab, notes: Notes = Notes {} }

// Comes aboard and stands a first round, which ends at the storm's warning.
fn Player.new(tab: BrowserTab, eye: Eye, slips: [Int] = []) -> Player {
  skip_to_watches(tab)
  var player = Player { tab }
  for sea in 0..3 {
    expect not tab.screen().lower_ascii().contains("round")
    tab.click("Take the watch")
    player.answer(sea, 16, eye, slips: slips)
  }

  player
}

// `slips` are the sparks each way, counting from 1, that get the wrong button.
fn Player.answer(edit self, sea: Int, count: Int, eye: Eye, slips: [Int] = []) {
  for _ in 0..count {
    @notes.answer(@tab, sea, (heading, offset, done) => {
      if (eye.judge(heading, offset) == :right) != slips.has(done + 1) { :right } else { :left }
    })
  }
}

fn Player.stay_out(edit self, round: Int, eye: Eye, slips: [Int] = []) {
  @tab.click(offer)
  for sea, title in ["Long swell", "Stiff breeze", "Full gale"] {
    expect @tab.texts(css("hgroup > *")) == ["Round {round} · Watch {sea + 1} of 3", title]
    @tab.click("Take the watch")
    expect @tab.is_visible("Round {round}") and @tab.count(css(".pips span")) == 16
    expect @tab.count(css(".pips .done")) == 0
    @answer(sea, 16, eye, slips: slips)
  }

  expect @tab.is_visible("Here comes the storm")
}

// The reading's headline, its count, and what it was before.
fn reading(tab: BrowserTab) -> List<Text> { tab.texts(css(".report h2, .report .basis")) }

fn ahead_by(ms: Int) -> Text { "Your eye runs {ms} ms ahead of the world" }

// Each sea's leftward and rightward figures in the table.
fn figures(tab: BrowserTab) -> List<Int> {
  tab.texts(css(".report td:nth-child(3), .report td:nth-child(4)"))
    .filter_map(cell => cell.strip_suffix(" ms")?.to_int())
}

test "staying out twice sharpens the reading, and the log keeps only the latest" {
  set_time_limit(600s)
  tab = open_page()
  var player = Player(tab, sixty)
  expect not tab.is_visible(offer)
  tab.click(skip)
  expect reading(tab) == [ahead_by(56), "From 48 sparks"] and logged(tab) == [(56, 15)]
  expect not tab.screen().contains(suggestion)

  player.stay_out(2, sixty)
  tab.click(skip)
  expect reading(tab) == [ahead_by(62), "From 96 sparks", "Before this round: 56 ± 15 ms."]
  expect tab.has_text(css(".report"), "give or take 9 ms") and logged(tab) == [(62, 9)]
  for sea in ["Long swell", "Stiff breeze", "Full gale"] {
    for heading in ["leftward", "rightward"] {
      expect tab.count(css(".strip[aria-label^='{sea}'] .{heading}")) == 16
    }
  }

  player.stay_out(3, sixty)
  tab.click(skip)
  expect reading(tab) == [ahead_by(61), "From 144 sparks", "Before this round: 62 ± 9 ms."]
  expect not tab.is_visible(offer) and logged(tab) == [(61, 8)]

  // The next voyage starts from nothing, and has an entry of its own.
  tab.click("Sail again")
  _ = Player(tab, sixty)
  tab.click(skip)
  expect reading(tab) == [ahead_by(56), "From 48 sparks"] and logged(tab) == [(56, 15), (61, 8)]
}

test "a further round's searches go on from the first's, and the reading and storm come from both" {
  set_time_limit(600s)
  tab = open_page()
  var player = Player(tab, sixty)
  tab.click("Ride it out")
  await_landfall(tab)
  first = figures(tab)
  player.stay_out(2, Eye { lead: 100 })
  for index, answers in player.notes.series {
    expect answers[8].offset == (if index % 2 == 0 { -first[index] } else { first[index] })
  }

  tab.click(skip)
  expect reading(tab)[0] == ahead_by(84) and tab.count(css(".frozen")) == 0
  [.., leftward, rightward] = figures(tab) else panic("there's no table")
  expect leftward != first[4] and rightward != first[5]
  tab.click("Watch your storm")
  await_landfall(tab)
  gale = ["Sweeping leftward, {leftward} ms apart", "Sweeping rightward, {rightward} ms apart"]
  expect tab.texts(css(".frozen small")).sorted() == gale.flat_map(detail => [detail; 3])
}

test "answers that were too mixed can be read after staying out from the warning" {
  set_time_limit(600s)
  tab = open_page()
  var player = Player(tab, sixty, slips: [4])
  expect tab.has_text(css(".story"), "a rough guess") and logged(tab).is_empty()
  player.stay_out(2, sixty)
  expect tab.has_text(css(".story"), "fitted to your eye") and not tab.is_visible(offer)
  tab.click(skip)
  expect reading(tab) == [ahead_by(56), "From 96 sparks", "Before this round: too mixed to read."]
  expect logged(tab) == [(56, 14)]
}

test "a round that makes the answers too mixed takes the voyage's entry out of the log" {
  set_time_limit(600s)
  tab = open_page()
  saved =
    `{"entries":[{"at":"2027-02-27T09:00:00Z","lead_ms":41,"margin_ms":15,"may_be_more":false}]}`
  tab.store(:local, "logbook", saved)
  earlier = saved_entries(tab)
  var player = Player(tab, sixty)
  tab.click(skip)
  expect tab.texts(css(".history strong, .history .sparks"))
    == ["56 ± 15 ms", "48 sparks", "41 ± 15 ms", "48 sparks"]

  player.stay_out(2, sixty, slips: [4, 6])
  expect tab.has_text(css(".story"), "a rough guess") and tab.is_visible(offer)
  tab.click(skip)
  expect reading(tab)[..2] == ["Your answers were too mixed to read", "From 96 sparks"]
  expect saved_entries(tab) == earlier
  expect tab.is_visible(offer) and tab.has_text(css(".report > p"), suggestion)
}

test "two tabs keep an entry each, and a liking for one side is no lead after any round" {
  set_time_limit(600s)
  liking = Eye { bias: 50 }
  one = open_page()
  var first = Player(one, sixty)
  one.click(skip)
  other = open_page()
  var second = Player(other, liking)
  other.click(skip)
  expect logged(other) == [(0, 13), (56, 15)] and other.has_text(css(".report > p"), suggestion)
  untouched = saved_entries(other)[0]

  first.stay_out(2, sixty)
  finished_at = Clock.now()
  one.click(skip)
  expect one.texts(css(".history strong, .history .sparks"))
    == ["62 ± 9 ms", "96 sparks", "0 ± 13 ms", "48 sparks"]
  [renewed, kept] = saved_entries(one) else panic("the log should have two entries")
  expect kept == untouched and finished_at - renewed.at < 1s

  for round in 2..=3 {
    second.stay_out(round, liking)
    other.click(skip)
    expect reading(other)[..2] == ["No clear lead this time", "From {48 * round} sparks"]
    expect other.has_text(css(".report > p"), "Your lead came to 0 ms")
    expect other.has_text(css(".report > p"), suggestion) == (round == 2)
    expect logged(other).map(entry => entry.0) == [0, 62] and saved_entries(other)[1] == renewed
  }
}
