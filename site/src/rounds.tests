// Staying out for further rounds, as a player sees it.
import test_tabs { BrowserTab, css, wait }
import ./players {
  Habits, ahead_by, await_landfall, await_question, back, dropped, figures, last_voyage, logged,
  offer, open_page, reading, saved_entries, sixty, skip, sparks_done, stand_first_round,
}
import ./sailors { Eye }

with test_tabs

const suggestion = "stay out for more sparks"

// Every dot is inside its strip and apart from the others, and the directions don't mingle.
fn check_chart_on_phone(tab: BrowserTab, each_way: Int) {
  tab.resize(320, 568)
  expect not tab.overflows_horizontally(css("html"))
  for sea in ["Long swell", "Stiff breeze", "Full gale"] {
    strip = ".strip[aria-label^='{sea}']"
    leftward = tab.bounding_boxes(css("{strip} .leftward"))
    rightward = tab.bounding_boxes(css("{strip} .rightward"))
    expect leftward.size == each_way and rightward.size == each_way
    expect leftward.all(above => rightward.all(below => above.y + above.height < below.y))
    (frame, dots) = (tab.bounding_box(css(strip)), leftward + rightward)
    for dot in dots {
      expect frame.y < dot.y and dot.y + dot.height < frame.y + frame.height
      expect dots.count(other => (other.x - dot.x).hypot(other.y - dot.y) < 4.5) == 1
    }
  }

  tab.resize(400, 520)
}

test "staying out twice sharpens the reading, and the log keeps only the latest" {
  set_time_limit(600s)
  tab = open_page()
  var player = stand_first_round(tab, [sixty; 3])
  expect not tab.is_visible(offer)
  tab.click(skip)
  expect reading(tab) == [ahead_by(56), "From 48 sparks"] and logged(tab) == [(56, 15)]
  expect not tab.screen().contains(suggestion)

  player.stay_out([sixty; 3])
  tab.click(skip)
  expect reading(tab) == [ahead_by(62), "From 96 sparks", "Before this round: 56 ± 15 ms."]
  expect tab.has_text(css(".report"), "give or take 9 ms") and logged(tab) == [(62, 9)]
  check_chart_on_phone(tab, 16)

  player.stay_out([sixty; 3])
  tab.click(skip)
  expect reading(tab) == [ahead_by(61), "From 144 sparks", "Before this round: 62 ± 9 ms."]
  expect not tab.is_visible(offer) and logged(tab) == [(61, 8)]
  check_chart_on_phone(tab, 24)

  // The next voyage starts from nothing, and has an entry of its own.
  tab.click("Sail again")
  _ = stand_first_round(tab, [sixty; 3])
  tab.click(skip)
  expect reading(tab) == [ahead_by(56), "From 48 sparks"] and logged(tab) == [(56, 15), (61, 8)]
}

test "a further round's searches go on from the first's, and the reading and storm come from both" {
  set_time_limit(600s)
  tab = open_page()
  var player = stand_first_round(tab, [sixty; 3])
  tab.click("Ride it out")
  await_landfall(tab)
  first = figures(tab)
  player.stay_out([Eye { lead: 100 }; 3])
  for index, answers in player.series {
    expect answers[8].offset == (if index % 2 == 0 { -first[index] } else { first[index] })
  }

  tab.click(skip)
  expect reading(tab)[0] == ahead_by(84) and tab.count(css(".frozen")) == 0
  [.., leftward, rightward] = figures(tab) else panic("there's no table")
  expect leftward != first[4] and rightward != first[5]
  tab.click("Watch your storm")
  await_landfall(tab)
  gale = ["Sweeping leftward, {leftward} ms apart", "Sweeping rightward, {rightward} ms apart"]
  expect tab.texts(css(".frozen small")).sorted() == gale.flat_map(detail => [detail; 3])
}

test "answers that were too mixed can be read after staying out from the warning" {
  set_time_limit(600s)
  tab = open_page()
  var player = stand_first_round(tab, [sixty; 3], habits: Habits { slips: [4] })
  expect tab.has_text(css(".story"), "a rough guess") and logged(tab).is_empty()
  player.stay_out([sixty; 3])
  expect tab.has_text(css(".story"), "fitted to your eye") and not tab.is_visible(offer)
  tab.click(skip)
  expect reading(tab) == [ahead_by(56), "From 96 sparks", "Before this round: too mixed to read."]
  expect logged(tab) == [(56, 14)]
}

test "answers that are still too mixed after three rounds get no further offer, and no entry" {
  set_time_limit(600s)
  tab = open_page()
  var player = stand_first_round(tab, [sixty; 3], habits: Habits { slips: [4] })
  for _ in 0..2 {
    expect tab.has_text(css(".story"), "too mixed to read")
    player.stay_out([sixty; 3], habits: Habits { slips: [4, 6] })
  }

  expect tab.has_text(css(".story"), "too mixed to read")
  expect tab.texts(css("button")) == ["Ride it out", skip]
  tab.click(skip)
  expect reading(tab)[1..] == ["From 144 sparks", "Before this round: too mixed to read."]
  expect not tab.is_visible(offer) and not tab.screen().contains(suggestion)
  tab.click("Sail again")
  expect last_voyage(tab).is_empty()
}

test "a lead that may be more is said to be so after a further round, and before it" {
  set_time_limit(600s)
  eyes = [Eye { lead: 250 }; 3]
  tab = open_page()
  var player = stand_first_round(tab, eyes)
  tab.click(skip)
  player.stay_out(eyes)
  tab.click(skip)
  expect reading(tab)
    == [ahead_by(157), "From 96 sparks", "Before this round: 150 ± 27 ms or more."]
  for words in ["give or take 5 ms", "it may be more"] {
    expect tab.has_text(css(".report > p"), words)
  }

  tab.click("Sail again")
  expect last_voyage(tab) == ["The last voyage in the log found a lead of 157 ms or more."]
}

test "a round that makes the answers too mixed takes the voyage's entry out of the log" {
  set_time_limit(600s)
  tab = open_page()
  saved =
    `{"entries":[{"at":"2027-02-27T09:00:00Z","lead_ms":41,"margin_ms":15,"may_be_more":false}]}`
  tab.store(:local, "logbook", saved)
  earlier = saved_entries(tab)
  var player = stand_first_round(tab, [sixty; 3])
  tab.click(skip)
  expect tab.texts(css(".history strong, .history .sparks"))
    == ["56 ± 15 ms", "48 sparks", "41 ± 15 ms", "48 sparks"]

  player.stay_out([sixty; 3], habits: Habits { slips: [4, 6] })
  expect tab.has_text(css(".story"), "a rough guess") and tab.is_visible(offer)
  tab.click(skip)
  expect reading(tab)[..2] == ["Your answers were too mixed to read", "From 96 sparks"]
  expect saved_entries(tab) == earlier
  expect tab.is_visible(offer) and tab.has_text(css(".report > p"), suggestion)
}

test "two tabs keep an entry each, and a liking for one side is no lead after any round" {
  set_time_limit(600s)
  liking = Eye { bias: 50 }
  one = open_page()
  var first = stand_first_round(one, [sixty; 3])
  one.click(skip)
  other = open_page()
  var second = stand_first_round(other, [liking; 3])
  other.click(skip)
  expect logged(other) == [(0, 13), (56, 15)] and other.has_text(css(".report > p"), suggestion)
  untouched = saved_entries(other)[0]

  first.stay_out([sixty; 3])
  finished_at = Clock.now()
  one.click(skip)
  expect one.texts(css(".history strong, .history .sparks"))
    == ["62 ± 9 ms", "96 sparks", "0 ± 13 ms", "48 sparks"]
  [renewed, kept] = saved_entries(one) else panic("the log should have two entries")
  expect kept == untouched and finished_at - renewed.at < 1s

  for round in 2..=3 {
    second.stay_out([liking; 3])
    other.click(skip)
    expect reading(other)[..2] == ["No clear lead this time", "From {48 * round} sparks"]
    expect other.has_text(css(".report > p"), "Your lead came to 0 ms")
    expect other.has_text(css(".report > p"), suggestion) == (round == 2)
    expect logged(other).map(entry => entry.0) == [0, 62] and saved_entries(other)[1] == renewed
  }
}

// What the last screen shows of the storm and the reading.
fn last_screen(tab: BrowserTab) -> List<Text> { tab.texts(css(".landfall > section")) }

test "going back drops the round, and asks first if it has answers" {
  set_time_limit(600s)
  tab = open_page()
  var player = stand_first_round(tab, [sixty; 3])
  tab.click("Ride it out")
  await_landfall(tab)
  (screen, log, series) = (last_screen(tab), saved_entries(tab), copy player.series)
  expect tab.count(css(".frozen")) == 6 and reading(tab) == [ahead_by(56), "From 48 sparks"]

  for button in [offer, back] { tab.click(button) }
  expect last_screen(tab) == screen
  for button in [offer, "Take the watch"] { tab.click(button) }
  expect not tab.is_visible(back)
  for button in ["Pause", back] { tab.click(button) }
  expect last_screen(tab) == screen

  for button in [offer, "Take the watch"] { tab.click(button) }
  player.answer(16, sixty)
  for button in [back, "Cancel", "Take the watch"] { tab.click(button) }
  player.answer(5, sixty)
  for button in ["Pause", back, "Cancel"] { tab.click(button) }
  expect tab.is_visible("Paused.") and sparks_done(tab) == 5
  for button in [back, "Drop this round"] { tab.click(button) }
  expect last_screen(tab) == screen and saved_entries(tab) == log and not tab.is_visible(dropped)
  expect tab.is_focused(css("h1"))

  player.series = series
  player.stay_out([sixty; 3])
  tab.click(skip)
  expect reading(tab) == [ahead_by(62), "From 96 sparks", "Before this round: 56 ± 15 ms."]
  expect logged(tab) == [(62, 9)]
}

test "going back to a warning's reading is like skipping its storm" {
  set_time_limit(600s)
  tab = open_page()
  _ = stand_first_round(tab, [sixty; 3], habits: Habits { slips: [4] })
  for button in [offer, back] { tab.click(button) }
  expect tab.is_visible("The storm was skipped") and tab.is_visible(offer)
  expect reading(tab) == ["Your answers were too mixed to read", "From 48 sparks"]
}

test "a reload in a further round asks just when that round has an answer" {
  set_time_limit(600s)
  answers = each(0, 1)
  tab = open_page()
  var player = stand_first_round(tab, [sixty; 3])
  for button in [skip, offer, "Take the watch"] { tab.click(button) }
  player.answer(answers, sixty)
  await_question(tab)
  tab.reload()
  expect tab.browser_messages() == List<Text>.filled(answers, "Leave site?")
  expect logged(tab) == [(56, 15)]
}

test "a one-sided round is dropped, and a double click on its last answer presses nothing" {
  set_time_limit(600s)
  tab = open_page()
  var player = stand_first_round(tab, [sixty; 3])
  tab.click(skip)
  (screen, log) = (last_screen(tab), saved_entries(tab))
  for button in [offer, "Take the watch"] { tab.click(button) }
  player.answer(15, Eye { bias: 1000 })
  await_question(tab)
  tab.click("Left")
  buttons = tab.texts(css("footer button"))
  expect tab.is_visible(dropped) and buttons.has(offer) and buttons.has("Sail again")
  for button in buttons { tab.click(button) }
  expect tab.is_visible(dropped) and last_screen(tab) == screen and saved_entries(tab) == log
  expect reading(tab) == [ahead_by(56), "From 48 sparks"]

  wait(1s)
  tab.click(offer)
  expect tab.is_visible("Round 2 · Watch 1 of 3")
  tab.click(back)
  expect last_screen(tab) == screen and not tab.is_visible(dropped)
}

test "a one-sided round brings back the frames of a storm with no gaps, if those were left" {
  set_time_limit(600s)
  tab = open_page()
  var player = stand_first_round(tab, [sixty; 3])
  for button in [skip, "Watch a storm with no gaps"] { tab.click(button) }
  await_landfall(tab)
  tab.click(offer)
  player.stand_watch(Eye { bias: 1000 })
  expect tab.texts(css(".landfall > :first-child")) == [dropped]
  expect tab.texts(css(".frozen strong")) == List.filled(6, "Level with the mast")
  expect tab.screen().contains("Nothing was fitted to you this time.")
  expect reading(tab) == [ahead_by(56), "From 48 sparks"]
  expect tab.has_text(css(".report > p"), "give or take 15 ms")
}

test "starting over in a further round keeps the voyage's entry, and nothing else of it" {
  set_time_limit(600s)
  tab = open_page()
  var player = stand_first_round(tab, [sixty; 3])
  for button in [skip, offer] { tab.click(button) }
  player.stand_watch(sixty)
  for button in ["Take the watch", "Pause", "Start over", "Abandon ship"] { tab.click(button) }
  expect last_voyage(tab) == ["The last voyage in the log found a lead of 56 ms."]

  // The player checks that no briefing of a first round has a round's number, or a way back.
  _ = stand_first_round(tab, [Eye { lead: -40 }; 3])
  tab.click(skip)
  expect reading(tab) == ["Your eye runs 31 ms behind the world", "From 48 sparks"]
  expect tab.texts(css(".history strong")) == ["-31 ± 11 ms", "56 ± 15 ms"]
}

// Lower down, the pips would be beside the masthead in some windows, and they're the lamp's color.
test "the round's number doesn't push the pips toward the sparks" {
  set_time_limit(600s)
  tab = open_page()
  _ = stand_first_round(tab, [sixty; 3])
  tab.resize(320, 568)
  tab.click("Ride it out")
  usual = tab.bounding_box(css(".pips")).y
  for button in [skip, offer, "Take the watch"] { tab.click(button) }
  expect tab.is_visible("Round 2") and tab.bounding_box(css(".pips")).y.is_near(usual, 1.0)
  expect not tab.overflows_horizontally(css(".top-bar"))
}
