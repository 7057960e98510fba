// Putting a slip right, as a player sees it.
import test_tabs { BrowserTab, css, role, wait }
import ./film { Film }
import ./players {
  Habits, Input, Player, ahead_by, at_once, await_question, begin_first_watch, dropped, figures,
  logged, offer, open_page, opposite, question, reading, sixty, skip, sparks_done,
  stand_first_round, sweep,
}
import ./swing { Heading }

with test_tabs

fn lit(tab: BrowserTab) -> List<Text> { tab.texts(css(".said")) }

// A voyage at its first counted question, and the way that its spark's sweep was going.
type Scene { film: Film, heading: Heading }

fn Scene.new() -> Scene {
  var film = Film()
  begin_first_watch(film.tab)
  film.roll_to_question()
  Scene { film, heading: sweep(film.tab) }
}

// There's one answer, and the next spark in its direction is painted so far to the right of the
// lamp. The swell's masthead covers 0.3 cm in a millisecond.
fn Scene.check_next_spark(edit self, offset_ms: F64) {
  tab = @film.tab
  for _ in 0..10 {
    @film.roll_to_spark()
    if sweep(tab) == @heading {
      expect @film.latest().gap.is_near(0.3 * offset_ms, 3.0) and sparks_done(tab) == 1
      return
    }

    @film.roll_to_question()
    tab.press("down")
  }

  panic("no spark came that way")
}

test "the side that was tapped last is lit, counts once, and places the next spark" {
  set_time_limit(300s)
  (sides, offset_ms) = each<(List<Text>, F64)>(
    (["Left", "Right"], -58.0),
    (["Left", "Right", "Left"], 58.0),
    (["Left", "Left"], 58.0),
  )
  var scene = Scene()
  tab = scene.film.tab
  for index, side in sides {
    if index > 0 { wait(at_once) }
    tab.tap(side)
    expect lit(tab) == [side] and sparks_done(tab) == 1
    expect tab.texts(role(:status)) == ["Keep your eyes on the star."]
  }

  scene.check_next_spark(offset_ms)
}

test "a change is lit for as long as an answer, and the side that stands isn't lit again" {
  tab = open_page()
  begin_first_watch(tab)
  await_question(tab)
  tab.press("left")
  wait(at_once)
  tab.press("right")
  wait(299ms)
  expect lit(tab) == ["Right"]
  tab.press("right")
  wait(1ms)
  expect lit(tab).is_empty()
}

test "an answer can be changed 400 ms after it was given" {
  set_time_limit(300s)
  var scene = Scene()
  tab = scene.film.tab
  tab.press("left")
  scene.film.roll_for(400)
  tab.press("right")
  expect lit(tab) == ["Right"]
  scene.check_next_spark(-58.0)
}

// A screen reader is told that a button is dim by this attribute.
fn are_sides_dim(tab: BrowserTab) -> Bool { tab.count(css(".side[aria-disabled='true']")) == 2 }

test "a press between the next spark and its question does nothing" {
  set_time_limit(300s)
  var scene = Scene()
  tab = scene.film.tab
  tab.press("left")
  expect are_sides_dim(tab)
  scene.film.roll_to_spark()
  scene.film.roll_for(150)
  each(Input.keys, Input.buttons).press(tab, :right)
  expect lit(tab).is_empty() and are_sides_dim(tab)
  scene.film.roll_for(50)
  expect tab.is_visible(question) and not are_sides_dim(tab) and sparks_done(tab) == 1
  tab.click("Missed it")
  scene.check_next_spark(58.0)
}

test "a press for a spark that was stuttered does nothing" {
  set_time_limit(300s)
  var scene = Scene()
  tab = scene.film.tab
  tab.press("left")
  scene.film.roll_to_spark()
  scene.film.stall()
  scene.film.roll_for(400)
  expect tab.texts(role(:status)) == ["The picture stuttered. Waiting for a smooth pass."]
  each(Input.keys, Input.buttons).press(tab, :right)
  expect lit(tab).is_empty() and are_sides_dim(tab)
  scene.check_next_spark(58.0)
}

test "a pause makes an answer final" {
  set_time_limit(300s)
  var scene = Scene()
  tab = scene.film.tab
  tab.press("left")
  for key in ["escape", "right", "escape", "right"] {
    wait(at_once)
    tab.press(key)
    expect not lit(tab).has("Right")
  }

  scene.check_next_spark(58.0)
}

test "hiding the tab makes an answer final" {
  set_time_limit(300s)
  var scene = Scene()
  tab = scene.film.tab
  tab.press("left")
  tab.hide()
  tab.show()
  tab.press("right")
  expect lit(tab) == ["Left"]
  scene.check_next_spark(58.0)
}

test "an answer stays final if the next spark is missed" {
  set_time_limit(300s)
  var scene = Scene()
  tab = scene.film.tab
  tab.press("left")
  scene.film.roll_to_question()
  tab.click("Missed it")
  wait(at_once)
  tab.press("right")
  expect lit(tab).is_empty()
  scene.check_next_spark(58.0)
}

test "a key that's held down changes no answer, even if it's Enter on a side's button" {
  set_time_limit(300s)
  key = each("right", "enter")
  tab = open_page()
  begin_first_watch(tab)
  tab.focus("Right")
  tab.key_down(key)
  await_question(tab)
  tab.press("left")
  wait(at_once)
  tab.key_repeat(key)
  expect lit(tab) == ["Left"]
  tab.key_up(key)
  tab.press(key)
  expect lit(tab) == ["Right"] and sparks_done(tab) == 1
}

test "a practice answer is final" {
  tab = open_page()
  for button in ["Come aboard", "Try a few"] { tab.click(button) }
  await_question(tab)
  tab.press("left")
  wait(at_once)
  tab.press("right")
  expect tab.texts(css("h1")) == ["Yes, it was on the left"]
}

// Each dot's direction, answer and place, and each strip's level.
fn chart(tab: BrowserTab) -> List<(Text?, Text?)> {
  var marks = List<(Text?, Text?)>()
  for strip in 1..=3 {
    spans = ".strip:nth-of-type({strip}) span"
    for index in 1..=tab.count(css(spans)) {
      mark = css("{spans}:nth-child({index})")
      marks.push((tab.attribute(mark, "class"), tab.attribute(mark, "style")))
    }
  }

  marks
}

fn check_first_reading(tab: BrowserTab) {
  expect tab.has_text(css(".story"), "fitted to your eye")
  tab.click(skip)
  expect reading(tab) == [ahead_by(56), "From 48 sparks"] and logged(tab)[0] == (56, 15)
  expect tab.has_text(css(".report"), "give or take 15 ms")
  expect figures(tab) == [59, 53, 59, 53, 59, 53]
}

// rounds.tests has the same slips left as they are, which are too mixed to read.
test "slips that are put right give the reading and chart of an eye that never slipped" {
  set_time_limit(600s)
  tab = open_page()
  _ = stand_first_round(tab, [sixty; 3], habits: Habits { slips: [4], puts_slips_right: true })
  check_first_reading(tab)
  mended = chart(tab)
  tab.click("Sail again")
  _ = stand_first_round(tab, [sixty; 3])
  check_first_reading(tab)
  expect chart(tab) == mended and mended.count(mark => mark.1 is not none) == 3 * (2 + 16)
}

test "slips can be put right in a further round" {
  set_time_limit(600s)
  tab = open_page()
  var player = stand_first_round(tab, [sixty; 3])
  for button in [skip, offer] { tab.click(button) }
  habits = Habits { input: :buttons, slips: [4, 6], puts_slips_right: true }
  for _ in 0..3 {
    player.stand_watch(sixty, habits: habits)
    wait(1s)
  }

  tab.click(skip)
  expect reading(tab) == [ahead_by(62), "From 96 sparks", "Before this round: 56 ± 15 ms."]
  expect tab.has_text(css(".report"), "give or take 9 ms") and logged(tab) == [(62, 9)]
}

test "a watch is one-sided by its answers as they were changed" {
  set_time_limit(600s)
  (changes, next_screen) = each((3, "Stiff breeze"), (2, dropped))
  tab = open_page()
  _ = stand_first_round(tab, [sixty; 3])
  for button in [skip, offer, "Take the watch"] { tab.click(button) }
  for answered in 0..16 {
    await_question(tab)
    tab.press("left")
    if answered < changes {
      wait(at_once)
      tab.press("right")
    }
  }

  expect tab.is_visible(next_screen)
}

test "the answer that ends a watch is final, even once the next watch has begun" {
  set_time_limit(600s)
  tab = open_page()
  var player = Player(tab)
  tab.click("Take the watch")
  for sea in 0..3 {
    player.answer(16, sixty)
    key = opposite(player.last_said).name
    wait(at_once)
    tab.press(key)
    if sea < 2 {
      wait(at_once)
      tab.click("Take the watch")
      tab.press(key)
      expect lit(tab).is_empty() and sparks_done(tab) == 0
    }
  }

  check_first_reading(tab)
}
