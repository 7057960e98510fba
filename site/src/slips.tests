// Putting a slip right, as a player sees it.
import test_tabs { BrowserTab, css, role, wait }
import ./film { Film }
import ./players { await_question, begin_first_watch, open_page, question, sparks_done }

with test_tabs

const at_once = 200ms

fn lit(tab: BrowserTab) -> List<Text> { tab.texts(css(".said")) }

// A voyage at its first counted question, and the way that its spark's sweep was going.
type Scene { film: Film, sweep: Text }

fn Scene.new(tab: BrowserTab) -> Scene {
  var film = Film(tab, Clock.now())
  begin_first_watch(tab)
  film.roll_until(_ => tab.is_visible(question))
  Scene { film, sweep: tab.name_of(css("#seascape")) }
}

// There's one answer, and the next spark in its direction is painted so far to the right of the
// lamp. The swell's masthead covers 0.3 cm in a millisecond.
fn Scene.check_next_spark(edit self, offset_ms: F64) {
  tab = @film.tab
  for _ in 0..10 {
    @film.roll_to_spark()
    if tab.name_of(css("#seascape")) == @sweep {
      gap = @film.sightings[@film.sightings.size - 1].gap
      expect gap.is_near(0.3 * offset_ms, 3.0) and sparks_done(tab) == 1
      return
    }

    @film.roll_until(_ => tab.is_visible(question))
    tab.press("down")
  }

  panic("no spark came that way")
}

test "the side that was tapped last is lit, counts once, and places the next spark" {
  set_time_limit(300s)
  (sides, offset_ms) = each<(List<Text>, F64)>(
    (["Left", "Right"], -58.0),
    (["Left", "Right", "Left"], 58.0),
    (["Left", "Left"], 58.0),
  )
  tab = open_page()
  var scene = Scene(tab)
  for index, side in sides {
    if index > 0 { wait(at_once) }
    tab.tap(side)
    expect lit(tab) == [side] and sparks_done(tab) == 1
    expect tab.texts(role(:status)) == ["Keep your eyes on the star."]
  }

  scene.check_next_spark(offset_ms)
}

test "a change is lit for as long as an answer, and the side that stands isn't lit again" {
  tab = open_page()
  begin_first_watch(tab)
  await_question(tab)
  tab.press("left")
  wait(at_once)
  tab.press("right")
  wait(299ms)
  expect lit(tab) == ["Right"]
  tab.press("right")
  wait(1ms)
  expect lit(tab).is_empty()
}

test "a pause makes an answer final" {
  set_time_limit(300s)
  tab = open_page()
  var scene = Scene(tab)
  tab.press("left")
  for key in ["escape", "right", "escape", "right"] {
    wait(at_once)
    tab.press(key)
    expect not lit(tab).has("Right")
  }

  scene.check_next_spark(58.0)
}

test "hiding the tab makes an answer final" {
  set_time_limit(300s)
  tab = open_page()
  var scene = Scene(tab)
  tab.press("left")
  tab.hide()
  tab.show()
  tab.press("right")
  expect lit(tab) == ["Left"]
  scene.check_next_spark(58.0)
}

test "the next question makes an answer final, even if its spark was missed" {
  set_time_limit(300s)
  tab = open_page()
  var scene = Scene(tab)
  tab.press("left")
  scene.film.roll_until(_ => tab.is_visible(question))
  tab.click("Missed it")
  wait(at_once)
  tab.press("right")
  expect lit(tab).is_empty()
  scene.check_next_spark(58.0)
}

test "a key that's held down changes no answer, even if it's Enter on a side's button" {
  set_time_limit(300s)
  key = each("right", "enter")
  tab = open_page()
  begin_first_watch(tab)
  tab.focus("Right")
  tab.key_down(key)
  await_question(tab)
  tab.press("left")
  wait(at_once)
  tab.key_repeat(key)
  expect lit(tab) == ["Left"]
  tab.key_up(key)
  tab.press(key)
  expect lit(tab) == ["Right"] and sparks_done(tab) == 1
}

test "a practice answer is final" {
  tab = open_page()
  for button in ["Come aboard", "Try a few"] { tab.click(button) }
  await_question(tab)
  tab.press("left")
  wait(at_once)
  tab.press("right")
  expect tab.texts(css("h1")) == ["Yes, it was on the left"]
}
