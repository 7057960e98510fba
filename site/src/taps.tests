// Double taps and double clicks on an answer, as a player makes them.
import test_tabs { BrowserTab, css, wait }
import ./players { await_question, open_page }

with test_tabs

type Pointer = finger | mouse

// Presses a point of the target, and lets go when `held` is over.
fn Pointer.press(self, tab: BrowserTab, target: Str, x: F64, y: F64, held: Duration = 0ms) {
  if self == :finger {
    tab.finger_down(target, x, y)
    wait(held)
    tab.finger_up()
  } else {
    tab.point_at(target, x, y)
    tab.pointer_down()
    wait(held)
    tab.pointer_up()
  }
}

// The point is in the window, and has to be on the target.
fn Pointer.press_spot(self, tab: BrowserTab, target: Str, x: F64, y: F64) {
  box = tab.bounding_box(target)
  @press(tab, target, x - box.x, y - box.y)
}

test "a double tap on an answer doesn't press the lesson's button that appears under it" {
  set_time_limit(120s)
  pointer = each(Pointer.mouse, Pointer.finger)
  (answer, under, x) = each(("Right", "Skip practice", 230.0), ("Left", "Next spark", 80.0))
  tab = open_page()
  tab.resize(390, 800)
  for button in ["Come aboard", "Try a few"] { tab.click(button) }
  await_question(tab)
  pointer.press_spot(tab, answer, x, 736.0)
  wait(150ms)
  pointer.press_spot(tab, under, x, 736.0)
  wait(1s)
  expect tab.is_visible("Practice 1 of 4") and tab.is_focused("Next spark")
  pointer.press_spot(tab, "Skip practice", 230.0, 736.0)
  expect tab.is_visible("Watch 1 of 3")
}

// Answers, and then presses every button on the screen that follows, since in some window any of
// them may be under the answer. The last press begins in time, and ends too late for a double tap.
fn Pointer.fumble(self, tab: BrowserTab, answer: Str, kicker: Str) {
  await_question(tab)
  @press(tab, answer, 20.0, 20.0)
  buttons = tab.texts(css("button"))
  for pause in [0ms, 150ms, 250ms] {
    wait(pause)
    for button in buttons {
      @press(tab, button, 20.0, 20.0)
      expect tab.is_visible(kicker)
    }
  }

  @press(tab, buttons[buttons.size - 1], 20.0, 20.0, held: 600ms)
  expect tab.is_visible(kicker) and tab.is_focused(buttons[0])
  @press(tab, buttons[0], 20.0, 20.0)
  expect not tab.is_visible(kicker)
}

test "nothing on a lesson, a briefing or the warning can be pressed within 400 ms of an answer" {
  set_time_limit(300s)
  (pointer, wide, high) = each((Pointer.mouse, 640, 360), (Pointer.finger, 320, 568))
  tab = open_page()
  tab.resize(wide, high)
  for button in ["Come aboard", "Try a few"] { tab.click(button) }
  for number in 1..=4 { pointer.fumble(tab, "Right", "Practice {number} of 4") }
  wait(1s)
  tab.click("Take the watch")
  for kicker in ["Watch 2 of 3", "Watch 3 of 3", "No more questions"] {
    for _ in 0..15 {
      await_question(tab)
      tab.press("left")
    }

    pointer.fumble(tab, "Left", kicker)
  }

  expect tab.is_visible("The storm")
}

test "a click that comes just after those 400 ms works" {
  tab = open_page()
  for button in ["Come aboard", "Try a few"] { tab.click(button) }
  await_question(tab)
  tab.click("Left")
  wait(401ms)
  tab.click("Skip practice")
  expect tab.is_visible("Watch 1 of 3")
}
