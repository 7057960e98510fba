import test_tabs { BrowserTab, css, wait }
import ./players { await_question, open_page }

with test_tabs

type Pointer = finger | mouse

// Presses a point of the target, and lets go when `held` is over.
fn Pointer.press(self, tab: BrowserTab, target: Str, x: F64, y: F64, held: Duration = 0ms) {
  if self == :finger {
    tab.finger_down(target, x, y)
    wait(held)
    tab.finger_up()
  } else {
    tab.point_at(target, x, y)
    tab.pointer_down()
    wait(held)
    tab.pointer_up()
  }
}

// The point is in the window, and has to be on the target.
fn Pointer.press_spot(self, tab: BrowserTab, target: Str, x: F64, y: F64) {
  box = tab.bounding_box(target)
  @press(tab, target, x - box.x, y - box.y)
}

test "a double tap on an answer doesn't press the lesson's button that appears under it" {
  set_time_limit(120s)
  pointer = each(Pointer.mouse, Pointer.finger)
  (answer, under, x) = each(("Right", "Skip practice", 230.0), ("Left", "Next spark", 80.0))
  tab = open_page()
  tab.resize(390, 800)
  for button in ["Come aboard", "Try a few"] { tab.click(button) }
  await_question(tab)
  pointer.press_spot(tab, answer, x, 736.0)
  wait(150ms)
  pointer.press_spot(tab, under, x, 736.0)
  wait(1s)
  expect tab.is_visible("Practice 1 of 4") and tab.is_focused("Next spark")
  pointer.press_spot(tab, "Skip practice", 230.0, 736.0)
  expect tab.is_visible("Watch 1 of 3")
}
