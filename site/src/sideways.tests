// What there is to read, on a phone that's held sideways.
import test_tabs { BoundingBox, BrowserTab, css, wait }
import ./players { await_question, open_page }

with test_tabs

fn is_inside(inner: BoundingBox, outer: BoundingBox) -> Bool {
  outer.x <= inner.x
    and inner.x + inner.width <= outer.x + outer.width
    and outer.y <= inner.y
    and inner.y + inner.height <= outer.y + outer.height
}

// Nothing on the card is outside the window, or cut off by the edge of a frozen frame.
fn check_card_is_whole(tab: BrowserTab, wide: Int, high: Int) {
  window = BoundingBox { x: 0.0, y: 0.0, width: F64(wide), height: F64(high) }
  for box in tab.bounding_boxes(css(".story *")) { expect is_inside(box, window) }
  if tab.count(css(".frozen")) > 0 {
    frame = tab.bounding_box(css(".frozen"))
    for box in tab.bounding_boxes(css(".frozen *")) { expect is_inside(box, frame) }
  }
}

const phones = [(568, 320), (667, 331), (844, 390)]

test "the instructions open with their heading, orders and buttons in view" {
  (wide, high) = phones[each(0..phones.size)]
  tab = open_page()
  tab.resize(wide, high)
  tab.click("Come aboard")
  wait(1s)
  expect tab.is_visible("Watch the star") and tab.count(css(".story li")) == 3
  expect tab.texts(css("button")) == ["Try a few", "Skip practice"]
  check_card_is_whole(tab, wide, high)
}

test "a lesson opens with its heading, picture, caption and buttons in view" {
  set_time_limit(120s)
  (wide, high) = phones[each(0..phones.size)]
  tab = open_page()
  tab.resize(wide, high)
  for button in ["Come aboard", "Try a few"] { tab.click(button) }
  await_question(tab)
  tab.press("left")
  wait(1s)
  expect tab.texts(css("h1, figcaption > *, button")) == [
    "Yes, it was on the left",
    "45 cm behind",
    "Sweeping rightward, 150 ms apart",
    "Next spark",
    "Skip practice",
  ]
  check_card_is_whole(tab, wide, high)
}
