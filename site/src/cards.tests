// What there is to read before and between the watches, and how it fits a small window.
import test_tabs { BoundingBox, BrowserTab, css, wait }
import ./players { Habits, Player, await_question, offer, open_page, sixty, skip }
import ./sailors { Eye }

with test_tabs

// Small phones, upright and on their sides, with and without a browser's bars. Then both sides of
// the height at which cards close up, and larger windows.
const windows = [
  (320, 568), (360, 640), (568, 320), (568, 360), (568, 430), (640, 360), (667, 331), (667, 375),
  (740, 360), (844, 320), (844, 390), (932, 430), (568, 545), (932, 544), (932, 545), (1280, 320),
  (1280, 720),
]

// A coarser canvas is quicker to paint.
fn resize(tab: BrowserTab, wide: Int, high: Int) { tab.resize(wide, high, pixel_ratio: 0.25) }

fn is_inside(inner: BoundingBox, outer: BoundingBox) -> Bool {
  outer.x <= inner.x
    and inner.x + inner.width <= outer.x + outer.width
    and outer.y <= inner.y
    and inner.y + inner.height <= outer.y + outer.height
}

// Nothing on the card is outside the window, or cut off by the edge of a frozen frame.
fn check_card_is_whole(tab: BrowserTab, wide: Int, high: Int) {
  window = BoundingBox { x: 0.0, y: 0.0, width: F64(wide), height: F64(high) }
  for box in tab.bounding_boxes(css(".story *")) { expect is_inside(box, window) }
  if tab.count(css(".frozen")) > 0 { check_frame_is_whole(tab) }
}

fn check_frame_is_whole(tab: BrowserTab) {
  frame = tab.bounding_box(css(".frozen"))
  for box in tab.bounding_boxes(css(".frozen *")) { expect is_inside(box, frame) }
}

fn check_card_in_every_window(tab: BrowserTab) {
  for (wide, high) in windows { check_card_in(tab, wide, high) }
}

// No word or button is left out to make the card fit.
fn check_card_in(tab: BrowserTab, wide: Int, high: Int) {
  shown = tab.texts(css(".story *"))
  resize(tab, wide, high)
  expect tab.texts(css(".story *")) == shown
  check_card_is_whole(tab, wide, high)
  resize(tab, 400, 520)
}

test "the instructions open with their heading, orders and buttons in view" {
  set_time_limit(120s)
  (wide, high) = windows[each(0..windows.size)]
  tab = open_page()
  resize(tab, wide, high)
  tab.click("Come aboard")
  wait(1s)
  expect tab.is_visible("Watch the star") and tab.count(css(".story li")) == 3
  expect tab.texts(css("button")) == ["Try a few", "Skip practice"]
  check_card_is_whole(tab, wide, high)
}

test "a lesson opens with its heading, picture, caption and buttons in view" {
  set_time_limit(120s)
  (wide, high) = windows[each(0..windows.size)]
  tab = open_page()
  resize(tab, wide, high)
  for button in ["Come aboard", "Try a few"] { tab.click(button) }
  await_question(tab)
  tab.press("left")
  wait(1s)
  expect tab.texts(css("h1, figcaption > *, button")) == [
    "Yes, it was on the left",
    "45 cm behind",
    "Sweeping rightward, 150 ms apart",
    "Next spark",
    "Skip practice",
  ]
  check_card_is_whole(tab, wide, high)
}

test "a lesson that's too tall for its window scrolls, and doesn't crop its frozen frame" {
  set_time_limit(120s)
  tab = open_page()
  for button in ["Come aboard", "Try a few"] { tab.click(button) }
  await_question(tab)
  tab.press("left")
  for (wide, high) in [(568, 200), (280, 320)] {
    resize(tab, wide, high)
    check_frame_is_whole(tab)
  }
}

// The first screen has its longest line from the log, and the warnings are those with the most
// words and the most buttons.
test "every card of a voyage is whole in windows down to 568 by 320, and 320 by 568" {
  set_time_limit(600s)
  tab = open_page()
  log =
    `{"entries":[{"at":"2027-02-27T09:00:00Z","lead_ms":-150,"margin_ms":27,"may_be_more":true}]}`
  tab.store(:local, "logbook", log)
  tab.reload()
  expect tab.has_text(css(".story"), "or further behind")
  check_card_in_every_window(tab)
  tab.click("Come aboard")
  check_card_in_every_window(tab)
  for button in ["Try a few", "Next spark", "Next spark", "Next spark"] {
    tab.click(button)
    await_question(tab)
    tab.press("right")
    check_card_in_every_window(tab)
  }

  tab.click("Finish practice")
  wait(1s)
  var player = Player { tab }
  for eye in [sixty, sixty, Eye { lead: 5 }] {
    check_card_in_every_window(tab)
    player.stand_watch(eye)
  }

  expect tab.has_text(css(".story"), "The gale disagreed")
  check_card_in_every_window(tab)
  for button in [skip, offer] { tab.click(button) }
  for _ in 0..3 {
    check_card_in_every_window(tab)
    player.stand_watch(sixty, habits: Habits { slips: [4, 6] })
  }

  expect tab.has_text(css(".story"), "too mixed") and tab.is_visible(offer)
  check_card_in_every_window(tab)
}

const hint = "If you press the wrong side, press the other one straight away."

// It's the only card that has to fit this window. The test above tries it in the others.
fn check_swell_briefing(tab: BrowserTab, buttons: Int) {
  expect tab.is_visible(hint) and tab.count(css(".story button")) == buttons
  check_card_in(tab, 320, 460)
}

test "only the swell's briefing tells of putting a slip right, and it still fits 320 by 460" {
  set_time_limit(600s)
  tab = open_page()
  var player = Player(tab)
  check_swell_briefing(tab, 1)
  for sea in 0..3 {
    expect tab.is_visible(hint) == (sea == 0)
    player.stand_watch(sixty)
  }

  for button in [skip, offer] { tab.click(button) }
  check_swell_briefing(tab, 2)
}
