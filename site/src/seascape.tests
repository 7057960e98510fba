import test_tabs { BrowserTab, TestColor, css, wait }
import ./estimate { Answer }
import ./players {
  await_question, begin_first_watch, columns, is_lamp, is_spark, middle, open_page, sparks_done,
}

with test_tabs

// The window is 400 by 520, so a pixel is 2 cm and the upright masthead is at (200, 80).
test "the pole star shines in a dark sky" {
  tab = open_page()
  wait(100ms)
  expect tab.color_at(css("#seascape"), 200.0, 49.0).r > 240
  expect tab.color_at(css("#seascape"), 220.0, 49.0).r < 20
}

// In a wide window the ship stands aside for a briefing, and sliding would add to the mast's speed.
test "the star holds still in the middle from before a watch's first spark" {
  set_time_limit(120s)
  tab = open_page()
  tab.resize(800, 520)
  begin_first_watch(tab)
  wait(1400ms)
  for step in 0..40 {
    expect tab.color_at(css("#seascape"), 400.0, 49.0).r > 240
    wait(200ms)
    if step % 10 == 9 { tab.press("left") }
  }

  expect sparks_done(tab) >= 2
}

// This looks for the spark's halo, which is too wide to fall between the pixels that are tried.
fn shows_spark(tab: BrowserTab) -> Bool {
  List.filled_by(8, i => 179 + 6 * i).any(x => tab.color_at(css("#seascape"), F64(x), 73.0).b > 80)
}

// Stops on the next frame that has a spark, and returns how many pixels it's right of the lamp.
fn next_painted_gap(tab: BrowserTab) -> F64 {
  for _ in 0..150 {
    wait(60ms)
    if not shows_spark(tab) { continue }
    spark = columns(tab, css("#seascape"), 73.0, 165, 235, is_spark)
    expect spark.size <= 14
    return middle(spark) - middle(columns(tab, css("#seascape"), 80.0, 165, 235, is_lamp))
  }

  panic("no spark was painted")
}

test "a spark is painted at its offset from the lamp in the same frame, and for that frame only" {
  set_time_limit(120s)
  tab = open_page()
  begin_first_watch(tab)
  wait(1s)
  var answers = Map<Text, List<Answer>>()
  for _ in 0..3 {
    gap = next_painted_gap(tab)
    edit earlier = answers.get_or_insert(tab.name_of(css("#seascape")), [])
    offset = estimate.next_offset(earlier)
    expect gap.is_near(F64(offset) * 3.0 / 20.0, 1.0)
    wait(70ms)
    expect not shows_spark(tab)
    await_question(tab)
    tab.click("Left")
    earlier.push(Answer { offset, said: :left })
    wait(1s)
  }
}

test "a pause on the frame that has a spark puts the spark out" {
  set_time_limit(120s)
  tab = open_page()
  begin_first_watch(tab)
  wait(1s)
  _ = next_painted_gap(tab)
  tab.press("escape")
  wait(70ms)
  expect not shows_spark(tab)
}

// The picture at every twelfth pixel, which is too close for a spark to fall between.
fn sample_picture(tab: BrowserTab) -> List<(Int, Int, TestColor)> {
  var samples = List<(Int, Int, TestColor)>()
  for y in 1..520 by 12 {
    for x in 2..400 by 12 {
      samples.push((x, y, tab.color_at(css("#seascape"), F64(x), F64(y))))
    }
  }

  samples
}

// A pause paints the same frame again, without its spark.
test "a spark lights nothing beyond its halo, which is a twentieth of the window's width" {
  set_time_limit(300s)
  tab = open_page()
  begin_first_watch(tab)
  wait(1s)
  _ = next_painted_gap(tab)
  center = middle(columns(tab, css("#seascape"), 73.0, 165, 235, is_spark))
  lit = sample_picture(tab)
  tab.press("escape")
  wait(70ms)
  dark = sample_picture(tab)
  changed = lit.filter(sample => not dark.has(sample))
  expect not changed.is_empty()
  for (x, y, _) in changed { expect F64(x).is_near(center, 11.0) and y is 62..=83 }
}

test "with reduced motion the ship stands still until a watch begins" {
  tab = open_page()
  tab.set_reduced_motion(true)
  wait(300ms)
  lamp = columns(tab, css("#seascape"), 80.0, 150, 250, is_lamp)
  wait(700ms)
  expect not lamp.is_empty() and columns(tab, css("#seascape"), 80.0, 150, 250, is_lamp) == lamp
  begin_first_watch(tab)
  await_question(tab)
}
