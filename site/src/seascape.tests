import test_tabs { BrowserTab, TestColor, becomes_true, css, wait }
import ./estimate { Answer }
import ./film { Film, Sighting, columns, is_lamp }
import ./players {
  await_question, begin_first_watch, open_page, sparks_done, stand_first_round, sweep,
}
import ./sailors { Eye }

with test_tabs

// The window is 400 by 520, so a pixel is 2 cm and the upright masthead is at (200, 80).
test "the pole star shines in a dark sky" {
  tab = open_page()
  wait(100ms)
  expect tab.color_at(css("#seascape"), 200.0, 49.0).r > 240
  expect tab.color_at(css("#seascape"), 220.0, 49.0).r < 20
}

// In a wide window the ship stands aside for a briefing, and sliding would add to the mast's speed.
test "the star holds still in the middle from before a watch's first spark" {
  set_time_limit(120s)
  tab = open_page()
  tab.resize(800, 520)
  begin_first_watch(tab)
  wait(1400ms)
  for step in 0..40 {
    expect tab.color_at(css("#seascape"), 400.0, 49.0).r > 240
    wait(200ms)
    if step % 10 == 9 { tab.press("left") }
  }

  expect sparks_done(tab) >= 2
}

// The swell's masthead covers 0.3 cm in a millisecond, and the gap is right to within a pixel.
test "a spark is painted at its offset from the lamp in the same frame, and for that frame only" {
  set_time_limit(300s)
  var film = Film(), series = List.filled(2, List<Answer>())
  tab = film.tab
  begin_first_watch(tab)
  for count in 1..=3 {
    film.roll_to_spark()
    edit earlier = series[Int(sweep(tab))]
    offset = estimate.next_offset(earlier)
    expect film.latest().gap.is_near(0.3 * F64(offset), 2.0) and film.latest().width <= 28.0
    film.roll_to_question()
    expect film.sightings.size == count
    tab.click("Left")
    earlier.push(Answer { offset, said: :left })
  }
}

test "a pause on the frame that has a spark puts the spark out" {
  set_time_limit(120s)
  var film = Film()
  begin_first_watch(film.tab)
  film.roll_to_spark()
  film.tab.press("escape")
  film.roll_for(50)
  expect film.sightings.size == 1
}

// The picture at every twelfth pixel, which is too close for a spark to fall between.
fn sample_picture(tab: BrowserTab) -> List<(Int, Int, TestColor)> {
  var samples = List<(Int, Int, TestColor)>()
  for y in 1..520 by 12 {
    for x in 2..400 by 12 {
      samples.push((x, y, tab.color_at(css("#seascape"), F64(x), F64(y))))
    }
  }

  samples
}

// A pause paints the same frame again, without its spark.
test "a spark lights nothing beyond its halo, which is a twentieth of the window's width" {
  set_time_limit(300s)
  var film = Film()
  tab = film.tab
  begin_first_watch(tab)
  film.roll_to_spark()
  center = 200.0 + film.latest().place / 2.0
  lit = sample_picture(tab)
  tab.press("escape")
  film.roll_for(50)
  dark = sample_picture(tab)
  changed = lit.filter(sample => not dark.has(sample))
  expect not changed.is_empty()
  for (x, y, _) in changed { expect F64(x).is_near(center, 11.0) and y is 62..=83 }
}

test "with reduced motion the ship stands still until a watch begins" {
  tab = open_page()
  tab.set_reduced_motion(true)
  wait(300ms)
  lamp = columns(tab, css("#seascape"), 80.0, 150, 250, is_lamp)
  wait(700ms)
  expect not lamp.is_empty() and columns(tab, css("#seascape"), 80.0, 150, 250, is_lamp) == lamp
  begin_first_watch(tab)
  await_question(tab)
}

// A spark that lasted for two frames would fail this too.
fn check_spacing(sightings: [Sighting]) {
  for i in 1..sightings.size { expect sightings[i].at - sightings[i - 1].at >= 1500 }
}

test "painted sparks stay 1.5 seconds apart across an answer, a miss, a pause and a start over" {
  set_time_limit(300s)
  var film = Film()
  tab = film.tab
  begin_first_watch(tab)
  for key in ["left", "down"] {
    film.roll_to_question()
    tab.press(key)
  }

  film.roll_to_spark()
  for _ in 0..2 { tab.press("escape") }
  film.roll_to_spark()
  tab.click("Pause")
  film.roll_for(2500)
  expect film.sightings.size == 4

  tab.click("Resume")
  film.roll_to_spark()
  for button in ["Pause", "Start over", "Abandon ship"] { tab.click(button) }
  begin_first_watch(tab)
  film.roll_to_spark()
  film.roll_for(2500)
  expect film.sightings.size == 6
  check_spacing(film.sightings)
}

test "a painted spark that's followed by a stall can't be answered, and the next one can" {
  set_time_limit(300s)
  var film = Film()
  tab = film.tab
  begin_first_watch(tab)
  film.roll_to_spark()
  film.stall()
  film.roll_for(400)
  tab.press("left")
  expect tab.is_visible("The picture stuttered. Waiting for a smooth pass.")
    and sparks_done(tab) == 0
  film.roll_to_spark()
  film.roll_for(400)
  tab.press("left")
  expect sparks_done(tab) == 1
}

// The player presses a key in every frame from their return until the next spark.
test "no answer counts for a spark from before the tab was hidden, whenever and however briefly" {
  set_time_limit(600s)
  var film = Film()
  tab = film.tab
  is_practice = each(false, true)
  if is_practice {
    for button in ["Come aboard", "Try a few"] { tab.click(button) }
  } else {
    begin_first_watch(tab)
  }

  film.roll_to_spark()
  for (after_spark_ms, hidden) in [(0, 0ms), (100, 50ms), (150, 1s), (300, 0ms), (300, 10m)] {
    film.roll_for(after_spark_ms)
    tab.hide()
    wait(hidden)
    tab.show()
    (returned, count) = (film.now(), film.sightings.size)
    film.roll_until(rolled => {
      tab.press("left")
      expect tab.is_visible("Keep your eyes on the star.") and sparks_done(tab) == 0
      rolled.sightings.size > count
    })

    expect film.now() - returned >= 1500
  }

  film.roll_for(400)
  tab.press("left")
  expect if is_practice { tab.is_visible("Practice 1 of 4") } else { sparks_done(tab) == 1 }
}

// More than a quarter of sparks fall on each side, so this seldom takes many. Forty with none on
// one side would be a chance in a hundred thousand.
test "sparks fall both short of the star and beyond it" {
  set_time_limit(600s)
  var film = Film(), past_star = List<F64>()
  tab = film.tab
  begin_first_watch(tab)
  while not (past_star.any(cm => cm < -4.0) and past_star.any(cm => cm > 4.0)) {
    expect past_star.size < 40
    film.roll_to_spark()
    past_star.push(F64(sweep(tab).sign) * film.latest().place)
    film.roll_to_question()
    tab.press("down")
  }
}

// The gaps that the frozen frames' captions give, in centimeters to the right of the lamp.
fn captioned_gaps(tab: BrowserTab) -> List<F64> {
  details = tab.texts(css(".frozen small"))
  var gaps = List<F64>()
  for index, caption in tab.texts(css(".frozen strong")) {
    size = caption.strip_suffix(" cm ahead")?.to_float() else panic("{caption} isn't ahead")
    gaps.push(if details[index].contains("leftward") { -size } else { size })
  }

  gaps
}

// The gale's sweeps are 1.3 seconds apart, so here it's only the stage that keeps sparks apart.
test "a replayed storm keeps its sparks apart, and freezes all but the one that was paused over" {
  set_time_limit(600s)
  began = Clock.now()
  tab = open_page()
  _ = stand_first_round(tab, [Eye { lead: 10 }, Eye { lead: 10 }, Eye { lead: 40, bias: 15 }])
  tab.click("Ride it out")
  expect becomes_true(30s, () => sparks_done(tab) == 5)
  var film = Film.of(tab, began)
  film.roll_to_landfall()
  expect film.sightings.size == 1

  tab.click("Watch your storm again")
  film.roll_to_spark()
  for _ in 0..2 { tab.press("escape") }
  film.roll_to_landfall()
  check_spacing(film.sightings)
  (painted, frozen) = (film.sightings[2..], captioned_gaps(tab))
  expect painted.size == 6 and frozen.size == 6
  for index, sighting in painted { expect sighting.gap.is_near(frozen[index], 3.0) }
}
