// Looks at every frame that the page paints, and goes by its pixels alone.
import test_tabs { BrowserTab, TestColor, becomes_true, css, wait }
import ./players {
  begin_first_watch, columns, is_lamp, middle, open_page, question, sparks_done, stand_first_round,
}
import ./sailors { Eye }

with test_tabs

const frame_ms = 50

// When a spark was painted, and how many centimeters it was to the right of the lamp and the star.
pub data Sighting { at: Int, gap: F64, place: F64 }

pub data Film { tab: BrowserTab, now: Int = 0, sightings: List<Sighting> = [] }

// A tab also gets a frame at the end of each wait. So the waits have to end on its own frames, or
// there would be others between them that go unseen.
pub fn Film.new(tab: BrowserTab, opened: Moment) -> Film {
  tab.resize(400, 520, pixel_ratio: 0.6)  // A coarser canvas is quicker to read.
  tab.set_frame_rate(1000 / frame_ms)
  wait(Duration.from_ms(frame_ms - (Clock.now() - opened).ms() % frame_ms))
  Film { tab }
}

fn is_halo(color: TestColor) -> Bool { color.b > 60 and color.b > color.r + 25 }

// A pixel is 2 cm. Sparks fall within 50 pixels of the middle, and a halo is too wide to fall
// between those that are tried.
fn Film.take_frame(edit self) {
  wait(Duration.from_ms(frame_ms))
  @now += frame_ms
  canvas = css("#seascape")
  if @tab.count(canvas) == 0 { return }
  tried = List.filled_by(11, i => 155 + 9 * i)
  hit = tried.first_where(x => is_halo(@tab.color_at(canvas, F64(x), 74.0))) else return
  spark = middle(columns(@tab, canvas, 74.0, hit - 14, hit + 15, is_halo))
  lamp = middle(columns(@tab, canvas, 81.0, hit - 35, hit + 36, is_lamp))
  @sightings.push(Sighting { at: @now, gap: 2.0 * (spark - lamp), place: 2.0 * (spark - 200.0) })
}

pub fn Film.roll_until(edit self, is_done: fn(Film) -> Bool) {
  for _ in 0..30_000 / frame_ms {
    if is_done(self) { return }
    @take_frame()
  }

  panic("it didn't happen in thirty seconds")
}

pub fn Film.roll_to_spark(edit self) {
  count = @sightings.size
  @roll_until(film => film.sightings.size > count)
}

fn Film.roll_to_landfall(edit self) { @roll_until(film => film.tab.count(css(".frozen")) > 0) }

pub fn Film.roll_for(edit self, ms: Int) {
  for _ in 0..ms / frame_ms { @take_frame() }
}

// The next frame takes 100 ms.
pub fn Film.stall(edit self) {
  @tab.set_frame_rate(10)
  wait(100ms)
  @now += 100
  @tab.set_frame_rate(1000 / frame_ms)
}

// A spark that lasted for two frames would fail this too.
fn Film.check_spacing(self) {
  for i in 1..@sightings.size { expect @sightings[i].at - @sightings[i - 1].at >= 1500 }
}

test "painted sparks stay 1.5 seconds apart across an answer, a miss, a pause and a start over" {
  set_time_limit(300s)
  tab = open_page()
  var film = Film(tab, Clock.now())
  begin_first_watch(tab)
  for key in ["left", "down"] {
    film.roll_until(_ => tab.is_visible(question))
    tab.press(key)
  }

  film.roll_to_spark()
  for _ in 0..2 { tab.press("escape") }
  film.roll_to_spark()
  tab.click("Pause")
  film.roll_for(2500)
  expect film.sightings.size == 4

  tab.click("Resume")
  film.roll_to_spark()
  for button in ["Pause", "Start over", "Abandon ship"] { tab.click(button) }
  begin_first_watch(tab)
  film.roll_to_spark()
  film.roll_for(2500)
  expect film.sightings.size == 6
  film.check_spacing()
}

test "a painted spark that's followed by a stall can't be answered, and the next one can" {
  set_time_limit(300s)
  tab = open_page()
  var film = Film(tab, Clock.now())
  begin_first_watch(tab)
  film.roll_to_spark()
  film.stall()
  film.roll_for(400)
  tab.press("left")
  expect tab.is_visible("The picture stuttered. Waiting for a smooth pass.")
    and sparks_done(tab) == 0
  film.roll_to_spark()
  film.roll_for(400)
  tab.press("left")
  expect sparks_done(tab) == 1
}

// The player presses a key in every frame from their return until the next spark.
test "no answer counts for a spark from before the tab was hidden, whenever and however briefly" {
  set_time_limit(600s)
  tab = open_page()
  var film = Film(tab, Clock.now())
  is_practice = each(false, true)
  if is_practice {
    for button in ["Come aboard", "Try a few"] { tab.click(button) }
  } else {
    begin_first_watch(tab)
  }

  film.roll_to_spark()
  for (after_spark_ms, hidden) in [(0, 0ms), (100, 50ms), (150, 1s), (300, 0ms), (300, 10m)] {
    film.roll_for(after_spark_ms)
    tab.hide()
    wait(hidden)
    tab.show()
    (returned, count) = (film.now, film.sightings.size)
    film.roll_until(rolled => {
      tab.press("left")
      expect tab.is_visible("Keep your eyes on the star.") and sparks_done(tab) == 0
      rolled.sightings.size > count
    })

    expect film.now - returned >= 1500
  }

  film.roll_for(400)
  tab.press("left")
  expect if is_practice { tab.is_visible("Practice 1 of 4") } else { sparks_done(tab) == 1 }
}

test "sparks fall both short of the star and beyond it" {
  set_time_limit(300s)
  tab = open_page()
  var film = Film(tab, Clock.now()), past_star = List<F64>()
  begin_first_watch(tab)
  for round in 0..8 {
    film.roll_to_spark()
    sign = if tab.name_of(css("#seascape")).ends_with("leftward") { -1.0 } else { 1.0 }
    past_star.push(sign * film.sightings[round].place)
    wait(500ms)
    tab.press("down")
    wait(500ms)
  }

  expect past_star.any(cm => cm < -4.0) and past_star.any(cm => cm > 4.0)
}

// The gaps that the frozen frames' captions give, in centimeters to the right of the lamp.
fn captioned_gaps(tab: BrowserTab) -> List<F64> {
  details = tab.texts(css(".frozen small"))
  var gaps = List<F64>()
  for index, caption in tab.texts(css(".frozen strong")) {
    size = caption.strip_suffix(" cm ahead")?.to_float() else panic("{caption} isn't ahead")
    gaps.push(if details[index].contains("leftward") { -size } else { size })
  }

  gaps
}

// The gale's sweeps are 1.3 seconds apart, so here it's only the stage that keeps sparks apart.
test "a replayed storm keeps its sparks apart, and freezes all but the one that was paused over" {
  set_time_limit(600s)
  tab = open_page()
  opened = Clock.now()
  _ = stand_first_round(tab, [Eye { lead: 10 }, Eye { lead: 10 }, Eye { lead: 40, bias: 15 }])
  tab.click("Ride it out")
  expect becomes_true(30s, () => sparks_done(tab) == 5)
  var film = Film(tab, opened)
  film.roll_to_landfall()
  expect film.sightings.size == 1

  tab.click("Watch your storm again")
  film.roll_to_spark()
  for _ in 0..2 { tab.press("escape") }
  film.roll_to_landfall()
  film.check_spacing()
  (painted, frozen) = (film.sightings[2..], captioned_gaps(tab))
  expect painted.size == 6 and frozen.size == 6
  for index, sighting in painted { expect sighting.gap.is_near(frozen[index], 3.0) }
}
