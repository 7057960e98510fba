// Finds sparks for the page tests. A film looks at every frame that the page paints, and goes by
// its pixels alone.
import test_tabs { BrowserTab, TestColor, css, wait }
import ./players { open_page, question }

const frame_ms = 50

// When a spark was painted, how many centimeters it was to the right of the lamp and the star, and
// how many its bright core was across.
pub data Sighting { at: Int, gap: F64, place: F64, width: F64 }

// The tab's frames are counted from the start of the test.
pub data Film { tab: BrowserTab, test_began: Moment, sightings: List<Sighting> = [] }

// Opens the page, and films it from its first screen. That's half a second into the test, so that
// the swell's sparks, which come every other second, keep clear of the whole seconds. See `stall`.
pub fn Film.new() -> Film {
  began = Clock.now()
  wait(500ms)
  Film.of(open_page(), began)
}

// A tab also gets a frame at the end of each wait. So the waits have to end on its own frames, or
// there would be others between them that go unseen.
pub fn Film.of(tab: BrowserTab, test_began: Moment) -> Film {
  tab.set_frame_rate(1000 / frame_ms)
  film = Film { tab, test_began }
  wait(Duration.from_ms(frame_ms - film.now() % frame_ms))
  film
}

pub fn Film.now(self) -> Int { (Clock.now() - @test_began).ms() }

fn Film.take_frame(edit self) {
  wait(Duration.from_ms(frame_ms))
  if @look() is some(sighting) { @sightings.push(sighting) }
}

// In the tests' window a pixel is 2 cm. Sparks fall within 50 pixels of the star, and a halo is too
// wide to fall between those that are tried.
fn Film.look(self) -> Sighting? {
  canvas = css("#seascape")
  if @tab.count(canvas) == 0 { return none }
  tried = List.filled_by(11, i => 155 + 9 * i)
  hit = try tried.first_where(x => is_halo(@tab.color_at(canvas, F64(x), 74.0)))
  beside = pixel_centers(hit - 35, hit + 36)
  lamp = middle(beside.filter(x => is_lamp(@tab.color_at(canvas, x, lamp_row(x)))))
  core = columns(@tab, canvas, lamp_row(lamp) - 7.5, hit - 18, hit + 19, is_spark)
  spark = middle(core)
  Sighting {
    at: @now(),
    gap: 2.0 * (spark - lamp),
    place: 2.0 * (spark - 200.0),
    width: 2.0 * F64(core.size),
  }
}

// The mast is 360 pixels high, so its lamp dips as it swings away from (200, 80).
fn lamp_row(x: F64) -> F64 { 440.0 - (360.0 * 360.0 - (x - 200.0).powi(2)).sqrt() }

pub fn Film.roll_until(edit self, is_done: fn(Film) -> Bool) {
  for _ in 0..30_000 / frame_ms {
    if is_done(self) { return }
    @take_frame()
  }

  panic("it didn't happen in thirty seconds")
}

// Stops on the next frame that has a spark.
pub fn Film.roll_to_spark(edit self) {
  count = @sightings.size
  @roll_until(film => film.sightings.size > count)
}

pub fn Film.latest(self) -> Sighting { @sightings.last() else panic("there has been no spark") }

pub fn Film.roll_to_question(edit self) { @roll_until(film => film.tab.is_visible(question)) }

pub fn Film.roll_to_landfall(edit self) { @roll_until(film => film.tab.count(css(".frozen")) > 0) }

pub fn Film.roll_for(edit self, ms: Int) {
  for _ in 0..ms / frame_ms { @take_frame() }
}

// The next frame takes 100 ms. Even the slowest tab has a frame on each whole second, which would
// cut that short.
pub fn Film.stall(edit self) {
  expect @now() % 1000 <= 900
  @tab.set_frame_rate(1)
  wait(100ms)
  @tab.set_frame_rate(1000 / frame_ms)
}

fn is_halo(color: TestColor) -> Bool { color.b > 60 and color.b > color.r + 25 }
pub fn is_spark(color: TestColor) -> Bool { color.b > 200 and color.b > color.r + 25 }
pub fn is_lamp(color: TestColor) -> Bool { color.r > 200 and color.r > color.b + 80 }

// The columns, in one row of a canvas, whose pixels have some color.
pub fn columns(
  tab: BrowserTab,
  canvas: Str,
  y: F64,
  from: Int,
  to: Int,
  has_color: fn(TestColor) -> Bool,
) -> List<F64> {
  pixel_centers(from, to).filter(x => has_color(tab.color_at(canvas, x, y)))
}

// A point on the edge of a pixel may be read from either side, which would skew a measurement.
fn pixel_centers(from: Int, to: Int) -> List<F64> {
  List.filled_by(to - from, i => F64(from + i) + 0.5)
}

pub fn middle(found: [F64]) -> F64 {
  expect not found.is_empty()
  found.sum() / F64(found.size)
}
