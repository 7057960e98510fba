// The canvas that fills the window, and the loop that runs it.
import browser
import ./camera
import ./game
import ./paint/mood { Mood }
import ./paint/scene
import ./stage { Cue, Stage, widest_mark }
import ./swing { Heading, Sea }
import ./voyage { Voyage }

// One stage lasts as long as the page, so that it knows of every spark.
var stage = Stage()
var heading = Heading.rightward

pub view Seascape() {
  <canvas
    id="seascape"
    role="img"
    aria-label="A ship at night, rolling {@heading.name}"
    on.mount={await run(element)}
  ></canvas>
}

// The frame that's painted is the one that the voyage is given, with no wait between the two.
fn run(canvas: HTMLCanvasElement) {
  claim before Stage.advance(_, time) {
    last Window.next_frame returned ms and time == ms.round().to_int_clamped()
  }

  claim before scene.paint(frame: painted) {
    last Stage.advance returned made and identical(made, painted)
  }

  claim before game.see(seen) { last Stage.advance returned made and identical(made, seen) }
  claim before Stage.advance() {
    Stage.advance.calls.size == scene.paint.calls.size
      and Stage.advance.calls.size == game.see.calls.size
  }

  pen = canvas.get_context("2d") else return
  var mood = mood_for(game.trip)
  loop {
    now = (await Window.next_frame()).round().to_int_clamped()
    if not @stage.wants_frame(now) { continue }
    mark = Random.below(2 * widest_mark + 1) - widest_mark
    cue = cue_for(game.trip)
    frame = @stage.advance(now, cue, mark)
    if cue.is_still { mood = mood_for(game.trip) }
    mood.approach(mood_for(game.trip), F64(frame.step))
    (wide, high) = fit_to_window(canvas)
    scene.paint(pen, camera.whole_ship(wide, high, mood.eased_aside()), frame, mood.weather)
    game.see(frame)
    @heading = frame.swing.heading
  }
}

// For someone who has asked for less motion, the ship only rolls when there are sparks to see.
fn cue_for(trip: Voyage) -> Cue {
  is_resting = not trip.is_underway() and Window.matches_media("(prefers-reduced-motion: reduce)")
  if is_resting { Cue { sea: trip.sea(), is_still: true } } else { trip.cue() }
}

table weather_in(sea: Sea) -> F64 {
  :swell  => 0.0
  :breeze => 0.2
  :gale   => 0.45
}

fn mood_for(trip: Voyage) -> Mood {
  weather = if trip.phase is :storm_warning | :storm(_) { 1.0 } else { weather_in(trip.sea()) }
  Mood { weather, aside: if trip.is_underway() { 0.0 } else { 1.0 } }
}

const most_pixels = 2200

// Returns the canvas's size in pixels. A very dense screen gets fewer than it has, to keep the
// frames coming on time.
fn fit_to_window(canvas: HTMLCanvasElement) -> (F64, F64) {
  (window_wide, window_high) = Window.size()
  density =
    min(window.device_pixel_ratio, F64(most_pixels) / F64(max(1, max(window_wide, window_high))))
  wide = (F64(window_wide) * density).round().to_int_clamped(1, most_pixels)
  high = (F64(window_high) * density).round().to_int_clamped(1, most_pixels)
  if canvas.width != wide { canvas.width = wide }
  if canvas.height != high { canvas.height = high }
  (F64(wide), F64(high))
}
