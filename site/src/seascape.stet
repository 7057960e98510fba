// The canvas that fills the window, and the loop that runs it.
import browser
import ./camera
import ./paint/scene
import ./stage { Cue, Stage }

pub view Seascape() {
  <canvas
    id="seascape"
    role="img"
    aria-label="A ship rolling at night"
    on.mount={await run(element)}
  ></canvas>
}

fn run(canvas: HTMLCanvasElement) {
  pen = canvas.get_context("2d") else return
  var stage = Stage()
  loop {
    now = (await Window.next_frame()).round().to_int_clamped()
    if not stage.wants_frame(now) { continue }
    frame = stage.advance(now, Cue { sea: :swell }, 0)
    (wide, high) = fit_to_window(canvas)
    scene.paint(pen, camera.whole_ship(wide, high, 0.0), frame, 0.0)
  }
}

// Returns the canvas's size in pixels. A very dense screen gets fewer than it has, to keep the
// frames coming on time.
fn fit_to_window(canvas: HTMLCanvasElement) -> (F64, F64) {
  (window_wide, window_high) = Window.size()
  density = min(window.device_pixel_ratio, 2600.0 / F64(max(1, max(window_wide, window_high))))
  wide = (F64(window_wide) * density).round().to_int_clamped(1, 2600)
  high = (F64(window_high) * density).round().to_int_clamped(1, 2600)
  if canvas.width != wide { canvas.width = wide }
  if canvas.height != high { canvas.height = high }
  (F64(wide), F64(high))
}
