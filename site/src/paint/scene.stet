// Paints a frame. All that moves is worked out from the frame, so it looks the same when it's
// painted again later.
import browser
import ../camera { Camera }
import ../stage { Frame }
import ./brush { Pen }
import ./sky
import ./water

pub fn paint(pen: Pen, view: Camera, frame: Frame, weather: F64) {
  seconds = F64(frame.clock) / 1000.0
  pen.set_transform(view.scale, 0, 0, view.scale, -view.left * view.scale, -view.top * view.scale)
  pen.line_cap = :round
  sky.paint(pen, view, seconds, weather)
  water.paint_behind_ship(pen, view, seconds, weather)
  water.paint_before_ship(pen, view, seconds, weather)
}
