// Paints a frame. All that moves is worked out from the frame, so it looks the same when it's
// painted again later.
import browser
import ../camera { Camera, Point, spark_radius }
import ../stage { Frame }
import ./brush { Pen, disc, glow, rgb }
import ./rain
import ./ship
import ./sky
import ./water

// The scenery is spread over the view, and the canvas shows all of that unless there's a crop.
pub fn paint(pen: Pen, view: Camera, frame: Frame, weather: F64, crop: Camera? = none) {
  Camera { left, top, scale, .. } = (crop else view)
  seconds = F64(frame.clock) / 1000.0
  pen.set_transform(scale, 0, 0, scale, -left * scale, -top * scale)
  pen.line_cap = :round
  sky.paint(pen, view, seconds, weather)
  water.paint_behind_ship(pen, view, seconds, weather)
  ship.paint(pen, camera.roll(frame), seconds)
  water.paint_before_ship(pen, view, seconds, weather)
  rain.paint(pen, view, seconds, weather)
  paint_lamp(pen, camera.lamp(frame))
  if camera.spark(frame) is some(at) { paint_spark(pen, at) }
}

fn paint_lamp(pen: Pen, at: Point) {
  glow(pen, at.x, at.y, 16.0, ship.lamplight, 0.5)
  disc(pen, at.x, at.y, 5.0, "#ffc46e")
}

fn paint_spark(pen: Pen, at: Point) {
  glow(pen, at.x, at.y, spark_radius, rgb(70, 150, 255), 1.0)
  glow(pen, at.x, at.y, 9.0, rgb(170, 215, 255), 1.0)
  disc(pen, at.x, at.y, 4.0, "#c4e4ff")
}
