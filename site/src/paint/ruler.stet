// The marks that are drawn over a frozen frame.
import browser
import ../camera { Point }
import ../stage { Flash }
import ./brush { Pen, segment, stroke }

pub fn paint(pen: Pen, flash: Flash) {
  lamp = camera.lamp(flash.frame)
  spark = camera.spark(flash.frame) else panic("a flash has a spark")
  height = lamp.y - 44.0
  paint_plumb_line(pen, lamp, height, "rgb(255 196 110 / 0.7)")
  paint_plumb_line(pen, spark, height, "rgb(130 190 255 / 0.7)")
  pen.begin_path()
  segment(pen, lamp.x, height, spark.x, height)
  stroke(pen, 1.2, "#e9edf5")
  paint_arrow(pen, Point { x: lamp.x, y: lamp.y + 42.0 }, F64(flash.heading().sign))
}

fn paint_plumb_line(pen: Pen, point: Point, height: F64, color: Str) {
  pen.set_line_dash([1.5, 2.5])
  pen.begin_path()
  segment(pen, point.x, height - 4.0, point.x, point.y - 8.0)
  stroke(pen, 0.9, color)
  pen.set_line_dash(List<F64>())
}

// Shows which way the mast was going.
fn paint_arrow(pen: Pen, from: Point, sign: F64) {
  tip = from.x + sign * 46.0
  pen.begin_path()
  segment(pen, from.x + sign * 20.0, from.y, tip, from.y)
  for barb in [-4.0, 4.0] { segment(pen, tip - sign * 5.0, from.y + barb, tip, from.y) }
  stroke(pen, 1.3, "#ffc46e")
}
