// Where things are in the scene, and how the scene is fitted to a canvas. The scene is measured in
// centimeters from where the masthead stands when the ship is upright, and y runs down.
import ./stage { Flash, Frame }

pub const mast_height = 720.0
pub const horizon = 570.0

// The spark is just above the lamp, so that neither hides the other when they're level.
pub const spark_lift = 15.0
pub const spark_radius = 20.0

pub data Point { x: F64, y: F64 }

pub const pole_star = Point { x: 0.0, y: -62.0 }

// The ship's roll, in radians, is worked out from the masthead's place and not the other way round.
pub fn roll(frame: Frame) -> F64 { (F64(frame.masthead()) / 10.0 / mast_height).asin() }

pub fn lamp(frame: Frame) -> Point {
  Point { x: F64(frame.masthead()) / 10.0, y: mast_height * (1.0 - roll(frame).cos()) }
}

pub fn spark(frame: Frame) -> Point? {
  Point { x: F64(try frame.spark) / 10.0, y: lamp(frame).y - spark_lift }
}

// The part of the scene that a canvas shows, and how many pixels it gives a centimeter.
pub data Camera { left: F64, top: F64, width: F64, height: F64, scale: F64 }

pub fn Camera.right(self) -> F64 { @left + @width }
pub fn Camera.bottom(self) -> F64 { @top + @height }

// Shows the whole ship on a canvas of this many pixels. As `aside` goes from 0 to 1, the ship makes
// room for text, which is to its left on a wide screen and below it on a tall one.
pub fn whole_ship(pixels_wide: F64, pixels_high: F64, aside: F64) -> Camera {
  scale = min(pixels_wide / 800.0, pixels_high / 1040.0)
  (width, height) = (pixels_wide / scale, pixels_high / scale)
  Camera {
    left: -width / 2.0 - aside * min(0.19 * width, (width - 800.0) / 2.0),
    top: -160.0 - (1.0 - aside) * 0.4 * (height - 1040.0),
    width,
    height,
    scale,
  }
}

// Shows the masthead and its spark on a canvas that's half as wide again as it's high.
pub fn close_up(flash: Flash, pixels_wide: F64) -> Camera {
  (width, height) = (240.0, 160.0)
  masthead = lamp(flash.frame)
  middle = masthead.x + F64(flash.gap) / 20.0
  Camera {
    left: middle - width / 2.0,
    top: masthead.y - 85.0,
    width,
    height,
    scale: pixels_wide / width,
  }
}
