// Shapes and colors that the whole scene uses.
import browser
import math { tau }

pub type Pen = CanvasRenderingContext2D

pub data Color { red: F64, green: F64, blue: F64 }

pub fn rgb(red: F64, green: F64, blue: F64) -> Color { Color { red, green, blue } }

pub fn mix(from: F64, to: F64, share: F64) -> F64 { from + (to - from) * share }

pub fn Color.toward(self, other: Color, share: F64) -> Color {
  rgb(mix(@red, other.red, share), mix(@green, other.green, share), mix(@blue, other.blue, share))
}

pub fn Color.css(self, opacity: F64 = 1.0) -> Text {
  "rgb({@red.round()} {@green.round()} {@blue.round()} / {opacity.to_fixed(3)})"
}

pub fn disc(pen: Pen, x: F64, y: F64, radius: F64, color: Str) {
  pen.fill_style = color
  pen.begin_path()
  pen.arc(x, y, radius, 0, tau)
  pen.fill()
}

// A round light that fades to nothing at its radius.
pub fn glow(pen: Pen, x: F64, y: F64, radius: F64, color: Color, opacity: F64) {
  light = pen.create_radial_gradient(x, y, 0, x, y, radius)
  light.add_color_stop(0, color.css(opacity: opacity))
  light.add_color_stop(0.35, color.css(opacity: opacity * 0.45))
  light.add_color_stop(0.7, color.css(opacity: opacity * 0.1))
  light.add_color_stop(1, color.css(opacity: 0.0))
  pen.fill_style = light
  pen.fill_rect(x - radius, y - radius, 2.0 * radius, 2.0 * radius)
}

// Adds a line to the current path.
pub fn segment(pen: Pen, from_x: F64, from_y: F64, to_x: F64, to_y: F64) {
  pen.move_to(from_x, from_y)
  pen.line_to(to_x, to_y)
}

// Strokes the current path.
pub fn stroke(pen: Pen, width: F64, color: Str) {
  pen.line_width = width
  pen.stroke_style = color
  pen.stroke()
}
