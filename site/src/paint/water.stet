// The sea, as rows of waves from the horizon to the foot of the picture.
import browser
import ../camera { Camera, horizon }
import ./brush { Pen, mix, rgb, segment, stroke }
import ./sky { moon_x, scatter }

const row_count = 12
const rows_behind_ship = 8
const glints = scatter(3, 90)

pub fn paint_behind_ship(pen: Pen, view: Camera, seconds: F64, weather: F64) {
  for row in 0..rows_behind_ship { paint_row(pen, view, row, seconds, weather) }
}

pub fn paint_before_ship(pen: Pen, view: Camera, seconds: F64, weather: F64) {
  for row in rows_behind_ship..row_count { paint_row(pen, view, row, seconds, weather) }
  paint_moonlight(pen, view, seconds, weather)
}

fn paint_row(pen: Pen, view: Camera, row: Int, seconds: F64, weather: F64) {
  nearness = F64(row) / F64(row_count - 1)
  level = horizon + 290.0 * nearness.powi(2)
  height = mix(1.0, 13.0, nearness) * mix(1.0, 3.2, weather)
  length = mix(22.0, 120.0, nearness)

  pen.begin_path()
  pen.move_to(view.left - 20.0, view.bottom() + 20.0)
  for step in 0..=140 {
    x = view.left - 20.0 + (view.width + 40.0) * F64(step) / 140.0
    pen.line_to(x, level - height * wave(x / length + 2.4 * F64(row), seconds + F64(row)))
  }

  pen.line_to(view.right() + 20.0, view.bottom() + 20.0)
  crest = rgb(24, 46, 76).toward(rgb(30, 47, 58), weather).toward(rgb(9, 20, 36), nearness)
  water = pen.create_linear_gradient(0, level - height, 0, level + height + 50.0 * nearness + 8.0)
  water.add_color_stop(0, crest.css())
  water.add_color_stop(1, crest.toward(rgb(2, 6, 14), 0.5).css())
  pen.fill_style = water
  pen.fill()
  stroke(pen, mix(0.6, 1.8, nearness), rgb(165, 195, 220).css(opacity: mix(0.12, 0.24, weather)))
}

// A height from about -1 to 1, with sharp crests and round troughs.
fn wave(along: F64, seconds: F64) -> F64 {
  main = along + 1.3 * seconds
  0.7 * main.sin() - 0.18 * (2.0 * main).cos() + 0.3 * (2.3 * along - 0.9 * seconds).sin()
}

fn paint_moonlight(pen: Pen, view: Camera, seconds: F64, weather: F64) {
  for glint in glints {
    nearness = glint.down.powi(2)
    sway = (1.1 * seconds + 40.0 * glint.size).sin()
    x = moon_x(view) + (glint.across - 0.5) * mix(50.0, 190.0, nearness) + 8.0 * sway
    y = horizon + 4.0 + 250.0 * nearness
    reach = mix(4.0, 18.0, nearness) * (0.5 + glint.size)
    brightness = (0.3 + 0.2 * sway) * (1.0 - 0.8 * nearness) * (1.0 - weather).powi(2)
    pen.begin_path()
    segment(pen, x - reach, y, x + reach, y)
    stroke(pen, mix(1.0, 2.4, nearness), rgb(230, 228, 205).css(opacity: brightness))
  }
}
