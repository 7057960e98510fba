// The sky. Its weather runs from 0 for a clear night to 1 for the storm.
import browser
import random
import ../camera { Camera, horizon, pole_star }
import ./brush { Pen, disc, glow, mix, rgb, segment, stroke }

// Something that's scattered across the view. Each number is from 0 to 1.
pub data Speck { across: F64, down: F64, size: F64 }

pub fn scatter(seed: Int, count: Size) -> List<Speck> {
  var rng = random.new(seed)
  List.filled_by(count, _ => Speck { across: rng.float(), down: rng.float(), size: rng.float() })
}

const stars = scatter(1, 220)
const clouds = scatter(5, 18)

pub fn moon_x(view: Camera) -> F64 { view.left + 0.88 * view.width }
const moon_y = 300.0

pub fn paint(pen: Pen, view: Camera, seconds: F64, weather: F64) {
  paint_night(pen, view, weather)
  paint_stars(pen, view, weather)
  paint_moon(pen, view, weather)
  paint_clouds(pen, view, seconds, weather)
  paint_pole_star(pen)
}

fn paint_night(pen: Pen, view: Camera, weather: F64) {
  night = pen.create_linear_gradient(0, -200, 0, horizon)
  night.add_color_stop(0, rgb(3, 6, 18).toward(rgb(5, 7, 12), weather).css())
  night.add_color_stop(0.5, rgb(9, 19, 43).toward(rgb(13, 18, 27), weather).css())
  night.add_color_stop(1, rgb(36, 62, 96).toward(rgb(44, 56, 66), weather).css())
  pen.fill_style = night
  pen.fill_rect(view.left, view.top, view.width, view.height)
}

// The stars don't twinkle, and none is near the masthead's path, so none can be taken for a spark.
fn paint_stars(pen: Pen, view: Camera, weather: F64) {
  for star in stars {
    x = view.left + star.across * view.width
    y = mix(view.top, horizon - 40.0, star.down)
    if x.abs() < 240.0 and -110.0 < y < 70.0 { continue }
    brightness = mix(0.2, 0.8, star.size.powi(3)) * (1.0 - weather) * (1.0 - 0.6 * star.down)
    disc(pen, x, y, mix(0.8, 1.9, star.size.powi(3)), rgb(235, 232, 220).css(opacity: brightness))
  }
}

fn paint_moon(pen: Pen, view: Camera, weather: F64) {
  x = moon_x(view)
  clearness = (1.0 - weather).powi(2)
  glow(pen, x, moon_y, 300.0, rgb(150, 175, 205), 0.3 - 0.1 * weather)
  glow(pen, x, moon_y, 70.0, rgb(240, 236, 215), 0.7 * clearness)
  disc(pen, x, moon_y, 26.0, rgb(236, 232, 212).css(opacity: clearness))
  for (across, down, radius) in [(-8.0, -7.0, 7.0), (7.0, 3.0, 9.0), (-6.0, 13.0, 4.0)] {
    glow(pen, x + across, moon_y + down, 1.6 * radius, rgb(130, 140, 150), 0.45 * clearness)
  }
}

// Clouds stay below the masthead, so that every spark has the same dark sky behind it.
fn paint_clouds(pen: Pen, view: Camera, seconds: F64, weather: F64) {
  span = view.width + 1200.0
  for index, cloud in clouds {
    drift = cloud.across * span - seconds * mix(5.0, 16.0, cloud.size)
    tint = if index % 3 == 0 { rgb(8, 13, 24) } else { rgb(92, 110, 134) }
    pen.save()
    pen.translate(view.left - 600.0 + drift.floor_mod(span), mix(190.0, 530.0, cloud.down))
    pen.scale(mix(3.0, 6.0, cloud.size), mix(0.35, 1.3, weather))
    glow(pen, 0.0, 0.0, 100.0, tint, mix(0.22, 0.5, weather))
    pen.restore()
  }
}

// This is what the player looks at. An eye that follows the mast loses the illusion.
fn paint_pole_star(pen: Pen) {
  (x, y) = (pole_star.x, pole_star.y)
  glow(pen, x, y, 16.0, rgb(255, 248, 225), 0.4)
  pen.begin_path()
  segment(pen, x - 11.0, y, x + 11.0, y)
  segment(pen, x, y - 11.0, x, y + 11.0)
  stroke(pen, 1.2, "rgb(255 248 225 / 0.7)")
  disc(pen, x, y, 2.8, "#fffbee")
}
