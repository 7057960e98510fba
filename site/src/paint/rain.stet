// Rain, which only falls in the storm. There's no lightning, so the sparks are the only flashes.
import browser
import ../camera { Camera }
import ./brush { Pen, mix, rgb, segment, stroke }
import ./sky { scatter }

const drops = scatter(8, 240)
const slant = -0.45

pub fn paint(pen: Pen, view: Camera, seconds: F64, weather: F64) {
  heaviness = (weather - 0.5) * 2.0
  if heaviness <= 0.0 { return }

  pen.begin_path()
  for drop in drops {
    fallen = drop.down * view.height + seconds * mix(700.0, 1200.0, drop.size)
    x = view.left + (drop.across * view.width + slant * fallen).floor_mod(view.width)
    y = view.top + fallen.floor_mod(view.height)
    length = mix(18.0, 46.0, drop.size)
    segment(pen, x, y, x + slant * length, y + length)
  }

  // The rain fades out toward the masthead, where it would hide a spark.
  wet = pen.create_linear_gradient(0, 0, 0, 320)
  wet.add_color_stop(0, rgb(190, 200, 210).css(opacity: 0.06 * heaviness))
  wet.add_color_stop(1, rgb(190, 200, 210).css(opacity: 0.26 * heaviness))
  pen.stroke_style = wet
  pen.line_width = 1.2
  pen.stroke()
}
