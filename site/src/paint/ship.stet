// The ship, from astern. Here the origin is at the waterline, and the masthead is straight above
// it.
import browser
import ../camera { mast_height }
import ./brush { Pen, disc, glow, mix, rgb, segment, stroke }

const timber = "#0b0d14"
const moonlit = "rgb(150 170 198 / 0.6)"
const rope = "rgb(132 150 178 / 0.42)"
pub const lamplight = rgb(255, 184, 88)

const deck = -128.0
const crows_nest = -575.0

// Each sail hangs from a yard, and is as wide at its foot as the yard below.
data Sail { head: F64, foot: F64, head_reach: F64, foot_reach: F64 }

const sails = [
  Sail { head: -335.0, foot: -178.0, head_reach: 172.0, foot_reach: 184.0 },
  Sail { head: -455.0, foot: -340.0, head_reach: 124.0, foot_reach: 162.0 },
  Sail { head: -545.0, foot: -460.0, head_reach: 80.0, foot_reach: 116.0 },
]

pub fn paint(pen: Pen, roll: F64, seconds: F64) {
  pen.save()
  pen.translate(0, mast_height)
  pen.rotate(roll)
  for sail in sails { paint_sail(pen, sail, seconds) }
  paint_rigging(pen)
  paint_mast(pen)
  paint_crows_nest(pen)
  paint_hull(pen)
  paint_stern_lights(pen)
  pen.restore()
}

fn paint_sail(pen: Pen, sail: Sail, seconds: F64) {
  Sail { head, foot, head_reach, foot_reach } = sail
  middle = (head + foot) / 2.0
  belly = 20.0 + 3.0 * (1.7 * seconds + head).sin()
  canvas = pen.create_linear_gradient(-foot_reach, foot, foot_reach, head)
  canvas.add_color_stop(0, "#1a2438")
  canvas.add_color_stop(0.55, "#37455f")
  canvas.add_color_stop(1, "#76849c")
  pen.fill_style = canvas
  pen.begin_path()
  pen.move_to(-head_reach, head)
  pen.quadratic_curve_to(-foot_reach - 0.6 * belly, middle, -foot_reach, foot)
  pen.quadratic_curve_to(0, foot - 2.2 * belly, foot_reach, foot)
  pen.quadratic_curve_to(foot_reach + 0.6 * belly, middle, head_reach, head)
  pen.fill()

  pen.begin_path()
  for seam in -4..=4 {
    share = F64(seam) / 5.0
    hem = foot - 1.1 * belly * (1.0 - share * share)
    pen.move_to(share * head_reach, head)
    pen.quadratic_curve_to(share * (foot_reach + belly), middle, share * foot_reach, hem)
  }

  stroke(pen, 1.0, "rgb(8 12 24 / 0.3)")
  paint_spar(pen, -head_reach - 14.0, head, head_reach + 14.0, head, 5.0)
}

// A dark pole, with the moon on its upper right side.
fn paint_spar(pen: Pen, from_x: F64, from_y: F64, to_x: F64, to_y: F64, width: F64) {
  pen.begin_path()
  segment(pen, from_x + 1.2, from_y - 1.2, to_x + 1.2, to_y - 1.2)
  stroke(pen, width, moonlit)
  pen.begin_path()
  segment(pen, from_x, from_y, to_x, to_y)
  stroke(pen, width, timber)
}

fn paint_rigging(pen: Pen) {
  pen.begin_path()
  for side in [-1.0, 1.0] {
    for chain in [64.0, 82.0, 100.0] { segment(pen, side * 8.0, crows_nest, side * chain, deck) }
    for rung in 3..24 {
      share = F64(rung) / 24.0
      y = mix(crows_nest, deck, share)
      segment(pen, side * mix(8.0, 64.0, share), y, side * mix(8.0, 100.0, share), y)
    }

    for sail in sails {
      segment(pen, side * (sail.head_reach + 10.0), sail.head, 0.0, sail.head - 70.0)
    }

    segment(pen, side * sails[0].foot_reach, sails[0].foot, side * 108.0, deck + 20.0)
  }

  stroke(pen, 1.0, rope)
}

// The topmast is pale and thin, and is drawn evenly about its center line, since the player has to
// judge where it is.
fn paint_mast(pen: Pen) {
  paint_spar(pen, 0.0, deck + 10.0, 0.0, -340.0, 13.0)
  paint_spar(pen, 0.0, -340.0, 0.0, crows_nest, 9.0)
  pen.fill_style = "#b9b2a2"
  pen.begin_path()
  pen.move_to(-3.2, crows_nest)
  pen.line_to(-1.6, -mast_height)
  pen.line_to(1.6, -mast_height)
  pen.line_to(3.2, crows_nest)
  pen.fill()
}

fn paint_crows_nest(pen: Pen) {
  pen.begin_path()
  pen.round_rect(-20, crows_nest - 12.0, 40, 26, [2, 2, 9, 9])
  pen.fill_style = timber
  pen.fill()
  segment(pen, -20.0, crows_nest - 4.0, 20.0, crows_nest - 4.0)
  stroke(pen, 1.2, moonlit)
}

fn paint_hull(pen: Pen) {
  pen.begin_path()
  pen.move_to(-98, deck)
  pen.quadratic_curve_to(0, deck - 26.0, 98, deck)
  pen.bezier_curve_to(104, -90, 140, -40, 122, 20)
  pen.bezier_curve_to(100, 95, -100, 95, -122, 20)
  pen.bezier_curve_to(-140, -40, -104, -90, -98, deck)
  planks = pen.create_linear_gradient(-120, 30, 90, deck)
  planks.add_color_stop(0, "#06070c")
  planks.add_color_stop(1, "#2a201c")
  pen.fill_style = planks
  pen.fill()
  stroke(pen, 1.5, rope)

  pen.begin_path()
  for (y, reach) in [(deck + 12.0, 101.0), (-58.0, 120.0), (-48.0, 123.0)] {
    pen.move_to(-reach, y)
    pen.quadratic_curve_to(0, y - 24.0, reach, y)
  }

  stroke(pen, 2.0, lamplight.css(opacity: 0.34))
  paint_spar(pen, 0.0, -46.0, 0.0, 60.0, 8.0)
}

fn paint_stern_lights(pen: Pen) {
  glow(pen, 0.0, -92.0, 150.0, lamplight, 0.16)
  for place in -2..=2 {
    x = 36.0 * F64(place)
    y = -114.0 + 1.4 * F64(place * place)
    pen.fill_style = "#d9913d"
    pen.begin_path()
    pen.round_rect(x - 11.0, y, 22, 32, [9, 9, 1, 1])
    pen.fill()
    pen.begin_path()
    segment(pen, x, y, x, y + 32.0)
    segment(pen, x - 11.0, y + 15.0, x + 11.0, y + 15.0)
    stroke(pen, 2.0, "#241a14")
  }

  for x in [-90.0, 90.0] {
    paint_spar(pen, x, deck, x, deck - 16.0, 3.0)
    glow(pen, x, deck - 22.0, 46.0, lamplight, 0.4)
    disc(pen, x, deck - 22.0, 5.5, "#ffcd82")
  }
}
