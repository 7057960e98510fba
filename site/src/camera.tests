import ./sailors
import ./stage { Aims, Cue, Stage }
import ./swing { Sea }

type Pixels = Int where 200 <= it <= 8000

test "on any screen the masthead stays in view, and a spark is small" (
  wide: Pixels,
  high: Pixels,
  sea: Sea,
  is_aside: Bool,
) {
  camera = whole_ship(F64(wide), F64(high), if is_aside { 1.0 } else { 0.0 })
  expect 2.0 * spark_radius * camera.scale <= 0.0501 * F64(min(wide, high))

  var stage = Stage()
  for count in 1..200 {
    at = lamp(stage.advance(count * 40, Cue { sea }, 0))
    expect camera.left + 30.0 < at.x < camera.right() - 30.0
    expect camera.top < pole_star.y < at.y < camera.bottom()
  }
}

test "the lamp is on the end of the rolled mast, and the spark is its gap away" {
  frame = sailors.first_flash(Cue { sea: :gale, aims: Aims { rightward: 100 } }).frame
  expect lamp(frame).x.is_near(mast_height * roll(frame).sin(), 1e-9)
  expect spark(frame) is some(at) and (at.x - lamp(frame).x).is_near(70.0, 1e-9)
}
