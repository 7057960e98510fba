type FrameTime = Int where 10 <= it <= 80

// Runs a stage for twenty seconds, and returns each flash with its time.
fn flashes(cue: Cue, frame_ms: Int, mark: Mark = 0) -> List<(Int, Flash)> {
  var stage = Stage(), found = List<(Int, Flash)>()
  for count in 1..=20_000 / frame_ms {
    now = count * frame_ms
    if stage.advance(now, cue, mark).flash() is some(flash) { found.push((now, flash)) }
  }

  found
}

test "a spark is measured from the mast in its own frame, not from where the mast was due" {
  // The spark is due 50 ms before upright, but with frames of 32 ms it comes 32 ms before.
  (now, flash) = flashes(Cue { sea: :swell, aims: Aims { rightward: 50 } }, 32)[0]
  expect now == 3968
  expect flash.frame.masthead() == -96 and flash.frame.spark == 54
  expect flash.gap == 150 and flash.offset() == 50 and flash.lead_mm() == 150
}

test "a spark to the right of a leftward mast is behind it" {
  (_, flash) = flashes(Cue { sea: :gale, aims: Aims { leftward: 20 } }, 16)[0]
  expect flash.heading() == :leftward and flash.gap == 140 and flash.lead_mm() == -140
}

test "sparks keep coming, well apart and at the mark" (
  sea: Sea,
  offset: Offset,
  mark: Mark,
  frame_ms: FrameTime,
) {
  found = flashes(Cue { sea, aims: Aims { leftward: offset, rightward: offset } }, frame_ms, mark)
  expect found.size >= 5
  for i in 1..found.size {
    (now, flash) = found[i]
    expect now - found[i - 1].0 >= 1500
    place = (flash.frame.masthead() + flash.gap) * flash.heading().sign
    expect mark * sea.speed <= place < (mark + frame_ms) * sea.speed
  }
}

test "the sea never changes in the sweep that leads up to a spark" (
  legs: List<(Sea, Offset, Mark, FrameTime)>,
) {
  var stage = Stage(), now = 0, sweep: List<Swing> = [Swing()]
  for (sea, offset, mark, frame_ms) in legs {
    cue = Cue { sea, aims: Aims { leftward: offset, rightward: offset } }
    for _ in 0..60 {
      now += frame_ms
      frame = stage.advance(now, cue, mark)
      sweep.retain(swing => swing.heading == frame.swing.heading)
      sweep.push(frame.swing)
      if frame.spark is not none { expect sweep.all(swing => swing.sea == sea) }
    }
  }
}

test "there's no spark unless one is wanted, the ship is moving and the picture is smooth" {
  aims = Aims { leftward: 0, rightward: 0 }
  expect flashes(Cue { sea: :swell, aims }, 80).size > 0
  expect flashes(Cue { sea: :swell, aims }, 81).is_empty()
  expect flashes(Cue { sea: :swell }, 16).is_empty()
  expect flashes(Cue { sea: :swell, aims, is_still: true }, 16).is_empty()
}

test "a screen of 240 frames a second is drawn at 80, and one of 60 at 60" {
  for (rate, drawn) in [(240, 80), (60, 60)] {
    var stage = Stage(), count = 0
    for tick in 1..=rate {
      now = tick * 1000 / rate
      if not stage.wants_frame(now) { continue }
      _ = stage.advance(now, Cue { sea: :swell }, 0)
      count += 1
    }

    expect count == drawn
  }
}
