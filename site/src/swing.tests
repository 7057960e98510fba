test "in a swell the masthead runs at 3 m/s, stops 2.25 m out, and comes back" {
  var swing = Swing(), places = List<Int>()
  for _ in 0..16 {
    for _ in 0..5 { swing.advance(50, :swell) }
    places.push(swing.masthead())
  }

  expect places[..8] == [750, 1500, 2063, 2250, 2063, 1500, 750, 0]
  expect places[8..] == places[..8].map(place => -place)
}

test "the masthead never jumps, even when the sea changes" (legs: List<(Step, Sea)>) {
  var swing = Swing()
  for (step, sea) in legs {
    for _ in 0..30 {
      before = swing.masthead()
      swing.advance(step, sea)
      expect (swing.masthead() - before).abs() <= 7 * step + 1
    }
  }
}

test "the heading is the way that the masthead moves" (sea: Sea) {
  var swing = Swing()
  for _ in 0..1000 {
    before = swing
    swing.advance(10, sea)
    if swing.heading == before.heading {
      expect (swing.masthead() - before.masthead()) * swing.heading.sign >= 0
    }
  }

  expect swing.sea == sea
}
