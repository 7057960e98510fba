import ../lookout

test "the ship has stopped sliding before the lookout has settled" {
  var mood = Mood {}
  mood.approach(Mood { aside: 0.0 }, F64(lookout.settle_ms))
  expect mood.eased_aside() == 0.0
}
