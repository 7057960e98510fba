import random
import ./sailors { Eye, first_flash, stand_watch }
import ./stage { Cue }
import ./swing { Sea }

fn findings_for(eye: Eye) -> Findings {
  of(Sea.all.map(sea => stand_watch(sea, eye))) else panic("the watches are over")
}

expect of([]) is none

test "each kind of eye gets its verdict" {
  expect findings_for(Eye { lead: 60 }).verdict() == :ahead
  expect findings_for(Eye { lead: -40 }).verdict() == :behind
  expect findings_for(Eye { bias: 50 }).verdict() == :level
  expect findings_for(Eye { bias: 1000 }).verdict() == :one_sided
  expect findings_for(Eye { bias: -1000 }).verdict() == :one_sided
}

test "a lead that's beyond the widest offset is marked" {
  expect findings_for(Eye { lead: 300 }).is_at_limit
  expect not findings_for(Eye { lead: 100 }).is_at_limit
}

fn guess_through(sea: Sea, edit rng: random.Rng) -> Watch {
  var stood = Watch(sea)
  while stood.reading() is none {
    stood.record(
      first_flash(Cue { sea, aims: stood.aims() }),
      if rng.chance(0.5) { :left } else { :right },
    )
  }

  stood
}

test "at most one guesser in ten is told that they have a lead" {
  var rng = random.new(7), misled = 0
  for _ in 0..100 {
    watches = [
      guess_through(:swell, edit rng),
      guess_through(:breeze, edit rng),
      guess_through(:gale, edit rng),
    ]
    if of(watches)?.verdict() is some(:ahead | :behind) { misled += 1 }
  }

  expect misled <= 10
}
