import random
import ./sailors { Eye, first_flash, stand_watch }
import ./stage { Cue }
import ./swing { Sea }
import ./wording

fn findings_for(eye: Eye) -> Findings {
  of(Sea.all.map(sea => stand_watch(sea, eye))) else panic("the watches are over")
}

expect of([]) is none
expect [30, 31, 40, 41].map(cautious) == [30, 40, 40, 41]

test "each kind of eye gets its verdict" {
  expect findings_for(Eye { lead: 60 }).verdict() == :ahead
  expect findings_for(Eye { lead: -40 }).verdict() == :behind
  expect findings_for(Eye { bias: 50 }).verdict() == :level
  expect findings_for(Eye { bias: 1000 }).verdict() == :one_sided
  expect findings_for(Eye { bias: -1000 }).verdict() == :one_sided
}

test "someone who keeps to one button in each watch gets no reading, even if it isn't the same one" {
  watches = [
    stand_watch(:swell, Eye { bias: 1000 }),
    stand_watch(:breeze, Eye { bias: -1000 }),
    stand_watch(:gale, Eye { bias: 1000 }),
  ]
  expect of(watches)?.verdict() == :one_sided
}

test "a watch with only one answer doesn't water down the others' lead" {
  watches = [
    stand_watch(:swell, Eye { lead: 90 }),
    stand_watch(:breeze, Eye { lead: 90 }),
    stand_watch(:gale, Eye { bias: 1000 }),
  ]
  found = of(watches) else panic("the watches are over")
  expect wording.verdict_headline(found) == "Your answers were too one-sided to read"
}

test "a lead that's beyond the widest offset is marked" {
  expect findings_for(Eye { lead: 300 }).is_at_limit
  expect findings_for(Eye { lead: 300 }).verdict() == :ahead
  expect not findings_for(Eye { lead: 100 }).is_at_limit
}

fn guess_through(sea: Sea, edit rng: random.Rng) -> Watch {
  var stood = Watch(sea)
  while stood.reading() is none {
    stood.record(
      first_flash(Cue { sea, aims: stood.aims() }),
      if rng.chance(0.5) { :left } else { :right },
    )
  }

  stood
}

test "at most one guesser in ten is told that they have a lead" {
  var rng = random.new(7), misled = 0
  for _ in 0..100 {
    watches = [
      guess_through(:swell, edit rng),
      guess_through(:breeze, edit rng),
      guess_through(:gale, edit rng),
    ]
    if of(watches)?.verdict() is some(:ahead | :behind) { misled += 1 }
  }

  expect misled <= 10
}

// An eye's lead in each of the three seas, and what stays the same from one to the next.
data Sailor { leads: [Int; 3], blur: F64, bias: Int = 0 }

const voyage_count = 2000

fn Sailor.sail(self, seed: Int) -> Findings {
  var rng = random.new(seed), watches = List<Watch>()
  for index, sea in Sea.all {
    eye = Eye { lead: @leads[index], bias: @bias }
    var stood = Watch(sea)
    while stood.reading() is none {
      flash = first_flash(Cue { sea, aims: stood.aims() })
      stood.record(flash, eye.judge_blurred(flash, @blur, edit rng))
    }

    watches.push(stood)
  }

  of(watches) else panic("the watches are over")
}

fn Sailor.voyages(self) -> List<Findings> { List.filled_by(voyage_count, seed => @sail(seed)) }

// The widest margins are the likeliest to hold, but nobody sees them, since those voyages go
// unread.
fn is_told(found: Findings) -> Bool { wording.verdict_detail(found).contains("give or take") }

test "the margin holds the true lead in nine voyages out of ten, and of those that give it" {
  set_time_limit(300s)
  sailor = each(
    Sailor { leads: [10; 3], blur: 8.0 },
    Sailor { leads: [60; 3], blur: 18.0 },
    Sailor { leads: [80; 3], blur: 50.0 },
    Sailor { leads: [130; 3], blur: 25.0 },
    Sailor { leads: [130; 3], blur: 35.0 },
    Sailor { leads: [-100; 3], blur: 35.0 },
    Sailor { leads: [30, 70, 110], blur: 25.0, bias: -20 },
  )

  truth = sailor.leads.sum() / 3
  voyages = sailor.voyages()
  told = voyages.filter(is_told)
  expect 5 * told.size >= 2 * voyage_count
  for counted in [voyages, told] {
    held = counted.count(found => (found.lead_ms - truth).abs() <= found.margin_ms)
    expect 10 * held >= 9 * counted.size
  }
}

// A margin that was wide enough for anything would pass the test above.
test "an ordinary eye is told of its lead in nine voyages out of ten" {
  set_time_limit(120s)
  voyages = Sailor { leads: [60; 3], blur: 18.0 }.voyages()
  expect 10 * voyages.count(found => found.verdict() == :ahead) >= 9 * voyage_count
  expect voyages.sum(found => found.margin_ms) <= 27 * voyage_count
}

test "a blurred eye with a liking for one side is given a lead in at most one voyage in twenty" {
  set_time_limit(120s)
  (bias, blur) = each((60, 25.0), (-40, 50.0))
  voyages = Sailor { leads: [0; 3], blur, bias }.voyages()
  expect 20 * voyages.count(found => found.verdict() is :ahead | :behind) <= voyage_count
}
