import random
import ./sailors { Eye, finish_watch, stand_watch }
import ./swing { Sea }
import ./wording

fn findings_for(eye: Eye) -> Findings {
  of(Sea.all.map(sea => stand_watch(sea, eye))) else panic("the watches are over")
}

expect of([]) is none
expect [30, 31, 40, 41].map(cautious) == [30, 40, 40, 41]

test "each kind of eye gets its verdict" {
  expect findings_for(Eye { lead: 60 }).verdict() == :ahead
  expect findings_for(Eye { lead: -40 }).verdict() == :behind
  expect findings_for(Eye { bias: 50 }).verdict() == :no_clear_lead
  expect findings_for(Eye { bias: 1000 }).verdict() == :one_sided
  expect findings_for(Eye { bias: -1000 }).verdict() == :one_sided
}

test "someone who keeps to one button in each watch gets no reading, even if it isn't the same one" {
  watches = [
    stand_watch(:swell, Eye { bias: 1000 }),
    stand_watch(:breeze, Eye { bias: -1000 }),
    stand_watch(:gale, Eye { bias: 1000 }),
  ]
  expect of(watches)?.verdict() == :one_sided
}

test "a watch with only one answer doesn't water down the others' lead" {
  watches = [
    stand_watch(:swell, Eye { lead: 90 }),
    stand_watch(:breeze, Eye { lead: 90 }),
    stand_watch(:gale, Eye { bias: 1000 }),
  ]
  found = of(watches) else panic("the watches are over")
  expect wording.verdict_headline(found) == "Your answers were too one-sided to read"
}

test "a lead that's beyond the widest offset is marked" {
  expect findings_for(Eye { lead: 300 }).is_at_limit
  expect findings_for(Eye { lead: 300 }).verdict() == :ahead
  expect not findings_for(Eye { lead: 100 }).is_at_limit
}

fn guess_through(sea: Sea, edit rng: random.Rng) -> Watch {
  finish_watch(Watch(sea), (_, _) => if rng.chance(0.5) { :left } else { :right })
}

test "at most one guesser in ten is told that they have a lead" {
  var rng = random.new(7), misled = 0
  for _ in 0..100 {
    watches = [
      guess_through(:swell, edit rng),
      guess_through(:breeze, edit rng),
      guess_through(:gale, edit rng),
    ]
    if of(watches)?.verdict() is some(:ahead | :behind) { misled += 1 }
  }

  expect misled <= 10
}

test "of the voyages that are read after a guessed gale, most but not all say that it disagreed" {
  var rng = random.new(7)
  slower = [stand_watch(:swell, Eye { lead: 60 }), stand_watch(:breeze, Eye { lead: 60 })]
  var were_read = List<Findings>()
  for _ in 0..200 {
    found = of([slower[0], slower[1], guess_through(:gale, edit rng)]) else panic("it's over")
    if is_told(found) { were_read.push(found) }
  }

  disagreed = were_read.count(found => found.gale_disagreed())
  expect were_read.size < 2 * disagreed < 2 * were_read.size
}

// An eye's lead in each of the three seas, and what stays the same from one to the next.
data Sailor { leads: [Int; 3], blur: F64, bias: Int = 0 }

const voyage_count = 2000

fn Sailor.stand_round(self, watches: [Watch], edit rng: random.Rng) -> List<Watch> {
  watches.map(begun => {
    eye = Eye { lead: @leads[Int(begun.sea)], bias: @bias }
    finish_watch(begun, (flash, _) => eye.judge_blurred(flash, @blur, edit rng))
  })
}

// The findings after each round that counts. The sailor stays out whenever it's offered, and stands
// a round again if it was too one-sided.
fn Sailor.sail(self, seed: Int, rounds: RoundNumber) -> List<Findings> {
  var rng = random.new(seed)
  var counted = @stand_round(Sea.all.map(sea => Watch(sea)), edit rng)
  var found: List<Findings> = [of(counted) else panic("the watches are over")]
  while found.size < rounds and found[0].verdict() != :one_sided {
    watches = @stand_round(counted.map(stood => stood.again()), edit rng)
    latest = of(watches) else panic("the watches are over")
    if latest.verdict() == :one_sided { continue }
    counted = watches
    found.push(latest)
  }

  found
}

fn Sailor.voyages(self, rounds: RoundNumber) -> List<List<Findings>> {
  List.filled_by(voyage_count, seed => @sail(seed, rounds))
}

fn has_figure(found: Findings) -> Bool { found.verdict() is :ahead | :behind }

// The widest margins are the likeliest to hold, but nobody sees them, since those voyages go
// unread.
fn is_told(found: Findings) -> Bool { wording.explanation(found, false).contains("give or take") }

test "each round's margin holds the true lead in nine voyages of ten, and of those that give it" {
  set_time_limit(600s)
  sailor = each(
    Sailor { leads: [10; 3], blur: 8.0 },
    Sailor { leads: [60; 3], blur: 18.0 },
    Sailor { leads: [80; 3], blur: 50.0 },
    Sailor { leads: [130; 3], blur: 25.0 },
    Sailor { leads: [130; 3], blur: 35.0 },
    Sailor { leads: [-100; 3], blur: 35.0 },
    Sailor { leads: [30, 70, 110], blur: 25.0, bias: -20 },
  )

  truth = sailor.leads.sum() / 3
  voyages = sailor.voyages(3)
  for round in 0..3 {
    reached = voyages.filter_map(rounds => rounds.get(round))
    told = reached.filter(is_told)
    expect 5 * told.size >= 2 * voyage_count
    for counted in [reached, told] {
      held = counted.count(found => (found.lead_ms - truth).abs() <= found.margin_ms)
      expect 10 * held >= 9 * counted.size
    }
  }
}

// A margin that was wide enough for anything would pass the test above.
test "an ordinary eye is told of its lead in nine voyages out of ten" {
  set_time_limit(120s)
  voyages = Sailor { leads: [60; 3], blur: 18.0 }.voyages(1).map(rounds => rounds[0])
  expect 10 * voyages.count(found => found.verdict() == :ahead) >= 9 * voyage_count
  expect voyages.sum(found => found.margin_ms) <= 27 * voyage_count
}

test "a lead of 40 with a blur of 35 gets a figure after two rounds in three voyages out of four" {
  set_time_limit(300s)
  voyages = Sailor { leads: [40; 3], blur: 35.0 }.voyages(2)
  expect 4 * voyages.count(rounds => rounds.get(1)?.verdict() == :ahead) >= 3 * voyage_count
}

test "an eye with no lead gets a figure, after any of its rounds, in at most one voyage in twenty" {
  set_time_limit(600s)
  (bias, blur) = each((60, 25.0), (-40, 50.0), (0, 18.0), (0, 35.0), (0, 50.0))
  voyages = Sailor { leads: [0; 3], blur, bias }.voyages(3)
  expect 20 * voyages.count(rounds => rounds.any(has_figure)) <= voyage_count
}
