// The rounds so far: those that have counted, and the one that's being stood.
import ./findings
import ./storm { Storm }
import ./swing { Sea }
import ./watch { RoundNumber, Watch }

pub type Rounds {
  // The three watches that the reading is made from, with every round that has counted, and the
  // same without the latest round.
  pub readonly counted: List<Watch> = [],
  pub readonly counted_before: List<Watch> = [],
  // The watches that are over, in a round that isn't.
  pub readonly finished: List<Watch> = [],
  // The frozen frames that the player left to stay out, which come back if the round is dropped.
  pub readonly left_behind: Storm? = none,
}
  // The reading has as many leftward sweeps as rightward ones in each sea, eight for each round.
  claim @counted.size == 0 or @counted.size == 3
  claim every i in 0..@counted.size {
    Int(@counted[i].sea) == i and is_stood(@counted[i], rounds_in(@counted))
  }
  // A round's watches are stood once each, from the swell to the gale.
  claim @finished.size < 3
  claim every i in 0..@finished.size {
    Int(@finished[i].sea) == i
      and is_stood(@finished[i], rounds_in(@counted) + 1)
      and goes_on_from(@finished[i], @counted)
  }
  // Staying out never makes a reading one-sided, and no one-sided watch of a further round is kept.
  claim if rounds_in(@counted) > 1 { findings.of(@counted)?.verdict() != :one_sided }
  claim if not @counted.is_empty() {
    every stood in @finished { not stood.is_one_sided() }
  }

pub spec fn rounds_in(counted: [Watch]) -> Int {
  if counted.is_empty() { 0 } else { counted[0].round }
}

spec fn is_stood(stood: Watch, rounds: Int) -> Bool {
  stood.round == rounds and stood.leftward.size == 8 * rounds and stood.rightward.size == 8 * rounds
}

// Whether a watch is in the next round, and begins with all the answers that have counted in its
// sea.
pub spec fn goes_on_from(stood: Watch, counted: [Watch]) -> Bool {
  stood.round == rounds_in(counted) + 1
    and if counted.get(Int(stood.sea)) is some(earlier) {
      stood.leftward[..8 * (stood.round - 1)] == earlier.leftward
        and stood.rightward[..8 * (stood.round - 1)] == earlier.rightward
    }
}

pub fn Rounds.new() -> Rounds { Rounds {} }

// The number of the round after those that have counted, unless none has or that was the last.
pub fn Rounds.further_round(self) -> RoundNumber? {
  RoundNumber.of((try @counted.first()).round + 1)
}

pub fn Rounds.begin_watch(self, sea: Sea) -> Watch {
  @counted.get(Int(sea))?.again() else Watch(sea)
}

// The third watch makes its round count. This is none if a further round has turned out too
// one-sided to go on with.
pub fn Rounds.after_watch(self, stood: Watch) -> Rounds? {
  proved require Int(stood.sea) == @finished.size and goes_on_from(stood, @counted)
  proved require stood.reading() is not none

  finished = @finished + [stood]
  if not @counted.is_empty() and is_too_one_sided(finished) { return none }
  if finished.size < Sea.all.size { return Rounds { ..self, finished } }
  Rounds { counted: finished, counted_before: @counted }
}

// The mean liking is only known once all three watches are over.
fn is_too_one_sided(finished: [Watch]) -> Bool {
  finished.any(stood => stood.is_one_sided())
    or (finished.size == Sea.all.size and findings.of(finished)?.verdict() == :one_sided)
}

pub fn Rounds.after_staying_out(take self, take left_behind: Storm?) -> Rounds {
  Rounds { ..self, left_behind }
}

pub fn Rounds.after_going_back(take self) -> Rounds {
  Rounds { ..self, finished: [], left_behind: none }
}
