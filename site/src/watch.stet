// A watch is the set of sparks that are judged in one sea. Each further round adds to it.
import ./estimate { Answer, Side }
import ./stage { Aims, Cue, Flash, Offset }
import ./swing { Heading, Sea }

pub const sparks_each_way = 8
pub const sparks_in_round = 2 * sparks_each_way * Sea.all.size

pub type RoundNumber = Int where 1 <= it <= 3

// Whether a direction may have another spark. Letting it get two ahead, and not one, means that
// there's less waiting for the right sweep.
pub fn is_due(done: Size, done_other_way: Size, quota: Size) -> Bool {
  done < quota and done < done_other_way + 2
}

// Each direction has its own answers, and its own search for the level.
pub type Watch {
  pub readonly sea: Sea,
  pub readonly round: RoundNumber = 1,
  pub readonly leftward: List<Answer> = [],
  pub readonly rightward: List<Answer> = [],
}
  claim 8 * (@round - 1) <= @leftward.size <= 8 * @round
  claim 8 * (@round - 1) <= @rightward.size <= 8 * @round
  claim -2 <= @leftward.size - @rightward.size <= 2
  claim follows_search(@leftward) and follows_search(@rightward)

spec fn follows_search(answers: [Answer]) -> Bool {
  every i in 0..answers.size { answers[i].offset == estimate.next_offset(answers[..i]) }
}

pub fn Watch.new(sea: Sea) -> Watch { Watch { sea } }

// The same watch in the next round, whose searches go on from these answers.
pub fn Watch.again(self) -> Watch {
  require @answered() == 2 * sparks_each_way and @round < 3

  Watch { ..self, round: @round + 1 }
}

// How many answers each direction had before this round, and will have after it.
fn Watch.carried(self) -> Size { (@round - 1) * sparks_each_way }
fn Watch.quota(self) -> Size { @round * sparks_each_way }

// This counts only the answers of this round.
pub fn Watch.answered(self) -> Int { @leftward.size + @rightward.size - 2 * @carried() }

// Whether one side got all sixteen answers of this round, apart from a slip or two.
pub fn Watch.is_one_sided(self) -> Bool {
  answers = @leftward[@carried()..] + @rightward[@carried()..]
  Side.all.any(side => answers.count(answer => answer.said == side) >= 2 * sparks_each_way - 2)
}

fn Watch.wants(self, heading: Heading) -> Bool {
  match heading {
    :leftward => is_due(@leftward.size, @rightward.size, @quota())
    :rightward => is_due(@rightward.size, @leftward.size, @quota())
  }
}

pub fn Watch.aims(self) -> Aims {
  // A watch asks for sparks until it's over.
  claim (result.leftward is none and result.rightward is none) == (@answered() == 16)

  Aims {
    leftward: if @wants(:leftward) { estimate.next_offset(@leftward) } else { none },
    rightward: if @wants(:rightward) { estimate.next_offset(@rightward) } else { none },
  }
}

fn Watch.asked_for(self, flash: Flash) -> Bool { Cue { sea: @sea, aims: @aims() }.asks_for(flash) }

// The answer is kept with the offset that the spark had in its frame.
pub fn Watch.record(edit self, flash: Flash, said: Side) {
  spec counts = old @asked_for(flash)
  spec added = [Answer { offset: flash.offset(), said }]
  claim @sea == old @sea and @round == old @round
  claim if counts and flash.heading() == :leftward {
    @leftward == old @leftward + added
  } else {
    @leftward == old @leftward
  }

  claim if counts and flash.heading() == :rightward {
    @rightward == old @rightward + added
  } else {
    @rightward == old @rightward
  }

  if not @asked_for(flash) { return }
  edit answers = if flash.heading() == :leftward { @leftward } else { @rightward }
  answers.push(Answer { offset: flash.offset(), said })
}

// The latest answer for a direction, unless it's from an earlier round.
pub fn Watch.last_answer(self, heading: Heading) -> Answer? {
  answers = if heading == :leftward { @leftward } else { @rightward }
  if answers.size > @carried() { answers[answers.size - 1] } else { none }
}

// No spark has been counted since that answer, so the search is as if it had always been this side.
pub fn Watch.change_last_answer(edit self, heading: Heading, said: Side) {
  proved require @last_answer(heading) is not none

  edit answers = if heading == :leftward { @leftward } else { @rightward }
  answers[answers.size - 1].said = said
}

// What a finished watch found: the offset that looked level in each direction.
pub data Reading { sea: Sea, leftward: Offset, rightward: Offset }

pub fn Watch.reading(self) -> Reading? {
  // There's a reading just when both directions have had all their sparks.
  claim (result is not none) == (@leftward.size == 8 * @round and @rightward.size == 8 * @round)

  // Each direction's figure is the level of its own answers, from every round.
  claim if result is some(reading) {
    reading.sea == @sea
      and reading.leftward == estimate.level(@leftward)
      and reading.rightward == estimate.level(@rightward)
  }

  if @answered() < 2 * sparks_each_way { return none }
  Reading { sea: @sea, leftward: estimate.level(@leftward), rightward: estimate.level(@rightward) }
}

// How far in front of the mast a spark has to be to look level. That part of the two offsets
// changes sign with the direction, and a liking for one side doesn't.
pub fn Reading.lead_ms(self) -> Int {
  claim (2 * result - (@rightward - @leftward)).abs() <= 1

  (@rightward - @leftward) / 2
}

// How far to the right a spark has to be to look level, whichever way the mast is going.
pub fn Reading.bias_ms(self) -> Int {
  claim (2 * result - (@rightward + @leftward)).abs() <= 1

  (@rightward + @leftward) / 2
}

pub fn Reading.lead_mm(self) -> Int { @lead_ms() * @sea.speed }

// Moving both levels to one side, by any amount, leaves the lead as it was.
pub proof fn bias_is_not_lead(plain: Reading, biased: Reading, bias: Int) {
  require biased.leftward == plain.leftward + bias and biased.rightward == plain.rightward + bias
  claim biased.lead_ms() == plain.lead_ms()
}

// Whether sparks at the same offset in the same round always got the same answer, whichever way the
// mast was going.
pub spec fn ignores_heading(leftward: [Answer], rightward: [Answer]) -> Bool {
  every i in 0..leftward.size {
    every j in 0..rightward.size {
      (one, other) = (leftward[i], rightward[j])
      i / 8 != j / 8 or one.offset != other.offset or one.said == other.said
    }
  }
}

// Someone who takes no notice of the direction is found to have no lead at all, however lopsided
// their answers are. That includes someone who only ever presses one button.
pub proof fn preference_is_not_lead(stood: Watch) {
  require ignores_heading(stood.leftward, stood.rightward)
  claim if stood.reading() is some(reading) { reading.lead_ms() == 0 }

  if stood.reading() is not none {
    searches_agree(stood.leftward, stood.rightward, stood.quota())
  }
}

proof fn searches_agree(leftward: [Answer], rightward: [Answer], count: Size) {
  require follows_search(leftward) and follows_search(rightward)
  require ignores_heading(leftward, rightward)
  require count <= leftward.size and count <= rightward.size
  claim leftward[..count] == rightward[..count]

  if count > 0 { searches_agree(leftward, rightward, count - 1) }
}
