// A few sparks with wide gaps, which don't count. Each is shown frozen once it's been answered.
import ./estimate { Side }
import ./stage { Aims, Flash }

// There's one for each direction and side, so that neither answer comes to feel like the usual one.
pub const rounds = [
  Aims { rightward: -150 },
  Aims { leftward: -160 },
  Aims { leftward: 150 },
  Aims { rightward: 160 },
]

pub type Round = Int where 0 <= it < rounds.size

pub data Lesson { round: Round, flash: Flash, said: Side }

pub fn Lesson.truth(self) -> Side {
  if @flash.gap < 0 { :left } else { :right }
}

pub fn Lesson.next_round(self) -> Round? { Round.of(@round + 1) }
