// A few sparks with wide gaps, which don't count. Each is shown frozen once it's been answered.
import ./estimate { Side }
import ./stage { Aims, Flash }

// There's one for each direction and side, so that neither answer comes to feel like the usual one.
pub const sparks = [
  Aims { rightward: -150 },
  Aims { leftward: -160 },
  Aims { leftward: 150 },
  Aims { rightward: 160 },
]

pub type SparkIndex = Int where 0 <= it < sparks.size

pub data Lesson { index: SparkIndex, flash: Flash, said: Side }

pub fn Lesson.truth(self) -> Side {
  if @flash.gap < 0 { :left } else { :right }
}

pub fn Lesson.next_spark(self) -> SparkIndex? { SparkIndex.of(@index + 1) }
