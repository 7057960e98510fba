// One question, from the wait for its spark to its answer.
import ./stage { Aims, Flash, Frame }

// The time that the eye gets to find the star, at the start of a watch and after each answer.
pub const settle_ms = 1500
pub const rest_ms = 500

// Nothing on the page changes until this long after a spark, since that would pull the eye away.
const glimpse_ms = 200

pub type Lookout = resting(ms_left: Int) | watching(Aims) | glimpsed(Flash) | asking(Flash)

// The spark that's being judged.
pub fn Lookout.flash(self) -> Flash? {
  match self {
    :glimpsed(flash) | :asking(flash) => flash
    :resting(_) | :watching(_) => none
  }
}

// A late frame makes the mast stall and then jump, which spoils a spark that's near it.
pub fn Lookout.is_upset_by(self, frame: Frame) -> Bool {
  frame.is_late and self is :watching(_) | :glimpsed(_)
}

// `next_aims` is only called when a rest ends.
pub fn Lookout.after(self, frame: Frame, next_aims: pure fn() -> Aims) -> Lookout {
  // The spark that's judged is one that was in a frame, exactly as that frame had it.
  claim if result.flash() is some(flash) {
    identical(some(flash), @flash()) or identical(flash.frame, frame)
  }

  claim if frame.is_late and self is not :asking(_) { result is not :asking(_) }

  match self {
    :resting(ms_left) if ms_left > frame.step => :resting(ms_left - frame.step)
    :resting(_) => :watching(next_aims())
    :watching(_) => if frame.flash() is some(flash) { :glimpsed(flash) } else { self }
    :glimpsed(_) if frame.is_late => :resting(rest_ms)
    :glimpsed(flash) if frame.clock - flash.frame.clock >= glimpse_ms => :asking(flash)
    :glimpsed(_) | :asking(_) => self
  }
}
