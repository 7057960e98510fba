// One question, from the wait for its spark until its answer is final.
import ./stage { Aims, Flash, Frame }
import ./swing { Heading, longest_step_ms }

// The time that the eye gets to find the star, at the start of a watch and after each answer.
pub const settle_ms = 1500
const rest_ms = 500

// Nothing on the page changes until this long after a spark, since that would pull the eye away.
const glimpse_ms = 200

pub type Gaze = resting(ms_left: Int) | watching(Aims) | glimpsed(Flash) | asking(Flash)

pub type Lookout {
  pub readonly gaze: Gaze = :resting(settle_ms),
  // The direction of the latest answer, for as long as that answer can be changed.
  pub readonly changeable: Heading? = none,
  // The picture has stalled since the last question.
  pub readonly has_stuttered: Bool = false,
}
  // An answer can only be changed before any further spark.
  claim if @gaze.flash() is not none { @changeable is none }

pub fn Lookout.new() -> Lookout { Lookout {} }

// The spark that's being judged.
pub fn Lookout.flash(self) -> Flash? { @gaze.flash() }

fn Gaze.flash(self) -> Flash? {
  match self {
    :glimpsed(flash) | :asking(flash) => flash
    :resting(_) | :watching(_) => none
  }
}

// `next_aims` is only called when a rest ends.
pub fn Lookout.after(self, frame: Frame, next_aims: pure fn() -> Aims) -> Lookout {
  // A late frame makes the mast stall and then jump, which spoils a spark that's near it.
  is_upset = frame.is_late and @gaze is :watching(_) | :glimpsed(_)
  gaze = @gaze.after(frame, next_aims)
  changeable = if frame.spark is none { @changeable } else { none }
  Lookout {
    gaze,
    changeable,
    has_stuttered: (@has_stuttered or is_upset) and gaze is not :asking(_),
  }
}

fn Gaze.after(self, frame: Frame, next_aims: pure fn() -> Aims) -> Gaze {
  // The spark that's judged is one that was in a frame, exactly as that frame had it.
  claim if result.flash() is some(flash) {
    identical(some(flash), @flash()) or identical(flash.frame, frame)
  }

  claim if frame.is_late and self is not :asking(_) { result is not :asking(_) }

  match self {
    :resting(ms_left) if ms_left > frame.step => :resting(ms_left - frame.step)
    :resting(_) => :watching(next_aims())
    :watching(_) => if frame.flash() is some(flash) { :glimpsed(flash) } else { self }
    :glimpsed(_) if frame.is_late => :resting(rest_ms)
    :glimpsed(flash) if frame.clock - flash.frame.clock >= glimpse_ms => :asking(flash)
    :glimpsed(_) | :asking(_) => self
  }
}

// Lets go of any spark that's awaited or held.
pub fn Lookout.rest(edit self) { @gaze = :resting(rest_ms) }

// A storm has no question between its sparks, so its rest is longer.
pub fn Lookout.rest_in_storm(edit self) { @gaze = :resting(2 * rest_ms) }

pub fn Lookout.allow_change(edit self, heading: Heading) {
  proved require @gaze is :resting(_)

  @changeable = heading
}

// Neither a question nor the chance to change an answer outlasts a pause, since the spark will have
// been forgotten.
pub fn Lookout.interrupt(edit self) {
  @gaze = :resting(settle_ms)
  @changeable = none
}

// Nor do they outlast a look at another tab. The first frame after that counts up to one step of
// the time away, so the rest is longer by that much.
pub fn Lookout.look_away(edit self) {
  @gaze = :resting(settle_ms + longest_step_ms)
  @changeable = none
}
