// Decides what each frame shows. Only this file can make a Frame, so no spark is drawn or judged
// unless it has come through `Stage.advance`.
import ./swing { Heading, Sea, Step, Swing, longest_step_ms }

pub const spark_interval_ms = 1500

// How far to the right of the masthead a spark is, in milliseconds of the masthead's travel.
pub const widest_offset = 160
pub type Offset = Int where -widest_offset <= it <= widest_offset

// How far past upright a spark appears, in the same units. It's drawn by lot for each sweep, and
// doesn't depend on the offset, so a spark's place in the sky says nothing about the answer.
pub const widest_mark = 90
pub type Mark = Int where -widest_mark <= it <= widest_mark

// The spark that's wanted on a sweep in each direction, if any.
pub data Aims { leftward: Offset? = none, rightward: Offset? = none }

pub fn Aims.for_heading(self, heading: Heading) -> Offset? {
  if heading == :leftward { @leftward } else { @rightward }
}

// What the stage is asked to do in the next frame.
pub data Cue { sea: Sea, aims: Aims = Aims {}, is_still: Bool = false }

pub type Frame {
  pub readonly swing: Swing,
  pub readonly spark: Int?,
  // The time at sea since the frame before, and since the page opened.
  pub readonly step: Step,
  pub readonly clock: Int,
  // The frame before this one stayed on the screen for too long.
  pub readonly is_late: Bool,
}
  claim if @spark is some(spark) { (spark - @swing.masthead()) % @swing.sea.speed == 0 }

pub fn Frame.masthead(self) -> Int { @swing.masthead() }

// A frame that has a spark, with the truth about it: how many millimeters it was to the right of
// the masthead.
pub type Flash { pub readonly frame: Frame, pub readonly gap: Int }
  claim @frame.spark == some(@frame.masthead() + @gap)

pub fn Frame.flash(self) -> Flash? {
  claim (result is none) == (@spark is none)
  claim if result is some(flash) { identical(flash.frame, self) }

  Flash { frame: self, gap: (try @spark) - @masthead() }
}

pub fn Flash.sea(self) -> Sea { @frame.swing.sea }
pub fn Flash.heading(self) -> Heading { @frame.swing.heading }

// The gap in milliseconds of the masthead's travel. Nothing is lost to rounding.
pub fn Flash.offset(self) -> Int {
  claim @frame.spark == some(@frame.masthead() + result * @frame.swing.sea.speed)

  @gap / @sea().speed
}

// How far the spark was in front of the masthead, which is negative if it was behind.
pub fn Flash.lead_mm(self) -> Int { @gap * @heading().sign }

// Whether a spark is in the cue's sea, at the offset that the cue has for its direction.
pub fn Cue.asks_for(self, flash: Flash) -> Bool {
  flash.sea() == @sea
    and @aims.for_heading(flash.heading()) is some(offset)
    and offset == flash.offset()
}

pub fn Frame.follows(self, cue: Cue) -> Bool {
  if @flash() is some(flash) { cue.asks_for(flash) } else { true }
}

pub type Stage {
  swing: Swing = Swing(),
  mark: Mark = 0,
  clock: Int = 0,
  last_frame_at: Int = 0,
  last_spark_at: Int = 0,
  spark_times: ProofOnly<List<Int>> = proof_only([]),
}
  // No two sparks are ever within 1.5 seconds, whatever the cues and frames between them.
  claim every later in 0..@spark_times.size {
    every earlier in 0..later { @spark_times[later] - @spark_times[earlier] >= 1500 }
  }
  claim every time in @spark_times { time <= @last_spark_at }
  // Nothing can make a stage forget a spark.
  claim every method {
    every time in old @spark_times { @spark_times.has(time) }
  }

pub fn Stage.new() -> Stage { Stage {} }

// A fast screen skips some frames, or its sparks would be briefer and so fainter than other
// screens'.
pub fn Stage.wants_frame(self, now: Int) -> Bool { now - @last_frame_at >= 10 }

pub fn Stage.advance(edit self, now: Int, cue: Cue, next_mark: Mark) -> Frame {
  // Sparks are well apart, so each one lasts for a single frame.
  claim if result.spark is none {
    @last_spark_at == old @last_spark_at
  } else {
    now - old @last_spark_at >= 1500 and @last_spark_at == now
  }

  claim @spark_times == old @spark_times + (if result.spark is none { [] } else { [now] })

  // A spark is the one that was asked for, measured from where the mast is in its own frame.
  claim if result.spark is some(spark) {
    result.swing.sea == cue.sea
      and cue.aims.for_heading(result.swing.heading) is some(offset)
      and spark - result.masthead() == offset * cue.sea.speed
  }

  claim result.follows(cue)

  // A frame is late just when the one before it stayed for over 80 ms, and then it has no spark.
  claim result.is_late == (now - old @last_frame_at > 80) and @last_frame_at == now
  claim if result.is_late { result.spark is none }

  // When there's a spark, the mast is moving at the sea's full speed, going by the frames' times.
  claim if result.spark is not none { result.swing.is_steady() and not cue.is_still }
  claim if result.spark is not none {
    result.masthead() - old @swing.masthead()
      == result.swing.heading.sign * cue.sea.speed * (now - old @last_frame_at)
  }

  waited = now - @last_frame_at
  step: Step = if cue.is_still { 0 } else { waited.clamp(0, longest_step_ms) }
  is_late = waited > longest_step_ms
  before = @swing
  @last_frame_at = now
  @clock += step
  @swing.advance(step, cue.sea)
  if @swing.heading != before.heading { @mark = next_mark }

  may_spark = not is_late and not @swing.has_lurched and now - @last_spark_at >= spark_interval_ms
  spark = if may_spark { @spark_due(before, cue) } else { none }
  if spark is not none {
    @last_spark_at = now
    @spark_times = proof_only(@spark_times + [now])
  }

  Frame { swing: @swing, spark, step, clock: @clock, is_late }
}

// A spark is due in the frame in which its place beside the masthead passes the mark.
fn Stage.spark_due(self, before: Swing, cue: Cue) -> Int? {
  offset = try cue.aims.for_heading(@swing.heading)
  due = @mark - @swing.heading.sign * offset
  if @swing.sea != cue.sea or not (before.time < due <= @swing.time) { return none }
  @swing.masthead() + offset * cue.sea.speed
}
