// The whole visit, from the first screen to the last.
import ./estimate { Answer, Side }
import ./findings
import ./lookout { Lookout, rest_ms, settle_ms }
import ./practice { Lesson, Round }
import ./stage { Aims, Cue, Flash, Frame }
import ./storm { Kind, Storm }
import ./swing { Heading, Sea, longest_step_ms }
import ./watch { Watch }

pub type Phase =
  | welcome
  | instructions
  | practice(Round)
  | lesson(Lesson)
  | briefing(Sea)
  | watch(Watch)
  | storm_warning
  | storm(Storm)
  // The storm that has just been watched to its end, or none if it was skipped.
  | landfall(Storm?)

pub type Voyage {
  pub readonly phase: Phase = :welcome,
  pub readonly finished: List<Watch> = [],
  pub readonly is_paused: Bool = false,
  // The picture has stalled since the last question.
  pub readonly has_stuttered: Bool = false,
  lookout: Lookout = :resting(settle_ms),
}
  // Every watch that counts has had as many leftward sweeps as rightward ones.
  claim every stood in @finished { stood.leftward.size == 8 and stood.rightward.size == 8 }
  // The watches are stood once each, from the swell to the gale.
  claim every i in 0..@finished.size { Int(@finished[i].sea) == i }
  claim comes_after(@phase, @finished)
  claim if @phase is :storm(raging) | :landfall(some(raging)) { is_earned(raging.kind, @finished) }
  // No spark is awaited or held during a pause, or while there's something to read.
  claim if @is_paused or not @is_underway() { @lookout is :resting(_) }
  claim if @phase is :storm(_) { @lookout is not :asking(_) }
  // A spark that's awaited or held is one that this phase wants, so its answer won't be refused.
  claim if @lookout is :watching(aims) { aims == @aims() }
  claim if @lookout.flash() is some(flash) { Cue { sea: @sea(), aims: @aims() }.asks_for(flash) }
  // Only a press changes the record, and only a frame brings a spark or a question.
  claim every method except [answer, count_answer] { has_same_answers(self, old self) }
  claim every method except [see] { @lookout is :resting(_) or identical(@lookout, old @lookout) }
  // The reading is made from the three watches, so once they're stood nothing changes it.
  claim every method { old @finished.size < 3 or @finished == old @finished }
  // Only a frame adds to a storm's frames.
  claim every method except [see] {
    @storm_frames().is_empty() or @storm_frames() == old @storm_frames()
  }

// Whether a phase has its place after these watches. A storm is made from the gale's reading.
spec fn comes_after(phase: Phase, finished: [Watch]) -> Bool {
  match phase {
    :welcome | :instructions | :practice(_) | :lesson(_) => finished.is_empty()
    :briefing(sea) => Int(sea) == finished.size
    :watch(stood) => Int(stood.sea) == finished.size and stood.answered() < 16
    :storm_warning | :landfall(none) => finished.size == 3
    :storm(raging) => is_from_gale(raging, finished)
    :landfall(some(past)) => is_from_gale(past, finished) and past.is_over()
  }
}

spec fn is_from_gale(raging: Storm, finished: [Watch]) -> Bool {
  finished.size == 3
    and raging.reading.sea == :gale
    and finished[2].reading() == some(raging.reading)
}

// A storm only passes for fitted if the answers were read, and one-sided answers give it no gaps.
spec fn is_earned(kind: Kind, finished: [Watch]) -> Bool {
  findings.of(finished) is some(found) and match found.verdict() {
    :one_sided => kind == :level
    :mixed => kind != :fitted
    :ahead | :behind | :level => true
  }
}

// The record: the answers that count so far, for one sea and direction.
spec fn Voyage.answers(self, sea: Sea, heading: Heading) -> [Answer] {
  if Int(sea) < @finished.size { return answers_in(@finished[Int(sea)], heading) }
  if @phase is :watch(stood) and stood.sea == sea { answers_in(stood, heading) } else { [] }
}

spec fn answers_in(stood: Watch, heading: Heading) -> [Answer] {
  if heading == :leftward { stood.leftward } else { stood.rightward }
}

spec fn has_same_answers(after: Voyage, before: Voyage) -> Bool {
  every sea: Sea {
    every heading: Heading { after.answers(sea, heading) == before.answers(sea, heading) }
  }
}

spec fn Voyage.storm_frames(self) -> [Flash] {
  if @phase is :storm(raging) | :landfall(some(raging)) { raging.flashes } else { [] }
}

pub fn Voyage.new() -> Voyage { Voyage {} }

pub fn Voyage.sea(self) -> Sea {
  match @phase {
    :welcome | :instructions | :practice(_) | :lesson(_) | :landfall(_) => :swell
    :briefing(sea) => sea
    :watch(stood) => stood.sea
    :storm_warning => :gale
    :storm(raging) => raging.reading.sea
  }
}

// Whether the player should have their eyes on the sky, and not on something to read.
pub fn Voyage.is_underway(self) -> Bool { @phase is :practice(_) | :watch(_) | :storm(_) }

pub fn Voyage.is_asking(self) -> Bool { @lookout is :asking(_) }

// Whether there are answers, and the screen that shows their reading is still to come.
pub fn Voyage.has_answers_to_lose(self) -> Bool {
  spec has_answers = any sea: Sea {
    any heading: Heading { not @answers(sea, heading).is_empty() }
  }

  claim result == (has_answers and @phase is not :landfall(_))

  if @phase is :landfall(_) { return false }
  not @finished.is_empty() or (@phase is :watch(stood) and stood.answered() > 0)
}

pub fn Voyage.cue(self) -> Cue {
  aims = if @lookout is :watching(wanted) { wanted } else { Aims {} }
  Cue { sea: @sea(), aims, is_still: @is_paused }
}

// Takes in a frame that has been drawn.
pub fn Voyage.see(edit self, frame: Frame) {
  // This is checked on every frame, since a proof can't tell that painting runs no handler.
  require frame.follows(@cue())

  // Each spark becomes the one that's judged, so that's always the last that was shown.
  claim if frame.flash() is some(flash) { identical(@lookout, :glimpsed(flash)) }
  claim if frame.spark is none and @lookout.flash() is some(flash) {
    identical(some(flash), old @lookout.flash())
  }

  // A spark is asked about once 200 ms have gone by, and is dropped if a frame is late before then.
  claim if old @lookout is :glimpsed(flash) {
    if frame.is_late {
      @lookout.flash() is none
    } else if @phase is :practice(_) | :watch(_) {
      @is_asking() == (frame.clock - flash.frame.clock >= 200)
    }
  }

  claim if @is_asking() { old @lookout.flash() is not none and @phase is not :storm(_) }

  // A storm keeps the spark that was last shown, just when a watch would have asked about it.
  claim if old @phase is :storm(_)
      and old @lookout is :glimpsed(flash)
      and not frame.is_late
      and frame.clock - flash.frame.clock >= 200 {
    @storm_frames() == old @storm_frames() + [flash] and @lookout.flash() is none
  } else {
    @storm_frames() == old @storm_frames()
  }

  if @is_paused or not @is_underway() { return }
  if @lookout.is_upset_by(frame) { @has_stuttered = true }
  @lookout = @lookout.after(frame, () => @aims())
  if @lookout is :asking(_) { @has_stuttered = false }

  // A storm keeps each spark in place of asking about it, and ends a moment after the last one.
  if edit @phase is :storm(raging) and @lookout is :asking(flash) {
    raging.record(flash)
    @lookout = :resting(2 * rest_ms)
  }

  if @phase is :storm(raging) and raging.is_over() and @lookout is :watching(_) {
    @enter(:landfall(raging))
  }
}

fn Voyage.aims(self) -> Aims {
  match @phase {
    :practice(round) => practice.rounds[round]
    :watch(stood) => stood.aims()
    :storm(raging) => raging.aims()
    else => Aims {}
  }
}

// Goes on from a screen that has something to read.
pub fn Voyage.proceed(edit self) {
  // The storm that comes is the one that the warning spoke of.
  claim if old @phase is :storm_warning {
    @phase is :storm(raging) and raging.kind == old @own_storm()
  }

  match @phase {
    :welcome => @enter(:instructions)
    :instructions => @enter(:practice(0))
    :lesson(taught) =>
      @enter(if taught.next_round() is some(round) { :practice(round) } else { :briefing(:swell) })
    :briefing(sea) => @enter(:watch(Watch(sea)))
    :storm_warning => @raise_storm(@own_storm())
    :practice(_) | :watch(_) | :storm(_) | :landfall(_) => {}
  }
}

pub fn Voyage.skip_practice(edit self) {
  if @phase is :instructions | :lesson(_) { @enter(:briefing(:swell)) }
}

// The storm that follows the watches. The only other that may be watched is the level one.
pub fn Voyage.own_storm(self) -> Kind {
  // It's as good a fit as the answers have earned, and no worse.
  claim is_earned(result, @finished)
  claim (result == :fitted) == is_earned(:fitted, @finished)
  claim (result == :level) == not is_earned(:rough, @finished)

  found = findings.of(@finished) else panic("a storm comes after the watches")
  match found.verdict() {
    :ahead | :behind | :level => :fitted
    :mixed => :rough
    :one_sided => :level
  }
}

// The storm has the last watch's sea, since that's the speed at which its offsets were found.
pub fn Voyage.raise_storm(edit self, kind: Kind) {
  claim if old @phase is :storm_warning | :landfall(_)
      and (kind == :level or kind == old @own_storm()) {
    @phase is :storm(raging) and raging.kind == kind and raging.flashes.is_empty()
  }

  if @phase is not :storm_warning | :landfall(_) { return }
  if kind != @own_storm() and kind != :level { return }
  reading = @finished.last()?.reading() else panic("a storm comes after the watches")
  @enter(:storm(Storm(kind, reading)))
}

// This waits for no frame, since a picture that stutters can hold up a storm for ever.
pub fn Voyage.skip_storm(edit self) {
  // Once the three watches are stood, the last screen is never more than this one step away.
  claim (@phase is :landfall(_)) == (old @finished.size == 3)
  claim if old @phase is :storm_warning | :storm(_) {
    @phase is :landfall(none) and not @is_paused
  } else {
    identical(self, old self)
  }

  if @phase is :storm_warning | :storm(_) { @enter(:landfall(none)) }
}

pub fn Voyage.answer(edit self, said: Side) {
  // Pressing a button early, or twice, does nothing.
  claim if not old @is_asking() { identical(self, old self) }
  claim not @is_asking()
  claim if old @is_asking() { @lookout.flash() is none }

  // In a watch, the side that's pressed is added once, with the spark's own sea, direction and
  // offset. Nothing else in the record changes, and in practice nothing does.
  claim if old @phase is :watch(_) and old @lookout is :asking(flash) {
    every sea: Sea {
      every heading: Heading {
        if sea == flash.sea() and heading == flash.heading() {
          @answers(sea, heading)
            == old @answers(sea, heading) + [Answer { offset: flash.offset(), said }]
        } else {
          @answers(sea, heading) == old @answers(sea, heading)
        }
      }
    }
  } else {
    has_same_answers(self, old self)
  }

  :asking(flash) = @lookout else return
  @lookout = :resting(rest_ms)
  match @phase {
    :practice(round) => @enter(:lesson(Lesson { round, flash, said }))
    :watch(stood) => @count_answer(stood, flash, said)
    else => {}
  }
}

fn Voyage.count_answer(edit self, take stood: Watch, flash: Flash, said: Side) {
  proved require identical(@phase, :watch(stood)) and @lookout is :resting(_)

  stood.record(flash, said)
  if stood.reading() is none {
    @phase = :watch(stood)
    return
  }

  finished = @finished + [stood]
  phase: Phase = if Sea.all.get(finished.size) is some(sea) {
    :briefing(sea)
  } else {
    :storm_warning
  }

  self = Voyage { phase, finished }
}

// For a spark that wasn't seen. It doesn't count, and another takes its place.
pub fn Voyage.pass(edit self) {
  claim if old @is_asking() { @lookout.flash() is none }

  if @is_asking() { @lookout = :resting(rest_ms) }
}

// A question doesn't outlast a pause, since its spark will have been forgotten.
pub fn Voyage.toggle_pause(edit self) {
  claim @is_paused != old @is_paused and @lookout.flash() is none

  @is_paused = not @is_paused
  @lookout = :resting(settle_ms)
}

// Nor does it outlast a look at another tab. The first frame after that counts up to one step of
// the time away, so the rest is longer by that much.
pub fn Voyage.look_away(edit self) {
  claim @lookout.flash() is none
  claim identical(@phase, old @phase) and @is_paused == old @is_paused

  @lookout = :resting(settle_ms + longest_step_ms)
}

// Only the finished watches are carried from one phase to the next.
fn Voyage.enter(edit self, take phase: Phase) {
  proved require comes_after(phase, @finished) and @phase is not :watch(_)
  proved require if phase is :watch(stood) { stood.answered() == 0 }
  proved require if phase is :storm(raging) { raging.flashes.is_empty() }
  proved require if phase is :landfall(some(past)) { past.flashes == @storm_frames() }
  proved require if phase is :storm(raging) | :landfall(some(raging)) {
    is_earned(raging.kind, @finished)
  }

  self = Voyage { phase, finished: @finished }
}
