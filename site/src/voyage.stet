// The whole visit, from the first screen to the last.
import ./estimate { Answer, Side }
import ./findings
import ./lookout { Lookout }
import ./practice { Lesson, SparkIndex }
import ./rounds { Rounds, goes_on_from, rounds_in }
import ./stage { Aims, Cue, Flash, Frame }
import ./storm { Kind, Storm }
import ./storm_choice { is_earned, is_from_gale }
import ./swing { Heading, Sea }
import ./watch { RoundNumber, Watch }

pub type Phase =
  | welcome
  | instructions
  | practice(SparkIndex)
  | lesson(Lesson)
  | briefing(Sea)
  | watch(Watch)
  | storm_warning
  | storm(Storm)
  // The storm that has just been watched to its end, or none if it was skipped.
  | landfall(Storm?)

pub type Voyage {
  pub readonly phase: Phase = :welcome,
  // These are all that's carried from one phase to the next.
  pub readonly rounds: Rounds = Rounds(),
  // This screen has come up because a further round was too one-sided.
  pub readonly was_one_sided: Bool = false,
  pub readonly is_paused: Bool = false,
  pub readonly lookout: Lookout = Lookout(),
}
  claim comes_after(@phase, @rounds)
  claim if @was_one_sided { @phase is :landfall(_) }
  claim if @phase is :storm(raging) | :landfall(some(raging)) {
    is_earned(raging.kind, @rounds.counted)
  }
  claim if @rounds.left_behind is some(past) {
    @phase is :briefing(_) | :watch(_)
      and is_from_gale(past, @rounds.counted)
      and past.is_over()
      and is_earned(past.kind, @rounds.counted)
  }
  // No spark is awaited or held during a pause, or while there's something to read.
  claim if @is_paused or not @is_underway() { @lookout.gaze is :resting(_) }
  claim if @phase is :storm(_) { @lookout.gaze is not :asking(_) }
  // A spark that's awaited or held is one that this phase wants, so its answer won't be refused.
  claim if @lookout.gaze is :watching(aims) { aims == @aims() }
  claim if @lookout.flash() is some(flash) { Cue { sea: @sea(), aims: @aims() }.asks_for(flash) }
  // An answer can only be changed in its own watch, before any pause.
  claim if @lookout.changeable is some(heading) {
    @phase is :watch(stood) and stood.last_answer(heading) is not none
  }
  claim if @is_paused { @lookout.changeable is none }
  // An answer that's final stays so.
  claim every method except [answer, count_answer] {
    @lookout.changeable is none or @lookout.changeable == old @lookout.changeable
  }
  // Only a press changes the record, and only a frame brings a spark or a question.
  claim every method except [answer, count_answer, change_answer, go_back] {
    has_same_answers(self, old self)
  }
  claim every method except [see] {
    @lookout.gaze is :resting(_) or identical(@lookout.gaze, old @lookout.gaze)
  }
  // Only the answer that finishes a round changes the reading.
  claim every method except [answer, count_answer] { has_same_reading(self, old self) }
  // The frames to come back to last for as long as the round does.
  claim every method {
    if old @phase is :briefing(_) | :watch(_) and @phase is :briefing(_) | :watch(_) {
      identical(@rounds.left_behind, old @rounds.left_behind)
    }
  }
  // Only a frame adds to a storm's frames.
  claim every method except [see] {
    @storm_frames().is_empty() or @storm_frames() == old @storm_frames()
  }

// Whether a phase has its place after these watches. A storm is made from the gale's reading.
spec fn comes_after(phase: Phase, rounds: Rounds) -> Bool {
  (finished, counted) = (rounds.finished, rounds.counted)
  match phase {
    :welcome | :instructions | :practice(_) | :lesson(_) =>
      finished.is_empty() and counted.is_empty()
    :briefing(sea) => Int(sea) == finished.size and rounds_in(counted) < 3
    :watch(stood) =>
      Int(stood.sea) == finished.size and stood.answered() < 16 and goes_on_from(stood, counted)
    :storm_warning | :landfall(none) => finished.is_empty() and counted.size == 3
    :storm(raging) => finished.is_empty() and is_from_gale(raging, counted)
    :landfall(some(past)) => finished.is_empty() and is_from_gale(past, counted) and past.is_over()
  }
}

// The record: the answers so far for one sea and direction, with those of an unfinished round.
spec fn Voyage.answers(self, sea: Sea, heading: Heading) -> [Answer] {
  if Int(sea) < @rounds.finished.size { return answers_in(@rounds.finished[Int(sea)], heading) }
  if @phase is :watch(stood) and stood.sea == sea { return answers_in(stood, heading) }
  @counted_answers(sea, heading)
}

spec fn Voyage.counted_answers(self, sea: Sea, heading: Heading) -> [Answer] {
  if @rounds.counted.is_empty() { [] } else { answers_in(@rounds.counted[Int(sea)], heading) }
}

spec fn answers_in(stood: Watch, heading: Heading) -> [Answer] {
  if heading == :leftward { stood.leftward } else { stood.rightward }
}

spec fn has_same_answers(after: Voyage, before: Voyage) -> Bool {
  every sea: Sea {
    every heading: Heading { after.answers(sea, heading) == before.answers(sea, heading) }
  }
}

spec fn has_same_reading(after: Voyage, before: Voyage) -> Bool {
  after.rounds.counted == before.rounds.counted
    and after.rounds.counted_before == before.rounds.counted_before
}

// Whether a further round has been dropped, for the last screen as it was left.
spec fn is_back(after: Voyage, before: Voyage) -> Bool {
  identical(after.phase, :landfall(before.rounds.left_behind)) and has_same_reading(after, before)
}

spec fn Voyage.storm_frames(self) -> [Flash] {
  if @phase is :storm(raging) | :landfall(some(raging)) { return raging.flashes }
  if @rounds.left_behind is some(past) { past.flashes } else { [] }
}

pub fn Voyage.new() -> Voyage { Voyage {} }

pub fn Voyage.sea(self) -> Sea {
  match @phase {
    :welcome | :instructions | :practice(_) | :lesson(_) | :landfall(_) => :swell
    :briefing(sea) => sea
    :watch(stood) => stood.sea
    :storm_warning => :gale
    :storm(raging) => raging.reading.sea
  }
}

// Whether the player should have their eyes on the sky, and not on something to read.
pub fn Voyage.is_underway(self) -> Bool { @phase is :practice(_) | :watch(_) | :storm(_) }

pub fn Voyage.is_asking(self) -> Bool { @lookout.gaze is :asking(_) }

// The number of the round that's being stood, unless that's the first.
pub fn Voyage.further_round(self) -> RoundNumber? {
  if @phase is not :briefing(_) | :watch(_) { return none }
  @rounds.further_round()
}

// Whether there are answers, and the screen that shows their reading is still to come. In a further
// round, that's only its own.
pub fn Voyage.has_answers_to_lose(self) -> Bool {
  spec has_uncounted = any sea: Sea {
    any heading: Heading {
      @answers(sea, heading).size > @counted_answers(sea, heading).size
    }
  }

  claim result == (has_uncounted or @phase is :storm_warning | :storm(_))

  if @phase is :storm_warning | :storm(_) { return true }
  not @rounds.finished.is_empty() or (@phase is :watch(stood) and stood.answered() > 0)
}

pub fn Voyage.cue(self) -> Cue {
  aims = if @lookout.gaze is :watching(wanted) { wanted } else { Aims {} }
  Cue { sea: @sea(), aims, is_still: @is_paused }
}

// Takes in a frame that has been drawn.
pub fn Voyage.see(edit self, frame: Frame) {
  // This is checked on every frame, since a proof can't tell that painting runs no handler.
  require frame.follows(@cue())

  // Each spark becomes the one that's judged, so that's always the last that was shown.
  claim if frame.flash() is some(flash) { identical(@lookout.gaze, :glimpsed(flash)) }
  claim if frame.spark is none and @lookout.flash() is some(flash) {
    identical(some(flash), old @lookout.flash())
  }

  // A spark is asked about once 200 ms have gone by, and is dropped if a frame is late before then.
  claim if old @lookout.gaze is :glimpsed(flash) {
    if frame.is_late {
      @lookout.flash() is none
    } else if @phase is :practice(_) | :watch(_) {
      @is_asking() == (frame.clock - flash.frame.clock >= 200)
    }
  }

  claim if @is_asking() { old @lookout.flash() is not none and @phase is not :storm(_) }

  // A storm keeps the spark that was last shown, just when a watch would have asked about it.
  claim if old @phase is :storm(_)
      and old @lookout.gaze is :glimpsed(flash)
      and not frame.is_late
      and frame.clock - flash.frame.clock >= 200 {
    @storm_frames() == old @storm_frames() + [flash] and @lookout.flash() is none
  } else {
    @storm_frames() == old @storm_frames()
  }

  // A spark makes an answer final, whatever becomes of that spark. No other frame does.
  claim if frame.spark is not none { @lookout.changeable is none }
  claim if frame.spark is none and old @lookout.changeable is not none {
    is_same_but_for_wait(self, old self)
  }

  if @is_paused or not @is_underway() { return }
  @lookout = @lookout.after(frame, () => @aims())

  // A storm keeps each spark in place of asking about it, and ends a moment after the last one.
  if edit @phase is :storm(raging) and @lookout.gaze is :asking(flash) {
    raging.record(flash)
    @lookout.rest_in_storm()
  }

  if @phase is :storm(raging) and raging.is_over() and @lookout.gaze is :watching(_) {
    @enter(:landfall(raging))
  }
}

fn Voyage.aims(self) -> Aims {
  match @phase {
    :practice(index) => practice.sparks[index]
    :watch(stood) => stood.aims()
    :storm(raging) => raging.aims()
    else => Aims {}
  }
}

// Goes on from a screen that has something to read.
pub fn Voyage.proceed(edit self) {
  // The storm that comes is the one that the warning spoke of.
  claim if old @phase is :storm_warning {
    @phase is :storm(raging) and raging.kind == old @own_storm()
  }

  match @phase {
    :welcome => @enter(:instructions)
    :instructions => @enter(:practice(0))
    :lesson(taught) =>
      @enter(if taught.next_spark() is some(index) { :practice(index) } else { :briefing(:swell) })
    :briefing(sea) => @enter(:watch(@rounds.begin_watch(sea)))
    :storm_warning => @raise_storm(@own_storm())
    :practice(_) | :watch(_) | :storm(_) | :landfall(_) => {}
  }
}

pub fn Voyage.skip_practice(edit self) {
  if @phase is :instructions | :lesson(_) { @enter(:briefing(:swell)) }
}

pub fn Voyage.own_storm(self) -> Kind { storm_choice.own_kind(@rounds) }

// Frozen frames that are called fitted bear out the reading below them. Half the difference of a
// rightward and a leftward spark's offsets is how far ahead they were on average.
pub proof fn fitted_frames_bear_out_reading(trip: Voyage, leftward: Flash, rightward: Flash) {
  require trip.phase is :landfall(some(past))
    and past.kind == :fitted
    and past.flashes.has(leftward)
    and past.flashes.has(rightward)
  require leftward.heading() == :leftward and rightward.heading() == :rightward
  claim findings.of(trip.rounds.counted) is some(found)
    and (rightward.offset() - leftward.offset() - 2 * found.lead_ms).abs() <= 61

  if trip.phase is :landfall(some(past)) {
    prove leftward.offset() == past.reading.leftward
    prove rightward.offset() == past.reading.rightward
  }
}

pub fn Voyage.raise_storm(edit self, kind: Kind) {
  claim if old @phase is :storm_warning | :landfall(_)
      and (kind == :no_gaps or kind == old @own_storm()) {
    @phase is :storm(raging) and raging.kind == kind and raging.flashes.is_empty()
  }

  if @phase is not :storm_warning | :landfall(_) { return }
  if storm_choice.raise(kind, @rounds) is some(raging) { @enter(:storm(raging)) }
}

// This waits for no frame, since a picture that stutters can hold up a storm for ever.
pub fn Voyage.skip_storm(edit self) {
  // Once a round has counted, the last screen is this one step away, or else `go_back` is.
  claim (@phase is :landfall(_)) == (old @rounds.counted.size == 3 and old @further_round() is none)
  claim if old @phase is :storm_warning | :storm(_) {
    @phase is :landfall(none) and not @is_paused
  } else {
    identical(self, old self)
  }

  if @phase is :storm_warning | :storm(_) { @enter(:landfall(none)) }
}

pub fn Voyage.answer(edit self, said: Side) {
  // Pressing a button early, or twice, adds no answer.
  claim if not old @is_asking() { identical(self, old self) }
  claim not @is_asking()
  claim if old @is_asking() { @lookout.flash() is none }

  // In a watch, the side that's pressed is added once, with the spark's own sea, direction and
  // offset. Nothing else in the record changes, and in practice nothing does. The exception is the
  // answer that ends a one-sided further round.
  claim if old @phase is :watch(_) and old @lookout.gaze is :asking(flash) {
    @was_one_sided or every sea: Sea {
      every heading: Heading {
        if sea == flash.sea() and heading == flash.heading() {
          @answers(sea, heading)
            == old @answers(sea, heading) + [Answer { offset: flash.offset(), said }]
        } else {
          @answers(sea, heading) == old @answers(sea, heading)
        }
      }
    }
  } else {
    has_same_answers(self, old self)
  }

  claim if old @phase is :watch(stood) and @was_one_sided {
    stood.round > 1 and stood.answered() == 15 and is_back(self, old self)
  }

  // The reading changes just when a round is finished, and then it gains that one round.
  claim if old @phase is :watch(_) and @phase is :storm_warning {
    @rounds.counted_before == old @rounds.counted
      and rounds_in(@rounds.counted) == old rounds_in(@rounds.counted) + 1
  } else {
    has_same_reading(self, old self)
  }

  // The answer can be changed just when its watch goes on.
  claim if old @lookout.gaze is :asking(flash) {
    if old @phase is :watch(stood) and stood.answered() < 15 {
      @lookout.changeable == flash.heading()
    } else {
      @lookout.changeable is none
    }
  }

  :asking(flash) = @lookout.gaze else return
  @lookout.rest()
  match @phase {
    :practice(index) => @enter(:lesson(Lesson { index, flash, said }))
    :watch(stood) => @count_answer(stood, flash, said)
    else => {}
  }
}

fn Voyage.count_answer(edit self, take stood: Watch, flash: Flash, said: Side) {
  proved require identical(@phase, :watch(stood)) and @lookout.gaze is :resting(_)
  proved require not @is_paused and Cue { sea: stood.sea, aims: stood.aims() }.asks_for(flash)

  stood.record(flash, said)
  if stood.reading() is none {
    @phase = :watch(stood)
    @lookout.allow_change(flash.heading())
    return
  }

  rounds = @rounds.after_watch(stood) else {
    @go_back()
    @was_one_sided = true
    return
  }

  phase: Phase = if Sea.all.get(Int(stood.sea) + 1) is some(sea) {
    :briefing(sea)
  } else {
    :storm_warning
  }

  self = Voyage { phase, rounds }
}

pub fn Voyage.can_change_to(self, said: Side) -> Bool {
  claim result
    == (@lookout.changeable is some(heading) and @answers(@sea(), heading).last()?.said != said)

  (:watch(stood), some(heading)) = (@phase, @lookout.changeable) else return false
  stood.last_answer(heading)?.said != said
}

// A spark that's awaited is let go, since it may have been aimed from the answer as it was.
pub fn Voyage.change_answer(edit self, said: Side) {
  claim if not old @can_change_to(said) { identical(self, old self) }

  // The latest answer gets the side that's pressed, and keeps its offset. No other is touched.
  claim if old @lookout.changeable is some(changed) {
    every sea: Sea {
      every heading: Heading {
        before = old @answers(sea, heading)
        if sea == old @sea() and heading == changed {
          last = before.size - 1
          @answers(sea, heading) == before[..last] + [Answer { offset: before[last].offset, said }]
        } else {
          @answers(sea, heading) == before
        }
      }
    }
  }

  // The eye gets half a second to find the star, and the answer can be changed again.
  claim if old @can_change_to(said) { @lookout.gaze is :resting(500) }
  claim @lookout.changeable == old @lookout.changeable

  if not @can_change_to(said) { return }
  if edit @phase is :watch(stood) and @lookout.changeable is some(heading) {
    stood.change_last_answer(heading, said)
  }

  @lookout.rest()
}

fn after_answer(take trip: Voyage, said: Side) -> Voyage {
  trip.answer(said)
  trip
}

fn after_change(take trip: Voyage, said: Side) -> Voyage {
  trip.change_answer(said)
  trip
}

// Whether two voyages differ at most in how far the wait for the next question has got.
spec fn is_same_but_for_wait(one: Voyage, other: Voyage) -> Bool {
  identical(one.phase, other.phase)
    and identical(one.rounds, other.rounds)
    and one.lookout.changeable == other.lookout.changeable
}

// However late a slip is put right, the voyage is what it would have been with that side pressed
// first. So this holds again for each further change.
pub proof fn change_is_as_if_first(asked: Voyage, slip: Side, later: Voyage, said: Side) {
  require asked.phase is :watch(stood) and stood.answered() < 15 and asked.is_asking()
  require is_same_but_for_wait(later, after_answer(asked, slip))
  claim is_same_but_for_wait(after_change(later, said), after_answer(asked, said))
}

// Whether this screen offers a further round.
pub fn Voyage.can_stay_out(self) -> Bool {
  claim result
    == (rounds_in(@rounds.counted) < 3 and match @phase {
      :landfall(_) => findings.of(@rounds.counted)?.verdict() != :one_sided
      :storm_warning => findings.of(@rounds.counted)?.verdict() == :mixed
      else => false
    })

  if @phase is not :storm_warning | :landfall(_) { return false }
  if @rounds.further_round() is none { return false }
  match @own_storm() {
    :fitted | :gale_disagreed => @phase is :landfall(_)
    :answers_mixed => true
    :no_gaps => false
  }
}

pub fn Voyage.stay_out(edit self) {
  claim if old @can_stay_out() {
    @phase is :briefing(:swell)
      and @further_round() == rounds_in(@rounds.counted) + 1
      and identical(@rounds.left_behind, if old @phase is :landfall(past) { past } else { none })
  } else {
    identical(self, old self)
  }

  if not @can_stay_out() { return }
  frozen = if @phase is :landfall(past) { past } else { none }
  self = Voyage { phase: :briefing(:swell), rounds: @rounds.after_staying_out(frozen) }
}

pub fn Voyage.go_back(edit self) {
  // From anywhere in a further round, this one step drops it all.
  claim if old @rounds.counted.size == 3 and old @phase is :briefing(_) | :watch(_) {
    is_back(self, old self) and not @was_one_sided
  } else {
    identical(self, old self)
  }

  if @further_round() is none { return }
  self = Voyage { phase: :landfall(copy @rounds.left_behind), rounds: @rounds.after_going_back() }
}

// For a spark that wasn't seen. It doesn't count, and another takes its place.
pub fn Voyage.pass(edit self) {
  claim if old @is_asking() { @lookout.flash() is none } else { identical(self, old self) }

  if @is_asking() { @lookout.rest() }
}

pub fn Voyage.toggle_pause(edit self) {
  claim @is_paused != old @is_paused and @lookout.flash() is none and @lookout.changeable is none

  @is_paused = not @is_paused
  @lookout.interrupt()
}

// For when the tab is hidden or shown.
pub fn Voyage.look_away(edit self) {
  claim @lookout.flash() is none and @lookout.changeable is none
  claim identical(@phase, old @phase) and @is_paused == old @is_paused

  @lookout.look_away()
}

fn Voyage.enter(edit self, take phase: Phase) {
  proved require comes_after(phase, @rounds) and @phase is not :watch(_)
  proved require if phase is :watch(stood) { stood.answered() == 0 }
  proved require if phase is :storm(raging) { raging.flashes.is_empty() }
  proved require if phase is :landfall(some(past)) { past.flashes == @storm_frames() }
  proved require if phase is :storm(raging) | :landfall(some(raging)) {
    is_earned(raging.kind, @rounds.counted)
  }

  proved require @rounds.left_behind is none or phase is :watch(_)

  self = Voyage { phase, rounds: @rounds }
}
