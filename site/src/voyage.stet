// The whole visit, and how it goes from one screen to the next. The spec functions that its claims
// use are in voyage/proofs.
import ./estimate { Answer, Side }
import ./findings
import ./lookout { Lookout }
import ./practice { Lesson, SparkIndex }
import ./rounds { Rounds, goes_on_from, rounds_in }
import ./stage { Aims, Cue, Flash, Frame }
import ./storm { Kind, Storm }
import ./storm_choice { is_earned, is_from_gale }
import ./swing { Heading, Sea }
import ./watch { RoundNumber, Watch }

part voyage/underway, voyage/proofs

pub type Phase =
  | welcome
  | instructions
  | practice(SparkIndex)
  | lesson(Lesson)
  | briefing(Sea)
  | watch(Watch)
  | storm_warning
  | storm(Storm)
  // The storm that has just been watched to its end, or none if it was skipped.
  | landfall(Storm?)

pub type Voyage {
  pub readonly phase: Phase = :welcome,
  // These are all that's carried from one phase to the next.
  pub readonly rounds: Rounds = Rounds(),
  // This screen has come up because a further round was too one-sided.
  pub readonly was_one_sided: Bool = false,
  pub readonly is_paused: Bool = false,
  pub readonly lookout: Lookout = Lookout(),
}
  claim comes_after(@phase, @rounds)
  claim if @was_one_sided { @phase is :landfall(_) }
  claim if @phase is :storm(raging) | :landfall(some(raging)) {
    is_earned(raging.kind, @rounds.counted)
  }
  claim if @rounds.left_behind is some(past) {
    @phase is :briefing(_) | :watch(_)
      and is_from_gale(past, @rounds.counted)
      and past.is_over()
      and is_earned(past.kind, @rounds.counted)
  }
  // No spark is awaited or held during a pause, or while there's something to read.
  claim if @is_paused or not @is_underway() { @lookout.gaze is :resting(_) }
  claim if @phase is :storm(_) { @lookout.gaze is not :asking(_) }
  // A spark that's awaited or held is one that this phase wants, so its answer won't be refused.
  claim if @lookout.gaze is :watching(aims) { aims == @aims() }
  claim if @lookout.flash() is some(flash) { Cue { sea: @sea(), aims: @aims() }.asks_for(flash) }
  // An answer can only be changed in its own watch, before any pause.
  claim if @lookout.changeable is some(heading) {
    @phase is :watch(stood) and stood.last_answer(heading) is not none
  }
  claim if @is_paused { @lookout.changeable is none }
  // An answer that's final stays so.
  claim every method except [answer, count_answer] {
    @lookout.changeable is none or @lookout.changeable == old @lookout.changeable
  }
  // Only a press changes the record, and only a frame brings a spark or a question.
  claim every method except [answer, count_answer, change_answer, go_back] {
    has_same_answers(self, old self)
  }
  claim every method except [see] {
    @lookout.gaze is :resting(_) or identical(@lookout.gaze, old @lookout.gaze)
  }
  // Only the answer that finishes a round changes the reading.
  claim every method except [answer, count_answer] { has_same_reading(self, old self) }
  // The frames to come back to last for as long as the round does.
  claim every method {
    if old @phase is :briefing(_) | :watch(_) and @phase is :briefing(_) | :watch(_) {
      identical(@rounds.left_behind, old @rounds.left_behind)
    }
  }
  // Only a frame adds to a storm's frames.
  claim every method except [see] {
    @storm_frames().is_empty() or @storm_frames() == old @storm_frames()
  }

pub fn Voyage.new() -> Voyage { Voyage {} }

pub fn Voyage.sea(self) -> Sea {
  match @phase {
    :welcome | :instructions | :practice(_) | :lesson(_) | :landfall(_) => :swell
    :briefing(sea) => sea
    :watch(stood) => stood.sea
    :storm_warning => :gale
    :storm(raging) => raging.reading.sea
  }
}

// Whether the player should have their eyes on the sky, and not on something to read.
pub fn Voyage.is_underway(self) -> Bool { @phase is :practice(_) | :watch(_) | :storm(_) }

// The number of the round that's being stood, unless that's the first.
pub fn Voyage.further_round(self) -> RoundNumber? {
  if @phase is not :briefing(_) | :watch(_) { return none }
  @rounds.further_round()
}

// Whether there are answers, and the screen that shows their reading is still to come. In a further
// round, that's only its own.
pub fn Voyage.has_answers_to_lose(self) -> Bool {
  spec has_uncounted = any sea: Sea {
    any heading: Heading {
      @answers(sea, heading).size > @counted_answers(sea, heading).size
    }
  }

  claim result == (has_uncounted or @phase is :storm_warning | :storm(_))

  if @phase is :storm_warning | :storm(_) { return true }
  not @rounds.finished.is_empty() or (@phase is :watch(stood) and stood.answered() > 0)
}

// Goes on from a screen that has something to read.
pub fn Voyage.proceed(edit self) {
  // The storm that comes is the one that the warning spoke of.
  claim if old @phase is :storm_warning {
    @phase is :storm(raging) and raging.kind == old @own_storm()
  }

  match @phase {
    :welcome => @enter(:instructions)
    :instructions => @enter(:practice(0))
    :lesson(taught) =>
      @enter(if taught.next_spark() is some(index) { :practice(index) } else { :briefing(:swell) })
    :briefing(sea) => @enter(:watch(@rounds.begin_watch(sea)))
    :storm_warning => @raise_storm(@own_storm())
    :practice(_) | :watch(_) | :storm(_) | :landfall(_) => {}
  }
}

pub fn Voyage.skip_practice(edit self) {
  if @phase is :instructions | :lesson(_) { @enter(:briefing(:swell)) }
}

pub fn Voyage.own_storm(self) -> Kind { storm_choice.own_kind(@rounds) }

pub fn Voyage.raise_storm(edit self, kind: Kind) {
  claim if old @phase is :storm_warning | :landfall(_)
      and (kind == :no_gaps or kind == old @own_storm()) {
    @phase is :storm(raging) and raging.kind == kind and raging.flashes.is_empty()
  }

  if @phase is not :storm_warning | :landfall(_) { return }
  if storm_choice.raise(kind, @rounds) is some(raging) { @enter(:storm(raging)) }
}

// This waits for no frame, since a picture that stutters can hold up a storm for ever.
pub fn Voyage.skip_storm(edit self) {
  // Once a round has counted, the last screen is this one step away, or else `go_back` is.
  claim (@phase is :landfall(_)) == (old @rounds.counted.size == 3 and old @further_round() is none)
  claim if old @phase is :storm_warning | :storm(_) {
    @phase is :landfall(none) and not @is_paused
  } else {
    identical(self, old self)
  }

  if @phase is :storm_warning | :storm(_) { @enter(:landfall(none)) }
}

// Whether this screen offers a further round.
pub fn Voyage.can_stay_out(self) -> Bool {
  claim result
    == (rounds_in(@rounds.counted) < 3 and match @phase {
      :landfall(_) => findings.of(@rounds.counted)?.verdict() != :one_sided
      :storm_warning => findings.of(@rounds.counted)?.verdict() == :mixed
      else => false
    })

  if @phase is not :storm_warning | :landfall(_) { return false }
  if @rounds.further_round() is none { return false }
  match @own_storm() {
    :fitted | :gale_disagreed => @phase is :landfall(_)
    :answers_mixed => true
    :no_gaps => false
  }
}

pub fn Voyage.stay_out(edit self) {
  claim if old @can_stay_out() {
    @phase is :briefing(:swell)
      and @further_round() == rounds_in(@rounds.counted) + 1
      and identical(@rounds.left_behind, if old @phase is :landfall(past) { past } else { none })
  } else {
    identical(self, old self)
  }

  if not @can_stay_out() { return }
  frozen = if @phase is :landfall(past) { past } else { none }
  self = Voyage { phase: :briefing(:swell), rounds: @rounds.after_staying_out(frozen) }
}

pub fn Voyage.go_back(edit self) {
  // From anywhere in a further round, this one step drops it all.
  claim if old @rounds.counted.size == 3 and old @phase is :briefing(_) | :watch(_) {
    is_back(self, old self) and not @was_one_sided
  } else {
    identical(self, old self)
  }

  if @further_round() is none { return }
  self = Voyage { phase: :landfall(copy @rounds.left_behind), rounds: @rounds.after_going_back() }
}

fn Voyage.enter(edit self, take phase: Phase) {
  proved require comes_after(phase, @rounds) and @phase is not :watch(_)
  proved require if phase is :watch(stood) { stood.answered() == 0 }
  proved require if phase is :storm(raging) { raging.flashes.is_empty() }
  proved require if phase is :landfall(some(past)) { past.flashes == @storm_frames() }
  proved require if phase is :storm(raging) | :landfall(some(raging)) {
    is_earned(raging.kind, @rounds.counted)
  }

  proved require @rounds.left_behind is none or phase is :watch(_)

  self = Voyage { phase, rounds: @rounds }
}
