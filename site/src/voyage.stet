// The whole visit, from the first screen to the last.
import ./estimate { Side }
import ./lookout { Lookout, rest_ms, settle_ms }
import ./practice { Lesson, Round }
import ./stage { Aims, Cue, Flash, Frame }
import ./storm { Kind, Storm }
import ./swing { Sea }
import ./watch { Watch }

pub type Phase =
  | welcome
  | instructions
  | practice(Round)
  | lesson(Lesson)
  | briefing(Sea)
  | watch(Watch)
  | storm_warning
  | storm(Storm)
  | landfall(Storm)

pub type Voyage {
  pub readonly phase: Phase = :welcome,
  pub readonly finished: List<Watch> = [],
  pub readonly is_paused: Bool = false,
  // The picture has stalled since the last question.
  pub readonly has_stuttered: Bool = false,
  lookout: Lookout = :resting(settle_ms),
}
  // Every watch that counts has had as many leftward sweeps as rightward ones.
  claim every stood in @finished { stood.leftward.size == 8 and stood.rightward.size == 8 }
  // The watches are stood once each, from the swell to the gale.
  claim every i in 0..@finished.size { Int(@finished[i].sea) == i }
  claim comes_after(@phase, @finished)

// Whether a phase has its place after these watches. A storm is made from the gale's reading.
spec fn comes_after(phase: Phase, finished: [Watch]) -> Bool {
  match phase {
    :welcome | :instructions | :practice(_) | :lesson(_) => finished.is_empty()
    :briefing(sea) => Int(sea) == finished.size
    :watch(stood) => Int(stood.sea) == finished.size and stood.answered() < 16
    :storm_warning => finished.size == 3
    :storm(raging) => is_from_gale(raging, finished)
    :landfall(past) => is_from_gale(past, finished) and past.is_over()
  }
}

spec fn is_from_gale(raging: Storm, finished: [Watch]) -> Bool {
  finished.size == 3
    and raging.reading.sea == :gale
    and finished[2].reading() == some(raging.reading)
}

pub fn Voyage.new() -> Voyage { Voyage {} }

pub fn Voyage.sea(self) -> Sea {
  match @phase {
    :welcome | :instructions | :practice(_) | :lesson(_) | :landfall(_) => :swell
    :briefing(sea) => sea
    :watch(stood) => stood.sea
    :storm_warning => :gale
    :storm(raging) => raging.reading.sea
  }
}

// Whether the player should have their eyes on the sky, and not on something to read.
pub fn Voyage.is_underway(self) -> Bool { @phase is :practice(_) | :watch(_) | :storm(_) }

pub fn Voyage.is_asking(self) -> Bool { @lookout is :asking(_) }

pub fn Voyage.cue(self) -> Cue {
  aims = if @lookout is :watching(wanted) { wanted } else { Aims {} }
  Cue { sea: @sea(), aims, is_still: @is_paused }
}

// Takes in a frame that has been drawn.
pub fn Voyage.see(edit self, frame: Frame) {
  if @is_paused or not @is_underway() { return }
  if @lookout.is_upset_by(frame) { @has_stuttered = true }
  @lookout = @lookout.after(frame, () => @aims())
  if @is_asking() { @has_stuttered = false }
  @weather_storm()
}

// A storm keeps each spark in place of asking about it, and ends a moment after the last one.
fn Voyage.weather_storm(edit self) {
  if edit @phase is :storm(raging) and @lookout is :asking(flash) {
    raging.record(flash)
    @lookout = :resting(2 * rest_ms)
  }

  if @phase is :storm(raging) and raging.is_over() and @lookout is :watching(_) {
    @enter(:landfall(raging))
  }
}

fn Voyage.aims(self) -> Aims {
  match @phase {
    :practice(round) => practice.rounds[round]
    :watch(stood) => stood.aims()
    :storm(raging) => raging.aims()
    else => Aims {}
  }
}

// Goes on from a screen that has something to read.
pub fn Voyage.proceed(edit self) {
  match @phase {
    :welcome => @enter(:instructions)
    :instructions => @enter(:practice(0))
    :lesson(taught) =>
      @enter(if taught.next_round() is some(round) { :practice(round) } else { :briefing(:swell) })
    :briefing(sea) => @enter(:watch(Watch(sea)))
    :storm_warning => @raise_storm(:fitted)
    :practice(_) | :watch(_) | :storm(_) | :landfall(_) => {}
  }
}

pub fn Voyage.skip_practice(edit self) {
  if @phase is :instructions | :lesson(_) { @enter(:briefing(:swell)) }
}

// The storm has the last watch's sea, since that's the speed at which its offsets were found.
pub fn Voyage.raise_storm(edit self, kind: Kind) {
  claim if old @phase is :storm_warning | :landfall(_) {
    @phase is :storm(raging) and raging.kind == kind and raging.flashes.is_empty()
  }

  if @phase is not :storm_warning | :landfall(_) { return }
  reading = @finished.last()?.reading() else panic("a storm comes after the watches")
  @enter(:storm(Storm(kind, reading)))
}

pub fn Voyage.answer(edit self, said: Side) {
  // Pressing a button early, or twice, does nothing.
  claim if not old @is_asking() { identical(self, old self) }
  claim not @is_asking()

  :asking(flash) = @lookout else return
  @lookout = :resting(rest_ms)
  match @phase {
    :practice(round) => @enter(:lesson(Lesson { round, flash, said }))
    :watch(stood) => @count_answer(stood, flash, said)
    else => {}
  }
}

fn Voyage.count_answer(edit self, take stood: Watch, flash: Flash, said: Side) {
  proved require comes_after(:watch(stood), @finished)

  stood.record(flash, said)
  if stood.reading() is none {
    @phase = :watch(stood)
    return
  }

  finished = @finished + [stood]
  phase: Phase = if Sea.all.get(finished.size) is some(sea) {
    :briefing(sea)
  } else {
    :storm_warning
  }

  self = Voyage { phase, finished }
}

// For a spark that wasn't seen. It doesn't count, and another takes its place.
pub fn Voyage.pass(edit self) {
  if @is_asking() { @lookout = :resting(rest_ms) }
}

// A question doesn't outlast a pause, since its spark will have been forgotten.
pub fn Voyage.toggle_pause(edit self) {
  @is_paused = not @is_paused
  @lookout = :resting(settle_ms)
}

// Only the finished watches are carried from one phase to the next.
fn Voyage.enter(edit self, take phase: Phase) {
  proved require comes_after(phase, @finished)

  self = Voyage { phase, finished: @finished }
}
