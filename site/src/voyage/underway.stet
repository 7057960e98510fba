// What each frame and each press does to a voyage, while the player has their eyes on the sky.
part of voyage

pub fn Voyage.is_asking(self) -> Bool { @lookout.gaze is :asking(_) }

pub fn Voyage.cue(self) -> Cue {
  aims = if @lookout.gaze is :watching(wanted) { wanted } else { Aims {} }
  Cue { sea: @sea(), aims, is_still: @is_paused }
}

// Takes in a frame that has been drawn.
pub fn Voyage.see(edit self, frame: Frame) {
  // This is checked on every frame, since a proof can't tell that painting runs no handler.
  require frame.follows(@cue())

  // Each spark becomes the one that's judged, so that's always the last that was shown.
  claim if frame.flash() is some(flash) { identical(@lookout.gaze, :glimpsed(flash)) }
  claim if frame.spark is none and @lookout.flash() is some(flash) {
    identical(some(flash), old @lookout.flash())
  }

  // A spark is asked about once 200 ms have gone by, and is dropped if a frame is late before then.
  claim if old @lookout.gaze is :glimpsed(flash) {
    if frame.is_late {
      @lookout.flash() is none
    } else if @phase is :practice(_) | :watch(_) {
      @is_asking() == (frame.clock - flash.frame.clock >= 200)
    }
  }

  claim if @is_asking() { old @lookout.flash() is not none and @phase is not :storm(_) }

  // A storm keeps the spark that was last shown, just when a watch would have asked about it.
  claim if old @phase is :storm(_)
      and old @lookout.gaze is :glimpsed(flash)
      and not frame.is_late
      and frame.clock - flash.frame.clock >= 200 {
    @storm_frames() == old @storm_frames() + [flash] and @lookout.flash() is none
  } else {
    @storm_frames() == old @storm_frames()
  }

  // A spark makes an answer final, whatever becomes of that spark. No other frame does.
  claim if frame.spark is not none { @lookout.changeable is none }
  claim if frame.spark is none and old @lookout.changeable is not none {
    is_same_but_for_wait(self, old self)
  }

  if @is_paused or not @is_underway() { return }
  @lookout = @lookout.after(frame, () => @aims())

  // A storm keeps each spark in place of asking about it, and ends a moment after the last one.
  if edit @phase is :storm(raging) and @lookout.gaze is :asking(flash) {
    raging.record(flash)
    @lookout.rest_in_storm()
  }

  if @phase is :storm(raging) and raging.is_over() and @lookout.gaze is :watching(_) {
    @enter(:landfall(raging))
  }
}

fn Voyage.aims(self) -> Aims {
  match @phase {
    :practice(index) => practice.sparks[index]
    :watch(stood) => stood.aims()
    :storm(raging) => raging.aims()
    else => Aims {}
  }
}

pub fn Voyage.answer(edit self, said: Side) {
  // Pressing a button early, or twice, adds no answer.
  claim if not old @is_asking() { identical(self, old self) }
  claim not @is_asking()
  claim if old @is_asking() { @lookout.flash() is none }

  // In a watch, the side that's pressed is added once, with the spark's own sea, direction and
  // offset. Nothing else in the record changes, and in practice nothing does. The exception is the
  // answer that ends a one-sided further round.
  claim if old @phase is :watch(_) and old @lookout.gaze is :asking(flash) {
    @was_one_sided or every sea: Sea {
      every heading: Heading {
        if sea == flash.sea() and heading == flash.heading() {
          @answers(sea, heading)
            == old @answers(sea, heading) + [Answer { offset: flash.offset(), said }]
        } else {
          @answers(sea, heading) == old @answers(sea, heading)
        }
      }
    }
  } else {
    has_same_answers(self, old self)
  }

  claim if old @phase is :watch(stood) and @was_one_sided {
    stood.round > 1 and stood.answered() == 15 and is_back(self, old self)
  }

  // The reading changes just when a round is finished, and then it gains that one round.
  claim if old @phase is :watch(_) and @phase is :storm_warning {
    @rounds.counted_before == old @rounds.counted
      and rounds_in(@rounds.counted) == old rounds_in(@rounds.counted) + 1
  } else {
    has_same_reading(self, old self)
  }

  // The answer can be changed just when its watch goes on.
  claim if old @lookout.gaze is :asking(flash) {
    if old @phase is :watch(stood) and stood.answered() < 15 {
      @lookout.changeable == flash.heading()
    } else {
      @lookout.changeable is none
    }
  }

  :asking(flash) = @lookout.gaze else return
  @lookout.rest()
  match @phase {
    :practice(index) => @enter(:lesson(Lesson { index, flash, said }))
    :watch(stood) => @count_answer(stood, flash, said)
    else => {}
  }
}

fn Voyage.count_answer(edit self, take stood: Watch, flash: Flash, said: Side) {
  proved require identical(@phase, :watch(stood)) and @lookout.gaze is :resting(_)
  proved require not @is_paused and Cue { sea: stood.sea, aims: stood.aims() }.asks_for(flash)

  stood.record(flash, said)
  if stood.reading() is none {
    @phase = :watch(stood)
    @lookout.allow_change(flash.heading())
    return
  }

  rounds = @rounds.after_watch(stood) else {
    @go_back()
    @was_one_sided = true
    return
  }

  phase: Phase = if Sea.all.get(Int(stood.sea) + 1) is some(sea) {
    :briefing(sea)
  } else {
    :storm_warning
  }

  self = Voyage { phase, rounds }
}

pub fn Voyage.can_change_to(self, said: Side) -> Bool {
  claim result
    == (@lookout.changeable is some(heading) and @answers(@sea(), heading).last()?.said != said)

  (:watch(stood), some(heading)) = (@phase, @lookout.changeable) else return false
  stood.last_answer(heading)?.said != said
}

// A spark that's awaited is let go, since it may have been aimed from the answer as it was.
pub fn Voyage.change_answer(edit self, said: Side) {
  claim if not old @can_change_to(said) { identical(self, old self) }

  // The latest answer gets the side that's pressed, and keeps its offset. No other is touched.
  claim if old @lookout.changeable is some(changed) {
    every sea: Sea {
      every heading: Heading {
        before = old @answers(sea, heading)
        if sea == old @sea() and heading == changed {
          last = before.size - 1
          @answers(sea, heading) == before[..last] + [Answer { offset: before[last].offset, said }]
        } else {
          @answers(sea, heading) == before
        }
      }
    }
  }

  // The eye gets half a second to find the star, and the answer can be changed again.
  claim if old @can_change_to(said) { @lookout.gaze is :resting(500) }
  claim @lookout.changeable == old @lookout.changeable

  if not @can_change_to(said) { return }
  if edit @phase is :watch(stood) and @lookout.changeable is some(heading) {
    stood.change_last_answer(heading, said)
  }

  @lookout.rest()
}

// For a spark that wasn't seen. It doesn't count, and another takes its place.
pub fn Voyage.pass(edit self) {
  claim if old @is_asking() { @lookout.flash() is none } else { identical(self, old self) }

  if @is_asking() { @lookout.rest() }
}

pub fn Voyage.toggle_pause(edit self) {
  claim @is_paused != old @is_paused and @lookout.flash() is none and @lookout.changeable is none

  @is_paused = not @is_paused
  @lookout.interrupt()
}

// For when the tab is hidden or shown.
pub fn Voyage.look_away(edit self) {
  claim @lookout.flash() is none and @lookout.changeable is none
  claim identical(@phase, old @phase) and @is_paused == old @is_paused

  @lookout.look_away()
}
