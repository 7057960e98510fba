// The terms that a voyage's claims are stated in, and the rules that span several of its steps.
// Nothing here runs in the page.
part of voyage

// Whether a phase has its place after these watches. A storm is made from the gale's reading.
spec fn comes_after(phase: Phase, rounds: Rounds) -> Bool {
  (finished, counted) = (rounds.finished, rounds.counted)
  match phase {
    :welcome | :instructions | :practice(_) | :lesson(_) =>
      finished.is_empty() and counted.is_empty()
    :briefing(sea) => Int(sea) == finished.size and rounds_in(counted) < 3
    :watch(stood) =>
      Int(stood.sea) == finished.size and stood.answered() < 16 and goes_on_from(stood, counted)
    :storm_warning | :landfall(none) => finished.is_empty() and counted.size == 3
    :storm(raging) => finished.is_empty() and is_from_gale(raging, counted)
    :landfall(some(past)) => finished.is_empty() and is_from_gale(past, counted) and past.is_over()
  }
}

// The record: the answers so far for one sea and direction, with those of an unfinished round.
spec fn Voyage.answers(self, sea: Sea, heading: Heading) -> [Answer] {
  if Int(sea) < @rounds.finished.size { return answers_in(@rounds.finished[Int(sea)], heading) }
  if @phase is :watch(stood) and stood.sea == sea { return answers_in(stood, heading) }
  @counted_answers(sea, heading)
}

spec fn Voyage.counted_answers(self, sea: Sea, heading: Heading) -> [Answer] {
  if @rounds.counted.is_empty() { [] } else { answers_in(@rounds.counted[Int(sea)], heading) }
}

spec fn answers_in(stood: Watch, heading: Heading) -> [Answer] {
  if heading == :leftward { stood.leftward } else { stood.rightward }
}

spec fn has_same_answers(after: Voyage, before: Voyage) -> Bool {
  every sea: Sea {
    every heading: Heading { after.answers(sea, heading) == before.answers(sea, heading) }
  }
}

spec fn has_same_reading(after: Voyage, before: Voyage) -> Bool {
  after.rounds.counted == before.rounds.counted
    and after.rounds.counted_before == before.rounds.counted_before
}

// Whether a further round has been dropped, for the last screen as it was left.
spec fn is_back(after: Voyage, before: Voyage) -> Bool {
  identical(after.phase, :landfall(before.rounds.left_behind)) and has_same_reading(after, before)
}

spec fn Voyage.storm_frames(self) -> [Flash] {
  if @phase is :storm(raging) | :landfall(some(raging)) { return raging.flashes }
  if @rounds.left_behind is some(past) { past.flashes } else { [] }
}

// Whether two voyages differ at most in how far the wait for the next question has got.
spec fn is_same_but_for_wait(one: Voyage, other: Voyage) -> Bool {
  identical(one.phase, other.phase)
    and identical(one.rounds, other.rounds)
    and one.lookout.changeable == other.lookout.changeable
}

fn after_answer(take trip: Voyage, said: Side) -> Voyage {
  trip.answer(said)
  trip
}

fn after_change(take trip: Voyage, said: Side) -> Voyage {
  trip.change_answer(said)
  trip
}

// However late a slip is put right, the voyage is what it would have been with that side pressed
// first. So this holds again for each further change.
pub proof fn change_is_as_if_first(asked: Voyage, slip: Side, later: Voyage, said: Side) {
  require asked.phase is :watch(stood) and stood.answered() < 15 and asked.is_asking()
  require is_same_but_for_wait(later, after_answer(asked, slip))
  claim is_same_but_for_wait(after_change(later, said), after_answer(asked, said))

  if after_change(later, said).phase is :watch(changed)
      and after_answer(asked, said).phase is :watch(sure) {
    prove changed.leftward == sure.leftward
    prove changed.rightward == sure.rightward
  }
}

// Frozen frames that are called fitted bear out the reading below them. Half the difference of a
// rightward and a leftward spark's offsets is how far ahead they were on average.
pub proof fn fitted_frames_bear_out_reading(trip: Voyage, leftward: Flash, rightward: Flash) {
  require trip.phase is :landfall(some(past))
    and past.kind == :fitted
    and past.flashes.has(leftward)
    and past.flashes.has(rightward)
  require leftward.heading() == :leftward and rightward.heading() == :rightward
  claim findings.of(trip.rounds.counted) is some(found)
    and (rightward.offset() - leftward.offset() - 2 * found.lead_ms).abs() <= 61

  if trip.phase is :landfall(some(past)) {
    prove leftward.offset() == past.reading.leftward
    prove rightward.offset() == past.reading.rightward
  }
}
