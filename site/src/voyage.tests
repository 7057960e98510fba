import ./sailors { Eye }
import ./stage { Flash, Stage }

// A voyage with its stage, and every flash and masthead that has been drawn.
type Ship {
  voyage: Voyage = Voyage(),
  stage: Stage = Stage(),
  now: Int = 0,
  drawn: List<Flash> = [],
  mastheads: List<Int> = [],
}

fn Ship.tick(edit self, ms: Int = 20) {
  @now += ms
  frame = @stage.advance(@now, @voyage.cue(), @now % 181 - 90)
  if frame.flash() is some(flash) { @drawn.push(flash) }
  @mastheads.push(frame.masthead())
  @voyage.see(frame)
}

fn Ship.next_flash(edit self) -> Flash {
  count = @drawn.size
  for _ in 0..500 {
    @tick()
    if @drawn.get(count) is some(flash) { return flash }
  }

  panic("no spark came in ten seconds")
}

fn Ship.next_question(edit self) -> Flash {
  flash = @next_flash()
  for _ in 0..10 { @tick() }
  expect @voyage.is_asking()
  flash
}

fn Ship.answered(self) -> Int {
  if @voyage.phase is :watch(stood) { stood.answered() } else { panic("there's no watch") }
}

fn on_first_watch() -> Ship {
  var ship = Ship {}
  ship.voyage.proceed()
  ship.voyage.skip_practice()
  ship.voyage.proceed()
  ship
}

fn Ship.stand_watches(edit self, eye: Eye) {
  while @voyage.phase is :briefing(_) | :watch(_) { @answer_next(eye) }
}

fn Ship.answer_next(edit self, eye: Eye) {
  @voyage.proceed()
  flash = @next_question()
  @voyage.answer(eye.judge(flash.heading(), flash.offset()))
}

test "a voyage draws eight sparks each way in each sea, and records each as it was drawn" {
  var ship = on_first_watch()
  ship.stand_watches(Eye { lead: 60 })
  expect ship.drawn.size == 48
  expect ship.voyage.rounds.counted.map(stood => stood.sea) == [:swell, :breeze, :gale]
  for stood in ship.voyage.rounds.counted {
    for (heading, answers) in [(-1, stood.leftward), (1, stood.rightward)] {
      frames = ship.drawn
        .map(flash => flash.frame)
        .filter(frame => frame.swing.sea == stood.sea and frame.swing.heading.sign == heading)
      gaps = frames.filter_map(frame => frame.spark.map(spark => spark - frame.masthead()))
      expect gaps == answers.map(answer => answer.offset * stood.sea.speed)
    }
  }
}

// With reduced motion the ship stands still for a briefing, as it does here.
test "the mast comes up to the breeze's first spark at 5 m/s, however long the last answer took" {
  thinking_ms = each(0, 200, 400, 600)
  var ship = on_first_watch()
  ship.now = each(0, 60, 120)  // The marks go by the time.
  for _ in 0..16 {
    asked = ship.next_question()
    for _ in 0..thinking_ms / 20 { ship.tick() }
    ship.voyage.answer(Eye { lead: 60 }.judge(asked.heading(), asked.offset()))
  }

  ship.voyage.proceed()
  flash = ship.next_flash()
  earlier = ship.mastheads[ship.mastheads.size - 6]
  expect (flash.frame.masthead() - earlier).abs() == 500  // That's in five frames of 20 ms.
}

test "an answer counts once, and only after its spark" {
  var ship = on_first_watch()
  ship.voyage.answer(:left)
  _ = ship.next_flash()
  ship.voyage.answer(:left)
  expect ship.answered() == 0
  for _ in 0..1000 { ship.tick() }
  expect ship.drawn.size == 1
  for _ in 0..2 { ship.voyage.answer(:left) }
  expect ship.answered() == 1
}

test "a spark that's followed by a stall isn't asked about" {
  var ship = on_first_watch()
  _ = ship.next_flash()
  ship.tick(300)
  expect ship.voyage.lookout.has_stuttered and not ship.voyage.is_asking()
  _ = ship.next_question()
  expect not ship.voyage.lookout.has_stuttered and ship.answered() == 0
}

test "a pause stops the ship and drops the question" {
  var ship = on_first_watch()
  _ = ship.next_question()
  ship.voyage.toggle_pause()
  ship.voyage.answer(:left)
  for _ in 0..1000 { ship.tick() }
  expect ship.drawn.size == 1 and ship.answered() == 0
  ship.voyage.toggle_pause()
  _ = ship.next_question()
}

test "after a look away the eye has 1.5 seconds to find the star, wherever the mast had got to" {
  var ship = on_first_watch()
  _ = ship.next_question()
  for _ in 0..each(0..100) { ship.tick() }
  ship.voyage.look_away()
  ship.tick(600_000)
  returned = ship.now
  _ = ship.next_flash()
  expect ship.now - returned >= 1500
}

fn Ship.ride_out(edit self, kind: Kind) -> Storm {
  @drawn.clear()
  @voyage.raise_storm(kind)
  for _ in 0..2000 {
    @tick()
    expect not @voyage.is_asking()
    if @voyage.phase is :landfall(some(past)) { return past }
  }

  panic("the storm didn't end in forty seconds")
}

test "the storm's sparks look attached to the eye that was measured, and are kept as drawn" {
  var ship = on_first_watch()
  ship.stand_watches(Eye { lead: 70, bias: 25 })
  past = ship.ride_out(:fitted)
  expect past.flashes.size == 6 and past.flashes == ship.drawn
  for flash in past.flashes {
    looks_level = if flash.heading() == :leftward { -45 } else { 95 }
    expect flash.sea() == :gale and (flash.offset() - looks_level).abs() <= 12
  }

  expect ship.ride_out(:no_gaps).flashes.map(flash => flash.gap) == [0, 0, 0, 0, 0, 0]
}

test "no storm with gaps can be raised after one-sided answers" {
  var ship = on_first_watch()
  ship.stand_watches(Eye { bias: each(1000, -1000) })
  ship.voyage.raise_storm(each(Kind.fitted, Kind.answers_mixed))
  expect ship.voyage.phase is :storm_warning
  ship.voyage.proceed()
  expect ship.voyage.phase is :storm(raging) and raging.kind == :no_gaps
}

test "there's no storm before the watches are done" {
  var ship = on_first_watch()
  ship.voyage.raise_storm(:fitted)
  ship.voyage.skip_storm()
  expect ship.voyage.phase is :watch(_)
}

fn at_landfall(eye: Eye) -> Ship {
  var ship = on_first_watch()
  ship.stand_watches(eye)
  _ = ship.ride_out(ship.voyage.own_storm())
  ship
}

test "three rounds count, and each reading has every answer so far" {
  var ship = at_landfall(Eye { lead: 60 })
  for round in 2..=3 {
    before = copy ship.voyage.rounds.counted
    ship.voyage.stay_out()
    expect ship.voyage.further_round() == round and not ship.voyage.has_answers_to_lose()
    ship.stand_watches(Eye { lead: 60 })
    expect ship.voyage.phase is :storm_warning and not ship.voyage.can_stay_out()
    expect ship.voyage.rounds.counted_before == before
    expect findings.of(ship.voyage.rounds.counted)?.sparks == 48 * round
    ship.voyage.skip_storm()
    expect ship.voyage.phase is :landfall(none) and ship.voyage.can_stay_out() == (round == 2)
  }

  ship.voyage.stay_out()
  expect ship.voyage.phase is :landfall(_)
}

test "going back from anywhere in a further round leaves the voyage as it was" {
  var ship = at_landfall(Eye { lead: 60 })
  before = copy ship.voyage
  ship.voyage.stay_out()
  for answers in 0..48 {
    expect ship.voyage.has_answers_to_lose() == (answers > 0)
    var leaving = copy ship.voyage
    leaving.go_back()
    expect leaving == before
    ship.answer_next(Eye { lead: 100 })
  }
}

test "a further round is dropped as soon as a watch ends one-sided, whichever that is" {
  fair_watches = each(0, 1, 2)
  var ship = at_landfall(Eye { lead: 60 })
  before = copy ship.voyage
  ship.voyage.stay_out()
  for _ in 0..16 * fair_watches { ship.answer_next(Eye { lead: 60 }) }
  for _ in 0..16 { ship.answer_next(Eye { bias: 1000 }) }
  expect ship.voyage == Voyage { ..before, was_one_sided: true }
  ship.voyage.stay_out()
  expect ship.voyage.further_round() == 2 and not ship.voyage.was_one_sided
}

test "a further round is dropped if it ends with the voyage's mean liking at 100 ms or more" {
  var ship = at_landfall(Eye { bias: 90 })
  before = copy ship.voyage
  ship.voyage.stay_out()
  for _ in 0..47 { ship.answer_next(Eye { bias: 120 }) }
  expect ship.voyage.phase is :watch(stood) and stood.sea == :gale
  ship.answer_next(Eye { bias: 120 })
  expect ship.voyage == Voyage { ..before, was_one_sided: true }
}

test "there's no staying out after one-sided answers, and no going back from a first round" {
  var ship = on_first_watch()
  ship.voyage.go_back()
  ship.voyage.stay_out()
  expect ship.voyage.phase is :watch(_)
  ship.stand_watches(Eye { bias: 1000 })
  expect ship.voyage.phase is :storm_warning and not ship.voyage.can_stay_out()
  ship.voyage.skip_storm()
  ship.voyage.stay_out()
  expect ship.voyage.phase is :landfall(_)
}

fn Ship.stood(self) -> Watch {
  if @voyage.phase is :watch(stood) { stood } else { panic("there's no watch") }
}

fn Ship.sides(self) -> List<Side> {
  stood = @stood()
  (stood.leftward + stood.rightward).map(answer => answer.said)
}

test "a change at any time before the next spark is as if that side had just been pressed" {
  var ship = on_first_watch()
  for _ in 0..each(0, 1, 2, 14) { ship.answer_next(Eye { lead: 60 }) }
  _ = ship.next_question()
  var sure = copy ship.voyage
  sure.answer(:right)
  ship.voyage.answer(:left)
  sparks = ship.drawn.size
  while ship.drawn.size == sparks {
    var changed = copy ship.voyage
    changed.change_answer(:left)
    expect changed == ship.voyage
    for said in [Side.right, :left, :right] { changed.change_answer(said) }
    expect changed == sure
    ship.tick()
  }

  expect not ship.voyage.can_change_to(:right)
}

test "a change lets go of a spark that's awaited, and gives half a second's rest" {
  var ship = on_first_watch()
  _ = ship.next_question()
  ship.voyage.answer(:left)
  while ship.voyage.cue().aims == Aims {} { ship.tick() }
  ship.voyage.change_answer(:right)
  for _ in 0..25 {
    expect ship.voyage.cue().aims == Aims {} and not ship.voyage.is_asking()
    ship.tick()
  }

  expect ship.voyage.cue().aims == ship.stood().aims() and ship.sides() == [:right]
}

test "an answer can still be changed after a stall that comes before the next spark" {
  var ship = on_first_watch()
  _ = ship.next_question()
  ship.voyage.answer(:left)
  while ship.voyage.cue().aims == Aims {} { ship.tick() }
  ship.tick(300)
  ship.voyage.change_answer(:right)
  expect ship.voyage.lookout.has_stuttered and ship.sides() == [:right]
}

// None comes during a pause or a question.
fn Ship.wait_for_spark(edit self) {
  count = @drawn.size
  for _ in 0..300 {
    if @drawn.size == count { @tick() }
  }
}

type Mishap =
  | wait(u8)
  | spark
  | question(Side)
  | press(Side)
  | change(Side)
  | pass
  | pause
  | look_away
  | proceed

test "whatever happens on the way, the voyage can be finished" (mishaps: List<Mishap>) {
  var ship = on_first_watch()
  for mishap in mishaps {
    match mishap {
      :wait(ms) => for _ in 0..20 { ship.tick(ms) }
      :spark => ship.wait_for_spark()
      :question(said) => {
        for _ in 0..300 { ship.tick() }
        ship.voyage.answer(said)
      }
      :press(said) => ship.voyage.answer(said)
      :change(said) => ship.voyage.change_answer(said)
      :pass => ship.voyage.pass()
      :pause => ship.voyage.toggle_pause()
      :look_away => ship.voyage.look_away()
      :proceed => ship.voyage.proceed()
    }
  }

  ship.voyage.toggle_pause()
  if ship.voyage.is_paused { ship.voyage.toggle_pause() }
  ship.stand_watches(Eye {})
  expect ship.voyage.rounds.counted.map(stood => stood.sea) == [:swell, :breeze, :gale]
}

// The model is the sides that were pressed, in order, and whether the last of them is still open.
test "a watch has the side that was last pressed in time for each spark" (mishaps: List<Mishap>) {
  var ship = on_first_watch(), model = List<(Flash, Side)>(), is_open = false
  for mishap in mishaps {
    if model.size == 15 { break }
    sparks = ship.drawn.size
    match mishap {
      :wait(ms) => for _ in 0..20 { ship.tick(ms) }
      :spark => ship.wait_for_spark()
      :question(_) => for _ in 0..300 { ship.tick() }
      :press(_) | :change(_) => {}
      :pass => ship.voyage.pass()
      :pause => ship.voyage.toggle_pause()
      :look_away => ship.voyage.look_away()
      :proceed => ship.voyage.proceed()
    }

    if ship.drawn.size > sparks or mishap is :pause | :look_away { is_open = false }
    if mishap is :question(said) | :press(said) and ship.voyage.is_asking() {
      ship.voyage.answer(said)
      model.push((ship.drawn[ship.drawn.size - 1], said))
      is_open = true
    } else if mishap is :change(said) {
      ship.voyage.change_answer(said)
      if is_open { model[model.size - 1].1 = said }
    }

    var sure = Watch(:swell)
    for (flash, said) in model { sure.record(flash, said) }
    expect ship.stood() == sure and ship.answered() == model.size
  }
}
