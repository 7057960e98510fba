// The page's state. The rules are in voyage.stet.
import router
import storage
import uuid { Uuid }
import ./estimate { Side }
import ./findings
import ./logbook { Logbook }
import ./stage { Frame }
import ./storm { Kind }
import ./voyage { Voyage }

pub var trip = Voyage()
pub live log = storage.slot("logbook", Logbook {})

// Other tabs write to the log too, so this voyage's entry isn't always the newest.
var trip_id = new_id()

// The answer that has just been given or changed, which stays lit for a moment.
pub var just_said: Side? = none

pub fn see(frame: Frame) { @trip.see(frame) }
pub fn proceed() { @trip.proceed() }
pub fn skip_practice() { @trip.skip_practice() }
pub fn pass() { @trip.pass() }
pub fn toggle_pause() { @trip.toggle_pause() }
pub fn raise_storm(kind: Kind) { @trip.raise_storm(kind) }
pub fn skip_storm() { @trip.skip_storm() }
pub fn stay_out() { @trip.stay_out() }
pub fn go_back() { @trip.go_back() }

pub fn start_over() {
  @trip = Voyage()
  @trip_id = new_id()
}

fn new_id() -> Uuid { uuid.v4(Random.bytes(16)) }

pub fn answer(said: Side) {
  if @trip.is_asking() {
    @trip.answer(said)
    acknowledge(said)
    if @trip.phase is :storm_warning { write_log() }
  } else if @trip.can_change_to(said) {
    @trip.change_answer(said)
    acknowledge(said)
  }
}

fn write_log() {
  found = findings.of(@trip.rounds.counted) else panic("the log is written after the watches")
  (id, now) = (@trip_id, Clock.now())
  @log.change(book => book.record(id, found, now))
}

action acknowledge(said: Side) {
  restart if running

  @just_said = said
  await sleep(300ms)
  @just_said = none
}

// This waits for the event itself, since a task that followed a var could miss a brief change.
task drop_spark_when_hidden {
  loop {
    await Window.wait_for(["visibilitychange"])
    @trip.look_away()
  }
}

task ask_before_leaving {
  run while @trip.has_answers_to_lose()

  await router.ask_before_leaving("Leave? This voyage’s answers will be lost.")
}
