// The last screen, which shows what really happened.
import ./findings
import ./frozen { FrozenFrame }
import ./game
import ./history { History }
import ./report { Report }
import ./storm { Storm }
import ./taps
import ./wording

pub view Landfall(past: Storm?) {
  live found = findings.of(game.trip.rounds.counted)
  live before = findings.of(game.trip.rounds.counted_before)
  live can_stay_out = game.trip.can_stay_out()

  <article class="landfall">
    if game.trip.was_one_sided {
      <p class="dropped" role="alert">"That round was too one-sided to count."</p>
    }
    if past is some(watched) { <FrozenStorm past={watched}/> } else { <SkippedStorm/> }
    if @found is some(found) {
      <Report
        watches={game.trip.rounds.counted}
        found={found}
        before={@before}
        can_stay_out={@can_stay_out}
      />
    }
    <History/>
    <footer>
      <taps.Button class="primary" on.press={game.start_over()}>"Sail again"</taps.Button>
    </footer>
  </article>
}

view FrozenStorm(past: Storm) {
  <section>
    <hgroup>
      <p class="kicker">"The storm, frozen"</p>
      <h1 tabindex="-1" autofocus>{wording.storm_headline(past.flashes)}</h1>
    </hgroup>
    <p>
      "These are the very frames that you just saw, from close up. "
      {wording.storm_placing(past.kind)}
    </p>
    <div class="frames">
      for index, flash in past.flashes key index { <FrozenFrame flash={flash} weather={1.0}/> }
    </div>
    <Choices own_storm_label="Watch your storm again"/>
  </section>
}

view SkippedStorm() {
  <section>
    <hgroup>
      <p class="kicker">"The storm"</p>
      <h1 tabindex="-1" autofocus>"The storm was skipped"</h1>
    </hgroup>
    <p>"Watch one to its end to see its frames frozen. That won’t change your reading."</p>
    <Choices own_storm_label="Watch your storm"/>
  </section>
}

view Choices(own_storm_label: Str) {
  live own_storm = game.trip.own_storm()

  <footer>
    <taps.Button class="primary" on.press={Window.scroll_to("reading")}>
      "See your reading"
    </taps.Button>
    if @own_storm != :no_gaps {
      <taps.Button on.press={game.raise_storm(@own_storm)}>{own_storm_label}</taps.Button>
    }
    <taps.Button on.press={game.raise_storm(:no_gaps)}>"Watch a storm with no gaps"</taps.Button>
  </footer>
}
