// What there is to read before and between the watches.
import ./deck { GoBack, SkipStorm, StayOut }
import ./frozen { FrozenFrame }
import ./game
import ./history { LastVoyage }
import ./practice { Lesson }
import ./swing { Sea }
import ./taps
import ./watch { sparks_each_way }
import ./wording

// A long card closes up in short windows where the others still have room.
view Card(kicker: Str, title: Str, is_long: Bool = false, children: view()) {
  <section class="story" class.long={is_long}>
    <hgroup>
      <p class="kicker">{kicker}</p>
      <h1>{title}</h1>
    </hgroup>
    children()
  </section>
}

pub view Welcome() {
  <Card kicker="An experiment on your own eyes" title="Fire at the Masthead">
    <p>
      "Sailors called it St. Elmo’s fire: a blue spark at the tip of the mast. Say where tonight’s "
      "sparks appear, and find out how far ahead of the world your eye runs."
    </p>
    <footer>
      <Proceed>"Come aboard"</Proceed>
    </footer>
    <small>
      "It takes about four minutes. The ship rolls, and one small spark flashes at a time."
    </small>
    <LastVoyage/>
  </Card>
}

pub view Instructions() {
  <Card kicker="Your orders" title="Watch the star">
    <ol>
      <li>"Hold your eyes on the bright star, and let the mast sweep by beneath it."</li>
      <li>"A blue spark will flash once, near the amber lamp on the masthead."</li>
      <li>"Say whether it was left or right of the lamp, with the buttons or the arrow keys."</li>
    </ol>
    <footer>
      <Proceed>"Try a few"</Proceed>
      <SkipPractice/>
    </footer>
  </Card>
}

pub view Feedback(taught: Lesson) {
  live is_last = taught.next_spark() is none
  live verdict = if taught.said == taught.truth() { "Yes" } else { "No" }

  <Card
    kicker="Practice {taught.index + 1} of {practice.sparks.size}"
    title="{@verdict}, it was on the {taught.truth().name}"
  >
    <FrozenFrame flash={taught.flash} weather={0.0}/>
    <footer>
      <Proceed>
        if @is_last { "Finish practice" } else { "Next spark" }
      </Proceed>
      if not @is_last { <SkipPractice/> }
    </footer>
  </Card>
}

view Proceed(children: view()) {
  <taps.Button class="primary" autofocus on.press={game.proceed()}>children()</taps.Button>
}

view SkipPractice() {
  <taps.Button class="ghost" on.press={game.skip_practice()}>"Skip practice"</taps.Button>
}

table advice(sea: Sea) -> Str {
  :swell  => "From here on your answers count, and you won’t see the truth until the end."
  :breeze => "The wind is getting up. Let the mast go by, and don’t follow it with your eyes."
  :gale   => "This is the last watch, and the fastest. Go by how it looks, not by what you work out."
}

pub view Briefing(sea: Sea) {
  live round = if game.trip.further_round() is some(number) { "Round {number} · " } else { "" }
  live has_hint = sea == :swell

  <Card
    kicker="{@round}Watch {Int(sea) + 1} of {Sea.all.size}"
    title={sea.title}
    is_long={@has_hint}
  >
    <p>{advice(sea)}</p>
    <p>"Many will be too close to call. That means it’s working, so give your best guess."</p>
    if @has_hint {
      <p>"If you press the wrong side, press the other one straight away."</p>
    }
    <footer>
      <Proceed>"Take the watch"</Proceed>
      <GoBack/>
    </footer>
    <small>"{2 * sparks_each_way} sparks, with the masthead passing at {sea.speed} m/s."</small>
  </Card>
}

pub view StormWarning() {
  // These aren't live, or the answers could be read afresh with each frame.
  var kind = game.trip.own_storm()
  var can_stay_out = game.trip.can_stay_out()

  <Card kicker="No more questions" title="Here comes the storm">
    <p>
      {wording.storm_warning(@kind)}
      " Look at the star as before, and see whether the fire seems to sit on the masthead."
    </p>
    <footer>
      <Proceed>"Ride it out"</Proceed>
      <SkipStorm/>
      if @can_stay_out { <StayOut/> }
    </footer>
    <small>"Afterward you’ll see the very same frames, frozen."</small>
  </Card>
}
