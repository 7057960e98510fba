// What there is to read before and between the watches.
import ./game
import ./swing { Sea }
import ./watch { sparks_each_way }

view Card(kicker: Str, title: Str, children: view()) {
  <section class="story">
    <hgroup>
      <p class="kicker">{kicker}</p>
      <h1>{title}</h1>
    </hgroup>
    children()
  </section>
}

pub view Welcome() {
  <Card kicker="An experiment on your own eyes" title="Fire at the Masthead">
    <p>
      "Sailors called it St. Elmo’s fire: a blue spark at the tip of the mast. Say where tonight’s "
      "sparks appear, and find out how far ahead of the world your eye runs."
    </p>
    <footer>
      <button class="primary" autofocus on.click={game.proceed()}>"Come aboard"</button>
    </footer>
    <small>
      "It takes about four minutes. The ship rolls, and one small spark flashes at a time."
    </small>
  </Card>
}

table advice(sea: Sea) -> Str {
  :swell  => "Keep your eyes on the bright star, and say which side of the lamp each spark is on."
  :breeze => "The wind is getting up. Let the mast go by, and don’t follow it with your eyes."
  :gale   => "This is the last watch, and the fastest. Go by how it looks, not by what you work out."
}

pub view Briefing(sea: Sea) {
  <Card kicker="Watch {Int(sea) + 1} of {Sea.all.size}" title={sea.title}>
    <p>{advice(sea)}</p>
    <p>"Many will be too close to call. That means it’s working, so give your best guess."</p>
    <footer>
      <button class="primary" autofocus on.click={game.proceed()}>"Take the watch"</button>
    </footer>
    <small>"{2 * sparks_each_way} sparks, with the masthead passing at {sea.speed} m/s."</small>
  </Card>
}

pub view StormWarning() {
  <Card kicker="No more questions" title="Here comes the storm">
    <p>
      "These sparks have been fitted to your eye. Look at the star as before, and see whether the "
      "fire seems to sit on the masthead."
    </p>
    <footer>
      <button class="primary" autofocus on.click={game.proceed()}>"Ride it out"</button>
    </footer>
    <small>"Afterward you’ll see the very same frames, frozen."</small>
  </Card>
}
