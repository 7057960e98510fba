// The controls that show while the player is watching the sky.
import icons { Icon }
import widgets/dialog
import widgets/shortcuts { KeyCaps }
import ./estimate { Side }
import ./game
import ./taps
import ./watch { sparks_in_round }

// The title, the progress and the pause button, which keep out of the masthead's way.
pub view TopBar(title: Str, done: Int, total: Int) {
  <header class="top-bar">
    <div>
      <hgroup>
        <h1>{title}</h1>
        if game.trip.further_round() is some(round) { <p>"Round {round}"</p> }
      </hgroup>
      <div
        class="pips"
        role="progressbar"
        aria-label="Sparks"
        aria-valuenow={done}
        aria-valuemax={total}
      >
        for pip in 0..total { <span class.done={pip < done}></span> }
      </div>
    </div>
    <button class="ghost" on.click={game.toggle_pause()}>
      if game.trip.is_paused {
        <Icon name={icons.play}/>"Resume"
      } else {
        <Icon name={icons.pause}/>"Pause"
      }
    </button>
  </header>
}

pub view Question() {
  live is_asking = game.trip.is_asking()

  <section class="deck" class.asking={@is_asking}>
    <p role="status">{prompt()}</p>
    <SideButton side={:left}><Icon name={icons.arrow_left}/>"Left"</SideButton>
    if game.trip.is_paused {
      <footer><GoBack/><StartOver/></footer>
    } else {
      <button class="ghost missed" aria-disabled={not @is_asking} on.click={game.pass()}>
        "Missed it" <span class="wide-only" aria-hidden="true"><KeyCaps keys="down"/></span>
      </button>
    }
    <SideButton side={:right}>"Right"<Icon name={icons.arrow_right}/></SideButton>
  </section>
}

pub view StormCaption() {
  <section class="deck">
    <p role="status">{prompt()}</p>
    <footer>
      if game.trip.is_paused { <StartOver/> }
      <SkipStorm/>
    </footer>
  </section>
}

pub view SkipStorm() {
  <taps.Button class="ghost" on.press={game.skip_storm()}>"Skip to your reading"</taps.Button>
}

pub view StayOut() {
  <taps.Button on.press={game.stay_out()}>"Stay out for {sparks_in_round} more sparks"</taps.Button>
}

pub view GoBack() {
  if game.trip.further_round() is not none {
    <taps.Button class="ghost" on.press={ask_to_go_back()}>"Back to your reading"</taps.Button>
  }
}

action ask_to_go_back() {
  skip if running

  if not game.trip.has_answers_to_lose()
      or await dialog.confirm(
        "Leave this round?",
        detail: "This round’s answers will be lost. Your reading will stay as it was.",
        accept: "Drop this round",
        is_destructive: true,
      ) {
    game.go_back()
  }
}

view StartOver() {
  <button class="ghost" on.click={ask_to_start_over()}>"Start over"</button>
}

action ask_to_start_over() {
  skip if running

  detail = "This voyage’s answers will be lost."
  if await dialog.confirm(
    "Start over?",
    detail: detail,
    accept: "Abandon ship",
    is_destructive: true,
  ) {
    game.start_over()
  }
}

fn prompt() -> Str {
  if game.trip.is_paused { return "Paused." }
  if game.trip.is_asking() { return "Which side of the lamp was the spark?" }
  if game.trip.lookout.has_stuttered { return "The picture stuttered. Waiting for a smooth pass." }
  "Keep your eyes on the star."
}

// A button that was really disabled between sparks would lose the focus.
view SideButton(side: Side, children: view()) {
  <button
    class="side"
    class.said={game.just_said == side}
    aria-disabled={not game.trip.is_asking()}
    on.click={
      taps.note_answer(event)
      game.answer(side)
    }
  >
    children()
  </button>
}
