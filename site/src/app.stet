import widgets/dialog
import widgets/shortcuts { Command }
import ./cards
import ./deck
import ./game
import ./landfall { Landfall }
import ./paint/scene
import ./practice
import ./seascape { Seascape }
import ./stage
import ./storm { storm_sparks_each_way }
import ./taps
import ./watch { sparks_each_way }

// The voyage only ever judges a frame that has been painted.
claim before game.see(seen) { scene.paint(frame: seen) called }

// No handler makes a new stage, which wouldn't know when the last spark was.
claim never uses stage.Stage.new except [seascape.stage]

type Order = say_left | say_right | pass | pause

const orders = [
  Command { id: Order.say_left, label: "The spark was on the left", keys: "left" },
  Command { id: Order.say_right, label: "The spark was on the right", keys: "right" },
  Command { id: Order.pass, label: "I missed the spark", keys: "down" },
  Command { id: Order.pause, label: "Pause or resume", keys: "escape" },
]

var listener = shortcuts.Listener()

// A key that's held down would otherwise answer every spark as soon as it came.
fn press(event: KeyEvent) {
  if event.repeat or not game.trip.is_underway() { return }
  order = @listener.press(event, orders) else return
  match order {
    :say_left => game.answer(:left)
    :say_right => game.answer(:right)
    :pass => game.pass()
    :pause => game.toggle_pause()
  }
}

view Page() {
  <main
    class="dark"
    on.keydown={press(event)}
    on.pointerdown={taps.note_press(event)}
    on.mousedown={taps.keep_focus(event)}
  >
    if game.trip.phase is not :landfall(_) { <Seascape/> }
    match game.trip.phase {
      :welcome => <cards.Welcome/>
      :instructions => <cards.Instructions/>
      :practice(index) => {
        <deck.TopBar title="Practice" done={index} total={practice.sparks.size}/>
        <deck.Question/>
      }
      :lesson(taught) => <cards.Feedback taught={taught}/>
      :briefing(sea) => <cards.Briefing sea={sea}/>
      :watch(stood) => {
        <deck.TopBar title={stood.sea.title} done={stood.answered()} total={2 * sparks_each_way}/>
        <deck.Question/>
      }
      :storm_warning => <cards.StormWarning/>
      :storm(raging) => {
        <deck.TopBar
          title="The storm"
          done={raging.flashes.size}
          total={2 * storm_sparks_each_way}
        />
        <deck.StormCaption/>
      }
      :landfall(past) => <Landfall past={past}/>
    }
    <dialog.ConfirmDialog/>
  </main>
}
