// The log, for comparing one voyage or one friend with another.
import widgets/relative_time { RelativeTime }
import ./game
import ./wording

pub view History() {
  live entries = game.log.value.entries

  if @entries.size > 1 {
    <section class="history">
      <h2 class="kicker">"Voyages in this browser"</h2>
      <ul>
        for index, entry in @entries key index {
          <li>
            <strong>{wording.listed_entry(entry)}</strong>
            <small class="sparks">"{entry.sparks} sparks"</small>
            <small><RelativeTime at={entry.at} is_past={true}/></small>
          </li>
        }
      </ul>
    </section>
  }
}

pub view LastVoyage() {
  if game.log.value.entries.first() is some(entry) {
    <small class="last-voyage">{wording.last_entry(entry)}</small>
  }
}
