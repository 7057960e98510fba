// The leads that earlier voyages found, which are kept in the browser.
import json { Json }
import uuid { Uuid }
import ./findings { Findings }

const entries_kept = 10

// The defaults are for entries that were saved before a voyage could have a further round.
pub data Entry {
  at: Moment,
  lead_ms: Int,
  margin_ms: Int,
  may_be_more: Bool = false,
  sparks: Int = 48,
  voyage: Uuid? = none,
}

pub Entry is Json

// The newest entry is first.
pub data Logbook { entries: List<Entry> = [] }
pub Logbook is Json

// A voyage's latest reading takes the place of its earlier one. If its answers couldn't be read, it
// has no lead to write down.
pub fn Logbook.record(edit self, voyage: Uuid, found: Findings, now: Moment) {
  spec entry = Entry {
    at: now,
    lead_ms: found.lead_ms,
    margin_ms: found.margin_ms,
    may_be_more: found.is_at_limit and found.lead_ms.abs() > found.margin_ms,
    sparks: found.sparks,
    voyage,
  }

  spec others = old @entries.filter(other => other.voyage != voyage)
  claim if found.verdict() is :one_sided | :mixed {
    @entries == others
  } else {
    @entries == [entry] + others[..min(others.size, 9)]
  }

  // A voyage is never listed twice, and no other loses its entry while there's room.
  claim every i in 1..@entries.size { @entries[i].voyage != voyage }
  claim if old @entries.size < 10 {
    every other in old @entries { other.voyage == voyage or @entries.has(other) }
  }

  @entries.retain(other => other.voyage != voyage)
  if not found.was_read() { return }
  @entries.insert(0, Entry {
    at: now,
    lead_ms: found.lead_ms,
    margin_ms: found.margin_ms,
    may_be_more: found.may_be_more(),
    sparks: found.sparks,
    voyage,
  })

  @entries.truncate(entries_kept)
}
