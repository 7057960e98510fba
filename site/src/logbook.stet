// The leads that earlier voyages found, which are kept in the browser.
import json { Json }
import ./findings { Findings }

const entries_kept = 10

pub data Entry { at: Moment, lead_ms: Int, margin_ms: Int, may_be_more: Bool = false }
pub Entry is Json

// The newest entry is first.
pub data Logbook { entries: List<Entry> = [] }
pub Logbook is Json

// A voyage whose answers couldn't be read has no lead to write down.
pub fn Logbook.record(edit self, found: Findings, now: Moment) {
  spec entry = Entry {
    at: now,
    lead_ms: found.lead_ms,
    margin_ms: found.margin_ms,
    may_be_more: found.is_at_limit and found.lead_ms.abs() > found.margin_ms,
  }

  spec earlier = old @entries
  claim if found.verdict() is :one_sided | :mixed {
    @entries == earlier
  } else {
    @entries == [entry] + earlier[..min(earlier.size, 9)]
  }

  if found.verdict() is :one_sided | :mixed { return }

  // The warning only comes with a headline that has a figure.
  may_be_more = found.is_at_limit and found.verdict() != :level
  @entries.insert(0, Entry {
    at: now,
    lead_ms: found.lead_ms,
    margin_ms: found.margin_ms,
    may_be_more,
  })

  @entries.truncate(entries_kept)
}
