import json

fn id(number: u64) -> Uuid { Uuid { high: 0, low: number } }

test "the log keeps the last ten readable voyages, newest first" {
  var book = Logbook {}
  for lead_ms in 1..=12 {
    book.record(id(u64(lead_ms)), Findings { lead_ms, margin_ms: 10, bias_ms: 0 }, Moment.epoch())
  }

  book.record(id(13), Findings { lead_ms: 50, margin_ms: 60, bias_ms: 0 }, Moment.epoch())
  book.record(id(14), Findings { lead_ms: 0, margin_ms: 10, bias_ms: 150 }, Moment.epoch())
  expect book.entries.map(entry => entry.lead_ms) == [12, 11, 10, 9, 8, 7, 6, 5, 4, 3]

  // A further round's reading makes its own room, so the oldest entry stays.
  book.record(id(7), Findings { lead_ms: 70, margin_ms: 8, bias_ms: 0 }, Moment.epoch())
  expect book.entries.map(entry => entry.lead_ms) == [70, 12, 11, 10, 9, 8, 6, 5, 4, 3]
}

test "a voyage's entry is replaced or removed, and one with the same figures is left alone" {
  first = Findings { lead_ms: 56, margin_ms: 15, bias_ms: 0 }
  var book = Logbook {}
  for voyage in [id(1), id(2)] { book.record(voyage, first, Moment.epoch()) }
  other = book.entries[0]
  later = Moment.epoch() + 4m
  book.record(id(1), Findings { lead_ms: 62, margin_ms: 9, bias_ms: 0, sparks: 96 }, later)
  expect book.entries
    == [Entry { at: later, lead_ms: 62, margin_ms: 9, sparks: 96, voyage: id(1) }, other]
  book.record(id(1), Findings { ..first, margin_ms: 41, sparks: 144 }, later)
  expect book.entries == [other]
}

test "an entry that was saved without a count is of 48 sparks, and belongs to no voyage" {
  saved = `{"entries":[{"at":"2027-02-27T09:00:00Z","lead_ms":41,"margin_ms":15}]}`
  var book = json.decode<Logbook>(saved)
  book.record(
    id(0),
    Findings { lead_ms: 41, margin_ms: 15, bias_ms: 0, sparks: 96 },
    Moment.epoch(),
  )
  expect book.entries.map(entry => entry.sparks) == [96, 48]
}
