test "the log keeps the last ten readable voyages, newest first" {
  var book = Logbook {}
  for lead_ms in 1..=12 {
    book.record(Findings { lead_ms, margin_ms: 10, bias_ms: 0 }, Moment.epoch())
  }

  book.record(Findings { lead_ms: 50, margin_ms: 60, bias_ms: 0 }, Moment.epoch())
  book.record(Findings { lead_ms: 0, margin_ms: 10, bias_ms: 150 }, Moment.epoch())
  expect book.entries.map(entry => entry.lead_ms) == [12, 11, 10, 9, 8, 7, 6, 5, 4, 3]
}
