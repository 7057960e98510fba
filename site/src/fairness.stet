// Proves that a liking for one side can't pass for lag in anything that the player reads.
import uuid { Uuid }
import ./findings { Findings }
import ./logbook { Entry, Logbook }
import ./watch { Watch, ignores_heading }
import ./wording

// In each watch, sparks at the same offset got the same answer, whichever way the mast was going.
// The liking may be of any strength, and may change from one watch or round to the next.
spec fn shows_only_preference(watches: [Watch], found: Findings) -> Bool {
  findings.of(watches) == some(found)
    and every stood in watches { ignores_heading(stood.leftward, stood.rightward) }
}

pub proof fn preference_gets_no_verdict_of_lag(watches: [Watch], found: Findings) {
  require shows_only_preference(watches, found)
  claim every reading in findings.readings(watches) { reading.lead_ms() == 0 }
  claim found.lead_ms == 0 and found.verdict() is not :ahead | :behind

  prove every stood in watches {
    if stood.reading() is some(reading) { reading.lead_ms() == 0 }
  } by {
    watch.preference_is_not_lead(stood)
  }
}

pub proof fn preference_gets_no_headline_figure(watches: [Watch], found: Findings) {
  require shows_only_preference(watches, found)

  spec headline = wording.verdict_headline(found)
  claim headline == "No clear lead this time"
    or headline == "Your answers were too one-sided to read"
    or headline == "Your answers were too mixed to read"

  preference_gets_no_verdict_of_lag(watches, found)
}

fn logged(book: Logbook, voyage: Uuid, found: Findings, now: Moment) -> Logbook {
  var after = copy book
  after.record(voyage, found, now)
  after
}

pub proof fn preference_logs_no_lead(
  watches: [Watch],
  found: Findings,
  book: Logbook,
  voyage: Uuid,
  now: Moment,
) {
  require shows_only_preference(watches, found)
  claim every entry in logged(book, voyage, found, now).entries {
    book.entries.has(entry)
      or (entry.lead_ms == 0
        and wording.last_entry(entry) == "The last voyage in the log found no clear lead.")
  }

  preference_gets_no_verdict_of_lag(watches, found)
}
