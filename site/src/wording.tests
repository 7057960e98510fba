import json
import uuid
import ./logbook { Logbook }
import ./sailors { first_flash }
import ./stage { Aims, Cue }

fn in_gale(aims: Aims) -> Flash { first_flash(Cue { sea: :gale, aims }) }

expect [0, 4, 5, 427, -5, -424].map(centimeters) == [0, 0, 1, 43, -1, -42]

test "ahead and behind go by the way that the mast was sweeping" {
  ahead = in_gale(Aims { leftward: -61 })
  behind = in_gale(Aims { rightward: -20 })
  attached = in_gale(Aims { rightward: 0 })
  expect gap_caption(ahead) == "43 cm ahead"
  expect gap_detail(ahead) == "Sweeping leftward, 61 ms apart"
  expect gap_caption(behind) == "14 cm behind"
  expect gap_caption(attached) == "Level with the mast"
    and gap_detail(attached) == "Sweeping rightward"

  expect storm_headline([ahead, ahead]) == "Every spark was ahead of the mast"
  expect storm_headline([behind, behind]) == "Every spark was behind the mast"
  expect storm_headline([attached, attached]) == "Every spark was level with the mast"
  expect storm_headline([ahead, attached]) == "Here is where the sparks really were"
}

test "a verdict's words carry its figures" {
  ahead = Findings { lead_ms: 62, margin_ms: 12, bias_ms: -20, is_at_limit: true }
  expect verdict_headline(ahead) == "Your eye runs 62 ms ahead of the world"
  expect explanation(ahead, false).contains("62 ms later, give or take 12 ms. Some sparks")
  expect bias_note(ahead) == "You leaned toward “right”, by 20 ms."

  behind = Findings { lead_ms: -30, margin_ms: 12, bias_ms: 12 }
  expect verdict_headline(behind) == "Your eye runs 30 ms behind the world"
  expect explanation(behind, false).contains("been 30 ms earlier, give or take 12 ms. That’s")
  expect bias_note(behind) == "You showed no clear liking."

  expect verdict_headline(Findings { ..ahead, lead_ms: 12 }) == "No clear lead this time"
  expect verdict_headline(Findings { ..ahead, margin_ms: 41 })
    == "Your answers were too mixed to read"
}

test "no reading both finds a liking and denies one, and every reading does one or the other" (
  lead_ms: i8,
  margin_ms: u8,
  bias_ms: i8,
  has_one_sided_watch: Bool,
) {
  found = Findings { lead_ms, margin_ms, bias_ms, has_one_sided_watch }
  said = explanation(found, false) + bias_note(found)
  finds_one = said.contains("shows a liking") or said.contains("You leaned toward")
  expect said.contains("no clear liking") != finds_one
  expect said.contains("You leaned toward") == (found.bias_ms.abs() > found.margin_ms)
}

fn unread_like(found: Findings) -> List<Findings> {
  [Findings { ..found, margin_ms: 41 }, Findings { ..found, has_one_sided_watch: true }]
}

test "a gale that disagrees makes any reading rough, with or without a figure, unless it went unread" {
  found = Findings { lead_ms: 25, margin_ms: 23, bias_ms: 0, gale_lead_ms: 60 }
  for lead_ms in [25, 0, -25] {
    agreed = explanation(Findings { ..found, lead_ms, gale_lead_ms: lead_ms + 30 }, false)
    expect not agreed.contains("gale")
    expect explanation(Findings { ..found, lead_ms }, false)
      == "{agreed} The gale disagreed with your other watches, so this reading is rough."
  }

  for unread in unread_like(found) { expect not explanation(unread, false).contains("gale") }
}

test "answers that went unread aren't said to have a lead that may be more" {
  found = Findings { lead_ms: 150, margin_ms: 27, bias_ms: 0, is_at_limit: true }
  expect explanation(found, false).contains("may be more")
  for unread in unread_like(found) {
    expect not explanation(unread, false).contains("may be more")
  }
}

test "the first screen gives no figure for a lead that's within its margin" {
  lines = [13, 12, -12, -13].map(lead_ms => last_entry(Entry {
    at: Moment.epoch(),
    lead_ms,
    margin_ms: 12,
  }))

  expect lines == [
    "The last voyage in the log found a lead of 13 ms.",
    "The last voyage in the log found no clear lead.",
    "The last voyage in the log found no clear lead.",
    "The last voyage in the log found a lead of -13 ms.",
  ]
}

// A voyage that was read is told of twice: on its last screen, and from the log on the next first
// one.
test "the headline and the first screen agree on whether a lead was found" (
  lead_ms: i8,
  margin_ms: u8,
  is_at_limit: Bool,
) {
  found = Findings { lead_ms, margin_ms: margin_ms % 41, bias_ms: 0, is_at_limit }
  var book = Logbook {}
  book.record(uuid.nil, found, Moment.epoch())
  is_clear = found.lead_ms.abs() > found.margin_ms
  for said in [verdict_headline(found), last_entry(book.entries[0])] {
    expect said.lower_ascii().contains("no clear lead") == not is_clear
    expect said.contains("{found.lead_ms.abs()} ms") == is_clear
  }
}

test "the log says that a lead may be more just when its reading did" (
  lead_ms: i8,
  margin_ms: u8,
  is_at_limit: Bool,
) {
  found = Findings { lead_ms, margin_ms: margin_ms % 41, bias_ms: 0, is_at_limit }
  var book = Logbook {}
  book.record(uuid.nil, found, Moment.epoch())
  was_warned = explanation(found, false).contains("it may be more")
  expect was_warned == (is_at_limit and found.lead_ms.abs() > found.margin_ms)
  entry = json.decode<Logbook>(json.encode(book)).entries[0]
  warning = if not was_warned {
    ""
  } else if lead_ms < 0 {
    " or further behind"
  } else {
    " or more"
  }

  expect last_entry(entry).ends_with("{lead_ms} ms{warning}.")
    == (found.verdict() != :no_clear_lead)
  expect listed_entry(entry) == "{lead_ms} ± {found.margin_ms} ms{warning}"
  expect before_this_round(found) == "Before this round: {listed_entry(entry)}."
}
