// The sentences that say what was found.
import ./findings { Findings, Verdict }
import ./logbook { Entry }
import ./stage { Flash }
import ./storm { Kind }

// Rounds to the nearest, and a half away from zero.
pub fn centimeters(mm: Int) -> Int {
  (mm + if mm < 0 { -5 } else { 5 }) / 10
}

pub fn gap_caption(flash: Flash) -> Text {
  size = centimeters(flash.lead_mm()).abs()
  if flash.lead_mm() == 0 { return "Level with the mast" }
  if flash.lead_mm() > 0 { "{size} cm ahead" } else { "{size} cm behind" }
}

pub fn gap_detail(flash: Flash) -> Text {
  sweep = "Sweeping {flash.heading().name}"
  if flash.gap == 0 { sweep } else { "{sweep}, {flash.offset().abs()} ms apart" }
}

// The storm that follows the watches only has no gaps if the answers were too one-sided.
pub table storm_warning(kind: Kind) -> Str {
  :fitted         => "These sparks have been fitted to your eye."
  :gale_disagreed => "The gale disagreed with your other watches, so where these sparks go is a rough guess."
  :answers_mixed  => "Your answers were too mixed to read, so where these sparks go is a rough guess."
  :no_gaps        => "Your answers were too one-sided to read, so the storm has no gaps."
}

pub table storm_placing(kind: Kind) -> Str {
  :fitted         => "Each spark was put where your answers in the gale said that it would look attached."
  :gale_disagreed => "The gale disagreed with your other watches, so each spark’s place was a rough guess."
  :answers_mixed  => "Your answers were too mixed to read, so each spark’s place was a rough guess."
  :no_gaps        => "Nothing was fitted to you this time. If a spark seemed to trail, that gap was your own."
}

pub fn storm_headline(flashes: [Flash]) -> Str {
  if flashes.all(flash => flash.lead_mm() > 0) { return "Every spark was ahead of the mast" }
  if flashes.all(flash => flash.lead_mm() < 0) { return "Every spark was behind the mast" }
  if flashes.all(flash => flash.lead_mm() == 0) { return "Every spark was level with the mast" }
  "Here is where the sparks really were"
}

pub fn verdict_headline(found: Findings) -> Text {
  claim if found.verdict() == :ahead {
    result == "Your eye runs {found.lead_ms} ms ahead of the world"
  }

  claim if found.verdict() == :behind {
    result == "Your eye runs {-found.lead_ms} ms behind the world"
  }

  // No other headline has a figure, or says ahead or behind.
  claim if found.verdict() is not :ahead | :behind {
    result == "No clear lead this time"
      or result == "Your answers were too one-sided to read"
      or result == "Your answers were too mixed to read"
  }

  match found.verdict() {
    :ahead => "Your eye runs {found.lead_ms} ms ahead of the world"
    :behind => "Your eye runs {-found.lead_ms} ms behind the world"
    :no_clear_lead => "No clear lead this time"
    :one_sided => "Your answers were too one-sided to read"
    :mixed => "Your answers were too mixed to read"
  }
}

// The paragraph under the headline.
pub fn explanation(found: Findings, can_stay_out: Bool) -> Text {
  var sentences: List<Text> = [observation(found)]
  if found.may_be_more() {
    sentences.push("Some sparks were as far out as they go, so it may be more.")
  }

  sentences.push(comment_on(found.verdict()))
  if found.gale_disagreed() {
    sentences.push("The gale disagreed with your other watches, so this reading is rough.")
  }

  if can_stay_out and suggestion(found.verdict()) is some(suggested) { sentences.push(suggested) }
  sentences.join(" ")
}

fn observation(found: Findings) -> Text {
  margin = "give or take {found.margin_ms} ms"
  match found.verdict() {
    :ahead => "A spark looked level when it was where the mast would be {found.lead_ms} ms later, "
      + "{margin}."
    :behind => "A spark looked level when it was where the mast had been {-found.lead_ms} ms "
      + "earlier, {margin}."
    :no_clear_lead =>
      "Your lead came to {found.lead_ms} ms, {margin}, which can’t be told from none."
    :one_sided => "In at least one watch, most sparks got the same answer, whichever way the mast "
      + "was going."
    :mixed => "Even wide gaps got answers on both sides, so the figures below are rough."
  }
}

fn comment_on(verdict: Verdict) -> Text {
  match verdict {
    :ahead => "This is the flash-lag effect: we tend to see a moving thing further along its path "
      + "than a flash that was right beside it."
    :behind => "That’s unusual, since for most people a flash seems to trail."
    :no_clear_lead =>
      "The effect tends to vanish if your eyes follow the mast, so try holding them "
        + "on the star."
    :one_sided => "That shows a liking for one side, and the page won’t take it for a lead."
    :mixed => "Try again in a darker room, and use “Missed it” for a spark that you didn’t see."
  }
}

fn suggestion(verdict: Verdict) -> Str? {
  match verdict {
    :no_clear_lead => "You can also stay out for more sparks, which may bring out a small lead."
    :mixed => "You can also stay out for more sparks, which may be enough to give a reading."
    :ahead | :behind | :one_sided => none
  }
}

pub fn before_this_round(earlier: Findings) -> Text {
  said: Text = match earlier.verdict() {
    :ahead | :behind | :no_clear_lead =>
      listed(earlier.lead_ms, earlier.margin_ms, earlier.may_be_more())
    :mixed => "too mixed to read"
    :one_sided => panic("no round follows one-sided answers")
  }

  "Before this round: {said}."
}

// The log's newest entry. It has no room for a margin, so a lead that's within one gets no figure.
pub fn last_entry(entry: Entry) -> Text {
  claim never panics  // A saved entry may hold any numbers.

  if i128(entry.lead_ms).abs() <= entry.margin_ms {
    return "The last voyage in the log found no clear lead."
  }

  warning = or_more(entry.lead_ms, entry.may_be_more)
  "The last voyage in the log found a lead of {entry.lead_ms} ms{warning}."
}

pub fn listed_entry(entry: Entry) -> Text {
  listed(entry.lead_ms, entry.margin_ms, entry.may_be_more)
}

fn listed(lead_ms: Int, margin_ms: Int, may_be_more: Bool) -> Text {
  "{lead_ms} ± {margin_ms} ms{or_more(lead_ms, may_be_more)}"
}

fn or_more(lead_ms: Int, may_be_more: Bool) -> Str {
  if not may_be_more { return "" }
  if lead_ms < 0 { " or further behind" } else { " or more" }
}

pub fn bias_note(found: Findings) -> Text {
  // A liking is denied just when it's within the margin, and the answers weren't refused for one.
  claim (result == "You showed no clear liking.")
    == (found.verdict() != :one_sided and found.bias_ms.abs() <= found.margin_ms)

  if found.bias_ms.abs() <= found.margin_ms {
    // Opposite likings in two watches cancel out in the mean.
    return if found.verdict() == :one_sided { "" } else { "You showed no clear liking." }
  }

  // Someone who needs a spark to be to the right before it looks level has been saying "left".
  side = if found.bias_ms > 0 { "left" } else { "right" }
  "You leaned toward “{side}”, by {found.bias_ms.abs()} ms."
}
