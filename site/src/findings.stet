// What the three watches add up to, over all their rounds.
import ./estimate { Side }
import ./watch { Reading, RoundNumber, Watch, sparks_in_round }

pub data Findings {
  lead_ms: Int,
  margin_ms: Int,
  bias_ms: Int,
  sparks: Int = sparks_in_round,
  is_at_limit: Bool = false,
  has_one_sided_watch: Bool = false,
  gale_lead_ms: Int? = none,
}

pub type Verdict = ahead | behind | no_clear_lead | one_sided | mixed

// A level this close to the widest offset may really be beyond it.
const near_limit = 145

// A voyage with a wider margin than this goes unread.
const widest_margin = 40

// A gale whose lead is further than this from the voyage's may have been guesswork.
const widest_disagreement = 30

// A margin that only just gets under the limit is often a blurred eye's lucky voyage, and too
// narrow for it. So it's given as the limit.
fn cautious(margin_ms: Int) -> Int {
  if 30 < margin_ms < widest_margin { widest_margin } else { margin_ms }
}

// Each round is another chance for luck to pass for a lead, so a later margin spans more standard
// errors. With two in every round, a blurred eye with no lead would get a figure too often. These
// were found by simulating whole voyages.
table standard_errors(round: RoundNumber) -> F64 {
  1 => 2.0
  2 => 2.2
  3 => 2.5
}

pub fn readings(watches: [Watch]) -> List<Reading> { watches.filter_map(stood => stood.reading()) }

spec fn got_one_answer(stood: Watch) -> Bool {
  from = 8 * (stood.round - 1)
  stood.answered() == 16 and any side: Side {
    every answer in stood.leftward[from..] + stood.rightward[from..] { answer.said == side }
  }
}

pub fn of(watches: [Watch]) -> Findings? {
  // The three watches of a voyage count equally, and the lead is their mean to the millisecond.
  claim if watches is [first, second, third]
      and first.reading() is some(a)
      and second.reading() is some(b)
      and third.reading() is some(c) {
    result is some(whole)
      and (3 * whole.lead_ms - (a.lead_ms() + b.lead_ms() + c.lead_ms())).abs() < 3
      and (3 * whole.bias_ms - (a.bias_ms() + b.bias_ms() + c.bias_ms())).abs() < 3
  }

  claim if result is some(whole) { whole.margin_ms >= 0 }

  // The count that's given is of every answer that the watches have.
  claim if result is some(whole) {
    whole.sparks == watches.sum(stood => stood.leftward.size + stood.rightward.size)
  }

  // A watch that only got one answer in its latest round has measured nothing, so no lead is read
  // from it.
  claim if result is some(whole) and any stood in watches { got_one_answer(stood) } {
    whole.verdict() == :one_sided
  }

  prove every stood in watches {
    if got_one_answer(stood) { stood.is_one_sided() }
  }

  found = readings(watches)
  if found.is_empty() { return none }
  series = watches.flat_map(stood => [stood.leftward, stood.rightward])
  Findings {
    lead_ms: found.sum(reading => reading.lead_ms()) / found.size,
    margin_ms: cautious(estimate.margin(series, standard_errors(watches[0].round))),
    bias_ms: found.sum(reading => reading.bias_ms()) / found.size,
    sparks: watches.sum(stood => stood.leftward.size + stood.rightward.size),
    is_at_limit: found.any(it => max(it.leftward.abs(), it.rightward.abs()) >= near_limit),
    has_one_sided_watch: watches.any(stood => stood.is_one_sided()),
    gale_lead_ms: found.first_where(it => it.sea == :gale)?.lead_ms(),
  }
}

pub fn Findings.verdict(self) -> Verdict {
  // Nobody is told that their eye runs ahead or behind unless the lead is beyond its margin.
  claim if result == :ahead { @lead_ms > @margin_ms }
  claim if result == :behind { @lead_ms < -@margin_ms }
  claim if result == :no_clear_lead { @lead_ms.abs() <= @margin_ms }

  // Answers go unread just when they're very lopsided or very unsure.
  claim (result is :one_sided | :mixed)
    == (@has_one_sided_watch or @bias_ms.abs() >= 100 or @margin_ms > 40)

  if @has_one_sided_watch or @bias_ms.abs() >= 100 { return :one_sided }
  if @margin_ms > widest_margin { return :mixed }
  if @lead_ms > @margin_ms {
    :ahead
  } else if @lead_ms < -@margin_ms {
    :behind
  } else {
    :no_clear_lead
  }
}

// Whether the answers gave a lead and a margin, even if that lead can't be told from none.
pub fn Findings.was_read(self) -> Bool { @verdict() is :ahead | :behind | :no_clear_lead }

// The warning that a lead may be more only comes with a headline that has a figure.
pub fn Findings.may_be_more(self) -> Bool { @is_at_limit and @verdict() is :ahead | :behind }

// Answers that went unread have no lead for the gale to disagree with.
pub fn Findings.gale_disagreed(self) -> Bool {
  gale_lead_ms = @gale_lead_ms else return false
  @was_read() and (gale_lead_ms - @lead_ms).abs() > widest_disagreement
}
