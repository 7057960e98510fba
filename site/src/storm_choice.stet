// Which storms the answers have earned.
import ./findings
import ./rounds { Rounds }
import ./storm { Kind, Storm }
import ./watch { Watch }

// The kind of storm that follows the watches.
pub fn own_kind(rounds: Rounds) -> Kind {
  // It's as good a fit as the answers have earned, and no worse.
  claim is_earned(result, rounds.counted)
  claim (result == :fitted) == is_earned(:fitted, rounds.counted)
  claim (result == :no_gaps) == (findings.of(rounds.counted)?.verdict() == :one_sided)

  // The reading says that the gale disagreed just when its storm does.
  claim findings.of(rounds.counted)?.gale_disagreed() == (result == :gale_disagreed)

  found = findings.of(rounds.counted) else panic("a storm comes after the watches")
  if found.gale_disagreed() { return :gale_disagreed }
  match found.verdict() {
    :ahead | :behind | :no_clear_lead => :fitted
    :mixed => :answers_mixed
    :one_sided => :no_gaps
  }
}

// A player may watch their own kind of storm, or one with no gaps. It has the last watch's sea,
// since that's the speed at which its offsets were found.
pub fn raise(kind: Kind, rounds: Rounds) -> Storm? {
  if kind != own_kind(rounds) and kind != :no_gaps { return none }
  Storm(kind, rounds.counted.last()?.reading() else panic("a storm comes after the watches"))
}

pub spec fn is_from_gale(raging: Storm, counted: [Watch]) -> Bool {
  counted.size == 3 and raging.reading.sea == :gale and counted[2].reading() == some(raging.reading)
}

// A storm only passes for fitted if the answers were read and the gale agrees with their lead, and
// any other that has gaps gives the true reason why not. One-sided answers give it no gaps.
pub spec fn is_earned(kind: Kind, counted: [Watch]) -> Bool {
  findings.of(counted) is some(found) and match kind {
    :fitted =>
      found.verdict() is :ahead | :behind | :no_clear_lead and gale_agrees(counted, found.lead_ms)
    :gale_disagreed => found.verdict() is :ahead | :behind | :no_clear_lead
      and not gale_agrees(counted, found.lead_ms)
    :answers_mixed => found.verdict() == :mixed
    :no_gaps => true
  }
}

spec fn gale_agrees(counted: [Watch], lead_ms: Int) -> Bool {
  counted.size == 3
    and counted[2].reading() is some(gale)
    and (gale.lead_ms() - lead_ms).abs() <= 30
}
