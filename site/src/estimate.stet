// Finds the offset at which a spark looks level with the masthead, from answers of left or right.
// Nothing here knows which way the mast was going, so nothing here can expect a lag.
import ./stage { Offset, widest_offset }

pub type Side = left | right

// Where a spark really was, and where it was said to be.
pub data Answer { offset: Int, said: Side }

// How often someone presses the wrong button for a spark that they saw clearly.
const slip_rate = 0.02

// An eye's blur is the offset, in milliseconds, that it gets right about three times in four.
const usual_blur = 18.0
const possible_blurs = [8.0, 12.0, 18.0, 27.0, 40.0, 512.0]

// Before any answer, the level is taken to be within about this much of the truth.
const prior_spread = 100.0

pub fn level(answers: [Answer]) -> Offset {
  fit(answers, usual_blur).mean.round().to_int_clamped(-widest_offset, widest_offset)
}

// Sparks that are all at the level would all be toss-ups, which is dispiriting and doesn't show how
// sharp the eye is. So some are nudged aside, and two of them far enough to be easy.
const nudges = [0, 0, 0, 60, 0, -60, 20, -20]

pub fn next_offset(answers: [Answer]) -> Offset {
  nudged = level(answers) + nudges[answers.size % nudges.size]
  nudged.clamp(-widest_offset, widest_offset)
}

// So many standard errors of the mean of several levels, in milliseconds. One eye gave all the
// answers, so they're used together to judge how blurred it is.
pub fn margin(series: [List<Answer>], errors: F64) -> Int {
  var total = 0.0, variance = 0.0
  for blur in possible_blurs {
    fits = series.map(answers => fit(answers, blur))
    var weight = 1.0
    for each_fit in fits { weight *= each_fit.evidence }
    total += weight
    variance += weight * fits.sum(each_fit => each_fit.squared_error())
  }

  (errors * (variance / total).sqrt() / F64(series.size)).ceil()
    .to_int_clamped(0, 2 * widest_offset)
}

// What some answers say about the level. The evidence is how well this blur explains them.
data Fit { mean: F64, variance: F64, evidence: F64 }

// The prior and the widest offset both pull a level toward zero, and more so the further out and
// the less sure it is. That pull doesn't show in the variance, or average out between searches. At
// this level it counts for as much as the variance does, which was found by simulating whole
// voyages.
const level_of_equal_pull = 70.0

fn Fit.squared_error(self) -> F64 { @variance * (1.0 + (@mean / level_of_equal_pull).powi(2)) }

fn fit(answers: [Answer], blur: F64) -> Fit {
  var evidence = 0.0, sum = 0.0, sum_of_squares = 0.0
  for step in -widest_offset..=widest_offset by 2 {
    candidate = F64(step)
    weight = prior(candidate) * likelihood(answers, candidate, blur)
    evidence += weight
    sum += weight * candidate
    sum_of_squares += weight * candidate * candidate
  }

  mean = sum / evidence
  Fit { mean, variance: sum_of_squares / evidence - mean * mean, evidence }
}

fn prior(candidate: F64) -> F64 { (-0.5 * (candidate / prior_spread).powi(2)).exp() }

fn likelihood(answers: [Answer], candidate: F64, blur: F64) -> F64 {
  var chance = 1.0
  for answer in answers {
    looks_right = 1.0 / (1.0 + ((candidate - F64(answer.offset)) / blur).exp())
    says_right = slip_rate + (1.0 - 2.0 * slip_rate) * looks_right
    chance *= if answer.said == :right { says_right } else { 1.0 - says_right }
  }

  chance
}
