import random

// Eight answers from a sharp eye, to which a spark looks level at `truth`.
fn answers_for(truth: Int, slip_at: Int? = none) -> List<Answer> {
  var answers = List<Answer>()
  for index in 0..8 {
    offset = next_offset(answers)
    says_right = (offset > truth) != (slip_at == index)
    answers.push(Answer { offset, said: if says_right { :right } else { :left } })
  }

  answers
}

test "the first spark is level with the mast" { expect next_offset([]) == 0 }

test "a spark that's called left is followed by one further right" {
  expect next_offset([Answer { offset: 0, said: :left }]) > 20
  expect next_offset([Answer { offset: 0, said: :right }]) < -20
}

test "eight answers find a sharp eye's level to within a frame" {
  for truth in -120..=120 by 3 { expect (level(answers_for(truth)) - truth).abs() <= 16 }
}

test "a slip on the first spark doesn't turn the estimate round" {
  expect level(answers_for(60, slip_at: 0)) > 20
}

test "answers that contradict each other leave the estimate unsure" {
  backward = [-60, 60, -40, 40, -20, 20, -10, 10].map(offset => Answer {
    offset,
    said: if offset < 0 { :right } else { :left },
  })

  expect margin([backward, backward], 2.0) > 80
  expect margin([answers_for(40), answers_for(-40)], 2.0) < 30
}

test "left and right are treated alike" (sparks: [(Offset, Bool); 8]) {
  answers =
    sparks.map(((offset, is_left)) => Answer { offset, said: if is_left { :left } else { :right } })
  mirrored = answers.map(answer => Answer {
    offset: -answer.offset,
    said: if answer.said == :left { :right } else { :left },
  })

  expect level(mirrored) == -level(answers)
}

test "calling a spark left in place of right never moves the level left" (
  sparks: [(Offset, Side); 7],
  offset: Offset,
) {
  others = sparks.map(((at, said)) => Answer { offset: at, said })
  expect level(others + [Answer { offset, said: :left }])
    >= level(others + [Answer { offset, said: :right }])
}

// Six series from an eye with this blur, whose level is 50. Returns the error in the mean level,
// and a margin of two standard errors.
fn simulate_eye(seed: Int, blur: F64) -> (Int, Int) {
  var rng = random.new(seed), series = List.filled(6, List<Answer>())
  for edit answers in series {
    for _ in 0..8 {
      offset = next_offset(answers)
      seen = F64(offset - 50) + 1.6 * blur * rng.normal()
      answers.push(Answer { offset, said: if seen > 0.0 { :right } else { :left } })
    }
  }

  (series.sum(answers => level(answers)) / 6 - 50, margin(series, 2.0))
}

test "the margin holds the truth at least nine times in ten" {
  blur = each(8.0, 20.0, 45.0)
  runs = List.filled_by(100, seed => simulate_eye(seed, blur))
  expect runs.count(((error, allowed)) => error.abs() <= allowed) >= 90
  expect runs.sum(((_, allowed)) => allowed) / 100 <= 40
}

test "someone who guesses gets a wide margin" {
  runs = List.filled_by(100, seed => simulate_eye(seed, 1e6))
  expect runs.count(((_, allowed)) => allowed > 40) >= 80
}
