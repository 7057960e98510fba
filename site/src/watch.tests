import ./sailors { Eye, finish_watch, first_flash, stand_watch }
import ./stage { Cue }

type Lead = Int where -40 <= it <= 90
type Bias = Int where -30 <= it <= 30

fn reading_for(sea: Sea, eye: Eye) -> Reading {
  stand_watch(sea, eye).reading() else panic("the watch is over")
}

test "a watch tells a lead from a bias" (sea: Sea, lead: Lead, bias: Bias) {
  reading = reading_for(sea, Eye { lead, bias })
  expect (reading.lead_ms() - lead).abs() <= 16
  expect (reading.bias_ms() - bias).abs() <= 16
}

test "a liking for one side gives no lead at all, however strong it is" (sea: Sea, bias: i16) {
  expect reading_for(sea, Eye { bias }).lead_ms() == 0
}

test "a reading's figures" {
  reading = Reading { sea: :breeze, leftward: -40, rightward: 80 }
  expect reading.lead_ms() == 60 and reading.bias_ms() == 20 and reading.lead_mm() == 300
}

test "a direction that's two ahead has to wait" {
  var stood = Watch(:swell)
  for _ in 0..2 {
    aims = Aims { rightward: stood.aims().rightward }
    stood.record(first_flash(Cue { sea: :swell, aims }), :left)
  }

  expect stood.rightward.size == 2 and stood.aims() == Aims { leftward: 0 }
}

test "a spark counts once, and only in its own sea" {
  var stood = Watch(:swell)
  flash = first_flash(Cue { sea: :swell, aims: Aims { rightward: 0 } })
  for _ in 0..2 { stood.record(flash, :left) }
  stood.record(first_flash(Cue { sea: :gale, aims: Aims { leftward: 0 } }), :left)
  expect stood.rightward == [Answer { offset: 0, said: :left }] and stood.leftward.is_empty()
}

fn say_left_first(begun: Watch, lefts: Int) -> Watch {
  finish_watch(begun, (_, so_far) => if so_far.answered() < lefts { :left } else { :right })
}

test "a watch is one-sided just when a side has at least 14 of its 16 answers" {
  lefts = each(0..=16)
  stood = say_left_first(Watch(:swell), lefts)
  expect stood.is_one_sided() == (lefts is 0..=2 | 14..=16)
}

test "a further round adds eight answers each way, and its searches go on from the earlier ones" {
  first = stand_watch(:gale, Eye { lead: 60 })
  found = first.reading() else panic("the watch is over")
  begun = first.again()
  expect begun.answered() == 0 and begun.reading() is none
  expect begun.aims() == Aims { leftward: found.leftward, rightward: found.rightward }
  second = Eye { lead: 60 }.finish(begun)
  expect second.answered() == 16 and second.leftward.size == 16 and second.rightward.size == 16
  expect second.leftward[..8] == first.leftward and second.rightward[..8] == first.rightward
}

test "a further round's watch is one-sided by its own 16 answers" {
  lefts = each(0..=16)
  stood = say_left_first(stand_watch(:swell, Eye { lead: 60 }).again(), lefts)
  expect stood.is_one_sided() == (lefts is 0..=2 | 14..=16)
}

test "a liking that changes from round to round gives no lead at all" (biases: [i8; 3]) {
  var stood = stand_watch(:swell, Eye { bias: biases[0] })
  for bias in biases[1..] {
    stood = Eye { bias }.finish(stood.again())
    expect stood.reading()?.lead_ms() == 0
  }
}
