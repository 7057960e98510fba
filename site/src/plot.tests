import ./sailors { finish_watch }

test "a spark that's left of a leftward mast is ahead of it" {
  answer = Answer { offset: -40, said: :left }
  expect dot(answer, :leftward, 5) == Dot { heading: :leftward, lead_mm: 200, looked_ahead: true }
  expect dot(answer, :rightward, 5)
    == Dot { heading: :rightward, lead_mm: -200, looked_ahead: false }
}

test "an axis is rounded out to its ticks" {
  axis = axis_for([0, 450, 130])
  expect axis == Axis { tick_mm: 200, first: -1, last: 3 }
  expect axis.percent(0) == 25.0 and axis.percent(400) == 75.0
}

test "the mast and every dot are on the axis" (leads: List<i16>) {
  axis = axis_for(leads.map(lead => Int(lead)))
  expect 0.0 < axis.percent(0) < 100.0
  expect leads.all(lead => 0.0 <= axis.percent(lead) <= 100.0)
}

test "a level that's beyond every spark is still on the axis" {
  stood = finish_watch(Watch(:breeze), (flash, so_far) => {
    letter = match flash.heading() {
      :leftward => "LRRRRRRR"[so_far.leftward.size]
      :rightward => "RLLLLLLL"[so_far.rightward.size]
    }

    if letter == 'L' { :left } else { :right }
  })

  expect stood.reading()?.lead_mm() == 625 and dots(stood).all(it => it.lead_mm < 600)
  expect shared_axis([stood]).percent(625) <= 100.0
}
