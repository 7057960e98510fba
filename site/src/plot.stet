// Lays out every answer along one axis, which is how far ahead of the mast its spark was.
import ./estimate { Answer }
import ./swing { Heading }
import ./watch { Watch }

pub data Dot { heading: Heading, lead_mm: Int, looked_ahead: Bool }

pub fn dots(stood: Watch) -> List<Dot> {
  claim result.size == stood.leftward.size + stood.rightward.size

  stood.leftward.map(answer => dot(answer, :leftward, stood.sea.speed))
    + stood.rightward.map(answer => dot(answer, :rightward, stood.sea.speed))
}

fn dot(answer: Answer, heading: Heading, speed: Int) -> Dot {
  Dot {
    heading,
    lead_mm: answer.offset * speed * heading.sign,
    looked_ahead: (answer.said == :right) == (heading == :rightward),
  }
}

// A further round's sparks crowd around the level, so then each dot is a step below the one before
// it, and none can hide another. This is in pixels, for a dot's index in `dots`.
pub fn drop_px(stood: Watch, index: Int) -> Int {
  if stood.round == 1 { 0 } else { 5 * index }
}

// The ends are in ticks from the mast.
pub data Axis { tick_mm: Int, first: Int, last: Int }

spec fn Axis.holds(self, lead_mm: Int) -> Bool { @first * @tick_mm <= lead_mm <= @last * @tick_mm }

pub fn shared_axis(watches: [Watch]) -> Axis {
  // Everything that the chart draws is on the axis.
  claim every stood in watches {
    every it in dots(stood) { result.holds(it.lead_mm) }
  }

  claim every stood in watches {
    if stood.reading() is some(reading) { result.holds(reading.lead_mm()) }
  }

  sparks = watches.flat_map(stood => dots(stood).map(it => it.lead_mm))
  levels = watches.filter_map(stood => stood.reading()?.lead_mm())
  axis_for(sparks + levels)
}

// The axis always has the mast on it, with room on both sides.
fn axis_for(leads_mm: [Int]) -> Axis {
  low = min(-1, leads_mm.min() else 0)
  high = max(1, leads_mm.max() else 0)
  tick_mm = if high - low > 1200 { 400 } else { 200 }
  Axis { tick_mm, first: low.floor_div(tick_mm), last: high.ceil_div(tick_mm) }
}

pub fn Axis.percent(self, lead_mm: Int) -> F64 {
  100.0 * F64(lead_mm - @first * @tick_mm) / F64((@last - @first) * @tick_mm)
}
