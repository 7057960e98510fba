// The storm asks no questions. Its sparks are put where they should look attached to the mast.
import ./stage { Aims, Cue, Flash }
import ./swing { Heading }
import ./watch { Reading, is_due }

pub const storm_sparks_each_way = 3

// A fitted storm uses the offsets that looked level in the gale. So do the next two kinds, but as a
// rough guess, and each is named for the reason.
pub type Kind = fitted | gale_disagreed | answers_mixed | no_gaps

pub type Storm {
  pub readonly kind: Kind,
  pub readonly reading: Reading,
  pub readonly flashes: List<Flash> = [],
}
  claim count_heading(@flashes, :leftward) <= 3 and count_heading(@flashes, :rightward) <= 3
  claim @flashes.size == count_heading(@flashes, :leftward) + count_heading(@flashes, :rightward)
  claim every flash in @flashes { has_right_gap(flash, @kind, @reading) }

// In a kept frame, the spark is as far from the mast as looked level in that sea and direction,
// unless the storm has no gaps.
spec fn has_right_gap(flash: Flash, kind: Kind, reading: Reading) -> Bool {
  swing = flash.frame.swing
  offset = if swing.heading == :leftward { reading.leftward } else { reading.rightward }
  gap = if kind == :no_gaps { 0 } else { offset * reading.sea.speed }
  swing.sea == reading.sea and flash.frame.spark == some(swing.masthead() + gap)
}

fn count_heading(flashes: [Flash], heading: Heading) -> Size {
  flashes.count(flash => flash.heading() == heading)
}

pub fn Storm.new(kind: Kind, reading: Reading) -> Storm { Storm { kind, reading } }

fn Storm.wants(self, heading: Heading) -> Bool {
  done = count_heading(@flashes, heading)
  is_due(done, count_heading(@flashes, heading.reversed()), storm_sparks_each_way)
}

pub fn Storm.aims(self) -> Aims {
  claim if result.leftward is some(offset) {
    offset == (if @kind == :no_gaps { 0 } else { @reading.leftward })
  }

  claim if result.rightward is some(offset) {
    offset == (if @kind == :no_gaps { 0 } else { @reading.rightward })
  }

  claim (result.leftward is none and result.rightward is none) == @is_over()

  used = if @kind == :no_gaps {
    Reading { ..@reading, leftward: 0, rightward: 0 }
  } else {
    @reading
  }

  Aims {
    leftward: if @wants(:leftward) { used.leftward } else { none },
    rightward: if @wants(:rightward) { used.rightward } else { none },
  }
}

pub fn Storm.record(edit self, flash: Flash) {
  proved require Cue { sea: @reading.sea, aims: @aims() }.asks_for(flash)
  claim @flashes == old @flashes + [flash]

  @flashes.push(flash)
}

pub fn Storm.is_over(self) -> Bool {
  claim result
    == (count_heading(@flashes, :leftward) == 3 and count_heading(@flashes, :rightward) == 3)

  @flashes.size == 2 * storm_sparks_each_way
}
