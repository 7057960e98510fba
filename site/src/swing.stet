// How the masthead moves. Times are in milliseconds, and places are in millimeters to the right of
// where the masthead stands when the ship is upright.

// A speed is in meters a second, which is also millimeters a millisecond. The masthead holds it for
// `steady_ms` on each side of upright, and then takes as long again to come to a stop.
pub table Sea | title: Str     | speed: Int | steady_ms: Int {
  swell       | "Long swell"   | 3          | 500
  breeze      | "Stiff breeze" | 5          | 410
  gale        | "Full gale"    | 7          | 330
}

pub table Heading | sign: Int {
  leftward        | -1
  rightward       | 1
}

pub fn Heading.reversed(self) -> Heading {
  if self == :leftward { :rightward } else { :leftward }
}

// The most that the ship moves on between two frames.
pub const longest_step_ms = 80
pub type Step = Int where 0 <= it <= longest_step_ms

// A swing isn't a sine wave, because a spark has to find the mast at a known speed.
pub type Swing {
  pub readonly sea: Sea = :swell,
  pub readonly heading: Heading = :rightward,
  // This is negative until the mast passes upright.
  pub readonly time: Int = 0,
  // This sweep began in another sea.
  pub readonly has_lurched: Bool = false,
}
  claim -2 * @sea.steady_ms <= @time < 2 * @sea.steady_ms

pub fn Swing.new() -> Swing { Swing {} }

pub fn Swing.is_steady(self) -> Bool { @time.abs() <= @sea.steady_ms }

pub fn Swing.masthead(self) -> Int {
  claim if @is_steady() { result == @heading.sign * @sea.speed * @time }

  braking = max(0, @time.abs() - @sea.steady_ms)
  reach = @sea.speed * @time.abs() - @sea.speed * braking * braking / (2 * @sea.steady_ms)
  if @time < 0 { -@heading.sign * reach } else { @heading.sign * reach }
}

// A new sea takes over as the mast passes upright, where the change can't make it jump.
pub fn Swing.advance(edit self, step: Step, sea: Sea) {
  was_rising = @time < 0
  @time += step
  if was_rising and @time >= 0 {
    @has_lurched = sea != @sea
    @sea = sea
  }

  if @time >= 2 * @sea.steady_ms {
    @time -= 4 * @sea.steady_ms
    @heading = @heading.reversed()
    @has_lurched = false
  }
}
