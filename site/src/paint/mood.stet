// The parts of the picture that change gradually from one screen to the next.

// Both run from 0 to 1. `aside` is how far the ship has moved over to make room for text.
pub data Mood { weather: F64 = 0.0, aside: F64 = 1.0 }

// The ship is back in the middle before a watch's first spark, so that nothing adds to its speed.
const aside_ms = 900.0
const weather_ms = 3000.0

pub fn Mood.approach(edit self, wanted: Mood, ms: F64) {
  @weather += (wanted.weather - @weather).clamp(-ms / weather_ms, ms / weather_ms)
  @aside += (wanted.aside - @aside).clamp(-ms / aside_ms, ms / aside_ms)
}

pub fn Mood.eased_aside(self) -> F64 { @aside * @aside * (3.0 - 2.0 * @aside) }
