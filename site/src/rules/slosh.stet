// How the water rocks in the pan. The picture tilts the water by this, and the music bends the
// pan's pitch by it.
import math { tau }
import ./pan { Water }

const rocks_per_second = 4.2
const seconds_to_calm = 0.55

// The water is never quite still while it's being dragged.
const least_swell = 0.2

// From -1 to 1, where 1 is heaped against the front of the pan.
pub fn slosh(water: Water, seconds_since_knock: F64) -> F64 {
  if water == 0 { return 0.0 }
  swell = least_swell + (1.0 - least_swell) * (-seconds_since_knock / seconds_to_calm).exp()
  swell * (tau * rocks_per_second * seconds_since_knock).sin()
}

test "a knock throws the water forward, and it rocks back less each time" {
  crests = [0.25, 0.75, 1.25, 20.25].map(rocks => slosh(600, rocks / rocks_per_second).round_to(1))
  expect crests == [0.9, -0.8, 0.7, 0.2]
}

expect slosh(0, 0.06) == 0.0
