// The small parts that the instruments are built from.
import math { pi }

// Feedback is topped up by this inaudible amount. Otherwise it would decay into the tiny floats on
// which processors are very slow.
pub const floor = 1e-60

// A sine of a number of whole turns, to within 0.1%. It's called millions of times a second.
pub fn sine(turns: F64) -> F64 {
  x = 1.0 - 2.0 * (turns - turns.floor())
  parabola = 4.0 * x * (1.0 - x.abs())
  parabola * (0.775 + 0.225 * parabola.abs())
}

// What to multiply a level by on each sample, for it to fall to 1/e in this many seconds.
pub fn fade_per_sample(seconds: F64, sample_rate: F64) -> F64 {
  (-1.0 / (seconds * sample_rate)).exp()
}

pub data Stereo { left: F64 = 0.0, right: F64 = 0.0 }

// `balance` runs from -1 on the left to 1 on the right.
pub fn Stereo.add(edit self, sample: F64, balance: F64) {
  @left += sample * (1.0 - balance)
  @right += sample * (1.0 + balance)
}

// A state-variable filter, which stays stable however fast it's swept.
pub data Filter { low: F64 = 0.0, band: F64 = 0.0, low_memory: F64 = 0.0, band_memory: F64 = 0.0 }

// `cutoff` is in turns a sample. Afterward, `low` and `band` have the two filtered samples.
pub fn Filter.feed(edit self, sample: F64, cutoff: F64, resonance: F64) {
  gain = pi * cutoff
  @band = (@band_memory + gain * (sample - @low_memory)) / (1.0 + gain * (gain + 1.0 / resonance))
  @low = @low_memory + gain * @band
  @band_memory = 2.0 * @band - @band_memory + floor
  @low_memory = 2.0 * @low - @low_memory
}

// A sound that bounces off the fence again and again, duller each time.
pub type Echo { samples: List<F64>, position: Int = 0, dulled: F64 = 0.0 }

pub fn Echo.new(seconds: F64, sample_rate: F64) -> Echo {
  Echo { samples: List.filled((seconds * sample_rate).to_int_clamped(1, 100_000), 0.0) }
}

pub fn Echo.feed(edit self, sample: F64) -> F64 {
  @dulled += 0.4 * (@samples[@position] - @dulled)
  @samples[@position] = sample + 0.6 * @dulled + floor
  @position = if @position + 1 == @samples.size { 0 } else { @position + 1 }
  @dulled
}

test "the quick sine is close to the real one" {
  for i in -300..300 {
    turns = F64(i) / 97.0
    expect sine(turns).is_near((math.tau * turns).sin(), 0.0011)
  }
}

test "the filter passes a low tone, and stops a high one" {
  (turns, passed) = each((0.001, 1.0), (0.2, 0.0))
  var filter = Filter {}, peak = 0.0
  for i in 0..5000 {
    filter.feed(sine(F64(i) * turns), 0.01, 0.7)
    if i > 1000 { peak = max(peak, filter.low) }
  }

  expect peak.is_near(passed, 0.01)
}
