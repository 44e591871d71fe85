// Helpers that measure samples, in place of an ear.
import math { tau }

pub const sample_rate = 24000.0

pub fn loudness(samples: [F64]) -> F64 { (samples.sum(x => x * x) / F64(samples.size)).sqrt() }

pub fn strength_at(samples: [F64], hertz: F64) -> F64 {
  var real = 0.0, imaginary = 0.0
  for i, sample in samples {
    windowed = sample * (1.0 - (tau * F64(i) / F64(samples.size)).cos())
    angle = tau * hertz * F64(i) / sample_rate
    real += windowed * angle.cos()
    imaginary += windowed * angle.sin()
  }

  real.hypot(imaginary) / F64(samples.size)
}

// The strongest of some pitches, each given in cents above `hertz`.
pub fn strongest_cents(samples: [F64], hertz: F64, candidates: [Int]) -> Int {
  strongest = candidates.max_by(cents => {
    strength_at(samples, hertz * (F64(cents) / 1200.0).exp2()).ordered_bits()
  })

  strongest else panic("there are no candidates")
}

// The strongest pitch from A2 to A6, in semitones above A4.
pub fn semitones_above_a4(samples: [F64]) -> Int {
  strongest_cents(samples, 440.0, List.filled_by(49, i => 100 * (i - 24))) / 100
}
