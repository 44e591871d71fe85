// The pan as an instrument. There's one pan, so it isn't given a new voice for each knock. Whatever
// is still ringing is retuned as the water moves.
import ../rules/pan { Water }
import ../rules/slosh { slosh }
import ./signal { fade_per_sample, sine }

const semitones_of_wobble = 0.5

// One of the ways that the pan vibrates, at `ratio` times its pitch. The first few are in tune, as
// on a steel drum, and the rest are the clang.
table Mode | ratio: F64 | strength: F64 | decay: F64 {
  hum      | 1.0        | 0.3           | 0.5
  octave   | 2.0        | 0.19          | 0.36
  twelfth  | 3.0        | 0.1           | 0.24
  wall     | 4.17       | 0.07          | 0.11
  rim      | 5.43       | 0.05          | 0.08
  rivets   | 8.21       | 0.03          | 0.04
}

// The level chases the energy, since a sudden jump would click.
type Partial { ratio: F64, strength: F64, fade: F64, energy: F64 = 0.0, level: F64 = 0.0 }

pub type Ringing { partials: List<Partial>, sample_rate: F64, step: F64 = 0.0, turns: F64 = 0.0 }

pub fn Ringing.new(sample_rate: F64) -> Ringing {
  partials = Mode.all.map(mode => {
    Partial {
      ratio: mode.ratio,
      strength: mode.strength,
      fade: fade_per_sample(mode.decay, sample_rate),
    }
  })

  Ringing { partials, sample_rate }
}

// This is the only way to set the pitch.
pub fn Ringing.tune(edit self, water: Water, seconds_since_knock: F64) {
  wobble = -semitones_of_wobble * slosh(water, seconds_since_knock)
  @step = pan.hertz(pan.pitch_at(water)) * (wobble / 12.0).exp2() / @sample_rate
}

// A knock has a force of 1. A blow also damps what was ringing, so a rattle can't build up.
pub fn Ringing.strike(edit self, force: F64) {
  for edit partial in @partials {
    // High partials are struck more gently, or the empty pan would be shrill.
    softening = 1.0 + partial.ratio * @step * @sample_rate / 2500.0
    partial.energy = (1.0 - 0.6 * force) * partial.energy + force * partial.strength / softening
  }
}

pub fn Ringing.next_sample(edit self) -> F64 {
  @turns += @step
  var sample = 0.0
  for edit partial in @partials {
    partial.energy = partial.energy * partial.fade + signal.floor
    partial.level += 0.03 * (partial.energy - partial.level)
    sample += partial.level * sine(@turns * partial.ratio)
  }

  sample
}
