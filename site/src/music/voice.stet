// One short sound, from its attack until it has died away.
import ./signal { Filter, fade_per_sample, sine }

pub type Timbre =
  // A sine that's bent by another at `ratio` times its pitch, less and less as it fades.
  | tone(ratio: F64, brightness: F64)
  // A sawtooth, through a resonant filter that sweeps between two frequencies.
  | wah(from: F64, to: F64)
  // Noise, in a band round the pitch.
  | hiss(resonance: F64)

pub data Sound {
  timbre: Timbre,
  hertz: F64,
  volume: F64,
  // These three are in seconds.
  decay: F64,
  attack: F64 = 0.0006,
  sweep: F64 = 0.03,
  // The pitch starts at this multiple of `hertz`, and slides home over the sweep.
  bend: F64 = 1.0,
  balance: F64 = 0.0,
}

pub type Voice {
  pub readonly sound: Sound,
  sample_seconds: F64,
  level_fade: F64,
  hush_fade: F64,
  sweep_fade: F64,
  noise: F64,
  // These three fall from 1 toward 0.
  level: F64 = 1.0,
  hush: F64 = 1.0,
  sweep: F64 = 1.0,
  turns: F64 = 0.0,
  filter: Filter = Filter {},
}

// Voices with different seeds have different noise, so no two ticks are quite alike.
pub fn Voice.new(sound: Sound, sample_rate: F64, seed: F64) -> Voice {
  Voice {
    sound,
    sample_seconds: 1.0 / sample_rate,
    level_fade: fade_per_sample(sound.decay, sample_rate),
    hush_fade: fade_per_sample(sound.attack, sample_rate),
    sweep_fade: fade_per_sample(sound.sweep, sample_rate),
    noise: seed,
  }
}

pub fn Voice.is_audible(self) -> Bool { @level > 0.002 }

pub fn Voice.next_sample(edit self) -> F64 {
  @level *= @level_fade
  @hush = @hush * @hush_fade + signal.floor
  @sweep *= @sweep_fade
  step = @sound.hertz * (1.0 + (@sound.bend - 1.0) * @sweep) * @sample_seconds
  @turns += step
  @wave(step) * @sound.volume * @level * (1.0 - @hush)
}

fn Voice.wave(edit self, step: F64) -> F64 {
  match @sound.timbre {
    :tone(ratio, brightness) => sine(@turns + brightness * @level * sine(@turns * ratio))
    :wah(from, to) => {
      cutoff = (to + (from - to) * @sweep) * @sample_seconds
      @filter.feed(@turns - @turns.floor() - 0.5, cutoff, 7.0)
      @filter.low
    }
    :hiss(resonance) => {
      scrambled = @noise * 9973.31 + @turns
      @noise = scrambled - scrambled.floor()
      @filter.feed(2.0 * @noise - 1.0, step, resonance)
      @filter.band
    }
  }
}
