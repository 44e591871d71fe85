// Mixes the music a sample at a time. It runs on the browser's audio thread, with a clock of its
// own that the page keeps in step with the picture.
import ../rules/pan { Water }
import ./ringing { Ringing }
import ./score { Sounding }
import ./signal { Echo, Filter, Stereo }
import ./voice { Voice }

// Sound that's further than this from its picture no longer seems to belong to it.
const most_seconds_adrift = 0.06

const muffled_hertz = 620.0

pub type Synth {
  sample_rate: F64,
  ringing: Ringing,
  echoes: List<Echo>,
  // This is the show's time at which the next sample will be heard.
  time: F64 = 0.0,
  waiting: List<Sounding> = [],
  voices: List<Voice> = [],
  water: Water = pan.capacity,
  last_knock_time: F64 = 0.0,
  pan_balance: F64 = 0.0,
  is_muffled: Bool = false,
  muffling: F64 = 0.0,
  muffler: Filter = Filter {},
}

pub fn Synth.new(sample_rate: F64) -> Synth {
  echoes = [0.0437, 0.0531, 0.0713, 0.0829].map(seconds => Echo(seconds, sample_rate))
  Synth { sample_rate, ringing: Ringing(sample_rate), echoes }
}

// Soundings have to come in order of time.
pub fn Synth.schedule(edit self, soundings: [Sounding]) { @waiting.extend(soundings) }

// Whatever is already sounding rings on.
pub fn Synth.cancel(edit self) { @waiting.clear() }

// Messages from the page arrive unevenly, so a small difference is only leaned toward.
pub fn Synth.keep_time(edit self, time: F64) {
  drift = time - @time
  @time += if drift.abs() > most_seconds_adrift { drift } else { 0.03 * drift }
}

// Fills a block with left and right samples in turn.
pub fn Synth.fill(edit self, edit block: [F32]) {
  // A sounding that's due is the only way to start a sound.
  claim never uses Ringing.strike except [Synth.begin]
  claim never uses Voice.new except [Synth.begin]

  @tune_pan()
  for i in 0..block.size / 2 {
    while not @waiting.is_empty() and @waiting[0].time <= @time { @begin(@waiting.remove(0)) }
    frame = @next_frame()
    block[2 * i] = F32(limit(frame.left))
    block[2 * i + 1] = F32(limit(frame.right))
    @time += 1.0 / @sample_rate
  }

  @voices.retain(voice => voice.is_audible())
}

fn Synth.tune_pan(edit self) { @ringing.tune(@water, max(@time - @last_knock_time, 0.0)) }

fn Synth.begin(edit self, sounding: Sounding) {
  // Nothing is played early, or more than 60 ms late. In between, all of it is, and no more.
  proved require sounding.time <= @time
  spec is_late = old @time - sounding.time > 0.06
  claim @voices.size == old @voices.size + if is_late { 0 } else { sounding.sounds.size }
  claim Ringing.strike.calls.size == if sounding.force > 0.0 and not is_late { 1 } else { 0 }
  claim before Ringing.strike(_, force) { identical(force, sounding.force) }

  // The pan is retuned even if the sound is skipped.
  claim @water == sounding.water and identical(@last_knock_time, sounding.last_knock_time)
  claim Ringing.tune(water: sounding.water) called

  @water = sounding.water
  @last_knock_time = sounding.last_knock_time
  @is_muffled = sounding.is_muffled
  @tune_pan()

  // If its moment has passed, silence is better than a sound with no cause.
  if @time - sounding.time > most_seconds_adrift { return }
  for sound in sounding.sounds { @voices.push(Voice(sound, @sample_rate, @time)) }
  if sounding.force > 0.0 {
    @ringing.strike(sounding.force)
    @pan_balance = sounding.balance
  }
}

fn Synth.next_frame(edit self) -> Stereo {
  var mix = Stereo {}
  mix.add(@ringing.next_sample(), @pan_balance)
  for edit voice in @voices { mix.add(voice.next_sample(), voice.sound.balance) }
  @muffle(edit mix)

  // There's more echo inside a saucepan.
  sent = (mix.left + mix.right) * (0.03 + 0.05 * @muffling)
  for i in 0..@echoes.size {
    mix.add(@echoes[i].feed(sent), if i % 2 == 0 { -0.7 } else { 0.7 })
  }

  mix
}

fn Synth.muffle(edit self, edit mix: Stereo) {
  @muffling += 0.002 * ((if @is_muffled { 1.0 } else { signal.floor }) - @muffling)
  @muffler.feed((mix.left + mix.right) / 2.0, muffled_hertz / @sample_rate, 1.3)
  mix.left += 0.9 * @muffling * (@muffler.low - mix.left)
  mix.right += 0.9 * @muffling * (@muffler.low - mix.right)
}

// Rounds off the peaks, so that no pile-up can go beyond what a speaker plays.
fn limit(sample: F64) -> F64 { sample / (1.0 + sample * sample).sqrt() }
