import ./listening { loudness, sample_rate, semitones_above_a4, strength_at }

fn play(sound: Sound) -> List<F64> {
  var voice = Voice(sound, sample_rate, 0.5), samples = List<F64>()
  while voice.is_audible() { samples.push(voice.next_sample()) }
  samples
}

test "a voice sounds its pitch, and starts and ends without a click" {
  timbre = each(Timbre.tone(2.0, 0.1), Timbre.wah(2000.0, 500.0))
  samples = play(Sound { timbre, hertz: 440.0, volume: 1.0, decay: 0.04 })
  expect semitones_above_a4(samples) == 0 and loudness(samples) > 0.1
  expect samples[0].abs() < 0.02 and samples[samples.size - 1].abs() < 0.02
}

test "a hiss is strongest near its pitch" {
  samples = play(Sound { timbre: :hiss(4.0), hertz: 2000.0, volume: 1.0, decay: 0.04 })
  near = [1900.0, 1950.0, 2000.0, 2050.0].sum(hertz => strength_at(samples, hertz))
  far = [200.0, 300.0, 8000.0, 9000.0].sum(hertz => strength_at(samples, hertz))
  expect near > 5.0 * far
}
