import ../rules/clutter { Kind, Thing }
import ../rules/event { Event }
import ../rules/getaway { Getaway }
import ../rules/show { Cue, Show }
import ../rules/stains { Stain }
import ./listening { loudness, sample_rate, semitones_above_a4, strongest_cents }
import ./score { sounding_of }

// Plays for a while, and returns both channels mixed together.
fn listen(edit synth: Synth, seconds: F64) -> List<F64> {
  var samples = List<F64>(), block = List.filled(240, F32(0.0))
  while F64(samples.size) < seconds * sample_rate {
    synth.fill(edit block)
    for frame in block.chunks(2) { samples.push(F64(frame[0] + frame[1]) / 2.0) }
  }

  samples
}

fn excerpt(samples: [F64], from: F64, seconds: F64) -> [F64] {
  samples[(from * sample_rate).to_int_clamped()..((from + seconds) * sample_rate).to_int_clamped()]
}

fn cue_of(event: Event, time: F64 = 0.0, tick: Int = 0) -> Cue {
  Cue {
    tick,
    time,
    next_time: time + 0.1,
    events: [event],
    getaway: Getaway(),
    last_knock_time: time,
  }
}

fn playing(soundings: [Sounding]) -> Synth {
  var synth = Synth(sample_rate)
  synth.schedule(soundings)
  synth
}

const spoon = Thing { id: 0, kind: :spoon, spot: 1 }
const patch = Stain { spot: 0, note: 8, milliliters: 20, spilled_at: 0 }

test "every event is heard at its instant, with silence before and after" {
  event: Event = each(
    :stomp,
    :snap,
    :step(2),
    :thump,
    :scrape,
    :knock(spoon),
    :rebound,
    :splash(patch),
    :squelch(patch),
    :landing(spoon),
    :toss,
    :crash,
    :drizzle,
    :raindrop,
  )
  var synth = playing([sounding_of(cue_of(event, time: 0.1))])
  samples = listen(edit synth, 4.2)
  expect loudness(excerpt(samples, 0.0, 0.099)) == 0.0
  expect loudness(excerpt(samples, 0.1, 0.015)) > 0.002
  expect loudness(excerpt(samples, 4.1, 0.1)) < 0.0001
}

test "each strike rings at the pitch of the water that's left" {
  strike = sounding_of(cue_of(:rebound))
  var synth =
    playing([Sounding { ..strike, water: 920 }, Sounding { ..strike, time: 0.5, water: 520 }])
  expect semitones_above_a4(listen(edit synth, 0.5)) == -12
  expect semitones_above_a4(listen(edit synth, 0.5)) == 0
}

test "whatever hits the pan leaves it ringing at the pitch of its water" {
  event: Event = each(:knock(Thing { ..spoon, kind: :root }), :rebound, :crash, :raindrop)
  var synth = playing([Sounding { ..sounding_of(cue_of(event)), water: 520 }])
  samples = listen(edit synth, 0.7)
  ring = excerpt(samples, 0.2, 0.5)
  expect semitones_above_a4(ring) == 0 and loudness(ring) > 0.02
}

test "after a knock, the ring goes flat and then sharp with the slosh" {
  var synth =
    playing([Sounding { ..sounding_of(cue_of(:rebound, time: 0.1)), water: 520, sounds: [] }])
  samples = listen(edit synth, 0.4)
  cents =
    [0.14, 0.26].map(from => strongest_cents(excerpt(samples, from, 0.04), 440.0, [-40, 0, 40]))
  expect cents == [-40, 40]
}

test "the music is muffled from the crash until the pan is thrown off" {
  var story = Show(1)
  story.advance(0.0, 60.0)
  muffled = story.cues.filter(cue => sounding_of(cue).is_muffled)
  expect muffled[0].events.has(:crash) and muffled.size == 88
}

test "a thing plays the note that it lies on, when it lands and when it's knocked" {
  (kind, spot, semitones) = each((Kind.coconut, 1, 0), (Kind.bottle, 0, 5), (Kind.shell, 8, 14))
  thing = Thing { id: 0, kind, spot }
  sounding = sounding_of(cue_of(each(Event.landing(thing), Event.knock(thing))))
  var synth = playing([Sounding { ..sounding, force: 0.0 }])
  expect semitones_above_a4(listen(edit synth, 0.2)) == semitones
}

test "the tail plays D, B, G and A as it goes round" {
  (tick, hertz) = each((0, 73.4), (16, 123.5), (32, 98.0), (48, 110.0), (64, 73.4))
  expect sounding_of(cue_of(:thump, tick: tick)).sounds[0].hertz.round_to(1) == hertz
}

test "a patch squelches the note that spilled it" {
  var synth = playing([sounding_of(cue_of(:squelch(patch)))])
  expect semitones_above_a4(listen(edit synth, 0.2)) == -12
}

test "the pan muffles what's high, and leaves the pulse" {
  (event, least, most) = each((Event.step(0), 0.0, 0.2), (Event.stomp, 0.9, 1.2))
  open = sounding_of(cue_of(event, time: 0.2))
  covered = Sounding { ..open, is_muffled: true }
  var in_open = playing([open])
  var under_pan = playing([Sounding { ..covered, time: 0.0, sounds: [] }, covered])
  expect least < loudness(listen(edit under_pan, 0.3)) / loudness(listen(edit in_open, 0.3)) < most
}

test "a sound that has missed its moment, or was canceled, is never played" {
  var synth = playing([sounding_of(cue_of(:crash, time: 0.1))])
  if each(true, false) { synth.keep_time(0.2) } else { synth.cancel() }
  expect loudness(listen(edit synth, 0.3)) == 0.0
}

test "the clock settles on the page's time, however unevenly it's told" {
  var synth = Synth(sample_rate)
  for frame in 0..200 {
    synth.keep_time(0.04 + 0.02 * F64(frame) + if frame % 2 == 0 { 0.01 } else { -0.01 })
    _ = listen(edit synth, 0.02)
  }

  expect synth.time.is_near(4.04, 0.001)
}

// The bass of the weakest beat, over that of the strongest tick between beats.
fn pulse_of(story: Show) -> F64 {
  var synth = playing(story.cues.map(cue => sounding_of(cue))), bass_filter = Filter {}
  bass = listen(edit synth, story.cues[story.cues.size - 1].time + 0.1).map(sample => {
    bass_filter.feed(sample, 90.0 / sample_rate, 0.7)
    bass_filter.low
  })

  weights = story.cues[1..].map(cue => (cue.tick % 4 == 0, loudness(excerpt(bass, cue.time, 0.09))))
  weakest_beat = weights.filter(it => it.0).map(it => it.1).min() else panic("no beats")
  weakest_beat / (weights.filter(it => not it.0).map(it => it.1).max() else panic("only beats"))
}

test "through a whole story, in a bare yard or a crammed one, every beat stands out" {
  set_time_limit(120s)
  var story = Show(3)
  story.sweep()
  for i in 0..each(0, 16) { _ = story.drop(Kind.all[1 + i % 5], 2 * i + 1) }
  story.advance(0.0, 110.0)
  expect pulse_of(story) > 1.0
  expect story.cues.any(cue => cue.getaway.phase == :refilling)
}

test "a pile of sixteen bottles doesn't drown the beat that it's hit on" {
  var story = Show(3)
  story.sweep()
  for _ in 0..16 { _ = story.drop(:bottle, 14) }
  story.advance(0.0, 9.0)
  expect pulse_of(story) > 1.0
}

// These all land on one tick, which may be a beat or not. A pile is then knocked on one tick too.
test "however things are heaped, every beat stands well out" {
  set_time_limit(120s)
  (kind, spot, width) = (Kind.all[each(1..6)], each(4, 5, 6), each(1, 4))
  var story = Show(3)
  story.sweep()
  story.advance(0.0, each(0.31, 0.46))
  for i in 0..16 { _ = story.drop(kind, spot + i % width) }
  story.advance(0.0, 3.0)
  expect pulse_of(story) > 1.5
}
