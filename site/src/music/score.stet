// What each event sounds like.
import ../picture/space
import ../rules/clutter { Thing }
import ../rules/event { Event }
import ../rules/lap { Spot }
import ../rules/pan { Note, Water }
import ../rules/show { Cue }
import ../rules/stains { Stain }
import ./patches { Patch }
import ./voice { Sound }

const centered = 0.0

// A cue, as the synthesizer needs it.
pub data Sounding {
  time: F64,
  sounds: List<Sound>,
  // How hard the pan is struck, from 0 to 1.
  force: F64,
  balance: F64,
  water: Water,
  last_knock_time: F64,
  is_muffled: Bool,
}

spec fn hits_pan(event: Event) -> Bool { event is :knock(_) | :rebound | :crash | :raindrop }

pub fn sounding_of(cue: Cue) -> Sounding {
  // The sounds are those of the cue's events, at its time, and there are no others.
  claim identical(result.time, cue.time)
  claim identical(result.sounds, cue.events.flat_map(event => sounds_for(event, cue)))

  // The pan rings exactly when something hits it.
  claim if cue.events.any(hits_pan) { 0.0 < result.force <= 1.0 } else { result.force == 0.0 }

  // It's heard as it's seen: with that water, sloshing from that knock, and that way up.
  claim result.water == cue.getaway.water
  claim identical(result.last_knock_time, cue.last_knock_time)
  claim result.is_muffled == (cue.getaway.phase is :muffled | :sheltering)

  Sounding {
    time: cue.time,
    sounds: cue.events.flat_map(event => sounds_for(event, cue)),
    force: cue.events.map(event => force_of(event)).max() else 0.0,
    balance: balance_at(cue.tick / lap.ticks_per_spot),
    water: cue.getaway.water,
    last_knock_time: cue.last_knock_time,
    is_muffled: cue.getaway.phase.is_covered,
  }
}

table force_of(event: Event) -> F64 {
  :knock(_) or :crash => 1.0
  :rebound            => 0.5
  :raindrop           => 0.42
  else                => 0.0
}

// Sounds come from the side of the yard that they happen on.
fn balance_at(spot: Int) -> F64 { 0.5 * space.on_path(F64(spot)).x / space.path_radius }

fn hertz_of(note: Note) -> F64 { pan.hertz(pan.pitch_of_note(note)) }

// Things that sound together are no louder than three of them, or a pile would drown the beat.
fn share_of_each_thing(cue: Cue) -> F64 {
  3.0 / F64(max(cue.events.count(event => event.thing() is not none), 3))
}

fn sounds_for(event: Event, cue: Cue) -> List<Sound> {
  claim not result.is_empty()

  balance = balance_at(cue.tick / lap.ticks_per_spot + 2)
  share = if event.thing() is none { 1.0 } else { share_of_each_thing(cue) }

  // This is the instant of contact with the pan. It has no pitch, which is for the water to decide.
  clank = Patch.clank.at(2400.0, balance, force: share * force_of(event))
  match event {
    :stomp => [Patch.boom.at(52.0, centered), Patch.thud.at(1100.0, centered)]
    :snap => [Patch.crack.at(1900.0, balance), Patch.clack.at(880.0, balance)]
    :step(leg) => [Patch.tick.at(2700.0 + 380.0 * F64(leg), balance)]
    :thump => [Patch.bass.at(bass_hertz(cue.tick), centered)]
    :scrape => [Patch.scrape.at(7500.0, balance)]
    :knock(thing) => [clank, voice_of(thing, share)]
    :rebound | :raindrop => [clank]
    :landing(thing) => [voice_of(thing, 0.75 * share)]
    :splash(stain) => [Patch.plip.at(echo_of(stain, 3), balance_at(stain.spot))]
    :squelch(stain) => [
      Patch.squelch.at(echo_of(stain, 0), balance),
      Patch.slurp.at(500.0, balance),
    ]
    :toss => [Patch.whoosh.at(3600.0, balance)]
    :crash => [Patch.cymbal.at(4500.0, balance), Patch.clatter.at(330.0, balance)]
    :drizzle => [Patch.patter.at(5200.0, centered)]
  }
}

// Spilled water plays back the note that spilled it, some octaves above the lowest.
fn echo_of(stain: Stain, octaves: Int) -> F64 { hertz_of(stain.note % 5) * F64(octaves).exp2() }

// The bars go D, B minor, G and A. These are their roots, in semitones from D3.
const chord_roots = [-12, -3, -7, -5]

table semitones_above_root(tick_of_bar: Int) -> Int {
  6    => 7
  14   => -5
  else => 0
}

fn bass_hertz(tick: Int) -> F64 {
  root = chord_roots[lap.bar_of(lap.spot_at(tick))]
  pan.hertz((root + semitones_above_root(tick % lap.ticks_per_bar)) * pan.semitone)
}

// A tune over those chords is buried in the path, a note to a spot. A thing plays the note that it
// lies on, so each kick uncovers a different piece of it.
const buried_tune: List<List<Note>> = [
  [10, 8, 7, 8, 10, 9, 8, 7],
  [9, 7, 5, 7, 9, 10, 9, 7],
  [10, 9, 5, 9, 10, 11, 10, 9],
  [11, 8, 6, 8, 11, 9, 8, 6],
]

fn note_buried_at(spot: Spot) -> Note { buried_tune[lap.bar_of(spot)][spot % lap.spots_per_bar] }

fn voice_of(thing: Thing, force: F64) -> Sound {
  hertz = hertz_of(note_buried_at(thing.spot))
  (patch, pitch) = match thing.kind {
    :root => (Patch.root, 380.0)
    :shell => (Patch.shell, 2.0 * hertz)
    :spoon => (Patch.spoon, 2.0 * hertz)
    :coconut => (Patch.coconut, hertz)
    :bottle => (Patch.bottle, hertz)
    :duck => (Patch.duck, hertz)
  }

  patch.at(pitch, balance_at(thing.spot), force: force)
}
