import ./playing { ticks_where }
import ./show { Cue }

// Plays some ticks. A getaway knows nothing of seconds, so these cues have no times.
fn play(edit getaway: Getaway, ticks: Int) -> List<Cue> {
  List.filled_by(ticks, _ => {
    tick = getaway.tick
    events = getaway.advance(0)
    Cue { tick, time: 0.0, next_time: 0.0, events, getaway, last_knock_time: 0.0 }
  })
}

test "the first lap knocks each thing once, and spills what they add up to" {
  var getaway = Getaway()
  cues = play(edit getaway, 60)
  expect ticks_where(cues, event => event is :knock(_)) == [0, 6, 12, 22, 28, 32, 38, 48, 54]
  expect ticks_where(cues, event => event is :splash(_)) == [3, 9, 15, 25, 31, 35, 41, 51, 57]
  expect ticks_where(cues, event => event is :landing(_)) == [12, 18, 34, 44]
  expect ticks_where(cues, event => event is :squelch(_) | :rebound).is_empty()
  expect getaway.water == 1200 - (4 * 30 + 3 * 15 + 20 + 35)
}

test "the second lap squelches where the first spilled, and meets the kicked things early" {
  var getaway = Getaway()
  _ = play(edit getaway, 60)
  cues = play(edit getaway, 64).map(cue => Cue { ..cue, tick: cue.tick - 64 })
  expect ticks_where(cues, event => event is :squelch(_)) == [-2, 4, 10, 20, 26, 30, 36, 46, 52]
  expect ticks_where(cues, event => event is :knock(_)) == [0, 2, 8, 22, 24, 32, 34, 48, 50]
}

test "a lighter pan rattles more after a knock" {
  (water, rebounds) = each((1200, 0), (700, 1), (400, 2), (100, 3))
  var getaway = Getaway { water }
  expect ticks_where(play(edit getaway, 6), event => event == :rebound).size == rebounds
}

test "the empty pan lands on the crab on a first beat, and only rain takes it off" {
  var getaway = Getaway { water: 30 }
  cues = play(edit getaway, 114)
  expect ticks_where(cues, event => event == :toss) == [8, 104]
  expect ticks_where(cues, event => event == :crash) == [16, 112]
  expect ticks_where(cues, event => event == :drizzle).first() == 80
  expect getaway.phase == :refilling and getaway.water == 12
}

test "left alone, every lap is faster and higher than the last, until the pan flips" (luck: u16) {
  var getaway = Getaway(), tempo = 104, note = 0
  while getaway.phase == :hauling {
    _ = getaway.advance(luck)
    if getaway.tick % lap.ticks_per_lap != 0 { continue }
    expect getaway.tempo > tempo and pan.note_at(getaway.water) > note
    (tempo, note) = (getaway.tempo, pan.note_at(getaway.water))
  }

  expect getaway.tempo >= 154
}

type Meddling =
  | leave_alone
  | sweep
  | drop_ahead(MovableKind)
  | drop_at(MovableKind, Spot)
  | peg_at(MovableKind, Spot)
  | pull_pegs
  | shift(Shift)

fn meddle(edit getaway: Getaway, meddling: Meddling) {
  match meddling {
    :leave_alone => {}
    :sweep => getaway.sweep()
    :drop_ahead(kind) => _ = getaway.drop(kind, lap.spot_at(getaway.tick + 4))
    :drop_at(kind, spot) => _ = getaway.drop(kind, spot)
    :peg_at(kind, spot) => _ = getaway.drop(kind, spot, is_pegged: true)
    :pull_pegs => getaway.pull_pegs()
    :shift(shift) => getaway.shift(shift)
  }
}

test "however anyone meddles, the story comes round again" (habits: List<Meddling>, luck: u16) {
  var getaway = Getaway(), phases: List<Phase> = [:hauling]
  while phases.size < 7 and getaway.tick < 16 * lap.ticks_per_lap {
    if not habits.is_empty() { meddle(edit getaway, habits[getaway.tick % habits.size]) }
    _ = getaway.advance(luck)
    if phases.last() != getaway.phase { phases.push(getaway.phase) }
  }

  expect phases == [:hauling, :flipping, :muffled, :sheltering, :righting, :refilling, :hauling]
}

test "rain fills the pan even with a coconut on every spot" {
  var getaway = Getaway { phase: :refilling, water: 0 }
  while getaway.phase == :refilling and getaway.tick < 4 * lap.ticks_per_lap {
    if getaway.tick % 2 == 0 { meddle(edit getaway, :drop_ahead(:coconut)) }
    for event in getaway.advance(0) {
      if event is :knock(thing) { getaway.pick_up(thing.id) }
    }
  }

  expect getaway.phase == :hauling
}

test "old stains fade, so an hour's worth don't pile up" {
  var getaway = Getaway()
  for _ in 0..500 * lap.ticks_per_lap { _ = getaway.advance(0) }
  expect 30 < getaway.stains.size < 150
}
