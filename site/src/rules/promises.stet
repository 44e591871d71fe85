// What the claims on a single tick add up to over many. Each function here plays a stretch of any
// getaway, with any meddling, and is proved to return true. The page never calls them.
import ./clutter { MovableKind, Shift, Thing }
import ./event { Event }
import ./getaway { Getaway }
import ./lap { Spot }
import ./pan
import ./plot
import ./show { Show }
import ./stains { Stain }

// All that can be done to a getaway.
pub type Move =
  | advance(luck: u16)
  | drop(kind: MovableKind, spot: Spot, is_pegged: Bool)
  | pick_up(id: Int)
  | sweep
  | set_peg(id: Int, is_pegged: Bool)
  | pull_pegs
  | shift(Shift)

fn make(edit getaway: Getaway, move: Move) {
  match move {
    :advance(luck) => _ = getaway.advance(luck)
    :drop(kind, spot, is_pegged) => _ = getaway.drop(kind, spot, is_pegged: is_pegged)
    :pick_up(id) => getaway.pick_up(id)
    :sweep => getaway.sweep()
    :set_peg(id, is_pegged) => getaway.set_peg(id, is_pegged)
    :pull_pegs => getaway.pull_pegs()
    :shift(shift) => getaway.shift(shift)
  }
}

// "Every knock slops out some water. Next time around, that wet patch squelches."
pub fn a_spill_squelches_next_time_around(
  take getaway: Getaway,
  first_luck: u16,
  moves: [Move],
  last_luck: u16,
) -> Bool {
  claim result

  (spilled_at, water) = (getaway.tick, getaway.water)
  was_knocked = getaway.advance(first_luck).any(event => event is :knock(_))
  if not was_knocked or water == 0 { return true }
  patch = Stain {
    spot: lap.spot_after(lap.spot_at(spilled_at), -1),
    note: pan.note_at(getaway.water),
    milliliters: water - getaway.water,
    spilled_at,
  }

  for move in moves {
    invariant getaway.tick - spilled_at > 64 or getaway.stains.has(patch)

    make(edit getaway, move)
  }

  ticks = getaway.tick - spilled_at
  events = getaway.advance(last_luck)
  has_come_round =
    (getaway.phase.is_upright and ticks == 62) or (getaway.phase.is_covered and ticks == 50)
  not has_come_round or events.has(:squelch(patch))
}

// "The tune climbs and grows more frantic until the empty pan flips." The pitch never falls, and
// the tempo gains 2 on every beat until it's at least that of the water that was left at the start.
pub fn the_tune_climbs_and_quickens(take getaway: Getaway, moves: [Move]) -> Bool {
  claim result

  (water, tempo) = (getaway.water, getaway.tempo)
  pace = 104 + 52 * (pan.capacity - water) / pan.capacity
  var beats = 0
  for move in moves {
    invariant getaway.water <= water and getaway.tempo >= min(tempo + 2 * beats, pace)

    if move is :advance(_) and getaway.tick % 4 == 0 { beats += 1 }
    make(edit getaway, move)
    if getaway.phase != :hauling { return true }
  }

  pan.pitch_at(getaway.water) >= pan.pitch_at(water)
    and getaway.tempo >= min(tempo + 2 * beats, pace)
}

// "A thing that lies pegged stays on its spot, and sounds whenever that spot is reached, until I
// free it or take it back." Nor is it heard to land again. Each shift moves it just one spot, and
// "from then on, it's knocked there".
pub fn a_pegged_thing_stays_and_sounds(
  take getaway: Getaway,
  take thing: Thing,
  moves: [Move],
  last_luck: u16,
) -> Bool {
  claim result

  is_down = thing.lies_at(thing.spot, getaway.tick)
  if not (getaway.clutter.things.has(thing) and thing.is_pegged and is_down) { return true }
  for move in moves {
    invariant getaway.clutter.things.has(thing) and thing.lies_at(thing.spot, getaway.tick)
    invariant thing.is_pegged

    if move == :pull_pegs or move == :set_peg(thing.id, false) or move == :pick_up(thing.id) {
      return true
    }

    make(edit getaway, move)
    if move is :shift(shift) { thing = thing.slid(shift.spots) }
  }

  tick = getaway.tick
  events = getaway.advance(last_luck)
  is_reached = plot.spot_reached(getaway.phase, tick) == thing.spot
  getaway.clutter.things.has(thing)
    and events.has(:knock(thing)) == is_reached
    and not events.has(:landing(thing))
}

// "The pegged things all shift together, once for each press, so my groove keeps its shape." Any
// thing that stays pegged, in the air or not, ends up as many spots on as the presses add up to.
pub fn a_groove_keeps_its_shape(take getaway: Getaway, first: Thing, moves: [Move]) -> Bool {
  claim result

  if not (getaway.clutter.things.has(first) and first.is_pegged) { return true }
  var presses = 0
  for move in moves {
    invariant getaway.clutter.things.has(first.slid(presses))

    if move == :pull_pegs or move == :set_peg(first.id, false) or move == :pick_up(first.id) {
      return true
    }

    make(edit getaway, move)
    if move == :shift(:later) { presses += 1 }
    if move == :shift(:earlier) { presses -= 1 }
  }

  spot = (first.spot + presses).floor_mod(32)
  getaway.clutter.things.any(
    thing => thing.id == first.id and thing.is_pegged and thing.spot == spot
  )
}

// All that can be done to a show.
pub type Act =
  | wait(seconds: F64, lookahead: F64)
  | pause(speaker_delay: F64)
  | resume
  | drop(kind: MovableKind, spot: Spot, is_pegged: Bool)
  | pick_up(id: Int)
  | sweep
  | set_peg(id: Int, is_pegged: Bool)
  | pull_pegs
  | shift(Shift)

fn perform(edit show: Show, act: Act) {
  // Only a pause leads to a rest, and only a rest can excuse a tick.
  claim if old show.paused is none and act is not :pause(_) { show.paused is none }
  claim old show.is_at_rest() or show.is_at_rest() or show.rested_in == old show.rested_in

  match act {
    :wait(seconds, lookahead) => show.advance(seconds, lookahead)
    :pause(speaker_delay) => show.pause(speaker_delay)
    :resume => show.resume()
    :drop(kind, spot, is_pegged) => _ = show.drop(kind, spot, is_pegged: is_pegged)
    :pick_up(id) => show.pick_up(id)
    :sweep => show.sweep()
    :set_peg(id, is_pegged) => show.set_peg(id, is_pegged)
    :pull_pegs => show.pull_pegs()
    :shift(shift) => _ = show.shift(shift)
  }
}

// "Every sound has a visible cause at that instant." From Play until a pause has come to rest, a
// thing that's being heard is in sight. That leaves out only a tick that was rested in before Play.
pub fn what_is_heard_in_play_is_in_sight(take show: Show, acts: [Act]) -> Bool {
  claim result

  silent_tick = show.rested_in
  show.resume()
  var has_paused = false
  for act in acts {
    invariant show.rested_in == silent_tick and not show.is_at_rest()
    invariant has_paused or show.paused is none

    if act is :pause(_) { has_paused = true }
    perform(edit show, act)
    if has_paused and show.is_at_rest() { return true }
  }

  in_sight = show.things()
  show.current().tick == silent_tick or show.current().events.all(event => {
    heard = event.thing() else return true
    in_sight.any(thing => thing.id == heard.id)
  })
}
