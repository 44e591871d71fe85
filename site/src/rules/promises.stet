// What the claims on a single tick add up to over many. Each function here plays a stretch of any
// getaway, with any meddling, and is proved to return true. The page never calls them.
import ./clutter { LooseKind }
import ./event { Event }
import ./getaway { Getaway }
import ./lap { Spot }
import ./pan
import ./stains { Stain }

// All that can be done to a getaway.
pub type Move =
  | advance(luck: u16)
  | drop(kind: LooseKind, spot: Spot, is_pegged: Bool)
  | pick_up(id: Int)
  | sweep
  | set_peg(id: Int, is_pegged: Bool)
  | pull_pegs

fn make(edit getaway: Getaway, move: Move) {
  match move {
    :advance(luck) => _ = getaway.advance(luck)
    :drop(kind, spot, is_pegged) => _ = getaway.drop(kind, spot, is_pegged: is_pegged)
    :pick_up(id) => getaway.pick_up(id)
    :sweep => getaway.sweep()
    :set_peg(id, is_pegged) => getaway.set_peg(id, is_pegged)
    :pull_pegs => getaway.pull_pegs()
  }
}

// "Every knock slops out some water. Next time around, that wet patch squelches."
pub fn a_spill_squelches_next_time_around(
  take getaway: Getaway,
  first_luck: u16,
  moves: [Move],
  last_luck: u16,
) -> Bool {
  claim result

  (spilled_at, water) = (getaway.tick, getaway.water)
  was_knocked = getaway.advance(first_luck).any(event => event is :knock(_))
  if not was_knocked or water == 0 { return true }
  patch = Stain {
    spot: lap.spot_after(lap.spot_at(spilled_at), -1),
    note: pan.note_at(getaway.water),
    milliliters: water - getaway.water,
    spilled_at,
  }

  for move in moves {
    invariant getaway.tick - spilled_at > 64 or getaway.stains.has(patch)

    make(edit getaway, move)
  }

  ticks = getaway.tick - spilled_at
  events = getaway.advance(last_luck)
  has_come_round =
    (getaway.phase.is_upright and ticks == 62) or (getaway.phase.is_covered and ticks == 50)
  not has_come_round or events.has(:squelch(patch))
}

// "The tune climbs and grows more frantic until the empty pan flips." The pitch never falls, and
// the tempo gains 2 on every beat until it's at least that of the water that was left at the start.
pub fn the_tune_climbs_and_quickens(take getaway: Getaway, moves: [Move]) -> Bool {
  claim result

  (water, tempo) = (getaway.water, getaway.tempo)
  pace = 104 + 52 * (pan.capacity - water) / pan.capacity
  var beats = 0
  for move in moves {
    invariant getaway.water <= water and getaway.tempo >= min(tempo + 2 * beats, pace)

    if move is :advance(_) and getaway.tick % 4 == 0 { beats += 1 }
    make(edit getaway, move)
    if getaway.phase != :hauling { return true }
  }

  pan.pitch_at(getaway.water) >= pan.pitch_at(water)
    and getaway.tempo >= min(tempo + 2 * beats, pace)
}
