// Spilled water flies for a moment, lies wet for two laps, and then dries to a stain.
import ./lap { Spot, Tick, ticks_per_lap }
import ./pan { Note }

pub const ticks_in_flight = 3
pub const ticks_wet = 2 * ticks_per_lap
pub const ticks_to_fade = 14 * ticks_per_lap

// A stain remembers the note that the pan rang as it spilled. That's its color, and its squelch.
pub data Stain { spot: Spot, note: Note, milliliters: Int, spilled_at: Tick }

pub fn Stain.lands_at(self, tick: Tick) -> Bool { tick - @spilled_at == ticks_in_flight }

pub fn Stain.is_wet(self, tick: Tick) -> Bool {
  // It's wet next time around, whichever end of the crab gets there first.
  claim if ticks_per_lap / 2 <= tick - @spilled_at <= ticks_per_lap { result }

  // It isn't wet before it has landed, or after two laps.
  claim if result { ticks_in_flight <= tick - @spilled_at < 128 }

  ticks_in_flight <= tick - @spilled_at < ticks_wet
}

pub fn Stain.has_faded(self, tick: Tick) -> Bool { tick - @spilled_at >= ticks_to_fade }

// The newest wet patch on a spot, given stains in the order that they were spilled.
pub fn wet_patch(stains: [Stain], spot: Spot, tick: Tick) -> Stain? {
  claim (result is none) == stains.all(stain => stain.spot != spot or not stain.is_wet(tick))
  claim if result is some(patch) {
    stains.has(patch) and patch.spot == spot and patch.is_wet(tick)
  }

  stains.last_where(stain => stain.spot == spot and stain.is_wet(tick))
}

test "fresh water covers an older patch, and both dry out" {
  old_patch = Stain { spot: 5, note: 1, milliliters: 30, spilled_at: 12 }
  fresh = Stain { ..old_patch, note: 4, spilled_at: 76 }
  patches = [14, 15, 78, 79, 203, 204].map(tick => wet_patch([old_patch, fresh], 5, tick)?.note)
  expect patches == [none, 1, 1, 4, 4, none]
  expect wet_patch([old_patch, fresh], 6, 100) is none
}
