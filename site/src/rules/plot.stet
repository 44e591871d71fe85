// The story, which goes round in a circle too.
import ./gait { Tempo }
import ./lap { Spot, Tick, ticks_per_bar }
import ./pan { Water }

pub const ticks_to_flip = ticks_per_bar / 2

// Under the pan, the crab backs into things tail first. Its tail is this far ahead of where the
// front of the pan used to be.
pub const spots_to_tail = 6

pub table Phase | is_upright: Bool | is_covered: Bool | is_raining: Bool {
  hauling       | true             | false            | false
  flipping      | false            | false            | false
  muffled       | false            | true             | false
  sheltering    | false            | true             | true
  righting      | false            | false            | true
  refilling     | true             | false            | true
}

pub fn Phase.is_airborne(self) -> Bool { not @is_upright and not @is_covered }

// Other claims are worded with the table's columns, so a slip in it would change what they mean.
pub proof fn phases_are_as_named(phase: Phase) {
  claim phase.is_upright == (phase is :hauling | :refilling)
  claim phase.is_airborne() == (phase is :flipping | :righting)
  claim phase.is_covered == (phase is :muffled | :sheltering)
  claim phase.is_raining == (phase is :sheltering | :righting | :refilling)
}

// The phase for this tick, when the last one has already lasted for `age` ticks.
pub fn next_phase(phase: Phase, age: Int, tick: Tick, water: Water) -> Phase {
  match phase {
    // The pan leaves the ground in the middle of a bar, so that it comes down on a first beat.
    :hauling if water == 0 and (tick + ticks_to_flip) % ticks_per_bar == 0 => :flipping
    :flipping if age >= ticks_to_flip => :muffled
    :muffled if age >= lap.ticks_per_lap => :sheltering
    :sheltering if age >= 2 * ticks_per_bar - ticks_to_flip => :righting
    :righting if age >= ticks_to_flip => :refilling
    :refilling if water == pan.capacity => :hauling
    else => phase
  }
}

// The spot that's run into on this tick, if any. Nothing is while the pan is in the air.
pub fn spot_reached(phase: Phase, tick: Tick) -> Spot? {
  claim (result is none) == (tick % 2 == 1 or phase.is_airborne())
  claim if result is some(spot) {
    spot == (tick / 2 + if phase.is_covered { 6 } else { 0 }) % 32
  }

  if tick % lap.ticks_per_spot != 0 { return none }
  if phase.is_upright { return lap.spot_at(tick) }
  if phase.is_covered { return lap.spot_after(lap.spot_at(tick), spots_to_tail) }
  none
}

pub fn wanted_tempo(phase: Phase, water: Water) -> Tempo {
  match phase {
    :hauling | :flipping => gait.tempo_hauling(water)
    :muffled | :sheltering | :righting => 120
    :refilling => 108
  }
}

// The rain gets heavier for as long as it lasts, so no amount of clutter can stop the pan filling.
pub fn rainfall(age: Int) -> Int {
  claim result > 0

  12 + max(age, 0) / 3
}

// The ticks on which a drop is big enough to ring the pan.
pub fn big_drop_at(tick: Tick) -> Bool { tick % 8 is 2 | 3 | 5 | 6 }

expect next_phase(:hauling, 99, 24, 0) == :flipping
expect next_phase(:hauling, 99, 24, 1) == :hauling and next_phase(:hauling, 99, 25, 0) == :hauling
expect Phase.all.map(phase => spot_reached(phase, 60)) == [30, none, 4, 4, none, 30]
expect spot_reached(:hauling, 61) is none
