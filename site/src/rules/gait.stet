// The crab's walk is the rhythm section. Nothing here depends on how the getaway is going, apart
// from the tempo.
import ./lap { Tick, ticks_per_bar, ticks_per_beat }
import ./pan { Water }

// In beats a minute.
pub type Tempo = Int where 104 <= it <= 156

pub const leg_count = 6
pub type Leg = Int where 0 <= it < leg_count

// Each leg takes one step in two beats.
pub const ticks_per_stride = 8

// The free claw pounds the ground on every beat.
pub fn stomps_at(tick: Tick) -> Bool { tick % ticks_per_beat == 0 }

// It snaps shut on the second and fourth.
pub fn snaps_at(tick: Tick) -> Bool { tick % (2 * ticks_per_beat) == ticks_per_beat }

// The handle sags to the ground between beats.
pub fn scrapes_at(tick: Tick) -> Bool { tick % ticks_per_beat == 2 }

// The tail bumps along in a calypso rhythm.
pub fn thumps_at(tick: Tick) -> Bool { tick % ticks_per_bar is 0 | 3 | 6 | 10 | 14 }

// The legs share out the ticks that the claw leaves free.
pub fn footfall_of(leg: Leg) -> Int { leg + 1 + leg / 3 }

pub fn leg_landing_at(tick: Tick) -> Leg? {
  claim (result is none) == stomps_at(tick)
  claim if result is some(leg) { footfall_of(leg) == tick % ticks_per_stride }

  if stomps_at(tick) { return none }
  in_stride = tick % ticks_per_stride
  in_stride - 1 - in_stride / ticks_per_beat
}

// The lighter the pan, the faster the crab wants to go.
pub fn tempo_hauling(water: Water) -> Tempo { 156 - 52 * water / pan.capacity }

pub proof fn a_lighter_pan_is_never_slower(less: Water, more: Water) {
  claim if less < more { tempo_hauling(less) >= tempo_hauling(more) }
}

// A dancer can follow a tempo that drifts, but not one that jumps.
pub fn ease(tempo: Tempo, wanted: Tempo) -> Tempo {
  claim (result - tempo).abs() <= 2
  claim result == wanted or (result - wanted).abs() < (tempo - wanted).abs()

  wanted.clamp(tempo - 2, tempo + 2)
}

// How long it is until the next tick. Ticks are long and short in turn, which swings the rhythm.
pub fn seconds_after(tick: Tick, tempo: Tempo) -> F64 {
  share_of_beat = if tick % 2 == 0 { 0.27 } else { 0.23 }
  share_of_beat * 60.0 / F64(tempo)
}

expect tempo_hauling(1200) == 104 and tempo_hauling(600) == 130 and tempo_hauling(0) == 156
expect [0, 1, 2, 3].sum(tick => seconds_after(tick, 120)).is_near(0.5, 1e-9)
