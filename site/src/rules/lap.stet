// A lap of the yard is also a phrase of music, so places and times are counted together. A tick is
// a sixteenth note. The pan reaches a new spot on every second tick, and a lap is four bars.

pub const ticks_per_spot = 2
pub const ticks_per_beat = 4
pub const ticks_per_bar = 16
pub const ticks_per_lap = 64

pub const spots_per_beat = 2
pub const spots_per_bar = 8
pub const spots_per_lap = 32

// Ticks are counted from the start of the getaway.
pub type Tick = Int where it >= 0

// A place on the crab's path.
pub type Spot = Int where 0 <= it < spots_per_lap

// The spot that's `distance` further round the yard, or further back if that's negative.
pub fn spot_after(spot: Spot, distance: Int) -> Spot { (spot + distance).floor_mod(spots_per_lap) }

// The spot that the front of a dragged pan has most recently reached.
pub fn spot_at(tick: Tick) -> Spot { tick / ticks_per_spot % spots_per_lap }

// Which of the lap's four bars a spot is in, from 0.
pub fn bar_of(spot: Spot) -> Int { spot / spots_per_bar }

// Which of its bar's four beats a spot is in, from 0.
pub fn beat_of(spot: Spot) -> Int { spot % spots_per_bar / spots_per_beat }

// Laps are numbered from 1.
pub fn lap_at(tick: Tick) -> Int { tick / ticks_per_lap + 1 }

expect spot_after(30, 5) == 3 and spot_after(1, -3) == 30
expect [0, 1, 2, 63, 64].map(tick => spot_at(tick)) == [0, 0, 1, 31, 0]
expect (bar_of(13), beat_of(13)) == (1, 2)
expect lap_at(63) == 1 and lap_at(64) == 2
