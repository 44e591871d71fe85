// The pan's pitch is never stored. It's worked out from the water, so the two can't disagree.

pub const capacity = 1200
pub const top_note = 15
const water_per_note = 80

// In milliliters.
pub type Water = Int where 0 <= it <= capacity

// A step of the D major pentatonic scale, from D3 up to D6.
pub type Note = Int where 0 <= it <= top_note

// A pitch is counted in thousandths of a semitone above D3.
pub const semitone = 1000
const d3_hertz = 146.8324

table semitones_above_d(degree: Int) -> Int {
  0    => 0
  1    => 2
  2    => 4
  3    => 7
  else => 9
}

pub fn pitch_of_note(note: Note) -> Int { (note / 5 * 12 + semitones_above_d(note % 5)) * semitone }

pub fn name_of_note(note: Note) -> Text {
  letters = ["D", "E", "F♯", "A", "B"]
  "{letters[note % 5]}{3 + note / 5}"
}

pub fn note_at(water: Water) -> Note { (capacity - water) / water_per_note }

// The pitch climbs like a staircase with sloping treads. Every drop that's lost sharpens it a
// little, and then it steps to the next note, so it always rises and yet stays in tune.
pub fn pitch_at(water: Water) -> Int {
  // It's never more than 12 cents from the note that the page names.
  claim (result - pitch_of_note(note_at(water))).abs() <= 120

  along_tread = (capacity - water) % water_per_note - water_per_note / 2
  pitch_of_note(note_at(water)) + 3 * along_tread
}

pub proof fn less_water_sounds_higher(less: Water, more: Water) {
  // Each milliliter that's lost raises it by at least 0.3 cents, and a cent is ten of its units.
  claim if less < more { pitch_at(less) - pitch_at(more) >= 3 * (more - less) }
}

pub fn hertz(pitch: Int) -> F64 { d3_hertz * (F64(pitch) / F64(12 * semitone)).exp2() }

expect [1200, 1121, 1120, 1000, 500, 0].map(water => name_of_note(note_at(water)))
  == ["D3", "D3", "E3", "F♯3", "A4", "D6"]

expect hertz(pitch_of_note(8)).is_near(440.0, 0.01)

test "the first knock raises the pitch by 9 cents, and the second by 4.5" {
  (before, after, cents) = each((1200, 1170, 9.0), (1170, 1155, 4.5))
  expect (1200.0 * (hertz(pitch_at(after)) / hertz(pitch_at(before))).log2()).is_near(cents, 1e-6)
}
