// Where a thing is and how it's turned, as it lies, falls, flies or shudders.
import math { tau }
import ../rules/clutter { Thing }
import ../rules/show { Show }
import ./space { Place, arch, on_path, up }

const seconds_to_shudder = 0.5
const shudders_per_second = 8.0

pub data Perch { place: Place, turn: F64 }

// Things lie a little to one side or the other, so that those in a pile can all be seen.
pub fn resting_place(thing: Thing, spot: Int) -> Place {
  on_path(F64(spot), outward: 13.0 * F64(thing.id * 2 % 5 - 2))
}

// Where a thing is at `playhead`, which is in ticks.
pub fn perch_of(thing: Thing, playhead: F64) -> Perch {
  rest = Perch { place: resting_place(thing, thing.spot), turn: 0.2 * F64(thing.id % 3 - 1) }
  flight = thing.flight else return rest
  ticks_left = max(F64(flight.lands_at) - playhead, 0.0)
  from = flight.from else {
    height = 230.0 * (1.0 - (-ticks_left / 3.0).exp())
    return Perch { ..rest, place: rest.place + up * height }
  }

  left = ticks_left / F64(clutter.ticks_in_flight)
  place = rest.place.toward(resting_place(thing, from), left) + up * (210.0 * arch(left))
  Perch { place, turn: rest.turn + 2.0 * tau * left }
}

// How far a thing is rocking from a knock that its peg held it for, as an angle.
pub fn shudder_of(thing: Thing, show: Show) -> F64 {
  knock = show.cues.last_where(cue => {
    cue.time <= show.now
      and cue.events.any(
        event => event is :knock(struck) and struck.id == thing.id and struck.is_pegged
      )
  }) else return 0.0

  age = show.now - knock.time
  0.55 * max(1.0 - age / seconds_to_shudder, 0.0) * (tau * shudders_per_second * age).cos()
}

test "a kicked thing leaves from where it lay, and touches down on the tick of its landing" {
  lying = Thing { id: 1, kind: :shell, spot: 9 }
  kicked = Thing { ..lying, spot: 4, flight: clutter.Flight { from: 9, lands_at: 24 } }
  expect (perch_of(kicked, 18.0).place - perch_of(lying, 18.0).place).length() < 0.001
  expect perch_of(kicked, 23.9).place.z > 5.0
  expect perch_of(kicked, 24.0).place == on_path(4.0)
}

test "a dropped thing touches down on the tick of its landing" {
  dropped = Thing {
    id: 1,
    kind: :duck,
    spot: 4,
    flight: clutter.Flight { from: none, lands_at: 24 },
  }

  expect perch_of(dropped, 23.9).place.z > 5.0
  expect perch_of(dropped, 24.0).place == on_path(4.0)
}

test "a pegged thing shudders from the instant of its knock, and a kicked one doesn't" {
  var story = Show(1)
  story.set_peg(1, true)

  // The shell on spot 3 is knocked at 1.16 seconds, and the next at 2.03.
  shudders = [1.155, 0.005, 0.06, 0.5, 0.31].map(seconds => {
    story.advance(seconds, 0.2)
    story.things()[1..3].map(thing => shudder_of(thing, story).round_to(1))
  })

  expect shudders == [[0.0, 0.0], [0.5, 0.0], [-0.5, 0.0], [0.0, 0.0], [0.0, 0.0]]
}
