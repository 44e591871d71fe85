// The things that lie in the pan's way, and where they go when they're kicked.
import ./lap { Spot, Tick, beat_of, spot_after }
import ./layout { Layout, Placing }

// More than this, besides the roots, would bury the rhythm.
pub const most_things = 16

pub const ticks_in_flight = 6
const ticks_to_fall = 2

// How many milliliters a knock slops out.
pub type Spill = Int where 15 <= it <= 35

pub table Kind | label: Str | spill: Spill {
  root         | "Root"     | 30
  shell        | "Shell"    | 15
  spoon        | "Spoon"    | 20
  coconut      | "Coconut"  | 35
  bottle       | "Bottle"   | 25
  duck         | "Duck"     | 15
}

// Roots never move. Anything else can be dropped, kicked and picked up.
pub type MovableKind = Kind where it != :root

// The last trip that a thing made through the air. One that was dropped has no `from`.
pub data Flight { from: Spot?, lands_at: Int }

// A thing that's in the air has the spot that it will land on, and any peg holds it from then.
pub data Thing {
  id: Int,
  kind: Kind,
  spot: Spot,
  flight: Flight? = none,
  is_pegged: Bool = false,
  // How far round the lap all of its shifts have taken it, which tells them from its kicks.
  shifted_by: Spot = 0,
}

pub table Shift | spots: Int {
  earlier       | -1
  later         | 1
}

pub fn Thing.is_root(self) -> Bool { @kind == :root }

pub fn Thing.is_loose(self) -> Bool { not @is_root() and not @is_pegged }

// A thing in the air counts as landed.
pub fn Thing.placing(self) -> Placing {
  Placing { kind: @kind, spot: @spot, is_pegged: @is_pegged }
}

pub fn Thing.slid(self, spots: Int) -> Thing {
  Thing { ..self, spot: spot_after(@spot, spots), shifted_by: spot_after(@shifted_by, spots) }
}

// Where this would be with just the shifts that it has had in a yard, or with none if it hasn't
// been dropped there yet.
pub fn Thing.with_shifts_of(self, yard: [Thing]) -> Thing {
  wanted = yard.first_where(thing => thing.id == @id)?.shifted_by else 0
  @slid(wanted - @shifted_by)
}

pub fn Thing.lands_at(self, tick: Tick) -> Bool { @flight?.lands_at == tick }

pub fn Thing.lies_at(self, spot: Spot, tick: Tick) -> Bool {
  // Nothing can be hit from another spot, or while it's in the air.
  claim result == (@spot == spot and not (@flight is some(trip) and tick <= trip.lands_at))

  flight = @flight else return @spot == spot
  @spot == spot and flight.lands_at < tick
}

pub type Clutter { pub readonly things: List<Thing>, next_id: Int }
  claim @things.count(thing => not thing.is_root()) <= most_things
  // The picture draws one thing for each id, so a twin would be heard and not seen.
  claim every later in 0..@things.size {
    every earlier in 0..later { @things[earlier].id != @things[later].id }
  }
  claim every thing in @things { thing.id < @next_id }
  claim every thing in @things { not (thing.is_root() and thing.is_pegged) }

pub fn Clutter.new(placings: Layout = layout.opening) -> Clutter {
  claim result.things.map(thing => thing.placing()) == placings
  claim every thing in result.things { thing.flight is none }

  things = List.filled_by(placings.size, id => {
    Placing { kind, spot, is_pegged } = placings[id]
    Thing { id, kind, spot, is_pegged }
  })

  Clutter { next_id: things.size, things }
}

// Lets a thing fall toward a spot. Returns none if the yard is full.
pub fn Clutter.drop(
  edit self,
  kind: MovableKind,
  spot: Spot,
  tick: Int,
  is_pegged: Bool = false,
) -> Thing? {
  spec was_full = (old @things).count(thing => not thing.is_root()) == most_things
  claim (result is none) == was_full
  claim if result is some(dropped) {
    dropped.kind == kind
      and dropped.spot == spot
      and dropped.is_pegged == is_pegged
      and @things == old @things + [dropped]
  } else {
    @things == old @things
  }

  claim if result is some(dropped) {
    dropped.flight is some(fall) and fall.from is none and fall.lands_at > tick
  }

  if @things.count(thing => not thing.is_root()) == most_things { return none }
  flight = Flight { from: none, lands_at: tick + ticks_to_fall }
  falling = Thing { id: @next_id, kind, spot, flight, is_pegged }
  @next_id += 1
  @things.push(falling)
  falling
}

pub fn Clutter.pick_up(edit self, id: Int) {
  claim @things == (old @things).filter(thing => thing.id != id or thing.is_root())

  @things.retain(thing => thing.id != id or thing.is_root())
}

pub fn Clutter.sweep(edit self) {
  claim @things == (old @things).filter(thing => thing.kind == :root or thing.is_pegged)

  @things.retain(thing => not thing.is_loose())
}

// Pegs a thing or frees it. A root takes no peg.
pub fn Clutter.set_peg(edit self, id: Int, is_pegged: Bool) {
  claim @things.size == old @things.size
  claim every i in 0..@things.size {
    was = (old @things)[i]
    @things[i] == if was.id == id and was.kind != :root { Thing { ..was, is_pegged } } else { was }
  }

  for edit thing in @things {
    if thing.id == id and not thing.is_root() { thing.is_pegged = is_pegged }
  }
}

pub fn Clutter.pull_pegs(edit self) {
  claim @things == (old @things).map(thing => Thing { ..thing, is_pegged: false })

  for edit thing in @things { thing.is_pegged = false }
}

// Slides each pegged thing one spot, to the top of whatever is there.
pub fn Clutter.shift(edit self, shift: Shift) {
  claim @things == after_shift(old @things, shift)

  // Nothing is added, removed or freed, and only what's pegged moves.
  claim @things.size == old @things.size
  claim every thing in old @things {
    @things.has(if thing.is_pegged { one_spot_on(thing, shift) } else { thing })
  }

  pegged = @things.filter(thing => thing.is_pegged).map(thing => thing.slid(shift.spots))
  unmoved = @things.filter(thing => not thing.is_pegged)
  prove pegged.count(thing => not thing.is_root()) == @things.count(thing => thing.is_pegged)
  prove unmoved.count(thing => not thing.is_root()) == @things.count(thing => thing.is_loose())
  prove @things.count(thing => not thing.is_root())
    == @things.count(thing => thing.is_pegged) + @things.count(thing => thing.is_loose())
  @things = unmoved + pegged
}

// Piles are in order from the bottom, so what's shifted comes last.
pub spec fn after_shift(things: [Thing], shift: Shift) -> [Thing] {
  things.filter(thing => not thing.is_pegged)
    + things.filter(thing => thing.is_pegged).map(thing => one_spot_on(thing, shift))
}

pub spec fn one_spot_on(thing: Thing, shift: Shift) -> Thing {
  steps = if shift == :later { 1 } else { 31 }
  Thing { ..thing, spot: (thing.spot + steps) % 32, shifted_by: (thing.shifted_by + steps) % 32 }
}

// Whether two lists have the same things and pegs, wherever those are.
pub spec fn are_same_things(these: [Thing], those: [Thing]) -> Bool {
  these.size == those.size and every i in 0..these.size {
    these[i].id == those[i].id
      and these[i].kind == those[i].kind
      and these[i].is_pegged == those[i].is_pegged
  }
}

// Puts each thing back where it first is among `earlier`, if it's there, but for any shifts since.
pub fn Clutter.put_back(edit self, earlier: [Thing]) {
  claim are_same_things(@things, old @things)

  for i in 0..@things.size {
    was = earlier.first_where(thing => thing.id == @things[i].id) else continue
    @things[i] = Thing { ..@things[i], spot: was.with_shifts_of(@things).spot, flight: was.flight }
  }
}

// Each loose thing that lay on the spot is flying from there to another beat of the bar, and
// nothing else has moved.
pub spec fn were_kicked(before: [Thing], after: [Thing], spot: Spot, tick: Tick) -> Bool {
  after.size == before.size
    and every i in 0..before.size { was_kicked(before[i], after[i], spot, tick) }
}

pub spec fn was_kicked(before: Thing, after: Thing, spot: Spot, tick: Tick) -> Bool {
  if before.kind != :root and not before.is_pegged and before.lies_at(spot, tick) {
    after.id == before.id
      and after.kind == before.kind
      and not after.is_pegged
      and beat_of(after.spot) != beat_of(spot)
      and after.flight is some(flight)
      and flight.from == spot
      and flight.lands_at == tick + ticks_in_flight
  } else {
    after == before
  }
}

// Runs into a spot, and returns what was lying there.
pub fn Clutter.run_into(edit self, spot: Spot, tick: Tick, luck: u16) -> List<Thing> {
  claim result == (old @things).filter(thing => thing.lies_at(spot, tick))
  claim were_kicked(old @things, @things, spot, tick)

  struck = @things.filter(thing => thing.lies_at(spot, tick))
  for i in 0..@things.size {
    if not @things[i].is_loose() or not @things[i].lies_at(spot, tick) { continue }
    flight = Flight { from: spot, lands_at: tick + ticks_in_flight }
    @things[i] = Thing { ..@things[i], spot: landing_spot(@things, spot, luck), flight }
  }

  struck
}

// A kick never lands within one spot of a whole number of bars, which could be the same beat.
type KickDistance = Int where 0 < it < lap.spots_per_lap and 2 <= it % lap.spots_per_bar <= 6

const kick_distances: List<KickDistance> = [2, 3, 4, 5, 6, 11, 13]

// Things are kicked backward, so that the pan has to come round again to meet them. They pile up
// only if there's no free spot within reach.
fn landing_spot(things: [Thing], from: Spot, luck: u16) -> Spot {
  claim beat_of(result) != beat_of(from)

  free = kick_distances.filter(
    distance => things.all(thing => thing.spot != spot_after(from, -distance))
  )
  choices = if free.is_empty() { kick_distances } else { free }
  spot_after(from, -choices[Int(luck) % choices.size])
}
