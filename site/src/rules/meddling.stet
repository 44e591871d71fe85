// What a person can do to the yard. Each change is made to the show's future, so it's heard from
// the first tick that's still to be planned, unless a pause comes to rest and plans again.
part of show

// Nothing that's done to the yard changes a planned cue, or counts as the picture's having rested.
spec fn changes_only_the_future(before: Show, after: Show) -> Bool {
  identical(after, Show { ..before, future: after.future, paused: after.paused })
    and identical(after.paused?.rests_at, before.paused?.rests_at)
}

// The first tick that a drop can change. The slower the speaker, the further off that is.
pub fn Show.drop_tick(self) -> Int { @future.tick }

// A thing starts to fall at once, and lands on a tick that's still to be planned. Returns false if
// the yard is full.
pub fn Show.drop(edit self, kind: MovableKind, spot: Spot, is_pegged: Bool = false) -> Bool {
  claim changes_only_the_future(old self, self)

  @future.drop(kind, spot, is_pegged: is_pegged) is not none
}

pub fn Show.pick_up(edit self, id: Int) {
  claim old @is_at_rest() or changes_only_the_future(old self, self)
  claim if old @is_at_rest() {
    every seen in @things() { seen.id != id or @is_root(id) }
  }

  @future.pick_up(id)
  @note_change()
}

pub fn Show.sweep(edit self) {
  claim old @is_at_rest() or changes_only_the_future(old self, self)
  claim if old @is_at_rest() {
    every seen in @things() { @is_root(seen.id) or @is_pegged(seen.id) }
  }

  claim every thing in old @future_things() { not thing.is_pegged or @is_pegged(thing.id) }

  @future.sweep()
  @note_change()
}

// Whether a sweep would make any room.
pub fn Show.has_loose_things(self) -> Bool { @future_things().any(thing => thing.is_loose()) }

// If a thing's kick is too late to cancel, it's pegged where it lands. If a knock is too late to
// become a kick, the thing stays for it.
pub fn Show.set_peg(edit self, id: Int, is_pegged: Bool) {
  claim old @is_at_rest() or changes_only_the_future(old self, self)

  @future.set_peg(id, is_pegged)
  @note_change()
}

pub fn Show.pull_pegs(edit self) {
  claim old @is_at_rest() or changes_only_the_future(old self, self)
  claim every seen in @things() { not seen.is_pegged }

  @future.pull_pegs()
  @note_change()
}

// A shift is heard and seen from the first tick that's still to be planned, so that no planned
// knock loses its cause. Returns false if nothing is pegged.
pub fn Show.shift(edit self, shift: Shift) -> Bool {
  claim old @is_at_rest() or changes_only_the_future(old self, self)
  claim result == (old @future_things()).any(thing => thing.is_pegged)
  claim result or identical(self, old self)
  claim if result and not old @is_at_rest() {
    @future_things() == clutter.after_shift(old @future_things(), shift)
  }

  // At rest too, what's in the yard and what's pegged stay the same.
  claim @future_things().size == old @future_things().size
  claim every was in old @future_things() {
    @future_things().any(
      thing => thing.id == was.id and thing.kind == was.kind and thing.is_pegged == was.is_pegged
    )
  }

  if not @future_things().any(thing => thing.is_pegged) { return false }
  @future.shift(shift)
  @note_change()
  true
}

spec fn Show.is_root(self, id: Int) -> Bool {
  @future_things().any(thing => thing.id == id and thing.kind == :root)
}

spec fn Show.is_pegged(self, id: Int) -> Bool {
  @future_things().any(thing => thing.id == id and thing.is_pegged)
}
