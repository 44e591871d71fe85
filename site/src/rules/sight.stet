// What's in sight. Meddling changes only the future, which is a few ticks ahead of the picture. A
// change should still show at once, unless that would take away the cause of a planned sound. So
// the things to be seen are worked out in three steps, and each has its own time to show a change.
//
//   1. `things_present` says which there are. A drop shows at once, and so does a removal, unless
//      the thing has a sound to come. Each is where the present cue has it.
//   2. `with_shifts_of` slides them and piles them. A shift waits for the first cue that has it.
//   3. `with_pegs_of` pegs and frees them. That shows at once, unless there's a kick to come.
part of show

// The things to be seen now.
pub fn Show.things(self) -> List<Thing> {
  // Whatever is being heard is in sight, and so is whatever is planned to be. A tick that the
  // picture has rested in is past being heard.
  claim every cue in @cues[@current_index()..] {
    @rested_in == cue.tick or sounds_only(cue, result)
  }

  // So is all that's still in the yard, and nothing else.
  claim every thing in @future_things() { has_id(result, thing.id) }
  claim every thing in result {
    has_id(@future_things(), thing.id) or @is_about_to_sound(thing.id)
  }

  // A thing that's seen to be pegged is still pegged after all that's planned, and only a shift
  // moves it.
  claim every thing in result {
    not thing.is_pegged or @future_things().has(thing.with_shifts_of(@future_things()))
  }

  present = @things_present()
  shifted = with_shifts_of(@yard_whose_shifts_show(), present)
  with_pegs_of(@future_things(), shifted)
}

// A thing that the present cue lacks is as it first comes, in a later cue or in the future.
fn Show.things_present(self) -> List<Thing> {
  claim every id: Int {
    has_id(result, id) == (has_id(@future_things(), id) or @is_about_to_sound(id))
  }

  cued = @cues[@current_index()..].flat_map(cue => cue.getaway.clutter.things)

  // A thing that's about to sound is in its own cue's yard.
  prove every cue in @cues[@current_index()..] {
    every thing in cue.getaway.clutter.things { cued.has(thing) }
  }

  prove every cue in @cues[@current_index()..] { sounds_only(cue, cue.getaway.clutter.things) }
  prove every cue in @cues[@current_index()..] { sounds_only(cue, cued) }
  prove every id: Int { not @is_about_to_sound(id) or has_id(cued, id) }
  first_of_each(cued + @future_things())
    .filter(thing => has_id(@future_things(), thing.id) or @is_about_to_sound(thing.id))
}

fn Show.is_about_to_sound(self, id: Int) -> Bool {
  @cues[@current_index()..].any(cue => {
    @rested_in != cue.tick and cue.events.any(event => event.thing()?.id == id)
  })
}

fn first_of_each(things: [Thing]) -> List<Thing> {
  claim every thing in things { has_id(result, thing.id) }

  var firsts = List<Thing>()
  for thing in things {
    if not has_id(firsts, thing.id) { firsts.push(thing) }
  }

  firsts
}

// Gives the things just the shifts that they've had in a yard, and its order, since a shift also
// puts things on top. Any that the yard lacks come last, in the order that they were dropped, and
// don't slide ahead of the rest.
fn with_shifts_of(yard: [Thing], things: [Thing]) -> List<Thing> {
  claim every id: Int { has_id(result, id) == has_id(things, id) }

  things
    .sorted_by(thing => (yard.find_where(it => it.id == thing.id) else yard.size, thing.id))
    .map(thing => thing.with_shifts_of(yard))
}

// That's the present cue's. But if its tick has nothing left to be heard, as before Start or after
// a rest, it's the next one's, so that a shift shows at once.
fn Show.yard_whose_shifts_show(self) -> [Thing] {
  tick = @current().tick
  index = @current_index() + if tick < 0 or @rested_in == tick { 1 } else { 0 }
  if index < @cues.size { @cues[index].getaway.clutter.things } else { @future_things() }
}

// A thing has a peg if the yard has it pegged, and nothing but shifts lies between the two.
fn with_pegs_of(yard: [Thing], things: [Thing]) -> List<Thing> {
  claim every id: Int { has_id(result, id) == has_id(things, id) }

  things.map(thing => {
    is_pegged = yard.has(Thing { ..thing, is_pegged: true }.with_shifts_of(yard))
    Thing { ..thing, is_pegged }
  })
}

// Whether step 2 is holding a shift back from anything that's staying in the yard.
fn Show.has_shift_to_show(self) -> Bool {
  staying = @things().filter(thing => has_id(@future_things(), thing.id))
  staying != with_shifts_of(@future_things(), staying)
}

// The yard that a link shares. It has the future's things in their order, each as it's seen, but
// with a pegged one's new spot if a shift is still to show.
pub fn Show.layout(self) -> Layout {
  in_sight = @things()
  @future_things().map(thing => {
    seen = in_sight.first_where(it => it.id == thing.id) else panic("a thing is out of sight")
    if seen.is_pegged { thing.placing() } else { seen.placing() }
  })
}

// The yard that's remembered: the roots, and each pegged thing on the spot where it will stay.
pub fn Show.pegged_layout(self) -> Layout {
  @future_things().filter(thing => not thing.is_loose()).map(thing => thing.placing())
}

// Whether all that a cue knocks or lands is among these things.
spec fn sounds_only(cue: Cue, things: [Thing]) -> Bool {
  every event in cue.events {
    if event is :knock(thing) | :landing(thing) { has_id(things, thing.id) }
  }
}

fn has_id(things: [Thing], id: Int) -> Bool { things.any(thing => thing.id == id) }
