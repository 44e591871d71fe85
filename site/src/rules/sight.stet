// What's in sight.
part of show

// The things to be seen now. Dropping and picking up only change the future, but they show at
// once, unless that would take away a thing whose sound has been planned and is still to come.
pub fn Show.things(self) -> List<Thing> {
  // Whatever is being heard is in sight, and so is whatever is planned to be. A tick that the
  // picture has rested in is past being heard.
  claim every cue in @cues[@current_index()..] {
    @rested_in == cue.tick or sounds_only(cue, result)
  }

  // So is all that's still in the yard, and nothing else.
  claim every thing in @future_things() { has_id(result, thing.id) }
  claim every thing in result {
    has_id(@future_things(), thing.id) or @is_about_to_sound(thing.id)
  }

  // A thing that's seen to be pegged is still pegged after all that's planned, and only a shift
  // moves it.
  claim every thing in result {
    not thing.is_pegged or @future_things().has(thing.shifted_as_in(@future_things()))
  }

  future = @future_things()
  cued = @cues[@current_index()..].flat_map(cue => cue.getaway.clutter.things)

  // Each of those cues' things is seen, and one that sounds passes the filter.
  prove every cue in @cues[@current_index()..] {
    every thing in cue.getaway.clutter.things { cued.has(thing) }
  }

  prove every cue in @cues[@current_index()..] { sounds_only(cue, cue.getaway.clutter.things) }
  prove every cue in @cues[@current_index()..] { sounds_only(cue, cued) }
  spec all_cued = cued
  seen = first_of_each(cued + future)
  prove every id: Int {
    if has_id(all_cued, id) { has_id(seen, id) }
  }

  prove every cue in @cues[@current_index()..] {
    every event in cue.events {
      if event is :knock(thing) | :landing(thing) {
        has_id(seen, thing.id) and (@rested_in == cue.tick or @is_about_to_sound(thing.id))
      }
    }
  }

  in_sight = seen.filter(thing => has_id(future, thing.id) or @is_about_to_sound(thing.id))
  prove every id: Int {
    has_id(in_sight, id) == (has_id(seen, id) and (has_id(future, id) or @is_about_to_sound(id)))
  }

  shown = arranged_as_in(@shifts_in_sight(), in_sight).map(thing => with_peg_from(future, thing))
  prove every id: Int { has_id(shown, id) == has_id(in_sight, id) }
  shown
}

// The yard whose shifts are showing. If the present tick has nothing left to be heard, as before
// Start or after a rest, that's the next one's.
fn Show.shifts_in_sight(self) -> [Thing] {
  tick = @current().tick
  index = @current_index() + if tick < 0 or @rested_in == tick { 1 } else { 0 }
  if index < @cues.size { @cues[index].getaway.clutter.things } else { @future_things() }
}

// Gives the things a yard's shifts, all at once, so that one that's just been dropped doesn't slide
// ahead of the rest.
fn arranged_as_in(yard: [Thing], things: [Thing]) -> List<Thing> {
  claim every id: Int { has_id(result, id) == has_id(things, id) }

  piled_as_in(yard, things).map(thing => thing.shifted_as_in(yard))
}

// Whatever the yard doesn't have goes on top, in the order that it was dropped.
fn piled_as_in(yard: [Thing], things: [Thing]) -> List<Thing> {
  things.sorted_by(thing => (yard.find_where(it => it.id == thing.id) else yard.size, thing.id))
}

// A peg comes and goes at once, but doesn't show on a thing that still has a kick to come.
fn with_peg_from(future: [Thing], thing: Thing) -> Thing {
  Thing { ..thing, is_pegged: future.has(Thing { ..thing, is_pegged: true }.shifted_as_in(future)) }
}

fn Show.has_shift_to_show(self) -> Bool {
  kept = @kept_things()
  kept != arranged_as_in(@future_things(), kept)
}

// The yard as it's seen, but with the pegged things' new spots if a shift is still to show.
pub fn Show.layout(self) -> Layout {
  future = @future_things()
  piled_as_in(future, @kept_things())
    .map(thing => if thing.is_pegged { thing.shifted_as_in(future) } else { thing })
    .map(thing => thing.placing())
}

// What's in sight, without anything that has been picked up and is only waiting to be heard.
fn Show.kept_things(self) -> List<Thing> {
  @things().filter(thing => has_id(@future_things(), thing.id))
}

// The roots, and each pegged thing on the spot where it will stay.
pub fn Show.pegged_layout(self) -> Layout {
  @future_things().filter(thing => not thing.is_loose()).map(thing => thing.placing())
}

fn Show.is_about_to_sound(self, id: Int) -> Bool {
  @cues[@current_index()..].any(cue => {
    @rested_in != cue.tick and cue.events.any(event => event.thing()?.id == id)
  })
}

// Whether all that a cue knocks or lands is among these things.
spec fn sounds_only(cue: Cue, things: [Thing]) -> Bool {
  every event in cue.events {
    if event is :knock(thing) | :landing(thing) { has_id(things, thing.id) }
  }
}

fn first_of_each(things: [Thing]) -> List<Thing> {
  claim every thing in things { has_id(result, thing.id) }

  var firsts = List<Thing>()
  for thing in things {
    if not has_id(firsts, thing.id) { firsts.push(thing) }
  }

  firsts
}

fn has_id(things: [Thing], id: Int) -> Bool { things.any(thing => thing.id == id) }
