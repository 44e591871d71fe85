// The getaway, laid out in seconds. A speaker needs to be told of a sound before it's due, so ticks
// are played a little early and wait here as cues. The music and the picture then take up each cue
// at the same time.
import random
import ./clutter { MovableKind, Shift, Thing }
import ./event { Event }
import ./gait
import ./getaway { Getaway, has_knock }
import ./lap { Spot }
import ./layout { Layout }

// The crab takes a breath before its first step.
pub const first_cue_time = 0.3

// A cue is kept for as long as the picture may still be showing its events.
pub const seconds_remembered = 1.0

// The synthesizer may play on for this long before it learns of a pause.
const seconds_to_stop = 0.04

pub data Cue {
  tick: Int,
  time: F64,
  next_time: F64,
  events: List<Event>,
  // This is how the tick left things.
  getaway: Getaway,
  last_knock_time: F64,
}

// A pause can't call back sound that's already on its way out of the speaker, so the picture runs
// on until `rests_at`, to show its causes.
pub type Pause { rests_at: F64, has_changed: Bool = false }

pub type Show {
  pub readonly now: F64,
  // The speaker may already have a cue that's planned, so one changes only in a pause, at rest.
  pub readonly cues: List<Cue>,
  // The next cue is played from this, so it's where things are dropped, picked up, pegged and
  // shifted.
  future: Getaway,
  // A tick's luck comes from this and its number alone, however often it's planned.
  seed: u32,
  pub readonly paused: Pause? = none,
  // The tick that the picture last came to rest in. No sound of that tick is still to start.
  pub readonly rested_in: Int? = none,
}
  claim not @cues.is_empty()
  claim every cue in @cues { keeps_the_pulse(cue) and shows_its_causes(cue) }
  claim every i in 1..@cues.size { follows(@cues[i - 1], @cues[i]) }
  claim every cue in @cues { cue.getaway.tick == cue.tick + 1 }
  claim @future.tick == @cues[@cues.size - 1].tick + 1

spec fn keeps_the_pulse(cue: Cue) -> Bool {
  cue.tick < 0
    or (cue.events.has(:stomp) == (cue.tick % 4 == 0)
      and identical(cue.next_time, cue.time + gait.seconds_after(cue.tick, cue.getaway.tempo)))
}

// The picture is drawn from a cue's getaway, so whatever is heard has to be in it.
spec fn shows_its_causes(cue: Cue) -> Bool {
  every event in cue.events { has_cause_in(cue.getaway, event) }
}

spec fn has_cause_in(yard: Getaway, event: Event) -> Bool {
  match event {
    :stomp | :snap | :step(_) | :thump => true
    :scrape | :crash => not yard.phase.is_airborne()
    :toss => yard.phase.is_airborne()
    :rebound => yard.phase.is_upright
    :knock(thing) | :landing(thing) => has_id(yard.clutter.things, thing.id)
    :splash(stain) | :squelch(stain) => yard.stains.has(stain)
    :drizzle | :raindrop => yard.phase.is_raining
  }
}

// No tick is skipped or repeated, there's no gap in time, and only a knock restarts the slosh.
spec fn follows(last: Cue, cue: Cue) -> Bool {
  cue.tick == last.tick + 1
    and identical(cue.time, last.next_time)
    and identical(
      cue.last_knock_time,
      if has_knock(cue.events) { cue.time } else { last.last_knock_time },
    )
}

pub fn Show.new(seed: Int, placings: Layout = layout.opening) -> Show {
  claim result.rested_in is none

  // It has just those things and that luck, on lap 1, with a full pan and no stains.
  claim result.future.clutter.things.map(thing => thing.placing()) == placings
  claim identical(result.future, Getaway(placings: placings)) and result.seed == u32.wrap(seed)
  claim result.cues.size == 1 and identical(result.cues[0].getaway, result.future)

  start = Getaway(placings: placings)
  opening = Cue {
    tick: -1,
    time: 0.0,
    next_time: first_cue_time,
    events: [],
    getaway: start,
    last_knock_time: -10.0,
  }

  Show { now: 0.0, cues: [opening], future: start, seed: u32.wrap(seed) }
}

// The cue that's being seen and heard.
pub fn Show.current(self) -> read Cue { @cues[@current_index()] }

fn Show.current_index(self) -> Int {
  @cues.find_last_where(cue => cue.time <= @now) else panic("the current cue was forgotten")
}

// The cue that's furthest in the future.
fn Show.newest(self) -> read Cue { @cues[@cues.size - 1] }

pub fn Show.cues_after(self, time: F64) -> [Cue] {
  @cues[@cues.partition_point(cue => cue.time <= time)..]
}

// How far it is from the current cue to the next, from 0 to 1.
pub fn Show.progress(self) -> F64 {
  cue = @current()
  (@now - cue.time) / (cue.next_time - cue.time)
}

// The present moment in ticks, with a fraction.
pub fn Show.playhead(self) -> F64 { F64(@current().tick) + @progress() }

pub fn Show.pause(edit self, speaker_delay: F64) {
  @paused = Pause { rests_at: @now + speaker_delay + seconds_to_stop }
}

pub fn Show.resume(edit self) { @paused = none }

pub fn Show.is_at_rest(self) -> Bool { @paused is some(pause) and @now >= pause.rests_at }

// Lets time pass, as far as a pause allows, and plans every cue that's due within `lookahead`
// seconds after that.
pub fn Show.advance(edit self, seconds: F64, lookahead: F64) {
  claim @is_at_rest() or @rested_in == old @rested_in
  claim (@paused is none) == (old @paused is none)

  @now += seconds
  if @paused is some(pause) { @now = min(@now, pause.rests_at) }
  while @newest().next_time <= @now + lookahead { @plan_cue() }
  while @cues.size > 1 and @cues[0].time < @now - seconds_remembered { _ = @cues.remove(0) }
  @take_in_changes()
}

// Once the picture is at rest, the speaker has nothing left to play. So the plan can take in
// whatever has been picked up, pegged or freed in this pause, and any shift that's still to show.
fn Show.take_in_changes(edit self) {
  claim old @is_at_rest() or identical(self, old self)
  claim if old @is_at_rest() { @rested_in == old @current().tick }
  claim clutter.are_same_things(@future.clutter.things, old @future.clutter.things)
  claim if old @is_at_rest() and old @paused?.has_changed == true {
    every id: Int {
      if @is_about_to_sound(id) { has_id(@future.clutter.things, id) }
    }
  }

  pause = @paused else return
  if not @is_at_rest() { return }
  @rested_in = @current().tick
  if pause.has_changed or @has_shift_to_show() { @plan_again() }
  @paused = Pause { rests_at: pause.rests_at }
}

fn Show.plan_again(edit self) {
  // What has happened stays, the same ticks follow, and only what's still in the yard sounds in
  // them.
  spec past = old @current_index() + 1
  claim @cues.size == old @cues.size and identical(@cues[..past], (old @cues)[..past])
  claim every i in past..@cues.size { sounds_only(@cues[i], @future.clutter.things) }
  claim clutter.are_same_things(@future.clutter.things, old @future.clutter.things)

  index = @current_index()
  planned = @cues.size - index - 1
  @future.rewind(@cues[index].getaway, @things())
  @cues.truncate(index + 1)
  for at in 0..planned {
    invariant @cues.size == past + at and identical(@cues[..past], (old @cues)[..past])

    @plan_cue()
  }
}

fn Show.plan_cue(edit self) {
  claim identical(self, Show { ..old self, cues: @cues, future: @future })
  claim identical(@cues, old @cues + [@newest()])
  claim sounds_only(@newest(), @future.clutter.things)
  claim clutter.are_same_things(@future.clutter.things, old @future.clutter.things)

  tick = @future.tick
  (time, earlier_knock_time) = (@newest().next_time, @newest().last_knock_time)
  events = @future.advance(luck_of(@seed_from(tick)))
  prove every thing: Thing {
    if events.has(:knock(thing)) or events.has(:landing(thing)) {
      has_id(@future.clutter.things, thing.id)
    }
  }

  prove every event in events { has_cause_in(@future, event) }

  next_time = time + gait.seconds_after(tick, @future.tempo)
  was_knocked = events.any(event => event is :knock(_))
  last_knock_time = if was_knocked { time } else { earlier_knock_time }
  @cues.push(Cue { tick, time, next_time, events, getaway: @future, last_knock_time })
}

// The seed of a show whose first tick has the luck of this one's `tick`, and so on from there.
fn Show.seed_from(self, tick: Int) -> u32 { @seed +% u32.wrap(tick) }

// Links that are already out there depend on this.
fn luck_of(seed: u32) -> u16 {
  var rng = random.new(seed)
  u16.wrap(rng.next())
}

pub fn Show.luck_to_come(self) -> u32 { @seed_from(@current().tick + 1) }

// The yard as it's seen, but with the pegged things' new spots if a shift is still to show.
pub fn Show.layout(self) -> Layout {
  planned = @future.clutter.things
  piled_as_in(planned, @kept_things())
    .map(thing => if thing.is_pegged { thing.shifted_as_in(planned) } else { thing })
    .map(thing => thing.placing())
}

// What's in sight, without anything that has been picked up and is only waiting to be heard.
fn Show.kept_things(self) -> List<Thing> {
  @things().filter(thing => has_id(@future.clutter.things, thing.id))
}

// The roots, and each pegged thing on the spot where it will stay.
pub fn Show.pegged_layout(self) -> Layout {
  @future.clutter.things.filter(thing => not thing.is_loose()).map(thing => thing.placing())
}

// The first tick that a drop can change. The slower the speaker, the further off that is.
pub fn Show.drop_tick(self) -> Int { @future.tick }

// A thing starts to fall at once, and lands on a tick that's still to be planned. Returns false if
// the yard is full.
pub fn Show.drop(edit self, kind: MovableKind, spot: Spot, is_pegged: Bool = false) -> Bool {
  claim changes_only_the_future(old self, self)

  @future.drop(kind, spot, is_pegged: is_pegged) is not none
}

// Nothing that's done to the yard changes a planned cue, or counts as the picture's having rested.
spec fn changes_only_the_future(before: Show, after: Show) -> Bool {
  identical(after, Show { ..before, future: after.future, paused: after.paused })
    and identical(after.paused?.rests_at, before.paused?.rests_at)
}

pub fn Show.pick_up(edit self, id: Int) {
  claim old @is_at_rest() or changes_only_the_future(old self, self)
  claim if old @is_at_rest() {
    every seen in @things() { seen.id != id or @is_root(id) }
  }

  @future.pick_up(id)
  @note_change()
}

pub fn Show.sweep(edit self) {
  claim old @is_at_rest() or changes_only_the_future(old self, self)
  claim if old @is_at_rest() {
    every seen in @things() { @is_root(seen.id) or @is_pegged(seen.id) }
  }

  claim every thing in old @future.clutter.things { not thing.is_pegged or @is_pegged(thing.id) }

  @future.sweep()
  @note_change()
}

// If a thing's kick is too late to cancel, it's pegged where it lands. If a knock is too late to
// become a kick, the thing stays for it.
pub fn Show.set_peg(edit self, id: Int, is_pegged: Bool) {
  claim old @is_at_rest() or changes_only_the_future(old self, self)

  @future.set_peg(id, is_pegged)
  @note_change()
}

pub fn Show.pull_pegs(edit self) {
  claim old @is_at_rest() or changes_only_the_future(old self, self)
  claim every seen in @things() { not seen.is_pegged }

  @future.pull_pegs()
  @note_change()
}

// A shift is heard and seen from the first tick that's still to be planned, so that no planned
// knock loses its cause. Returns false if nothing is pegged.
pub fn Show.shift(edit self, shift: Shift) -> Bool {
  claim old @is_at_rest() or changes_only_the_future(old self, self)
  claim result == (old @future.clutter.things).any(thing => thing.is_pegged)
  claim result or identical(self, old self)
  claim if result and not old @is_at_rest() {
    @future.clutter.things == clutter.after_shift(old @future.clutter.things, shift)
  }

  // At rest too, what's in the yard and what's pegged stay the same.
  claim @future.clutter.things.size == old @future.clutter.things.size
  claim every was in old @future.clutter.things {
    @future.clutter.things.any(
      thing => thing.id == was.id and thing.kind == was.kind and thing.is_pegged == was.is_pegged
    )
  }

  if not @future.clutter.things.any(thing => thing.is_pegged) { return false }
  @future.shift(shift)
  @note_change()
  true
}

// The yard whose shifts are showing. If the present tick has nothing left to be heard, as before
// Start or after a rest, that's the next one's.
fn Show.shifts_in_sight(self) -> [Thing] {
  tick = @current().tick
  index = @current_index() + if tick < 0 or @rested_in == tick { 1 } else { 0 }
  if index < @cues.size { @cues[index].getaway.clutter.things } else { @future.clutter.things }
}

fn Show.has_shift_to_show(self) -> Bool {
  kept = @kept_things()
  kept != arranged_as_in(@future.clutter.things, kept)
}

// Whether a sweep would make any room.
pub fn Show.has_loose_things(self) -> Bool { @future.clutter.things.any(thing => thing.is_loose()) }

spec fn Show.is_root(self, id: Int) -> Bool {
  @future.clutter.things.any(thing => thing.id == id and thing.kind == :root)
}

spec fn Show.is_pegged(self, id: Int) -> Bool {
  @future.clutter.things.any(thing => thing.id == id and thing.is_pegged)
}

fn Show.note_change(edit self) {
  if edit @paused is some(pause) { pause.has_changed = true }
  @take_in_changes()
}

// The things to be seen now. Dropping and picking up only change the future, but they show at
// once, unless that would take away a thing whose sound has been planned and is still to come.
pub fn Show.things(self) -> List<Thing> {
  // Whatever is being heard is in sight, and so is whatever is planned to be. A tick that the
  // picture has rested in is past being heard.
  claim every cue in @cues[@current_index()..] {
    @rested_in == cue.tick or sounds_only(cue, result)
  }

  // So is all that's still in the yard, and nothing else.
  claim every thing in @future.clutter.things { has_id(result, thing.id) }
  claim every thing in result {
    has_id(@future.clutter.things, thing.id) or @is_about_to_sound(thing.id)
  }

  // A thing that's seen to be pegged is still pegged after all that's planned, and only a shift
  // moves it.
  claim every thing in result {
    not thing.is_pegged or @future.clutter.things.has(thing.shifted_as_in(@future.clutter.things))
  }

  planned = @future.clutter.things
  cued = @cues[@current_index()..].flat_map(cue => cue.getaway.clutter.things)

  // Each of those cues' things is seen, and one that sounds passes the filter.
  prove every cue in @cues[@current_index()..] {
    every thing in cue.getaway.clutter.things { cued.has(thing) }
  }

  prove every cue in @cues[@current_index()..] { sounds_only(cue, cue.getaway.clutter.things) }
  prove every cue in @cues[@current_index()..] { sounds_only(cue, cued) }
  spec all_cued = cued
  seen = first_of_each(cued + planned)
  prove every id: Int {
    if has_id(all_cued, id) { has_id(seen, id) }
  }

  prove every cue in @cues[@current_index()..] {
    every event in cue.events {
      if event is :knock(thing) | :landing(thing) {
        has_id(seen, thing.id) and (@rested_in == cue.tick or @is_about_to_sound(thing.id))
      }
    }
  }

  in_sight = seen.filter(thing => has_id(planned, thing.id) or @is_about_to_sound(thing.id))
  prove every id: Int {
    has_id(in_sight, id) == (has_id(seen, id) and (has_id(planned, id) or @is_about_to_sound(id)))
  }

  shown = arranged_as_in(@shifts_in_sight(), in_sight).map(thing => with_peg_from(planned, thing))
  prove every id: Int { has_id(shown, id) == has_id(in_sight, id) }
  shown
}

// Gives the things a yard's shifts, all at once, so that one that's just been dropped doesn't slide
// ahead of the rest.
fn arranged_as_in(yard: [Thing], things: [Thing]) -> List<Thing> {
  claim every id: Int { has_id(result, id) == has_id(things, id) }

  piled_as_in(yard, things).map(thing => thing.shifted_as_in(yard))
}

// Whatever the yard doesn't have goes on top, in the order that it was dropped.
fn piled_as_in(yard: [Thing], things: [Thing]) -> List<Thing> {
  things.sorted_by(thing => (yard.find_where(it => it.id == thing.id) else yard.size, thing.id))
}

// A peg comes and goes at once, but doesn't show on a thing that still has a kick to come.
fn with_peg_from(planned: [Thing], thing: Thing) -> Thing {
  Thing {
    ..thing,
    is_pegged: planned.has(Thing { ..thing, is_pegged: true }.shifted_as_in(planned)),
  }
}

// Whether all that a cue knocks or lands is among these things.
spec fn sounds_only(cue: Cue, things: [Thing]) -> Bool {
  every event in cue.events {
    if event is :knock(thing) | :landing(thing) { has_id(things, thing.id) }
  }
}

fn first_of_each(things: [Thing]) -> List<Thing> {
  claim every thing in things { has_id(result, thing.id) }

  var firsts = List<Thing>()
  for thing in things {
    if not has_id(firsts, thing.id) { firsts.push(thing) }
  }

  firsts
}

fn has_id(things: [Thing], id: Int) -> Bool { things.any(thing => thing.id == id) }

fn Show.is_about_to_sound(self, id: Int) -> Bool {
  @cues[@current_index()..].any(cue => {
    @rested_in != cue.tick and cue.events.any(event => event.thing()?.id == id)
  })
}
