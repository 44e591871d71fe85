// The getaway, laid out in seconds. A speaker needs to be told of a sound before it's due, so ticks
// are played a little early and wait here as cues. The music and the picture then take up each cue
// at the same time.
import random
import ./clutter { LooseKind, Thing }
import ./event { Event }
import ./gait
import ./getaway { Getaway }
import ./lap { Spot }

// The crab takes a breath before its first step.
pub const first_cue_time = 0.3

// A cue is kept for as long as the picture may still be showing its events.
pub const seconds_remembered = 1.0

pub data Cue {
  tick: Int,
  time: F64,
  next_time: F64,
  events: List<Event>,
  // This is how the tick left things.
  getaway: Getaway,
  last_knock_time: F64,
}

pub type Show {
  pub readonly now: F64,
  // A cue never changes once it's planned, since the speaker may already have it.
  pub readonly cues: List<Cue>,
  // The next cue is played from this, so it's where things are dropped and picked up.
  future: Getaway,
  luck: random.Rng,
}
  claim not @cues.is_empty()

pub fn Show.new(seed: Int) -> Show {
  opening = Cue {
    tick: -1,
    time: 0.0,
    next_time: first_cue_time,
    events: [],
    getaway: Getaway(),
    last_knock_time: -10.0,
  }

  Show { now: 0.0, cues: [opening], future: Getaway(), luck: random.new(seed) }
}

// The cue that's being seen and heard.
pub fn Show.current(self) -> read Cue { @cues[@current_index()] }

fn Show.current_index(self) -> Int {
  @cues.find_last_where(cue => cue.time <= @now) else panic("the current cue was forgotten")
}

// The cue that's furthest in the future.
fn Show.newest(self) -> read Cue { @cues[@cues.size - 1] }

pub fn Show.cues_after(self, time: F64) -> [Cue] {
  @cues[@cues.partition_point(cue => cue.time <= time)..]
}

// How far it is from the current cue to the next, from 0 to 1.
pub fn Show.progress(self) -> F64 {
  cue = @current()
  (@now - cue.time) / (cue.next_time - cue.time)
}

// The present moment in ticks, with a fraction.
pub fn Show.playhead(self) -> F64 { F64(@current().tick) + @progress() }

// Lets time pass, and plans every cue that's due within `lookahead` seconds after that.
pub fn Show.advance(edit self, seconds: F64, lookahead: F64) {
  @now += seconds
  while @newest().next_time <= @now + lookahead { @plan_cue() }
  while @cues.size > 1 and @cues[0].time < @now - seconds_remembered { _ = @cues.remove(0) }
}

fn Show.plan_cue(edit self) {
  tick = @future.tick
  events = @future.advance(u16.wrap(@luck.next()))
  time = @newest().next_time
  next_time = time + gait.seconds_after(tick, @future.tempo)
  was_knocked = events.any(event => event is :knock(_))
  last_knock_time = if was_knocked { time } else { @newest().last_knock_time }
  @cues.push(Cue { tick, time, next_time, events, getaway: @future, last_knock_time })
}

// A thing starts to fall at once, and lands on a tick that's still to be planned. Returns false if
// the yard is full.
pub fn Show.drop(edit self, kind: LooseKind, spot: Spot) -> Bool {
  @future.drop(kind, spot) is not none
}

pub fn Show.pick_up(edit self, id: Int) { @future.pick_up(id) }

pub fn Show.sweep(edit self) {
  for id in @future.clutter.things.map(thing => thing.id) { @pick_up(id) }
}

// The things to be seen now. Dropping and picking up only change the future, but they show at
// once, unless that would take away a thing whose sound is already on its way to the speaker.
pub fn Show.things(self) -> List<Thing> {
  planned = @future.clutter.things
  cued = @cues[@current_index()..].flat_map(cue => cue.getaway.clutter.things)
  var seen = List<Thing>()
  for thing in cued + planned {
    if not has_id(seen, thing.id) { seen.push(thing) }
  }

  seen.filter(thing => has_id(planned, thing.id) or @is_about_to_sound(thing.id))
}

fn has_id(things: [Thing], id: Int) -> Bool { things.any(thing => thing.id == id) }

fn Show.is_about_to_sound(self, id: Int) -> Bool {
  @cues[@current_index()..].any(cue => cue.events.any(event => event.thing()?.id == id))
}
