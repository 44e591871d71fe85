// The getaway, laid out in seconds. A speaker needs to be told of a sound before it's due, so ticks
// are played a little early and wait here as cues. The music and the picture then take up each cue
// at the same time.
//
// This file keeps time. Its parts pause the show, meddle with its yard, and say what's in sight.
part pausing, meddling, sight

import random
import ./clutter { MovableKind, Shift, Thing }
import ./event { Event }
import ./gait
import ./getaway { Getaway, has_knock }
import ./lap { Spot }
import ./layout { Layout }

// The crab takes a breath before its first step.
pub const first_cue_time = 0.3

// A cue is kept for as long as the picture may still be showing its events.
pub const seconds_remembered = 1.0

pub data Cue {
  tick: Int,
  time: F64,
  next_time: F64,
  events: List<Event>,
  // This is how the tick left things.
  getaway: Getaway,
  last_knock_time: F64,
}

pub type Show {
  pub readonly now: F64,
  // The speaker may already have a cue that's planned, so one changes only in a pause, at rest.
  pub readonly cues: List<Cue>,
  // The next cue is played from this, so it's where things are dropped, picked up, pegged and
  // shifted.
  future: Getaway,
  // A tick's luck comes from this and its number alone, however often it's planned.
  seed: u32,
  pub readonly paused: Pause? = none,
  // The tick that the picture last came to rest in. No sound of that tick is still to start.
  pub readonly rested_in: Int? = none,
}
  claim not @cues.is_empty()
  claim every cue in @cues { keeps_the_pulse(cue) and shows_its_causes(cue) }
  claim every i in 1..@cues.size { follows(@cues[i - 1], @cues[i]) }
  claim every cue in @cues { cue.getaway.tick == cue.tick + 1 }
  claim @future.tick == @cues[@cues.size - 1].tick + 1

spec fn keeps_the_pulse(cue: Cue) -> Bool {
  cue.tick < 0
    or (cue.events.has(:stomp) == (cue.tick % 4 == 0)
      and identical(cue.next_time, cue.time + gait.seconds_after(cue.tick, cue.getaway.tempo)))
}

// The picture is drawn from a cue's getaway, so whatever is heard has to be in it.
spec fn shows_its_causes(cue: Cue) -> Bool {
  every event in cue.events { has_cause_in(cue.getaway, event) }
}

spec fn has_cause_in(yard: Getaway, event: Event) -> Bool {
  match event {
    :stomp | :snap | :step(_) | :thump => true
    :scrape | :crash => not yard.phase.is_airborne()
    :toss => yard.phase.is_airborne()
    :rebound => yard.phase.is_upright
    :knock(thing) | :landing(thing) => has_id(yard.clutter.things, thing.id)
    :splash(stain) | :squelch(stain) => yard.stains.has(stain)
    :drizzle | :raindrop => yard.phase.is_raining
  }
}

// No tick is skipped or repeated, there's no gap in time, and only a knock restarts the slosh.
spec fn follows(last: Cue, cue: Cue) -> Bool {
  cue.tick == last.tick + 1
    and identical(cue.time, last.next_time)
    and identical(
      cue.last_knock_time,
      if has_knock(cue.events) { cue.time } else { last.last_knock_time },
    )
}

pub fn Show.new(seed: Int, placings: Layout = layout.opening) -> Show {
  claim result.rested_in is none

  // It has just those things and that luck, on lap 1, with a full pan and no stains.
  claim result.future_things().map(thing => thing.placing()) == placings
  claim identical(result.future, Getaway(placings: placings)) and result.seed == u32.wrap(seed)
  claim result.cues.size == 1 and identical(result.cues[0].getaway, result.future)

  start = Getaway(placings: placings)
  opening = Cue {
    tick: -1,
    time: 0.0,
    next_time: first_cue_time,
    events: [],
    getaway: start,
    last_knock_time: -10.0,
  }

  Show { now: 0.0, cues: [opening], future: start, seed: u32.wrap(seed) }
}

// The cue that's being seen and heard.
pub fn Show.current(self) -> read Cue { @cues[@current_index()] }

fn Show.current_index(self) -> Int {
  @cues.find_last_where(cue => cue.time <= @now) else panic("the current cue was forgotten")
}

// The cue that's furthest in the future.
fn Show.newest(self) -> read Cue { @cues[@cues.size - 1] }

// The things as all the planned cues will leave them, with whatever has been done to them since.
fn Show.future_things(self) -> [Thing] { @future.clutter.things }

pub fn Show.cues_after(self, time: F64) -> [Cue] {
  @cues[@cues.partition_point(cue => cue.time <= time)..]
}

// How far it is from the current cue to the next, from 0 to 1.
pub fn Show.progress(self) -> F64 {
  cue = @current()
  (@now - cue.time) / (cue.next_time - cue.time)
}

// The present moment in ticks, with a fraction.
pub fn Show.playhead(self) -> F64 { F64(@current().tick) + @progress() }

// Lets time pass, as far as a pause allows, and plans every cue that's due within `lookahead`
// seconds after that.
pub fn Show.advance(edit self, seconds: F64, lookahead: F64) {
  claim @is_at_rest() or @rested_in == old @rested_in
  claim (@paused is none) == (old @paused is none)

  @now += seconds
  if @paused is some(pause) { @now = min(@now, pause.rests_at) }
  while @newest().next_time <= @now + lookahead { @plan_cue() }
  while @cues.size > 1 and @cues[0].time < @now - seconds_remembered { _ = @cues.remove(0) }
  @take_in_changes()
}

fn Show.plan_cue(edit self) {
  claim identical(self, Show { ..old self, cues: @cues, future: @future })
  claim identical(@cues, old @cues + [@newest()])
  claim sounds_only(@newest(), @future_things())
  claim clutter.are_same_things(@future_things(), old @future_things())

  tick = @future.tick
  (time, earlier_knock_time) = (@newest().next_time, @newest().last_knock_time)
  events = @future.advance(luck_of(@seed_from(tick)))
  prove every thing: Thing {
    if events.has(:knock(thing)) or events.has(:landing(thing)) {
      has_id(@future_things(), thing.id)
    }
  }

  prove every event in events { has_cause_in(@future, event) }

  next_time = time + gait.seconds_after(tick, @future.tempo)
  was_knocked = events.any(event => event is :knock(_))
  last_knock_time = if was_knocked { time } else { earlier_knock_time }
  @cues.push(Cue { tick, time, next_time, events, getaway: @future, last_knock_time })
}

// The seed of a show whose first tick has the luck of this one's `tick`, and so on from there.
fn Show.seed_from(self, tick: Int) -> u32 { @seed +% u32.wrap(tick) }

// Links that are already out there depend on this.
fn luck_of(seed: u32) -> u16 {
  var rng = random.new(seed)
  u16.wrap(rng.next())
}

pub fn Show.luck_to_come(self) -> u32 { @seed_from(@current().tick + 1) }
