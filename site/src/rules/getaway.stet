// The whole getaway, a tick at a time. It knows nothing of seconds, speakers or pixels.
import ./clutter { Clutter, MovableKind, Shift, Thing }
import ./event { Event }
import ./gait { Leg, Tempo }
import ./lap { Spot, Tick }
import ./layout { Layout }
import ./pan { Water, pitch_at }
import ./plot { Phase, spot_reached }
import ./stains { Stain }

pub type Getaway {
  // This is the tick that's played next.
  pub readonly tick: Tick = 0,
  pub readonly tempo: Tempo = 104,
  pub readonly phase: Phase = :hauling,
  pub readonly phase_began: Tick = 0,
  pub readonly water: Water = pan.capacity,
  // How many more times the pan will bounce from the last knock.
  pub readonly rebounds: Int = 0,
  pub readonly clutter: Clutter = Clutter(),
  pub readonly stains: List<Stain> = [],
}
  // A pan that's in the air or on the crab neither holds water nor bounces.
  claim @phase.is_upright or (@water == 0 and @rebounds == 0)
  claim 0 <= @rebounds <= 3
  // Each stain lies one spot behind where the pan was as it spilled, and the newest comes last.
  claim every stain in @stains {
    stain.spilled_at < @tick
      and stain.spilled_at % 2 == 0
      and (stain.spot + 1) % 32 == stain.spilled_at / 2 % 32
  }
  claim every later in 0..@stains.size {
    every earlier in 0..later { @stains[earlier].spilled_at < @stains[later].spilled_at }
  }

pub fn Getaway.new(placings: Layout = layout.opening) -> Getaway {
  claim result.tick == 0 and result.water == 1200 and result.stains.is_empty()

  Getaway { clutter: Clutter(placings: placings) }
}

pub fn Getaway.drop(edit self, kind: MovableKind, spot: Spot, is_pegged: Bool = false) -> Thing? {
  claim identical(self, Getaway { ..old self, clutter: @clutter })

  @clutter.drop(kind, spot, @tick, is_pegged: is_pegged)
}

pub fn Getaway.pick_up(edit self, id: Int) {
  claim identical(self, Getaway { ..old self, clutter: @clutter })

  @clutter.pick_up(id)
}

pub fn Getaway.sweep(edit self) {
  claim identical(self, Getaway { ..old self, clutter: @clutter })

  @clutter.sweep()
}

pub fn Getaway.set_peg(edit self, id: Int, is_pegged: Bool) {
  claim identical(self, Getaway { ..old self, clutter: @clutter })

  @clutter.set_peg(id, is_pegged)
}

pub fn Getaway.pull_pegs(edit self) {
  claim identical(self, Getaway { ..old self, clutter: @clutter })

  @clutter.pull_pegs()
}

pub fn Getaway.shift(edit self, shift: Shift) {
  claim identical(self, Getaway { ..old self, clutter: @clutter })

  @clutter.shift(shift)
}

// Goes back to an earlier moment, but for what has been dropped, picked up, pegged, freed and
// shifted since. `seen` says where the things were then.
pub fn Getaway.rewind(edit self, earlier: Getaway, seen: [Thing]) {
  claim identical(self, Getaway { ..earlier, clutter: @clutter })
  claim clutter.are_same_things(@clutter.things, old @clutter.things)

  @clutter.put_back(seen)
  self = Getaway { ..earlier, clutter: @clutter }
}

pub spec fn has_knock(events: [Event]) -> Bool { events.any(event => event is :knock(_)) }

// Whether a spill is run over this many ticks after its knock. The pan gets there a spot short of a
// lap, and the tail sooner. A pan that's in the air runs over nothing.
pub spec fn comes_round(phase: Phase, ticks: Int) -> Bool {
  (phase.is_upright and ticks == 62) or (phase.is_covered and ticks == 50)
}

// Plays one tick, and returns all that happens on it.
pub fn Getaway.advance(edit self, luck: u16) -> List<Event> {
  spec now = old @tick
  claim @tick == now + 1

  // There's always a pulse, and its tempo only drifts.
  claim result.has(:stomp) == (now % 4 == 0)
  claim (@tempo - old @tempo).abs() <= if now % 4 == 0 { 2 } else { 0 }

  // The lighter the pan, the faster it's hauled: 104 when it's full, and 156 when it's empty.
  spec pace = 156 - 52 * old @water / 1200
  claim if @phase == :hauling and now % 4 == 0 {
    @tempo == max(old @tempo - 2, min(pace, old @tempo + 2))
  }

  // The rest of the crab is heard on the ticks that the picture brings it down on.
  claim result.has(:snap) == gait.snaps_at(now)
  claim result.has(:thump) == gait.thumps_at(now)
  claim result.has(:scrape) == (now % 4 == 2 and not @phase.is_airborne())
  claim every leg: Leg { result.has(:step(leg)) == (now % 8 == gait.footfall_of(leg)) }

  // The pan whooshes as it takes off, and crashes as it comes down.
  claim result.has(:toss) == (@phase.is_airborne() and not old @phase.is_airborne())
  claim result.has(:crash) == (old @phase.is_airborne() and not @phase.is_airborne())
  claim @phase_began == if @phase == old @phase { old @phase_began } else { now }

  // It rattles only while it's bouncing, and only a knock sets it bouncing.
  claim result.has(:rebound)
    == (old @rebounds > 0 and @phase == old @phase and not has_knock(result))
  claim has_knock(result) or @rebounds == if result.has(:rebound) { old @rebounds - 1 } else { 0 }

  // Rain is heard for as long as it falls. A big drop rings the pan only then.
  claim result.has(:drizzle) == @phase.is_raining
  claim result.has(:raindrop)
    == (@phase.is_raining and plot.big_drop_at(now) and not has_knock(result))

  // A thing or a spill is heard to land when its flight ends, and at no other time.
  claim every thing: Thing {
    result.has(:landing(thing))
      == (old @clutter.things.has(thing) and thing.flight?.lands_at == now)
  }

  claim every stain: Stain {
    result.has(:splash(stain))
      == (old @stains.has(stain) and now - stain.spilled_at == stains.ticks_in_flight)
  }

  // What lies in the way is knocked, and nothing else is.
  claim every thing: Thing {
    result.has(:knock(thing))
      == (old @clutter.things.has(thing)
        and spot_reached(@phase, now) is some(spot)
        and thing.lies_at(spot, now))
  }

  claim if spot_reached(@phase, now) is some(spot) {
    clutter.were_kicked(old @clutter.things, @clutter.things, spot, now)
  } else {
    @clutter.things == old @clutter.things
  }

  // If there's any water, a knock raises the pitch, and what's lost becomes a stain.
  claim every thing: Thing {
    if result.has(:knock(thing)) and old @water > 0 { pitch_at(@water) > pitch_at(old @water) }
  }

  claim if @water < old @water {
    has_knock(result)
      and @stains.last() is some(stain)
      and stain.spilled_at == now
      and stain.milliliters == old @water - @water
      and stain.note == pan.note_at(@water)
  }

  // No stain comes from anywhere else.
  claim every stain in @stains {
    old @stains.has(stain) or (@water < old @water and @stains.last() == stain)
  }

  // Reaching a wet patch squelches, and nothing else does.
  claim every stain: Stain {
    result.has(:squelch(stain))
      == (spot_reached(@phase, now) is some(spot)
        and stains.wet_patch(old @stains, spot, now) == stain)
  }

  // A stain stays for as long as it's wet, and on the next lap that very stain squelches.
  claim every stain in old @stains { now - stain.spilled_at > 128 or @stains.has(stain) }
  claim every stain in old @stains {
    if comes_round(@phase, now - stain.spilled_at) { result.has(:squelch(stain)) }
  }

  // The pan flips within a bar of emptying and never before, and the thief wears it until it rains.
  claim if @phase == :flipping { old @water == 0 }
  claim if old @phase == :hauling and old @water == 0 and now % 16 == 8 { @phase == :flipping }
  claim if old @phase.is_covered and not @phase.is_covered { @phase.is_raining }

  // The story is told in order, and starts again only when the pan is full.
  claim @phase == old @phase or Int(@phase) == (Int(old @phase) + 1) % 6
  claim if old @phase == :refilling { (@phase == :hauling) == (old @water == 1200) }

  // Rain fills the pan between knocks, and nothing else can bring the tune down.
  claim (@water > old @water) == (@phase == :refilling and not has_knock(result))
  claim @phase.is_raining or pitch_at(@water) >= pitch_at(old @water)

  water_before = @water
  turns = @follow_plot()
  collisions = @collide(luck)
  was_knocked = collisions.any(event => event is :knock(_))
  aftermath = if was_knocked { List<Event>() } else { @bounce_and_refill() }
  events = walk(@tick, @phase) + turns + collisions + aftermath + @arrivals()
  @stains.retain(stain => not stain.has_faded(@tick))
  if @water < water_before { @stains.push(@stain_of(water_before - @water)) }
  @tick += 1
  events
}

fn walk(tick: Tick, phase: Phase) -> List<Event> {
  var events = List<Event>()
  if gait.stomps_at(tick) { events.push(:stomp) }
  if gait.snaps_at(tick) { events.push(:snap) }
  if gait.leg_landing_at(tick) is some(leg) { events.push(:step(leg)) }
  if gait.thumps_at(tick) { events.push(:thump) }
  if gait.scrapes_at(tick) and not phase.is_airborne() { events.push(:scrape) }
  events
}

fn Getaway.follow_plot(edit self) -> List<Event> {
  var events = List<Event>()
  next = plot.next_phase(@phase, @tick - @phase_began, @tick, @water)
  if next != @phase {
    if next.is_airborne() { events.push(:toss) }
    if @phase.is_airborne() { events.push(:crash) }
    @phase = next
    @phase_began = @tick
    @rebounds = 0
  }

  if gait.stomps_at(@tick) {
    @tempo = gait.ease(@tempo, plot.wanted_tempo(@phase, @water))
  }

  if @phase.is_raining { events.push(:drizzle) }
  events
}

fn Getaway.collide(edit self, luck: u16) -> List<Event> {
  spot = spot_reached(@phase, @tick) else return []
  struck = @clutter.run_into(spot, @tick, luck)
  var events = struck.map(thing => Event.knock(thing))
  if stains.wet_patch(@stains, spot, @tick) is some(patch) { events.push(:squelch(patch)) }

  // A pile is one knock, as hard as the thing at the bottom makes it.
  if struck.first() is some(thing) { @jolt(thing.kind.spill) }
  events
}

fn Getaway.jolt(edit self, spill: clutter.Spill) {
  @water -= min(spill, @water)
  if @phase.is_upright { @rebounds = rebounds_with(@water) }
}

// The water slops out backward, so its squelch will lead into the beat of this knock.
fn Getaway.stain_of(self, milliliters: Int) -> Stain {
  spot = lap.spot_after(lap.spot_at(@tick), -1)
  Stain { spot, note: pan.note_at(@water), milliliters, spilled_at: @tick }
}

table rebounds_with(water: Water) -> Int {
  0..=150   => 3
  151..=400 => 2
  401..=750 => 1
  else      => 0
}

// Between knocks, the pan bounces to rest and catches the rain.
fn Getaway.bounce_and_refill(edit self) -> List<Event> {
  var events = List<Event>()
  if @rebounds > 0 {
    @rebounds -= 1
    events.push(:rebound)
  }

  if @phase == :refilling {
    @water = min(@water + plot.rainfall(@tick - @phase_began), pan.capacity)
  }

  if @phase.is_raining and plot.big_drop_at(@tick) { events.push(:raindrop) }
  events
}

// Whatever comes down out of the air on this tick.
fn Getaway.arrivals(self) -> List<Event> {
  things = @clutter.things.filter(thing => thing.lands_at(@tick))
  spills = @stains.filter(stain => stain.lands_at(@tick))
  things.map(thing => Event.landing(thing)) + spills.map(stain => Event.splash(stain))
}
