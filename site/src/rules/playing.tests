// Helpers that play a show as the page does, and say what was heard and seen.
import ./clutter { Kind, Thing }
import ./event { Event }
import ./lap { Spot }
import ./layout { Layout, Placing }
import ./show { Cue, Show }

pub fn roots_and(placings: [Placing]) -> Layout {
  [0, 11, 16, 24].map(spot => Placing { kind: :root, spot }) + placings
}

pub fn pegged(kind: Kind, spot: Spot) -> Placing { Placing { kind, spot, is_pegged: true } }

pub fn bottles() -> Layout {
  roots_and([4, 12, 20, 28].map(spot => pegged(:bottle, spot)))
}

// In the opening yard, this is the id of the shell on spot 3. It's knocked on tick 6.
pub const first_shell = 1

// A show as the page plays it, with the seconds that its speaker takes and each cue whose time has
// come.
pub data Session { show: Show, delay: F64, heard: List<Cue> = [] }

pub fn with_opening(seed: Int, delay: F64 = 0.0) -> Session { Session { show: Show(seed), delay } }

pub fn with_bottles(delay: F64 = 0.0) -> Session {
  Session { show: Show(7, placings: bottles()), delay }
}

pub fn Session.wait(edit self, seconds: F64) {
  before = @show.now
  @show.advance(seconds, 0.2 + @delay)
  @heard.extend(@show.cues_after(before).filter(cue => cue.time <= @show.now))
}

pub fn Session.play_until(edit self, tick: Int) {
  @show.resume()
  while @show.current().tick < tick { @wait(0.02) }
}

// This stops 0.1 seconds short of the tick, which has been planned by then.
pub fn Session.play_until_just_before(edit self, tick: Int) {
  @play_until(tick - 1)
  @wait(@show.current().next_time - 0.1 - @show.now)
}

// Pauses, unless it's already paused, and lets the picture run on.
pub fn Session.rest(edit self) {
  if @show.paused is none { @show.pause(@delay) }
  while not @show.is_at_rest() { @wait(0.02) }
}

pub fn Session.rest_in(edit self, tick: Int) {
  @play_until(tick)
  @rest()
  expect @show.current().tick == tick
}

pub fn Session.water(self) -> Int { @show.current().getaway.water }

pub fn Session.seen(self, id: Int) -> Thing {
  @show.things().first_where(thing => thing.id == id) else panic("it's out of sight")
}

// What's in sight, apart from the roots.
pub fn Session.movable_things(self) -> List<Thing> {
  @show.things().filter(thing => not thing.is_root())
}

pub fn Session.knocks_of(self, id: Int) -> List<Int> {
  ticks_where(@heard, event => event is :knock(thing) and thing.id == id)
}

pub fn Session.landings_of(self, id: Int) -> List<Int> {
  ticks_where(@heard, event => event is :landing(thing) and thing.id == id)
}

pub fn shift_by(edit show: Show, spots: Int) {
  for _ in 0..spots.abs() {
    expect show.shift(if spots < 0 { :earlier } else { :later })
  }
}

pub fn pegged_spots(show: Show) -> List<Int> {
  show.things().filter(thing => thing.is_pegged).map(thing => thing.spot)
}

// The cues from tick 0 to the last.
pub fn played(take show: Show, last: Int, delay: F64 = 0.0) -> List<Cue> {
  var session = Session { show, delay }
  session.play_until(last)
  session.heard
}

// The cues from tick 0 until well after the pan has been filled again.
pub fn whole_story(seed: Int, ducks: Int = 0) -> List<Cue> {
  var story = Show(seed)
  for _ in 0..ducks { _ = story.drop(:duck, 9) }
  story.advance(0.0, 90.0)
  story.cues[1..]
}

// A tick is listed once for each such event that it has.
pub fn ticks_where(cues: [Cue], is_wanted: fn(Event) -> Bool) -> List<Int> {
  cues.flat_map(cue => cue.events.filter(event => is_wanted(event)).map(_ => cue.tick))
}

// A pile is one knock.
pub fn knocks_in(cues: [Cue]) -> List<Int> {
  cues.filter(cue => cue.events.any(event => event is :knock(_))).map(cue => cue.tick)
}
