// What may be done during a pause, and what it leaves alone.
import ./clutter { LooseKind, Thing }
import ./show { Cue, Show }
import ./lap

// A show as the page plays it, with the seconds that its speaker takes and each cue whose time has
// come.
pub data Session { show: Show, delay: F64, heard: List<Cue> = [] }

pub fn Session.wait(edit self, seconds: F64) {
  before = @show.now
  @show.advance(seconds, 0.2 + @delay)
  @heard.extend(@show.cues_after(before).filter(cue => cue.time <= @show.now))
}

pub fn Session.play_until(edit self, tick: Int) {
  @show.resume()
  while @show.current().tick < tick { @wait(0.02) }
}

pub fn Session.come_to_rest(edit self) {
  while not @show.is_at_rest() { @wait(0.02) }
}

pub fn Session.rest_in(edit self, tick: Int) {
  @play_until(tick)
  @show.pause(@delay)
  @come_to_rest()
  expect @show.current().tick == tick
}

fn Session.water(self) -> Int { @show.current().getaway.water }

fn Session.loose_things(self) -> List<Thing> { @show.things().filter(thing => not thing.is_root()) }

// Each knock after a tick, and the water that it left.
fn Session.knocks_after(self, tick: Int) -> List<(Int, Int)> {
  knocks = @heard.filter(cue => cue.tick > tick and cue.events.any(event => event is :knock(_)))
  knocks.map(cue => (cue.tick, cue.getaway.water))
}

fn Session.landings(self) -> Int {
  @heard.sum(cue => cue.events.count(event => event is :landing(_)))
}

pub fn opening(seed: Int, delay: F64 = 0.0) -> Session { Session { show: Show(seed), delay } }

test "after a sweep in tick 5, only the roots are knocked" (seed: Int) {
  var session = opening(seed)
  session.rest_in(5)
  session.show.sweep()
  expect session.water() == 1170
  expect session.show.things().map(thing => thing.kind) == [:root, :root, :root, :root]
  session.play_until(63)
  expect session.knocks_after(5) == [(22, 1140), (32, 1110), (48, 1080)]
}

test "a shell that's picked up in tick 5 goes alone, and the next is knocked" (seed: Int) {
  var session = opening(seed)
  session.rest_in(5)
  session.show.pick_up(1)
  expect session.loose_things().map(thing => thing.spot) == [6, 14, 19, 27]
  session.play_until(12)
  expect session.knocks_after(5) == [(12, 1155)]
}

test "a shell that's swept out of the air never lands, and its spill still squelches" (seed: Int) {
  var session = opening(seed)
  session.rest_in(11)
  expect session.loose_things()[0].flight?.lands_at == 12
  session.show.sweep()
  expect session.loose_things().is_empty() and session.water() == 1155
  session.play_until(68)
  expect session.heard[12].events == [:stomp, :snap] and session.landings() == 0
  expect session.heard[68].events.any(event => event is :squelch(patch) and patch.spot == 2)
}

test "with a slow speaker, a swept shell is seen as it's knocked, and is gone at rest" (seed: Int) {
  var session = opening(seed, delay: 0.3)
  session.play_until(5)
  session.wait(session.show.current().next_time - 0.1 - session.show.now)
  session.show.pause(0.3)
  session.show.sweep()
  while session.show.current().tick < 6 { session.wait(0.02) }
  expect session.knocks_after(5) == [(6, 1155)]
  expect session.loose_things().any(thing => thing.id == 1)
  session.come_to_rest()
  expect session.loose_things().is_empty() and session.water() == 1155
  session.play_until(20)
  expect session.landings() == 0
}

test "a story with a pause in every tick has the same events as one with none" (seed: u8) {
  var straight = opening(seed), halting = opening(seed)
  straight.play_until(720)
  for tick in 0..=720 { halting.rest_in(tick) }
  expect straight.heard.any(cue => cue.getaway.phase == :refilling)
  expect straight.heard[720].getaway.phase == :hauling
  expect halting.heard == straight.heard
}

// The plain show plans nothing early, so it has nothing to take back.
test "whenever a pause removes things, the getaway goes on as if nothing had been planned" {
  set_time_limit(120s)
  (delay, is_sweep) = (each(0.0, 0.3, 0.9), each(true, false))
  var story = opening(1, delay: delay), plain_story = Show(1)
  while story.show.now < 90.0 {
    story.wait(0.19)
    var session = Session { show: story.show, delay }
    session.show.pause(delay)
    session.come_to_rest()
    plain_story.advance(session.show.now - plain_story.now, 0.0)
    var plain = copy plain_story
    chosen = session.loose_things()[session.show.current().tick.floor_mod(5)].id
    if is_sweep { session.show.sweep() } else { session.show.pick_up(chosen) }
    if is_sweep { plain.sweep() } else { plain.pick_up(chosen) }

    left = plain.current().getaway.clutter.things
      .filter(thing => thing.is_root() or (not is_sweep and thing.id != chosen))
    expect session.show.things() == left and session.show.current() == plain.current()
    session.show.advance(0.0, 2.0)
    plain.advance(0.0, 2.0)
    expect session.show.cues_after(plain.now)[..8] == plain.cues_after(plain.now)[..8]
  }
}

type Move = wait(u8) | play_or_pause | rest | drop_ahead(LooseKind) | pick_up(u8) | sweep

test "whatever is done and whenever, what has gone is silent, and each tick is heard once" (
  moves: List<Move>,
  start: u8,
  delay: u8,
  seed: Int,
) {
  var session = opening(seed, delay: F64(delay) / 400.0), is_paused = false
  var ever_taken = Set<Int>(), taken_in_pause = Set<Int>(), gone = Set<Int>()
  session.play_until(start / 4)
  for move in moves + [:rest, :play_or_pause, :wait(255), :wait(255), :wait(255)] {
    (seen, ticks_heard) = (session.loose_things(), session.heard.size)
    var taken = List<Int>()
    match move {
      :wait(milliseconds) => session.wait(F64(milliseconds) / 1000.0)
      :play_or_pause => {
        if is_paused { session.show.resume() } else { session.show.pause(session.delay) }
        is_paused = not is_paused
        taken_in_pause.clear()
      }
      :rest => {
        if not is_paused { session.show.pause(session.delay) }
        is_paused = true
        session.come_to_rest()
      }
      :drop_ahead(kind) => _ = session.show.drop(kind, lap.spot_at(session.show.drop_tick() + 4))
      :pick_up(choice) => if not seen.is_empty() {
        taken = [seen[Int(choice) % seen.size].id]
        session.show.pick_up(taken[0])
      }
      :sweep => {
        taken = seen.map(thing => thing.id)
        session.show.sweep()
      }
    }

    for cue in session.heard[ticks_heard..] {
      expect cue.events.filter_map(event => event.thing()).all(thing => not gone.has(thing.id))
    }

    in_sight = session.loose_things().map(thing => thing.id)
    expect in_sight.all(id => not gone.has(id))
    for thing in seen {
      if not in_sight.has(thing.id) { gone.add(thing.id) }
    }

    for id in taken {
      ever_taken.add(id)
      if is_paused { taken_in_pause.add(id) }
    }

    // Nothing else goes, and taking one thing moves no other.
    for thing in seen.filter(it => not ever_taken.has(it.id)) {
      expect if taken.is_empty() {
        in_sight.has(thing.id)
      } else {
        session.loose_things().has(thing)
      }
    }

    if session.show.is_at_rest() { expect in_sight.all(id => not taken_in_pause.has(id)) }
  }

  expect session.heard.map(cue => cue.tick) == List.filled_by(session.heard.size, tick => tick)
}

test "a thing that's falling when another is taken in a pause still lands on its tick" {
  var session = opening(1)
  session.play_until(5)
  lands_at = session.show.drop_tick() + 2
  expect session.show.drop(:duck, 20)
  session.rest_in(each(5, 6, 7, 8))
  session.show.pick_up(8)
  session.play_until(11)
  ducks = session.heard.filter(cue => cue.events.any(event => event.thing()?.kind == :duck))
  expect ducks.map(cue => cue.tick) == [lands_at]
}

test "a thing that was taken too late during play waits through a pause, unless it's taken again" {
  var session = opening(1)
  session.play_until(5)
  session.show.sweep()
  session.rest_in(5)
  expect session.loose_things().map(thing => thing.id) == [1]
  is_taken_again = each(true, false)
  if is_taken_again { session.show.pick_up(1) }
  session.play_until(12)
  expect session.water() == if is_taken_again { 1170 } else { 1155 }
}
