// What may be done during a pause, and what it leaves alone.
import ./playing {
  Session, first_shell, knocks_in, pegged_spots, shift_by, with_bottles, with_opening,
}

// Each knock after a tick, and the water that it left.
fn Session.knocks_after(self, tick: Int) -> List<(Int, Int)> {
  knocks_in(@heard[tick + 1..]).map(knock => (knock, @heard[knock].getaway.water))
}

fn Session.landings(self) -> Int {
  @heard.sum(cue => cue.events.count(event => event is :landing(_)))
}

test "after a sweep in tick 5, only the roots are knocked" (seed: Int) {
  var session = with_opening(seed)
  session.rest_in(5)
  session.show.sweep()
  expect session.water() == 1170
  expect session.show.things().map(thing => thing.kind) == [:root, :root, :root, :root]
  session.play_until(63)
  expect session.knocks_after(5) == [(22, 1140), (32, 1110), (48, 1080)]
}

test "a shell that's picked up in tick 5 goes alone, and the next is knocked" (seed: Int) {
  var session = with_opening(seed)
  session.rest_in(5)
  session.show.pick_up(1)
  expect session.movable_things().map(thing => thing.spot) == [6, 14, 19, 27]
  session.play_until(12)
  expect session.knocks_after(5) == [(12, 1155)]
}

test "a shell that's swept out of the air never lands, and its spill still squelches" (seed: Int) {
  var session = with_opening(seed)
  session.rest_in(11)
  expect session.movable_things()[0].flight?.lands_at == 12
  session.show.sweep()
  expect session.movable_things().is_empty() and session.water() == 1155
  session.play_until(68)
  expect session.heard[12].events == [:stomp, :snap] and session.landings() == 0
  expect session.heard[68].events.any(event => event is :squelch(patch) and patch.spot == 2)
}

test "with a slow speaker, a swept shell is seen as it's knocked, and is gone at rest" (seed: Int) {
  var session = with_opening(seed, delay: 0.3)
  session.play_until_just_before(6)
  session.show.pause(0.3)
  session.show.sweep()
  while session.show.current().tick < 6 { session.wait(0.02) }
  expect session.knocks_after(5) == [(6, 1155)]
  expect session.movable_things().any(thing => thing.id == 1)
  session.rest()
  expect session.movable_things().is_empty() and session.water() == 1155
  session.play_until(20)
  expect session.landings() == 0
}

test "a story with a pause in every tick has the same events as one with none" (seed: u8) {
  var straight = with_opening(seed), halting = with_opening(seed)
  straight.play_until(720)
  for tick in 0..=720 { halting.rest_in(tick) }
  expect straight.heard.any(cue => cue.getaway.phase == :refilling)
  expect straight.heard[720].getaway.phase == :hauling
  expect halting.heard == straight.heard
}

test "a thing that's falling when another is taken in a pause still lands on its tick" {
  var session = with_opening(1)
  session.play_until(5)
  lands_at = session.show.drop_tick() + 2
  expect session.show.drop(:duck, 20)
  session.rest_in(each(5, 6, 7, 8))
  session.show.pick_up(8)
  session.play_until(11)
  ducks = session.heard.filter(cue => cue.events.any(event => event.thing()?.kind == :duck))
  expect ducks.map(cue => cue.tick) == [lands_at]
}

test "a thing that was taken too late during play waits through a pause, unless it's taken again" {
  var session = with_opening(1)
  session.play_until(5)
  session.show.sweep()
  session.rest_in(5)
  expect session.movable_things().map(thing => thing.id) == [1]
  is_taken_again = each(true, false)
  if is_taken_again { session.show.pick_up(1) }
  session.play_until(12)
  expect session.water() == if is_taken_again { 1170 } else { 1155 }
}

test "a shell that's pegged at rest in tick 5 is knocked on ticks 6 and 70, and never lands" (
  seed: Int,
) {
  var session = with_opening(seed)
  session.rest_in(5)
  session.show.set_peg(first_shell, true)
  expect session.seen(first_shell)
    == Thing { id: first_shell, kind: :shell, spot: 3, is_pegged: true }
  session.play_until(70)
  expect session.knocks_of(first_shell) == [6, 70] and session.landings_of(first_shell) == []
  expect session.heard[12].events.all(event => event is not :landing(_))
}

test "a shell that's pegged while the picture runs on is pegged in place, if it rests in time" {
  (delay, spot_is_kept) = each((0.0, true), (0.3, false))
  var session = with_opening(1, delay: delay)
  session.play_until_just_before(6)
  session.show.pause(delay)
  session.show.set_peg(first_shell, true)
  session.rest()
  expect session.seen(first_shell).is_pegged
    and (session.seen(first_shell).spot == 3) == spot_is_kept
}

test "a shift at rest in tick 14 shows at once, and a root and a bottle then spill as one" {
  var session = with_bottles()
  session.rest_in(14)
  shift_by(edit session.show, -1)
  expect pegged_spots(session.show) == [3, 11, 19, 27] and session.show.is_at_rest()
  session.play_until(63)
  cues = session.heard
  expect knocks_in(cues[14..]) == [22, 32, 38, 48, 54] and cues[63].getaway.water == 1005
  expect cues[22].events.filter_map(event => event.thing()?.kind) == [:root, :bottle]
  expect cues[21].getaway.water - cues[22].getaway.water == 30
}

test "a shift that a pause overtakes shows once the picture is at rest" {
  var session = with_bottles()
  session.play_until(7)
  shift_by(edit session.show, 1)
  session.rest_in(7)
  expect pegged_spots(session.show) == [5, 13, 21, 29]
  session.play_until(12)
  expect knocks_in(session.heard) == [0, 10]
}

test "a paused picture runs on for as long as the speaker takes, and 40 ms more" {
  var show = Show(1)
  show.advance(1.0, lookahead)
  show.pause(0.3)
  show.advance(0.2, lookahead)
  expect not show.is_at_rest()
  for _ in 0..3 { show.advance(0.2, lookahead) }
  expect show.is_at_rest() and show.now.is_near(1.34, 1e-9)
  show.resume()
  show.advance(0.2, lookahead)
  expect not show.is_at_rest() and show.now.is_near(1.54, 1e-9)
}

// Tries a change all through a story, with three speakers, and with these things pegged. `change`
// is given a session that's playing, which it has to pause. It makes the same change to a plain
// show that's already where the picture will rest. That plans nothing early, so nothing is too late
// for it.
fn expect_as_if_unplanned(pegged_ids: [Int], change: fn(edit Session, edit Show)) {
  delay = each(0.0, 0.3, 0.9)
  var story = with_opening(1, delay: delay), plain_story = Show(1)
  for id in pegged_ids {
    story.show.set_peg(id, true)
    plain_story.set_peg(id, true)
  }

  while story.show.now < 90.0 {
    story.wait(0.19)
    plain_story.advance(story.show.now + delay + 0.04 - plain_story.now, 0.0)
    var session = Session { show: story.show, delay }, plain = copy plain_story
    change(edit session, edit plain)
    expect session.show.is_at_rest() and session.show.current() == plain.current()
    session.show.advance(0.0, 2.0)
    plain.advance(0.0, 2.0)
    expect session.show.cues_after(plain.now)[..8] == plain.cues_after(plain.now)[..8]
  }
}

test "whenever a pause removes things, the getaway goes on as if nothing had been planned" {
  set_time_limit(120s)
  is_sweep = each(true, false)
  expect_as_if_unplanned([], (edit session, edit plain) => {
    session.rest()
    chosen = session.movable_things()[session.show.current().tick.floor_mod(5)].id
    if is_sweep { session.show.sweep() } else { session.show.pick_up(chosen) }
    if is_sweep { plain.sweep() } else { plain.pick_up(chosen) }

    left = plain.current().getaway.clutter.things
      .filter(thing => thing.is_root() or (not is_sweep and thing.id != chosen))
    expect session.show.things() == left
  })
}

test "whenever a pause pegs or frees a thing, the getaway goes on as if nothing had been planned" {
  set_time_limit(120s)
  expect_as_if_unplanned([2, 6], (edit session, edit plain) => {
    session.rest()
    chosen = session.seen([1, 2, 4, 6, 8][session.show.current().tick.floor_mod(5)])
    session.show.set_peg(chosen.id, not chosen.is_pegged)
    plain.set_peg(chosen.id, not chosen.is_pegged)
    expect session.seen(chosen.id) == Thing { ..chosen, is_pegged: not chosen.is_pegged }
    expect session.show.things() == plain.things()
  })
}

test "whenever a pause takes in a shift, the getaway goes on as if nothing had been planned" {
  set_time_limit(120s)
  is_pressed_at_rest = each(true, false)
  expect_as_if_unplanned([2, 6, 8], (edit session, edit plain) => {
    spots = [1, -1, 3, -2, 5][session.show.current().tick.floor_mod(5)]
    if not is_pressed_at_rest { shift_by(edit session.show, spots) }
    session.rest()
    if is_pressed_at_rest { shift_by(edit session.show, spots) }

    before = plain.things()
    shift_by(edit plain, spots)
    expect session.show.things().filter(thing => not thing.is_pegged)
      == before.filter(thing => not thing.is_pegged)
    expect pegged_spots(session.show) == [6, 19, 27].map(spot => (spot + spots) % 32)
  })
}
