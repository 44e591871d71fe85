// What has to hold through any run of moves, whenever they're made. Each test skips the moves that
// its rule isn't about, since a list of a narrower type is generated with far less variety.
import ./clutter { MovableKind, Shift, Thing }
import ./lap
import ./layout { Placing }
import ./playing { Session, pegged, with_bottles, with_opening }
import ./plot
import ./show { Cue, Show }

// All that can happen to a session. A `near` choice is among the next three things that the pan
// will meet, so that moves are often made just too late.
type Move =
  | frame(milliseconds: u8)
  | short_frames(count: u8)
  | play
  | pause
  | rest
  | drop_ahead(kind: MovableKind, is_pegged: Bool)
  | peg(near: u8)
  | free(near: u8)
  | pick_up(near: u8)
  | pick_up_any(choice: u8)
  | sweep
  | pull_pegs
  | shift(Shift)

fn Move.is_about_pegs(self) -> Bool {
  self is :drop_ahead(_, true) | :peg(_) | :free(_) | :pull_pegs | :shift(_)
}

fn Move.is_about_pausing(self) -> Bool { self is :play | :pause | :rest }

// The id of the one thing that a move is done to.
fn target_of(move: Move, session: Session) -> Int? {
  match move {
    :peg(near) | :free(near) | :pick_up(near) => {
      pan = lap.spot_at(max(session.show.current().tick, 0))
      ahead = session.show.things().sorted_by(thing => lap.spot_after(thing.spot, -pan))
      ahead[Int(near) % 3].id
    }
    :pick_up_any(choice) => {
      things = session.movable_things()
      if things.is_empty() { none } else { things[Int(choice) % things.size].id }
    }
    else => none
  }
}

// Spells out each run of short frames, so that a test can look after every one.
fn one_by_one(moves: [Move]) -> List<Move> {
  moves.flat_map(move => match move {
    :short_frames(count) => List.filled(count % 16, Move.frame(40))
    else => [move]
  })
}

// Returns the cues whose time came during the move.
fn make(edit session: Session, move: Move) -> List<Cue> {
  (target, ticks_heard) = (target_of(move, session), session.heard.size)
  match move {
    :frame(milliseconds) => session.wait(F64(milliseconds) / 1000.0)
    :short_frames(_) => panic("these are made one by one")
    :play => session.show.resume()
    :pause => if session.show.paused is none { session.show.pause(session.delay) }
    :rest => session.rest()
    :drop_ahead(kind, is_pegged) => {
      _ = session.show.drop(kind, lap.spot_at(session.show.drop_tick() + 4), is_pegged: is_pegged)
    }
    :peg(_) | :free(_) => if target is some(id) { session.show.set_peg(id, move is :peg(_)) }
    :pick_up(_) | :pick_up_any(_) => if target is some(id) { session.show.pick_up(id) }
    :sweep => session.show.sweep()
    :pull_pegs => session.show.pull_pegs()
    :shift(shift) => {
      has_pegs = session.show.pegged_layout().any(placing => placing.is_pegged)
      expect session.show.shift(shift) == has_pegs
    }
  }

  session.heard[ticks_heard..]
}

test "the cue that's shown is the one that the speaker was given for that moment" (
  moves: List<Move>,
  seed: Int,
) {
  var session = with_opening(seed, delay: 0.05)
  var sent = copy session.show.cues
  for move in one_by_one(moves) {
    if move.is_about_pausing() { continue }
    _ = make(edit session, move)
    show = session.show
    sent_until = sent[sent.size - 1].time
    sent.extend(show.cues_after(sent_until))
    expect sent.filter(cue => cue.time <= show.now < cue.next_time) == [show.current()]

    // The picture still has all that it's marking, and the speaker has all that's nearly due.
    expect sent.all(cue => cue.time < show.now - 0.75 or show.cues.has(cue))
    expect sent[sent.size - 1].next_time > show.now + 0.25 or show.now == 0.0
  }
}

test "whatever is heard is in sight, where it's heard" (moves: List<Move>, seed: Int) {
  var session = with_opening(seed, delay: 0.05)
  for move in one_by_one(moves) {
    if move.is_about_pausing() or move.is_about_pegs() { continue }
    _ = make(edit session, move)
    for event in session.show.current().events {
      heard = event.thing() else continue
      seen = session.show.things().filter(thing => thing.id == heard.id)
      expect seen.size == 1
      was_kicked = event is :knock(_) and not heard.is_root()
      expect if was_kicked { seen[0].flight?.from == heard.spot } else { seen[0] == heard }
    }
  }
}

test "whatever is done and whenever, what has gone is silent, and each tick is heard once" (
  moves: List<Move>,
  start: u8,
  delay: u8,
  seed: Int,
) {
  set_time_limit(120s)
  var session = with_opening(seed, delay: F64(delay) / 400.0)
  var ever_taken = Set<Int>(), taken_in_pause = Set<Int>(), gone = Set<Int>()
  session.play_until(start / 4)
  for move in one_by_one(moves) + [:rest, :play, :frame(255), :frame(255), :frame(255)] {
    if move.is_about_pegs() { continue }
    (seen, target) = (session.movable_things(), target_of(move, session))
    taken = seen.map(thing => thing.id).filter(id => move == :sweep or target == id)
    for cue in make(edit session, move) {
      expect cue.events.filter_map(event => event.thing()).all(thing => not gone.has(thing.id))
    }

    in_sight = session.movable_things().map(thing => thing.id)
    expect in_sight.all(id => not gone.has(id))
    for thing in seen {
      if not in_sight.has(thing.id) { gone.add(thing.id) }
    }

    for id in taken {
      ever_taken.add(id)
      taken_in_pause.add(id)
    }

    // Nothing else goes, and taking one thing moves no other.
    for thing in seen.filter(it => not ever_taken.has(it.id)) {
      expect if taken.is_empty() {
        in_sight.has(thing.id)
      } else {
        session.movable_things().has(thing)
      }
    }

    if session.show.paused is none { taken_in_pause.clear() }
    if session.show.is_at_rest() { expect in_sight.all(id => not taken_in_pause.has(id)) }
  }

  expect session.heard.map(cue => cue.tick) == List.filled_by(session.heard.size, tick => tick)
}

// Whatever the newest of these cues knocks or lands is seen on that spot, or leaving it. At rest,
// it may have just gone.
fn check_causes(session: Session, cues: [Cue]) {
  cue = cues.last() else return
  if session.show.is_at_rest() { return }
  for event in cue.events {
    heard = event.thing() else continue
    sight = session.seen(heard.id)
    was_kicked = event is :knock(_) and heard.is_loose()
    expect if was_kicked {
      sight.flight?.from == heard.spot
    } else {
      sight.spot == heard.spot and sight.flight == heard.flight
    }
  }
}

// A pegged thing is knocked exactly when its spot is reached, once it's down.
fn check_sounds(held: Thing, cue: Cue) {
  is_down = not (held.flight is some(flight) and cue.tick <= flight.lands_at)
  is_reached = plot.spot_reached(cue.getaway.phase, cue.tick) == held.spot
  expect cue.events.any(event => event is :knock(it) and it.id == held.id)
    == (is_down and is_reached)
}

test "whatever is done and whenever, what's seen pegged stays and sounds, and what sounds is seen" (
  moves: List<Move>,
  start: u8,
  delay: u8,
  seed: Int,
) {
  set_time_limit(120s)
  var session = with_opening(seed, delay: F64(delay) / 400.0)
  session.play_until(start / 4)
  for move in one_by_one(moves + [:play, :short_frames(15), :short_frames(15)]) {
    if move is :shift(_) { continue }
    let_go = if move is :peg(_) { none } else { target_of(move, session) }
    held = session.show.things()
      .filter(thing => thing.is_pegged and let_go != thing.id and move != :pull_pegs)
    cues = make(edit session, move)
    in_sight = session.show.things()
    expect in_sight.all(thing => let_go != thing.id or not thing.is_pegged)
    expect held.all(thing => in_sight.has(thing))
    check_causes(session, cues)
    for cue in cues {
      for thing in held { check_sounds(thing, cue) }
    }
  }
}

fn groove_in(placings: [Placing]) -> List<Placing> { placings.filter(it => it.kind == :bottle) }

fn groove_after(presses: [(F64, Int)]) -> List<Placing> {
  [4, 12, 20, 28].map(spot => pegged(:bottle, (spot + presses.sum(it => it.1)).floor_mod(32)))
}

// Each press has its time and its distance. The groove shows some of them, which leave out none
// that's a second old, and a link and what's remembered have them all.
fn check_groove(show: Show, presses: [(F64, Int)]) {
  due = presses.count(press => show.is_at_rest() or press.0 <= show.now - 1.0)
  seen = groove_in(show.things().map(thing => thing.placing()))
  expect List
    .filled_by(presses.size - due + 1, more => groove_after(presses[..due + more]))
    .has(seen)
  expect groove_in(show.layout()) == groove_after(presses)
  expect groove_in(show.pegged_layout()) == groove_after(presses)
}

// What's seen pegged is knocked exactly when the spot that it's seen on is reached.
fn check_knocks(show: Show) {
  cue = show.current()
  if cue.tick < 0 or show.rested_in == cue.tick { return }
  reached = plot.spot_reached(cue.getaway.phase, cue.tick)
  for thing in show.things().filter(it => it.kind == :bottle) {
    expect cue.events.has(:knock(thing)) == (reached == thing.spot)
  }
}

// The bottles are the groove, and only shifts are done to them.
fn spoils_groove(move: Move, session: Session) -> Bool {
  move is :pull_pegs | :drop_ahead(:bottle, _)
    or (target_of(move, session) is some(id) and session.seen(id).kind == :bottle)
}

test "whatever is done and whenever, the groove shifts as one, and what sounds is seen there" (
  moves: List<Move>,
  start: u8,
  delay: u8,
) {
  set_time_limit(120s)
  var session = with_bottles(delay: F64(delay) / 400.0), presses = List<(F64, Int)>()
  session.play_until(start / 4 - 1)
  for move in one_by_one(moves + [:short_frames(15), :short_frames(15)]) {
    if spoils_groove(move, session) { continue }
    before = session.show.things()
    cues = make(edit session, move)
    if move is :shift(shift) {
      presses.push((session.show.now, if shift == :later { 1 } else { -1 }))
      if not session.show.is_at_rest() and session.show.drop_tick() > 0 {
        expect session.show.things() == before
      }
    }

    check_causes(session, cues)
    check_groove(session.show, presses)
    check_knocks(session.show)
  }
}
