// Pegging and freeing, in time and too late.
import ./clutter { LooseKind, Thing }
import ./event { Event }
import ./lap
import ./playing { Session, first_shell, with_opening }
import ./plot
import ./show { Show }

test "a shell that's pegged at rest in tick 5 is knocked on ticks 6 and 70, and never lands" (
  seed: Int,
) {
  var session = with_opening(seed)
  session.rest_in(5)
  session.show.set_peg(first_shell, true)
  expect session.seen(first_shell)
    == Thing { id: first_shell, kind: :shell, spot: 3, is_pegged: true }
  session.play_until(70)
  expect session.knocks_of(first_shell) == [6, 70] and session.landings_of(first_shell) == []
  expect session.heard[12].events.all(event => event is not :landing(_))
}

test "a shell that's pegged too late is kicked, and is pegged only where it lands" (seed: Int) {
  var session = with_opening(seed, delay: 0.3)
  session.play_until_just_before(6)
  session.show.set_peg(first_shell, true)
  expect session.seen(first_shell) == Thing { id: first_shell, kind: :shell, spot: 3 }
  session.play_until(12)
  landed = session.seen(first_shell)
  expect landed.is_pegged and landed.spot != 3
  session.play_until(200)
  expect session.seen(first_shell) == landed and session.landings_of(first_shell) == [12]
  expect session.knocks_of(first_shell)
      .count(tick => tick > 12 and lap.spot_at(tick) == landed.spot)
    >= 2
}

test "a shell that's freed too late stays for that knock, unless the picture is at rest" (
  seed: Int,
) {
  is_at_rest = each(true, false)
  var session = with_opening(seed)
  session.show.set_peg(first_shell, true)
  if is_at_rest { session.rest_in(5) } else { session.play_until_just_before(6) }
  if each(true, false) {
    session.show.pull_pegs()
  } else {
    session.show.set_peg(first_shell, false)
  }

  expect not session.seen(first_shell).is_pegged
  session.play_until(76)
  expect session.knocks_of(first_shell)[0] == 6
  expect session.landings_of(first_shell)[0] == if is_at_rest { 12 } else { 76 }
}

test "a shell that's pegged while the picture runs on is pegged in place, if it rests in time" {
  (delay, spot_is_kept) = each((0.0, true), (0.3, false))
  var session = with_opening(1, delay: delay)
  session.play_until_just_before(6)
  session.show.pause(delay)
  session.show.set_peg(first_shell, true)
  session.rest()
  expect session.seen(first_shell).is_pegged
    and (session.seen(first_shell).spot == 3) == spot_is_kept
}

// A choice is counted from the pan, so that moves are often made just too late.
type Move =
  | wait(frames: u8)
  | pause
  | resume
  | drop_ahead(LooseKind, Bool)
  | peg(choice: u8)
  | free(choice: u8)
  | pick_up(choice: u8)
  | sweep
  | pull_pegs

pub fn choose(session: Session, choice: u8) -> Int {
  pan = lap.spot_at(max(session.show.current().tick, 0))
  ahead = session.show.things().sorted_by(thing => lap.spot_after(thing.spot, -pan))
  ahead[Int(choice) % 3].id
}

// Lets a frame pass, in which `held` has to stay as it is and sound if it's reached.
pub fn watch_frame(edit session: Session, held: [Thing]) {
  ticks_heard = session.heard.size
  session.wait(0.04)
  in_sight = session.show.things()
  expect held.all(thing => in_sight.has(thing))
  for cue in session.heard[ticks_heard..] {
    for thing in held {
      is_down = not (thing.flight is some(flight) and cue.tick <= flight.lands_at)
      is_reached = plot.spot_reached(cue.getaway.phase, cue.tick) == thing.spot
      expect cue.events.any(event => event is :knock(it) and it.id == thing.id)
        == (is_down and is_reached)
    }

    // Whatever is heard is seen on that spot, or leaving it. At rest, it may have just gone.
    if session.show.is_at_rest() { continue }
    for event in cue.events {
      heard = event.thing() else continue
      sight = session.seen(heard.id)
      was_kicked = event is :knock(_) and heard.is_loose()
      expect if was_kicked {
        sight.flight?.from == heard.spot
      } else {
        sight.spot == heard.spot and sight.flight == heard.flight
      }
    }
  }
}

test "whatever is done and whenever, what's seen pegged stays and sounds, and what sounds is seen" (
  moves: List<Move>,
  start: u8,
  delay: u8,
  seed: Int,
) {
  set_time_limit(120s)
  var session = with_opening(seed, delay: F64(delay) / 400.0), is_paused = false
  session.play_until(start / 4)
  for move in moves + [:resume, :wait(15), :wait(15)] {
    var held = session.show.things().filter(thing => thing.is_pegged)
    match move {
      :wait(frames) => for _ in 0..frames % 16 { watch_frame(edit session, held) }
      :pause => {
        if not is_paused { session.show.pause(session.delay) }
        is_paused = true
      }
      :resume => {
        session.show.resume()
        is_paused = false
      }
      :drop_ahead(kind, is_pegged) => {
        _ = session.show.drop(kind, lap.spot_at(session.show.drop_tick() + 4), is_pegged: is_pegged)
      }
      :peg(choice) => session.show.set_peg(choose(session, choice), true)
      :free(choice) | :pick_up(choice) => {
        id = choose(session, choice)
        held.retain(thing => thing.id != id)
        if move is :free(_) { session.show.set_peg(id, false) } else { session.show.pick_up(id) }
        expect session.show.things().all(thing => thing.id != id or not thing.is_pegged)
      }
      :sweep => session.show.sweep()
      :pull_pegs => {
        held.clear()
        session.show.pull_pegs()
      }
    }

    expect held.all(thing => session.show.things().has(thing))
  }
}
