// Pegging and freeing, in time and too late.
import ./clutter { MovableKind, Thing }
import ./event { Event }
import ./lap
import ./playing { Session, first_shell, with_opening }
import ./plot
import ./show { Show }

test "a shell that's pegged at rest in tick 5 is knocked on ticks 6 and 70, and never lands" (
  seed: Int,
) {
  var session = with_opening(seed)
  session.rest_in(5)
  session.show.set_peg(first_shell, true)
  expect session.seen(first_shell)
    == Thing { id: first_shell, kind: :shell, spot: 3, is_pegged: true }
  session.play_until(70)
  expect session.knocks_of(first_shell) == [6, 70] and session.landings_of(first_shell) == []
  expect session.heard[12].events.all(event => event is not :landing(_))
}

test "a shell that's pegged too late is kicked, and is pegged only where it lands" (seed: Int) {
  var session = with_opening(seed, delay: 0.3)
  session.play_until_just_before(6)
  session.show.set_peg(first_shell, true)
  expect session.seen(first_shell) == Thing { id: first_shell, kind: :shell, spot: 3 }
  session.play_until(12)
  landed = session.seen(first_shell)
  expect landed.is_pegged and landed.spot != 3
  session.play_until(200)
  expect session.seen(first_shell) == landed and session.landings_of(first_shell) == [12]
  expect session.knocks_of(first_shell)
      .count(tick => tick > 12 and lap.spot_at(tick) == landed.spot)
    >= 2
}

test "a shell that's freed too late stays for that knock, unless the picture is at rest" (
  seed: Int,
) {
  is_at_rest = each(true, false)
  var session = with_opening(seed)
  session.show.set_peg(first_shell, true)
  if is_at_rest { session.rest_in(5) } else { session.play_until_just_before(6) }
  if each(true, false) {
    session.show.pull_pegs()
  } else {
    session.show.set_peg(first_shell, false)
  }

  expect not session.seen(first_shell).is_pegged
  session.play_until(76)
  expect session.knocks_of(first_shell)[0] == 6
  expect session.landings_of(first_shell)[0] == if is_at_rest { 12 } else { 76 }
}

test "a shell that's pegged while the picture runs on is pegged in place, if it rests in time" {
  (delay, spot_is_kept) = each((0.0, true), (0.3, false))
  var session = with_opening(1, delay: delay)
  session.play_until_just_before(6)
  session.show.pause(delay)
  session.show.set_peg(first_shell, true)
  session.rest()
  expect session.seen(first_shell).is_pegged
    and (session.seen(first_shell).spot == 3) == spot_is_kept
}
