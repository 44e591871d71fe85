// When a change shows, and what a link has of it.
import ./layout { Placing }
import ./playing {
  first_shell, knocks_in, pegged, pegged_spots, roots_and, shift_by, ticks_where, with_bottles,
  with_opening,
}

fn kinds_at(show: Show, spot: Spot) -> List<clutter.Kind> {
  show.things().filter(thing => thing.spot == spot).map(thing => thing.kind)
}

test "dropping and picking up show at once" {
  var show = Show(1)
  show.advance(0.5, lookahead)
  expect show.drop(:duck, 20)
  show.pick_up(4)
  expect kinds_at(show, 20) == [:duck] and kinds_at(show, 14).is_empty()
}

test "a shell that's picked up too late stays until it has been heard" {
  var show = Show(1)

  // The shell on spot 3 is knocked at 1.16 seconds.
  show.advance(1.0, lookahead)
  show.pick_up(1)
  expect kinds_at(show, 3) == [:shell]
  show.advance(0.4, lookahead)
  expect not has_id(show.things(), 1)
}

test "a shell that's pegged too late is kicked, and is pegged only where it lands" (seed: Int) {
  var session = with_opening(seed, delay: 0.3)
  session.play_until_just_before(6)
  session.show.set_peg(first_shell, true)
  expect session.seen(first_shell) == Thing { id: first_shell, kind: :shell, spot: 3 }
  session.play_until(12)
  landed = session.seen(first_shell)
  expect landed.is_pegged and landed.spot != 3
  session.play_until(200)
  expect session.seen(first_shell) == landed and session.landings_of(first_shell) == [12]
  expect session.knocks_of(first_shell)
      .count(tick => tick > 12 and lap.spot_at(tick) == landed.spot)
    >= 2
}

test "a bottle whose knock is too late to cancel is seen pegged on its old spot for it" {
  var session = with_bottles()
  session.play_until(7)
  shift_by(edit session.show, -1)
  session.play_until(8)
  expect knocks_in(session.heard) == [0, 8] and pegged_spots(session.show) == [4, 12, 20, 28]
  session.play_until(9)
  expect pegged_spots(session.show) == [3, 11, 19, 27]
}

test "a pegged duck that's still falling is shifted with the rest, and lands on its tick" {
  var session = with_bottles()
  session.play_until(12)
  lands_at = session.show.drop_tick() + 2
  expect session.show.drop(:duck, 31, is_pegged: true)
  shift_by(edit session.show, 1)
  expect pegged_spots(session.show) == [4, 12, 20, 28, 31]
  session.play_until(lands_at)
  expect pegged_spots(session.show) == [5, 13, 21, 29, 0]
  expect ticks_where(session.heard, event => event is :landing(duck) and duck.spot == 0)
    == [lands_at]
}

test "a layout is the yard that's seen, though a kick is planned or a thing is in the air" (
  seed: Int,
) {
  var show = Show(seed)

  // The shell on spot 3 is knocked at 1.16 seconds.
  show.advance(1.1, 0.5)
  expect show.drop(:duck, 20, is_pegged: true)
  expect show.layout() == layout.opening + [pegged(:duck, 20)]
  show.advance(0.1, 0.5)
  expect show.things()[1].flight?.lands_at == 12 and show.layout()[1].spot == show.things()[1].spot
}

test "a layout leaves out what was swept too late, which would make it a yard of 17" {
  var show = Show(1)
  show.advance(1.1, 0.2)
  show.sweep()
  for _ in 0..16 { expect show.drop(:duck, 20) }
  expect show.things().size == 21
  expect show.layout() == roots_and(List.filled(16, Placing { kind: :duck, spot: 20 }))
}
