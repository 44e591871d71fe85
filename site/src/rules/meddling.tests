// What is heard after a change to the yard. pausing.tests has the changes that are made in a pause.
import ./layout { Placing }
import ./playing {
  bottles, first_shell, knocks_in, pegged, pegged_spots, played, roots_and, shift_by, ticks_where,
  with_bottles, with_opening,
}

test "a shell that's freed too late stays for that knock, unless the picture is at rest" (
  seed: Int,
) {
  is_at_rest = each(true, false)
  var session = with_opening(seed)
  session.show.set_peg(first_shell, true)
  if is_at_rest { session.rest_in(5) } else { session.play_until_just_before(6) }
  if each(true, false) {
    session.show.pull_pegs()
  } else {
    session.show.set_peg(first_shell, false)
  }

  expect not session.seen(first_shell).is_pegged
  session.play_until(76)
  expect session.knocks_of(first_shell)[0] == 6
  expect session.landings_of(first_shell)[0] == if is_at_rest { 12 } else { 76 }
}

test "before Start a shift shows at once, and the first lap is knocked on the new spots" {
  var show = Show(7, placings: bottles())
  shift_by(edit show, 1)
  expect pegged_spots(show) == [5, 13, 21, 29]
  cues = played(show, 63)
  expect knocks_in(cues) == [0, 10, 22, 26, 32, 42, 48, 58] and cues[63].getaway.water == 980
  expect ticks_where(cues, event => event is :landing(_)) == []
}

test "four shifts earlier put three bottles on top of roots, which spill for them" {
  var show = Show(7, placings: bottles())
  shift_by(edit show, -4)
  expect show.layout() == roots_and([0, 8, 16, 24].map(spot => pegged(:bottle, spot)))
  cues = played(show, 63)
  expect knocks_in(cues) == [0, 16, 22, 32, 48] and cues[63].getaway.water == 1055
}

test "five shifts earlier wrap round the lap, and five later come back" {
  var show = Show(7, placings: bottles())
  shift_by(edit show, -5)
  expect pegged_spots(show) == [31, 7, 15, 23]
  shift_by(edit show, 5)
  expect show.layout() == bottles()
}

test "a pegged duck and spoon leave a loose shell, and go on top of a coconut" {
  (shell, coconut) = (Placing { kind: :shell, spot: 2 }, Placing { kind: :coconut, spot: 3 })
  var show = Show(7, placings: roots_and([pegged(:duck, 2), pegged(:spoon, 2), shell, coconut]))
  shift_by(edit show, 1)
  expect show.layout() == roots_and([shell, coconut, pegged(:duck, 3), pegged(:spoon, 3)])
  cues = played(show, 6)
  expect (cues[4].getaway.water, cues[6].getaway.water) == (1155, 1120)
}

test "a shift in tick 12 shows within a second, moves the knocks and leaves the stains" {
  var session = with_bottles(delay: each(0.0, 0.3, 0.6))
  session.play_until(12)
  shift_by(edit session.show, 1)
  expect session.show.layout() == roots_and([5, 13, 21, 29].map(spot => pegged(:bottle, spot)))
  expect session.show.pegged_layout() == session.show.layout()
  for _ in 0..50 { session.wait(0.02) }
  expect pegged_spots(session.show) == [5, 13, 21, 29]
  session.play_until(74)
  expect knocks_in(session.heard[12..]) == [22, 26, 32, 42, 48, 58, 64, 74]
  expect ticks_where(session.heard, event => event is :squelch(patch) and patch.spilled_at == 8)
    == [70]
}

test "a shell that's pegged too late is shifted where it lands, or where it lay after a pause" {
  var unshifted = with_opening(1)
  unshifted.play_until(5)
  unshifted.show.set_peg(1, true)
  var session = copy unshifted
  shift_by(edit session.show, 1)
  expect session.show.layout().has(Placing { kind: :shell, spot: 3 })
  is_paused = each(true, false)
  if is_paused { session.rest_in(5) }
  session.play_until(12)
  unshifted.play_until(12)
  expect pegged_spots(session.show)
    == [if is_paused { 4 } else { lap.spot_after(pegged_spots(unshifted.show)[0], 1) }]
}

test "a shift moves what was pegged at the press, whatever is pegged or freed before it shows" {
  var session = with_opening(1)
  session.show.set_peg(6, true)
  session.play_until(14)
  shift_by(edit session.show, 1)
  session.show.set_peg(6, false)
  session.show.set_peg(8, true)
  if each(true, false) { session.rest_in(14) } else { session.play_until(18) }
  expect session.show.layout()[7..] == [pegged(:coconut, 27), Placing { kind: :shell, spot: 20 }]
}

test "with nothing pegged a shift changes nothing, even for a thing that was swept too late" {
  var session = with_opening(1)
  session.play_until(5)
  session.show.sweep()
  session.rest_in(5)
  before = copy session.show
  expect not session.show.shift(each(Shift.earlier, Shift.later))
  expect session.show == before
}
