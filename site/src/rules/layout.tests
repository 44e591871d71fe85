import ./playing { bottles, pegged, played, roots_and, ticks_where }
import ./show { Show }

test "four pegged bottles play the same groove on every lap, and outlast a whole story" (
  seed: Int,
) {
  cues = played(Show(seed, placings: bottles()), 560)
  groove = [0, 8, 22, 24, 32, 40, 48, 56]
  expect ticks_where(cues[..128], event => event is :knock(_))
    == groove + groove.map(tick => tick + 64)
  expect (cues[63].getaway.water, cues[127].getaway.water) == (980, 760)
  expect ticks_where(cues, event => event is :squelch(patch) and patch.spilled_at == 8)[0] == 70
  expect cues.find_where(cue => cue.getaway.water == 0) == 344
  expect ticks_where(cues, event => event == :toss)[0] == 360
  expect ticks_where(cues[360..], event => event is :knock(thing) and thing.spot == 4)[0] == 380
  expect cues[380].getaway.phase.is_covered
  expect cues[380..].any(cue => cue.getaway.water == 1200)
  expect cues.all(cue => cue.getaway.clutter.things.map(thing => thing.placing()) == bottles())
  expect ticks_where(cues, event => event is :landing(_)) == []
}

test "a loose coconut flies off a pegged duck, which is knocked again a lap later" (seed: Int) {
  pile = roots_and([pegged(:duck, 2), Placing { kind: :coconut, spot: 2 }])
  cues = played(Show(seed, placings: pile), 68)
  expect cues[4].events.filter_map(event => event.thing()?.kind) == [:duck, :coconut]
  expect cues[4].getaway.water == 1155
  expect ticks_where(cues[..64], event => event is :landing(_))[0] == 10
  expect cues[10].events.any(event => {
    event is :landing(thing)
      and thing.kind == :coconut
      and lap.beat_of(thing.spot) != lap.beat_of(2)
  })

  expect ticks_where(cues, event => event.thing()?.kind == :duck) == [4, 68]
}

test "a yard is impossible with 17 things, or with a root that's missing, added, moved or pegged" {
  duck = Placing { kind: :duck, spot: 5 }
  expect is_possible(roots + List.filled(16, duck)) and is_possible([duck] + roots)
  expect not is_possible(roots + List.filled(17, duck))
  expect not is_possible(roots[1..]) and not is_possible(roots + roots[..1])
  expect not is_possible([Placing { kind: :root, spot: 1 }] + roots[1..])
  expect not is_possible([pegged(:root, 0)] + roots[1..])
}
