import ./playing { Session, played }

const lookahead = 0.25

test "a knock is planned early, but isn't shown until its time" {
  var show = Show(1)
  show.advance(0.29, lookahead)
  expect show.newest().getaway.water == 1170 and show.current().getaway.water == 1200
  show.advance(0.02, lookahead)
  expect show.current().getaway.water == 1170 and show.current().last_knock_time == 0.3
  expect 0.0 < show.progress() < 0.1
}

test "through a whole story, no beat is 2% longer or shorter than the one before" {
  var show = Show(1)
  show.advance(0.0, 120.0)
  stomps = show.cues.filter(cue => cue.events.has(:stomp)).map(cue => cue.time)
  beats = List.filled_by(stomps.size - 1, i => stomps[i + 1] - stomps[i])
  expect beats.max()?.round_to(2) == 0.58 and beats.min()?.round_to(2) == 0.38
  for i in 1..beats.size { expect (beats[i] / beats[i - 1]).is_near(1.0, 0.02) }
}

test "the cues after a time leave out one that's exactly at it" {
  var show = Show(1)
  show.advance(0.0, 0.7)
  expect show.cues_after(0.3).map(cue => cue.tick) == [1, 2]
}

test "a show that's opened from the end of a lap has the kicks that were to come" (
  seed: Int,
  delay: u8,
) {
  var session = Session { show: Show(seed), delay: F64(delay) / 400.0 }
  session.play_until(63)
  twin = Show(session.show.luck_to_come(), placings: session.show.layout())
  session.play_until(127)
  spots_in = session.heard[64..].map(cue => cue.getaway.clutter.things.map(thing => thing.spot))
  expect played(twin, 63).map(cue => cue.getaway.clutter.things.map(thing => thing.spot))
    == spots_in
}
