const lookahead = 0.25

fn kinds_at(show: Show, spot: Spot) -> List<clutter.Kind> {
  show.things().filter(thing => thing.spot == spot).map(thing => thing.kind)
}

test "a knock is planned early, but isn't shown until its time" {
  var show = Show(1)
  show.advance(0.29, lookahead)
  expect show.newest().getaway.water == 1170 and show.current().getaway.water == 1200
  show.advance(0.02, lookahead)
  expect show.current().getaway.water == 1170 and show.current().last_knock_time == 0.3
  expect 0.0 < show.progress() < 0.1
}

test "dropping and picking up show at once" {
  var show = Show(1)
  show.advance(0.5, lookahead)
  expect show.drop(:duck, 20)
  show.pick_up(4)
  expect kinds_at(show, 20) == [:duck] and kinds_at(show, 14).is_empty()
}

test "a shell that's picked up too late stays until it has been heard" {
  var show = Show(1)

  // The shell on spot 3 is knocked at 1.16 seconds.
  show.advance(1.0, lookahead)
  show.pick_up(1)
  expect kinds_at(show, 3) == [:shell]
  show.advance(0.4, lookahead)
  expect not has_id(show.things(), 1)
}

test "through a whole story, no beat is 2% longer or shorter than the one before" {
  var show = Show(1)
  show.advance(0.0, 120.0)
  stomps = show.cues.filter(cue => cue.events.has(:stomp)).map(cue => cue.time)
  beats = List.filled_by(stomps.size - 1, i => stomps[i + 1] - stomps[i])
  expect beats.max()?.round_to(2) == 0.58 and beats.min()?.round_to(2) == 0.38
  for i in 1..beats.size { expect (beats[i] / beats[i - 1]).is_near(1.0, 0.02) }
}

test "the cues after a time leave out one that's exactly at it" {
  var show = Show(1)
  show.advance(0.0, 0.7)
  expect show.cues_after(0.3).map(cue => cue.tick) == [1, 2]
}

test "a paused picture runs on for as long as the speaker takes, and 40 ms more" {
  var show = Show(1)
  show.advance(1.0, lookahead)
  show.pause(0.3)
  show.advance(0.2, lookahead)
  expect not show.is_at_rest()
  for _ in 0..3 { show.advance(0.2, lookahead) }
  expect show.is_at_rest() and show.now.is_near(1.34, 1e-9)
  show.resume()
  show.advance(0.2, lookahead)
  expect not show.is_at_rest() and show.now.is_near(1.54, 1e-9)
}
