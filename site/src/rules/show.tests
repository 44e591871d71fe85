const lookahead = 0.25

fn kinds_at(show: Show, spot: Spot) -> List<clutter.Kind> {
  show.things().filter(thing => thing.spot == spot).map(thing => thing.kind)
}

test "a knock is planned early, but isn't shown until its time" {
  var show = Show(1)
  show.advance(0.29, lookahead)
  expect show.newest().getaway.water == 1170 and show.current().getaway.water == 1200
  show.advance(0.02, lookahead)
  expect show.current().getaway.water == 1170 and show.current().last_knock_time == 0.3
  expect 0.0 < show.progress() < 0.1
}

test "dropping and picking up show at once" {
  var show = Show(1)
  show.advance(0.5, lookahead)
  expect show.drop(:duck, 20)
  show.pick_up(4)
  expect kinds_at(show, 20) == [:duck] and kinds_at(show, 14).is_empty()
}

test "a shell that's picked up too late stays until it has been heard" {
  var show = Show(1)

  // The shell on spot 3 is knocked at 1.16 seconds.
  show.advance(1.0, lookahead)
  show.pick_up(1)
  expect kinds_at(show, 3) == [:shell]
  show.advance(0.4, lookahead)
  expect not has_id(show.things(), 1)
}

type Move = wait(u8) | drop_ahead(LooseKind) | sweep

fn make(edit show: Show, move: Move) {
  match move {
    :wait(milliseconds) => show.advance(F64(milliseconds) / 1000.0, lookahead)
    :drop_ahead(kind) => _ = show.drop(kind, lap.spot_at(show.future.tick + 4))
    :sweep => show.sweep()
  }
}

test "whatever is heard is in sight, where it's heard" (moves: List<Move>, seed: Int) {
  var show = Show(seed)
  for move in moves {
    make(edit show, move)
    for event in show.current().events {
      heard = event.thing() else continue
      seen = show.things().filter(thing => thing.id == heard.id)
      expect seen.size == 1
      was_kicked = event is :knock(_) and not heard.is_root()
      expect if was_kicked { seen[0].flight?.from == heard.spot } else { seen[0] == heard }
    }
  }
}

test "the cue that's shown is the one that the speaker was given for that moment" (
  moves: List<Move>,
  seed: Int,
) {
  var show = Show(seed)
  var sent = copy show.cues
  for move in moves {
    make(edit show, move)
    sent_until = sent[sent.size - 1].time
    sent.extend(show.cues_after(sent_until))
    expect sent.filter(cue => cue.time <= show.now < cue.next_time) == [show.current()]

    // The picture still has all that it's marking, and the speaker has all that's nearly due.
    expect sent.all(cue => cue.time < show.now - 0.75 or show.cues.has(cue))
    expect sent[sent.size - 1].next_time > show.now + lookahead or show.now == 0.0
  }
}

test "through a whole story, no beat is 2% longer or shorter than the one before" {
  var show = Show(1)
  show.advance(0.0, 120.0)
  stomps = show.cues.filter(cue => cue.events.has(:stomp)).map(cue => cue.time)
  beats = List.filled_by(stomps.size - 1, i => stomps[i + 1] - stomps[i])
  expect beats.max()?.round_to(2) == 0.58 and beats.min()?.round_to(2) == 0.38
  for i in 1..beats.size { expect (beats[i] / beats[i - 1]).is_near(1.0, 0.02) }
}

test "the cues after a time leave out one that's exactly at it" {
  var show = Show(1)
  show.advance(0.0, 0.7)
  expect show.cues_after(0.3).map(cue => cue.tick) == [1, 2]
}

test "a paused picture runs on for as long as the speaker takes, and 40 ms more" {
  var show = Show(1)
  show.advance(1.0, lookahead)
  show.pause(0.3)
  show.advance(0.2, lookahead)
  expect not show.is_at_rest()
  for _ in 0..3 { show.advance(0.2, lookahead) }
  expect show.is_at_rest() and show.now.is_near(1.34, 1e-9)
  show.resume()
  show.advance(0.2, lookahead)
  expect not show.is_at_rest() and show.now.is_near(1.54, 1e-9)
}
