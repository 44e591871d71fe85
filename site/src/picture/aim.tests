test "a toss skips the spots that are taken, and wraps round the lap" {
  things = clutter.Clutter().things
  expect [2, 4, 46].map(tick => free_spot_ahead(things, tick)) == [10, 12, 1]
}

// Tosses a duck, and returns the cues of the next five seconds, which is less than a lap.
fn cues_after_toss(take tossed: Show) -> List<show.Cue> {
  expect tossed.drop(:duck, spot_ahead(tossed))
  tossed.advance(0.0, 5.0)
  tossed.cues_after(tossed.now)
}

fn hits_duck(cue: show.Cue) -> Bool {
  cue.events.any(event => event is :knock(thing) and thing.kind == :duck)
}

test "with a wireless speaker, the crab under the pan backs into a tossed duck" {
  var story = Show(1)
  while story.current().getaway.phase != :muffled { story.advance(0.1, 0.45) }
  expect cues_after_toss(story).any(hits_duck)
}

test "at any moment and with any speaker, a toss is hit on this lap, unless the pan flips past it" {
  set_time_limit(120s)
  lookahead = each(0.2, 0.24, 0.45, 0.7)
  var story = Show(1)
  while story.now < 90.0 {
    story.advance(0.19, lookahead)
    expect cues_after_toss(story).any(cue => hits_duck(cue) or cue.getaway.phase == :flipping)
  }
}
