test "a toss skips the spots that are taken, and wraps round the lap" {
  things = clutter.Clutter().things
  expect [2, 4, 46].map(tick => free_spot_ahead(things, tick)) == [10, 12, 1]
}

// Tosses a duck, and returns the cues of the next five seconds, which is less than a lap.
fn cues_after_toss(take tossed: Show) -> List<show.Cue> {
  expect tossed.drop(:duck, spot_ahead(tossed))
  tossed.advance(0.0, 5.0)
  tossed.cues_after(tossed.now)
}

fn hits_duck(cue: show.Cue) -> Bool {
  cue.events.any(event => event is :knock(thing) and thing.kind == :duck)
}

test "with a wireless speaker, the crab under the pan backs into a tossed duck" {
  var story = Show(1)
  while story.current().getaway.phase != :muffled { story.advance(0.1, 0.45) }
  expect cues_after_toss(story).any(hits_duck)
}

test "at any moment and with any speaker, a toss is hit on this lap, unless the pan flips past it" {
  set_time_limit(120s)
  lookahead = each(0.2, 0.24, 0.45, 0.7)
  var story = Show(1)
  while story.now < 90.0 {
    story.advance(0.19, lookahead)
    expect cues_after_toss(story).any(cue => hits_duck(cue) or cue.getaway.phase == :flipping)
  }
}

test "a click follows a spoon's handle as it spins through the air, and passes beside it" {
  var story = Show(1)
  camera = Camera(1280.0, 688.0)
  while story.things()[4].flight is none { story.advance(0.01, 0.2) }
  story.advance(each(0.1, 0.2, 0.3, 0.5), 0.2)
  spoon = story.things()[4]
  spun = perch_of(spoon, story.playhead())
  middle = camera.project(spun.place + space.up * sprites.height_of_middle)

  // The handle's end is further out than a near miss reaches.
  is_touched = [-0.7, 0.7].map(angle => {
    point = middle + space.on_picture(spun.turn + angle, 34.0)
    aim_at(camera.center + point * camera.scale, camera, story) == :touch(spoon)
  })

  expect is_touched == [true, false]
}
