test "a knock is marked from the instant it sounds, where the thing lay" {
  var story = Show(1)

  // The shell on spot 3 is knocked at 1.16 seconds.
  story.advance(1.155, 1.0)
  expect showing(story).all(mark => mark.word is none)
  story.advance(0.01, 1.0)
  worded = showing(story).filter(mark => mark.word is not none)
  expect worded.map(mark => mark.word) == ["bong", "clink"]
  expect (worded[1].place - space.on_path(3.0)).length() < 0.001
}

test "through a whole story, no sound's cause is off the edge of any screen" {
  (width, height) = each((1280.0, 690.0), (360.0, 480.0), (844.0, 320.0), (3440.0, 1200.0))
  camera = space.Camera(width, height)
  var story = Show(each(0..8))
  story.advance(0.0, 90.0)
  for cue in story.cues {
    for mark in cue.events.flat_map(event => marks_for(event, Pose { cue, progress: 0.0 })) {
      pixel = camera.center + camera.project(mark.place) * camera.scale
      expect 0.0 < pixel.x < width and 0.0 < pixel.y < height
    }
  }
}

// Where to look for an event's cause, and how far from there its mark may be.
fn cause_of(event: Event, pose: Pose) -> (Place, F64) {
  match event {
    :stomp | :snap => (pose.fist(), 15.0)
    :step(leg) => (pose.foot(leg), 1.0)
    :thump => (pose.tail(), 1.0)
    :scrape => (pose.grip(), 1.0)
    :rebound | :toss | :crash | :raindrop => (pose.pan().origin, 28.0)
    :knock(thing) | :landing(thing) => (space.on_path(F64(thing.spot)), 27.0)
    :splash(stain) | :squelch(stain) => (space.on_path(F64(stain.spot)), 49.0)
    :drizzle => (Place {}, space.path_radius)
  }
}

test "through a whole story, each mark is on its cause, and outlasts the longest frame" {
  var story = Show(1)
  story.advance(0.0, 90.0)
  for cue in story.cues {
    pose = Pose { cue, progress: 0.0 }
    for event in cue.events {
      (cause, leeway) = cause_of(event, pose)
      marks = marks_for(event, pose)
      expect marks.any(mark => (mark.place - cause).length() < leeway)
      expect marks.all(mark => mark.reach() > 12.0 and Mark { ..mark, age: 0.2 }.weight() > 1.5)
    }
  }
}
