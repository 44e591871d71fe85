import ../rules/playing { whole_story }

fn is_down(place: Place) -> Bool { place.z.is_near(0.0, 0.001) }

test "each part strikes the ground at the instant that it's heard, and not before" {
  cues = whole_story(1)
  for i in 1..cues.size {
    (before, now) = (Pose { cue: cues[i - 1], progress: 0.8 }, Pose { cue: cues[i], progress: 0.0 })
    events = cues[i].events
    expect events.has(:stomp) == (is_down(now.fist()) and not is_down(before.fist()))
    expect events.has(:thump) == (is_down(now.tail()) and not is_down(before.tail()))
    expect events.has(:scrape) == (is_down(now.grip()) and not is_down(before.grip()))
    expect events.has(:snap) == (now.gape() == 0.0 and before.gape() > 0.3)
    for leg in 0..gait.leg_count {
      expect events.has(:step(leg)) == (is_down(now.foot(leg)) and not is_down(before.foot(leg)))
    }

    if events.has(:rebound) {
      expect is_down(now.pan().at(0.0, 0.0, -pan_depth / 2.0))
      expect before.pan().origin.z > now.pan().origin.z + 5.0
    }
  }
}

test "the pan or the tail is touching whatever is knocked" {
  for cue in whole_story(1) {
    pose = Pose { cue, progress: 0.0 }
    for event in cue.events {
      :knock(thing) = event else continue
      place = on_path(F64(thing.spot))
      gap = if cue.getaway.phase.is_covered {
        (place - Place { ..pose.tail(), z: 0.0 }).length() - tail_radius
      } else {
        (place - Place { ..pose.pan().origin, z: 0.0 }).length() - pan_radius
      }

      // Everything in the yard is at least this far from its middle to its edge.
      expect 0.0 < gap < 16.0
    }
  }
}

test "the pan never jumps between ticks, even as it flips" {
  cues = whole_story(1)
  for i in 1..cues.size {
    before = Pose { cue: cues[i - 1], progress: 1.0 }.pan()
    after = Pose { cue: cues[i], progress: 0.0 }.pan()
    expect (after.at(pan_radius, 0.0, 0.0) - before.at(pan_radius, 0.0, 0.0)).length() < 0.001
  }
}

test "a planted foot doesn't slide" {
  cues = whole_story(1)
  landed = Pose { cue: cues[1], progress: 0.0 }.foot(0)
  expect (Pose { cue: cues[3], progress: 0.9 }.foot(0) - landed).length() < 0.001
}
