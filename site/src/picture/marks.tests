import test_tabs { BoundingBox, css, open_tab, wait }
import ../page { color_of, looks_like }
import ../rules/playing { bottles, played, whole_story }
import ./watching { Viewer }

// Whether the page's canvas has each of an event's marks. Another mark may cover some of the rays.
pub fn is_on_canvas(viewer: Viewer, event: Event, cue: Cue) -> Bool {
  marks_for(event, Pose { cue, progress: 0.0 }).all(mark => {
    reach = Mark { ..mark, age: viewer.show.now - cue.time }.reach()
    [90.0, 60.0, 120.0, 30.0, 150.0].any(degrees => {
      ray = on_picture(-pi * degrees / 180.0, 0.9 * reach)
      looks_like(color_of(viewer.tab, mark.place, offset: ray), mark.color)
    })
  })
}

test "a knock is marked from the instant it sounds, where the thing lay" {
  var story = Show(1)

  // The shell on spot 3 is knocked at 1.16 seconds.
  story.advance(1.155, 1.0)
  expect showing(story).all(mark => mark.word is none)
  story.advance(0.01, 1.0)
  worded = showing(story).filter(mark => mark.word is not none)
  expect worded.map(mark => mark.word) == ["bong", "clink"]
  expect (worded[1].place - space.on_path(3.0)).length() < 0.001
}

test "through a whole story, no sound's cause is off the edge of any screen" {
  (width, height) = each((1280.0, 690.0), (360.0, 480.0), (844.0, 320.0), (3440.0, 1200.0))
  camera = space.Camera(width, height)
  stories = List.filled_by(24, i => (i % 8, i / 8))
  var flips = Set<Int>()
  for cue in stories.flat_map(((seed, ducks)) => whole_story(seed, ducks: ducks)) {
    if cue.events.has(:toss) and cue.getaway.phase == :flipping { flips.add(cue.tick % 64) }
    for mark in cue.events.flat_map(event => marks_for(event, Pose { cue, progress: 0.0 })) {
      pixel = camera.center + camera.project(mark.place) * camera.scale
      expect 0.0 < pixel.x < width and 0.0 < pixel.y < height
    }
  }

  // The pan flies highest as it flips, and these are all the places where it can.
  expect flips == Set.of([8, 24, 40, 56])
}

test "in a window of any shape, no panel or notice covers a sound's cause" with test_tabs {
  set_time_limit(120s)
  places = whole_story(1).flat_map(cue => {
    cue.events.flat_map(event => marks_for(event, Pose { cue, progress: 0.0 })).map(it => it.place)
  })

  // The last of these is refused with a notice.
  tab = open_tab("/")
  for _ in 0..12 { tab.press("1") }
  for width in [320, 375, 667, 800, 844, 1024, 1279, 1280, 1366, 1920] {
    for height in [320, 390, 481, 553, 650, 800, 1080] {
      tab.resize(width, height)
      yard = tab.bounding_box(css("#action"))
      camera = space.Camera(yard.width, yard.height)
      covers = [".gauges", ".dock", ".toast"].map(selector => tab.bounding_box(css(selector)))
      hidden = covers.map(cover => places.count(place => {
        pixel = camera.center + camera.project(place) * camera.scale
        cover.overlaps(BoundingBox {
          x: yard.x + pixel.x,
          y: yard.y + pixel.y,
          width: 1.0,
          height: 1.0,
        })
      }))

      expect (width, height, hidden) == (width, height, [0, 0, 0])
    }
  }
}

// Where to look for an event's cause, and how far from there its mark may be.
fn cause_of(event: Event, pose: Pose) -> (Place, F64) {
  match event {
    :stomp | :snap => (pose.fist(), 15.0)
    :step(leg) => (pose.foot(leg), 1.0)
    :thump => (pose.tail(), 1.0)
    :scrape => (pose.grip(), 1.0)
    :rebound | :toss | :crash | :raindrop => (pose.pan().origin, 28.0)
    :knock(thing) | :landing(thing) => (space.on_path(F64(thing.spot)), 27.0)
    :splash(stain) | :squelch(stain) => (space.on_path(F64(stain.spot)), 49.0)
    :drizzle => (Place {}, space.path_radius)
  }
}

test "through a whole story, each mark is on its cause, and outlasts the longest frame" {
  for cue in whole_story(1) {
    pose = Pose { cue, progress: 0.0 }
    for event in cue.events {
      (cause, leeway) = cause_of(event, pose)
      marks = marks_for(event, pose)
      expect marks.any(mark => (mark.place - cause).length() < leeway)
      expect marks.all(mark => mark.reach() > 12.0 and Mark { ..mark, age: 0.2 }.weight() > 1.5)
    }
  }
}

test "the pan's word for a knock climbs as the bottles empty it, and is dunk once it's on the crab" {
  var changes = List<(Int, Int, Text)>()
  for cue in played(Show(7, placings: bottles()), 372) {
    knock = cue.events.first_where(event => event is :knock(_)) else continue
    word = marks_for(knock, Pose { cue, progress: 0.0 })[0].word else panic("it has no word")
    if changes.last()?.2 != word { changes.push((cue.tick, cue.getaway.water, word)) }
  }

  expect changes == [
    (0, 1170, "bong"),
    (88, 870, "bang"),
    (184, 540, "bing"),
    (278, 235, "bink!"),
    (372, 0, "dunk"),
  ]
}
