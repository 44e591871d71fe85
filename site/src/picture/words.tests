import test_tabs { css, open_tab, wait }
import ../rules/clutter { Kind, Thing }
import ../rules/event { Event }
import ./aim
import ./blooms

// These are the sizes of the yard, and not of the window.
fn any_camera() -> Camera {
  (width, height) =
    each((1280.0, 688.0), (390.0, 545.0), (320.0, 290.0), (568.0, 224.0), (3440.0, 1200.0))
  Camera(width, height)
}

fn story_with(tosses: Int, seed: Int) -> Show {
  var story = Show(seed)
  for i in 0..tosses { _ = story.drop(Kind.all[1 + i % 5], aim.spot_ahead(story)) }
  story
}

fn is_pan_word(event: Event) -> Bool { event is :knock(_) | :toss | :crash }

// The last time that the pan had a word, if that can still be read.
fn last_pan_word(story: Show) -> Cue? {
  story.cues.last_where(cue => 0.0 <= story.now - cue.time < 0.75 and cue.events.any(is_pan_word))
}

fn expect_pan_word(words: Words, story: Show) {
  cue = last_pan_word(story) else return
  texts = words.showing.filter(word => word.time == cue.time).map(word => word.text)
  if cue.events.has(:toss) { expect texts.has("whoosh") }
  if cue.events.has(:crash) { expect texts.has("CLANG!") }
  if cue.events.any(event => event is :knock(_)) {
    expect texts.count(text => text is "bong" | "bang" | "bing" | "bink!" | "dunk") == 1
  }
}

// Points round the pan's rim, inside which all of its water is seen.
fn rim_of(story: Show, camera: Camera) -> List<Point> {
  frame = Pose { cue: story.current(), progress: story.progress() }.pan()
  List.filled_by(16, i => {
    edge = on_picture(tau * F64(i) / 16.0, pan_radius)
    camera.project(frame.at(edge.x, edge.y, pan_depth / 2.0))
  })
}

test "through a whole story, words are large enough, keep their places, stay off the water, and never come back" {
  set_time_limit(120s)
  camera = any_camera()
  var story = story_with(each(0, 11), each(1, 2)), words = Words(camera)
  while story.now < 70.0 {
    (before, then) = (copy words.showing, story.now)
    story.advance(0.04, 0.2)
    words.follow(story)
    expect_pan_word(words, story)
    rim = rim_of(story, camera)
    for word in words.showing {
      expect before.has(word) or then < word.time <= story.now
      expect story.now - word.time < 0.75
      expect 24.0 * word.size(camera) * camera.scale >= 9.0
      if story.current().getaway.water == 0 { continue }
      expect rim.all(point => word.room(camera).is_clear_of(Room.between(point, point)))
    }
  }
}

test "in an untouched story, nine words in ten are shown until they fade" {
  set_time_limit(120s)
  var story = Show(1), words = Words(any_camera()), owed = 0, read = 0
  while story.now < 70.0 {
    then = story.now
    story.advance(0.1, 0.2)
    words.follow(story)
    owed += story.cues.filter(cue => then < cue.time <= story.now).sum(cue => words_of(cue).size)
    read += words.showing.count(word => then < word.time + 0.5 <= story.now)
  }

  expect owed > 200 and read * 10 > owed * 9
}

// A crash comes with the pan on the ground or on the crab, and has the largest word.
test "wherever the pan is, in any yard, there's room for a crash and a knock at once" {
  set_time_limit(120s)
  width = each(1.0, 260.0, 320.0, 390.0, 568.0, 1000.0, 1200.0, 1900.0, 5000.0)
  height = each(1.0, 224.0, 361.0, 433.0, 545.0, 685.0, 3000.0)
  var story = Show(1)
  story.advance(0.0, 70.0)
  crashes = story.cues.filter(cue => cue.events.has(:crash))
  expect crashes.size == 2
  events: List<Event> = [:crash, :knock(Thing { id: 0, kind: :root, spot: 0 })]
  for crash in crashes {
    for tick in 0..lap.ticks_per_lap by lap.ticks_per_spot {
      var words = Words(Camera(width, height))
      for word in words_of(Cue { ..copy crash, tick, events: copy events }) { words.add(word) }
      expect words.showing.size == 2
    }
  }
}

test "while the window is resized, the pan's newest word shows, and no word comes back" {
  set_time_limit(120s)
  var story = story_with(11, 1), words = Words(Camera(1280.0, 688.0))
  while story.now < 70.0 {
    story.advance(0.1, 0.2)
    words.follow(story)
    before = copy words.showing
    words.refit(words.camera)
    expect words.showing == before
    words.refit(Camera(900.0 + 600.0 * (3.0 * story.now).sin(), 600.0))
    expect words.showing.last_where(word => word.mark.is_on_pan)?.mark
      == before.last_where(word => word.mark.is_on_pan)?.mark
    expect words.showing.all(word => {
      before.has(word) or (word.mark.is_on_pan and word.time == last_pan_word(story)?.time)
    })
  }
}

test "every color of a word stands out from its halo, and a dark one is left alone" {
  halo = colors.rgb(0xfb, 0xf3, 0xdf)
  expect blooms.pigments.all(pigment => palette.contrast(legible(pigment), halo) >= 3.0)
  expect legible("#c8402f") == colors.rgb(0xc8, 0x40, 0x2f)
}

test "in a window of any shape, the words know where the panels are" with test_tabs {
  set_time_limit(120s)

  // The last of these is refused with a notice.
  tab = open_tab("/")
  for _ in 0..12 { tab.press("1") }
  wait(400ms)
  for (width, height) in [(390, 800), (800, 1080), (1280, 650), (1280, 800), (2560, 1440)] {
    tab.resize(width, height)
    yard = tab.bounding_box(css("#action"))
    camera = Camera(yard.width, yard.height)
    for box in tab.bounding_boxes(css("header, .gauges, .toast")) {
      if not box.overlaps(yard) { continue }
      room =
        Room.of_pixels(camera, Point { x: box.x, y: box.y }, Point { x: box.width, y: box.height })
      expect panels(camera).any(panel => room.is_inside(panel))
    }
  }
}

test "a new show has none of the last one's words" {
  var story = Show(1), words = Words(Camera(1280.0, 688.0))
  story.advance(1.2, 0.2)
  words.follow(story)
  expect words.showing.size == 2
  story = Show(1)
  words.follow(story)
  expect words.showing.is_empty()
  story.advance(0.4, 0.2)
  words.follow(story)
  expect words.showing.map(word => word.text) == ["bong"]
}
