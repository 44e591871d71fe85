import test_tabs { BoundingBox, BrowserTab, TestColor, becomes_true, css, open_tab, role, wait }
import ./page {
  bare_yard, click_at, color_of, is_root_at, is_water, open_yard, pixel_of, point_at, read_gauges,
  read_strip, slot_at, start_getaway,
}
import ./picture/space { Camera, Place, Point, on_path, up }

with test_tabs

test "the yard is painted again to fit the window" {
  tab = open_yard()
  tab.resize(700, 1000)
  wait(400ms)
  lid = color_of(tab, Place { x: 17.0, z: 63.0 }, canvas: "#roots")
  expect lid == TestColor { r: 0xec, g: 0x6d, b: 0x52, a: 255 }
  signpost = color_of(tab, space.on_ground(-0.89, 615.0) + up * 30.0, canvas: "#backdrop")
  expect signpost == TestColor { r: 0xa0, g: 0x6a, b: 0x45, a: 255 }
  expect is_water(color_of(tab, on_path(-1.9) + up * 45.0))
}

test "through any run of sizes the causes keep up, and the slow backdrop waits for the last" {
  tab = open_yard()
  for (width, height) in [(1200, 800), (600, 800), (600, 400), (1500, 900), (900, 700)] {
    tab.resize(width, height)
    wait(200ms)
    expect is_water(color_of(tab, on_path(-1.9) + up * 45.0))
    expect is_root_at(tab, pixel_of(tab, on_path(24.0) + up * 17.0))
    expect tab.attribute(css("#backdrop"), "width") == "1280"
  }

  wait(200ms)
  expect tab.attribute(css("#backdrop"), "width") == "900"
}

test "the pan waits for the start, goes round the yard, and stops for a pause" {
  tab = open_yard()
  wait(2s)
  expect is_water(color_of(tab, on_path(-1.9) + up * 45.0))

  // At 104 beats a minute, three seconds and the moment that it takes to stop make ten spots.
  tab.click("Start the getaway")
  wait(3s)
  tab.click("Pause")
  wait(2s)
  expect is_water(color_of(tab, on_path(8.3) + up * 45.0))
  expect not is_water(color_of(tab, on_path(-1.9) + up * 45.0))
}

test "the getaway waits while its tab is hidden" {
  tab = start_getaway()
  wait(3s)
  tab.hide()
  wait(4s)
  tab.show()
  wait(200ms)

  // It has been watched for 3.2 seconds in all.
  expect is_water(color_of(tab, on_path(8.8) + up * 45.0))
}

test "no part of the getaway goes unseen, however often and however long it's hidden" {
  tab = start_getaway()
  for i in 0..8 {
    tab.hide()
    wait(400ms * i)
    tab.show()
    wait(200ms)
  }

  // That's 1.6 seconds of watching.
  expect tab.name_of(css(".slot.playing")) == "Bar 1, beat 3: clear"
}

test "a knock leaves a sea-green stain behind the first root" {
  tab = start_getaway()
  wait(2s)
  stain = color_of(tab, on_path(-1.0))
  expect 50 < stain.a < 255 and stain.g > stain.r + 100

  // By the third bar it has settled, and moved to the canvas below.
  expect color_of(tab, on_path(-1.0), canvas: "#stains").a == 0
  wait(3s)
  settled = color_of(tab, on_path(-1.0), canvas: "#stains")
  expect 50 < settled.a < 255 and settled.g > settled.r + 100
}

test "the roots can still be seen after two laps of heavy spills" {
  set_time_limit(120s)
  tab = start_getaway()
  for _ in 0..11 { tab.press("3") }
  wait(19s)
  roots = [0.0, 11.0, 16.0, 24.0].map(spot => pixel_of(tab, on_path(spot) + up * 13.0))
  expect roots.count(pixel => is_root_at(tab, pixel)) == 4
}

test "the coconut lies on its spot until the pan kicks it away" {
  tab = start_getaway()
  coconut = on_path(27.0, outward: -13.0) + up * 25.0
  husk = TestColor { r: 0x8a, g: 0x56, b: 0x36, a: 255 }
  wait(5s)
  expect color_of(tab, coconut) == husk
  wait(5s)
  expect color_of(tab, coconut) != husk
}

test "the first bong is marked on the frame in which it sounds, and not before" {
  tab = open_tab("/")
  tab.click("Start the getaway")

  // One of the mark's rays is straight above the pan. The knock comes at 300 ms.
  ray = on_path(-1.25) + up * 150.0
  wait(280ms)
  expect color_of(tab, ray).a == 0
  wait(60ms)
  expect color_of(tab, ray) == TestColor { r: 0xc8, g: 0x40, b: 0x2f, a: 255 }
}

const duck_yellow = TestColor { r: 0xff, g: 0xd2, b: 0x3f, a: 255 }

test "a click near the path drops a duck on it, and a click on the duck takes it back" {
  tab = open_yard()
  click_at(tab, on_path(21.2, outward: 90.0))
  expect tab.is_visible("Pause")
  wait(1s)
  duck = on_path(21.0, outward: 13.0) + up * 18.0
  expect color_of(tab, duck) == duck_yellow

  tab.click("Pause")
  click_at(tab, duck)
  tab.hover("Sweep")
  expect color_of(tab, duck).a == 0
}

test "a ghost shows where a drop would land, until the pointer leaves" {
  tab = open_yard()
  ghost = on_path(21.0) + up * 18.0
  point_at(tab, on_path(21.0, outward: 90.0))
  expect 0 < color_of(tab, ghost).a < 255
  tab.hover("Sweep")
  expect color_of(tab, ghost).a == 0
}

test "a full yard says so once, and sweeping makes room" {
  tab = open_yard()
  for _ in 0..11 { tab.press("2") }
  expect tab.count(css(".toast")) == 0
  for _ in 0..2 { tab.press("2") }
  expect tab.count(css(".toast"), showing: "The yard is full.") == 1
  tab.press("s")
  wait(5s)
  tab.press("2")
  expect tab.count(css(".toast")) == 0
}

test "the strip shows the first lap, and sweeping leaves only the roots" {
  tab = open_yard()
  expect read_strip(tab).filter(label => not bare_yard.has(label)) == [
    "Bar 1, beat 2½: shell",
    "Bar 1, beat 4: shell",
    "Bar 2, beat 4: spoon",
    "Bar 3, beat 2½: shell",
    "Bar 4, beat 2½: coconut",
  ]
  expect tab.count(css(".slot .drawing")) == 9
  tab.click("Sweep")
  expect read_strip(tab) == bare_yard and tab.count(css(".slot .drawing")) == 4
}

test "the strip follows the pan, and shows what it spilled and kicked" {
  tab = start_getaway()

  // This is between the first shell, at 1.16 seconds, and the second, at 2 seconds.
  wait(1600ms)
  expect tab.name_of(css(".slot.playing")) == "Bar 1, beat 3: clear"
  labels = read_strip(tab)
  wet = labels.filter(label => label.ends_with("wet")).map(label => "{label.cut(':').0}")
  expect wet == ["Bar 1, beat 2", "Bar 4, beat 4½"] and tab.count(css(".patch")) == 2
  expect not labels.has("Bar 1, beat 2½: shell")
  expect labels.count(label => label.contains("shell")) == 3
}

test "a slot drops what's held and takes it back, by keyboard and while paused" {
  tab = start_getaway()
  tab.press("p")
  tab.press("s")
  tab.click("Spoon")
  expect tab.texts(css(".tray [aria-pressed=true]")) == ["Spoon"]
  tab.press_in("Bar 3, beat 1: root", "enter")
  expect tab.is_focused(role(:button, "Bar 3, beat 1: root, spoon")) and tab.is_visible("Play")
  tab.press("enter")
  expect read_strip(tab) == bare_yard
}

test "Shift and Enter pile a duck on a shell" {
  tab = open_yard()
  tab.press_in("Bar 1, beat 4: shell", "shift+enter")
  expect tab.is_focused(role(:button, "Bar 1, beat 4: shell, duck"))
}

test "a keyboard can make the same drops as a mouse, whatever is on the spot" {
  // These have a root, nothing, a shell and a coconut, and then each has a pile.
  spots = [0, 1, 3, 27, 0, 1, 3, 27]
  by_mouse = open_yard()
  for spot in spots { click_at(by_mouse, on_path(F64(spot), outward: 130.0)) }
  by_keys = open_yard()
  for spot in spots { by_keys.press_in(slot_at(spot), "shift+enter") }
  expect read_strip(by_keys) == read_strip(by_mouse)
  expect by_keys.count(css(".slot .drawing")) == 9 + spots.size
}

test "each number tosses the thing that its button names, ahead of the crab" {
  tab = start_getaway()
  tab.click("Sweep")
  for (label, slot) in [
    ("Duck", "2, beat 1½"), ("Bottle", "2, beat 2"), ("Coconut", "2, beat 3"),
    ("Spoon", "2, beat 3½"), ("Shell", "2, beat 4"),
  ] {
    tab.press(tab.attribute(label, "data-tip-keys") else "")
    expect tab.is_visible("Bar {slot}: {label.lower_ascii()}")
  }
}

test "a key that's held down acts only once" {
  tab = open_yard()
  tab.key_down("p")
  tab.key_repeat("p")
  tab.key_up("p")
  expect tab.is_visible("Pause")
}

// The picture comes to rest in tick 5, when the first shell's knock has already been planned.
pub fn pause_before_first_shell() -> BrowserTab {
  tab = start_getaway()
  wait(1s)
  tab.click("Pause")
  wait(1s)
  expect tab.name_of(css(".slot.playing")) == "Bar 1, beat 2: clear"
  expect read_gauges(tab)[0] == "1170 ml"
  tab
}

// What the strip says of each spot that has something loose on it.
fn read_loose_things(tab: BrowserTab) -> List<Text> {
  read_strip(tab).filter(label => hand.choices.any(kind => label.contains(kind.name)))
}

test "a sweep in a pause leaves only the roots, and nothing else is knocked on Play" {
  tab = pause_before_first_shell()
  shell = on_path(3.0) + up * 20.0
  expect color_of(tab, shell).a == 255
  tab.click("Sweep")
  expect read_loose_things(tab) == [] and tab.count(css(".slot .drawing")) == 4
  expect color_of(tab, shell).a < 255

  // The next root is knocked at 3.46 seconds.
  tab.click("Play")
  wait(2200ms)
  expect read_gauges(tab)[0] == "1170 ml"
  wait(400ms)
  expect read_gauges(tab)[0] == "1140 ml"
}

test "in a pause, a click on a slot takes back a shell that's about to be knocked" {
  tab = pause_before_first_shell()
  tab.click("Bar 1, beat 2½: shell")
  expect read_loose_things(tab) == [
    "Bar 1, beat 4: shell",
    "Bar 2, beat 4: spoon",
    "Bar 3, beat 2½: shell",
    "Bar 4, beat 2½: coconut",
  ]

  // The next shell is knocked at 2.03 seconds.
  tab.click("Play")
  wait(800ms)
  expect read_gauges(tab)[0] == "1170 ml"
  wait(400ms)
  expect read_gauges(tab)[0] == "1155 ml"
}

test "the gauges follow the first lap" {
  tab = start_getaway()
  expect tab.texts(css(".gauges dt")) == ["Water", "Pitch", "Pulse", "Lap", "Fled", "Escaped"]
  expect read_gauges(tab) == ["1200 ml", "D3", "104 bpm", "1", "0 m", "0 m"]

  // By now it has hit three roots, two shells and the spoon. The tempo was set just before the
  // last of those, with 1090 ml.
  wait(5200ms)
  expect read_gauges(tab) == ["1060 ml", "E3", "109 bpm", "1", "4 m", "0 m"]
}

test "the pan empties, lands on the thief, and is filled by the rain" {
  set_time_limit(180s)
  tab = start_getaway()
  tab.resize(390, 700)
  expect becomes_true(60s, () => tab.has_text(css(".caption"), "Oh."))
  expect tab.count(css(".slot.playing")) == 0
  expect becomes_true(2s, () => tab.has_text(css(".caption"), "Night has fallen"))

  // The high notes have left warm colors behind the roots.
  stains = [31.0, 10.0, 15.0, 23.0].map(spot => color_of(tab, on_path(spot), canvas: "#stains"))
  expect stains.any(stain => stain.r > stain.b)
  expect read_gauges(tab)[..2] == ["0 ml", "D6"]
  expect tab.color_at(css("#action"), 1.0, 1.0).a == 0
  expect becomes_true(20s, () => tab.has_text(css(".caption"), "Free water"))
  expect tab.color_at(css("#action"), 1.0, 1.0).a > 0
  expect becomes_true(20s, () => tab.has_text(css(".caption"), "The perfect crime"))
  expect read_gauges(tab)[1] == "D3"
}

test "on a phone, everything fits, a tap drops, and an interrupted touch doesn't" {
  tab = open_yard()
  tab.resize(360, 700)
  wait(400ms)
  expect not tab.overflows_horizontally(css("html, .gauges, .controls"))
  tab.tap("Sweep")
  pixel = pixel_of(tab, on_path(28.0))
  tab.finger_down(css("#action"), pixel.x, pixel.y)
  tab.cancel_touch()
  expect tab.count(css(".slot .drawing")) == 4
  tab.finger_down(css("#action"), pixel.x, pixel.y)
  tab.finger_up()
  expect tab.is_visible(role(:button, "Bar 4, beat 3: duck"))
}

test "on a phone, the claw stomps above the gauges" {
  tab = open_yard()
  tab.resize(375, 553)
  wait(400ms)
  expect pixel_of(tab, on_path(0.0, outward: 112.0)).y < tab.bounding_box(css(".gauges")).y
}

test "nothing that's done at random breaks the page" {
  set_time_limit(180s)
  start_getaway().run_random_steps(25)
}

// The labels of those controls that aren't wholly in a window of this size, or are under a notice.
pub fn controls_out_of_sight(tab: BrowserTab, width: Int, height: Int) -> List<Str> {
  tab.resize(width, height)
  ["Pause", "Sweep", "Peg", "More", "Duck", "Bottle", "Coconut", "Spoon", "Shell"].filter(label => {
    box = tab.bounding_box(if label == "Peg" { css(".peg-switch") } else { role(:button, label) })
    is_inside = 0.0 <= box.x <= F64(width) - box.width and 0.0 <= box.y <= F64(height) - box.height
    not is_inside
      or (tab.count(css(".toast")) > 0 and box.overlaps(tab.bounding_box(css(".toast"))))
  })
}

test "a small phone on its side shows Pause, Sweep, Peg and the tray" {
  tab = start_getaway()
  for (width, height) in [(667, 375), (740, 360), (568, 320)] {
    expect controls_out_of_sight(tab, width, height) == []
  }
}

// These lie on both sides of each size at which the layout changes.
test "from 568 by 320 up, Pause, Sweep, Peg and the tray are in sight, even beside a notice" {
  set_time_limit(180s)
  tab = open_yard()
  for _ in 0..12 { tab.press("1") }
  wait(400ms)
  for width in [568, 667, 800, 801, 960, 961, 1150, 1151, 1240, 1241, 1279, 1280, 1920] {
    for height in [320, 375, 480, 481, 800] {
      expect (width, height, controls_out_of_sight(tab, width, height)) == (width, height, [])
      expect not tab.overflows_horizontally(css("html, .controls"))
    }
  }

  expect tab.count(css(".toast")) == 1
}

// All that a thing and its peg may cover, wherever it lies in a pile on this spot.
fn box_of(spot: Int, yard: BoundingBox) -> BoundingBox {
  camera = Camera(yard.width, yard.height)
  middle = camera.project(on_path(F64(spot)) + up * 20.0)
  corner =
    camera.center + (middle - Point { x: 58.0, y: 49.0 + 26.0 * camera.squash }) * camera.scale
  BoundingBox {
    x: corner.x,
    y: corner.y,
    width: 122.0 * camera.scale,
    height: 122.0 * camera.scale,
  }
}

fn expect_start_in_the_clear(tab: BrowserTab, width: Int, height: Int) {
  tab.resize(width, height)
  (start, yard) = (tab.bounding_box(css(".start")), tab.bounding_box(css("#action")))
  covered = List.filled_by(32, spot => box_of(spot, yard)) + tab.bounding_boxes(css("header"))
  expect (width, height, covered.count(box => box.overlaps(start))) == (width, height, 0)
  expect start.y > 0.0 and start.x + start.width < yard.width and start.height >= 40.0
}

test "from 568 by 320 up, and on an upright phone, Start covers neither the title nor any thing" {
  set_time_limit(180s)
  tab = open_yard()
  for width in [568, 667, 750, 800, 801, 1000, 1280, 1920, 3440] {
    for height in [320, 375, 480, 481, 800, 1400] { expect_start_in_the_clear(tab, width, height) }
  }

  for (width, height) in [(360, 640), (390, 800), (567, 800)] {
    expect_start_in_the_clear(tab, width, height)
  }
}

test "on a small upright phone, Start covers neither the title nor any thing, and a tap starts" {
  set_time_limit(120s)
  tab = open_yard(address: "/#yard-7-r00r11r16r24C29C30C31C00C01z")
  for (width, height) in [(320, 550), (320, 568), (375, 553), (375, 667), (567, 550)] {
    expect_start_in_the_clear(tab, width, height)
    start = tab.bounding_box(css(".start"))
    expect start.x >= 0.0 and start.y + start.height <= F64(height)
  }

  tab.tap("Start the getaway")
  expect tab.is_visible("Pause")
}
