// Where style.css puts things, in windows of many shapes. test/fonts.mjs tries larger fonts.
import test_tabs { BoundingBox, BrowserTab, css, role, wait }
import ./page { open_yard, pick_from_menu, pixel_of, start_getaway }
import ./picture/space { Camera, Point, on_path, up }

with test_tabs

test "on a phone, everything fits, a tap drops, and an interrupted touch doesn't" {
  tab = open_yard()
  tab.resize(360, 700)
  wait(400ms)
  expect not tab.overflows_horizontally(css("html, .gauges, .controls"))
  tab.tap("Sweep")
  pixel = pixel_of(tab, on_path(28.0))
  tab.finger_down(css("#action"), pixel.x, pixel.y)
  tab.cancel_touch()
  expect tab.count(css(".slot .drawing")) == 4
  tab.finger_down(css("#action"), pixel.x, pixel.y)
  tab.finger_up()
  expect tab.is_visible(role(:button, "Bar 4, beat 3: duck"))
}

test "on a phone, the claw stomps above the gauges" {
  tab = open_yard()
  tab.resize(375, 553)
  wait(400ms)
  expect pixel_of(tab, on_path(0.0, outward: 112.0)).y < tab.bounding_box(css(".gauges")).y
}

// The labels of those controls that aren't wholly in a window of this size, or are under a notice.
fn controls_out_of_sight(tab: BrowserTab, width: Int, height: Int) -> List<Str> {
  tab.resize(width, height)
  ["Pause", "Sweep", "Peg", "More", "Duck", "Bottle", "Coconut", "Spoon", "Shell"].filter(label => {
    box = tab.bounding_box(if label == "Peg" { css(".peg-switch") } else { role(:button, label) })
    is_inside = 0.0 <= box.x <= F64(width) - box.width and 0.0 <= box.y <= F64(height) - box.height
    not is_inside
      or (tab.count(css(".toast")) > 0 and box.overlaps(tab.bounding_box(css(".toast"))))
  })
}

test "a small phone on its side shows Pause, Sweep, Peg and the tray" {
  tab = start_getaway()
  for (width, height) in [(667, 375), (740, 360), (568, 320)] {
    expect controls_out_of_sight(tab, width, height) == []
  }
}

// These lie on both sides of each size at which the layout changes.
test "from 568 by 320 up, Pause, Sweep, Peg and the tray are in sight, even beside a notice" {
  set_time_limit(180s)
  tab = open_yard()
  for _ in 0..12 { tab.press("1") }
  wait(400ms)
  for width in [568, 667, 800, 801, 960, 961, 1150, 1151, 1240, 1241, 1279, 1280, 1920] {
    for height in [320, 375, 480, 481, 800] {
      expect (width, height, controls_out_of_sight(tab, width, height)) == (width, height, [])
      expect not tab.overflows_horizontally(css("html, .controls"))
    }
  }

  expect tab.count(css(".toast")) == 1
}

// All that a thing and its peg may cover, wherever it lies in a pile on this spot.
fn box_of(spot: Int, yard: BoundingBox) -> BoundingBox {
  camera = Camera(yard.width, yard.height)
  middle = camera.project(on_path(F64(spot)) + up * 20.0)
  corner =
    camera.center + (middle - Point { x: 58.0, y: 49.0 + 26.0 * camera.squash }) * camera.scale
  BoundingBox {
    x: corner.x,
    y: corner.y,
    width: 122.0 * camera.scale,
    height: 122.0 * camera.scale,
  }
}

fn expect_start_in_the_clear(tab: BrowserTab, width: Int, height: Int) {
  tab.resize(width, height)
  (start, yard) = (tab.bounding_box(css(".start")), tab.bounding_box(css("#action")))
  covered = List.filled_by(32, spot => box_of(spot, yard)) + tab.bounding_boxes(css("header"))
  expect (width, height, covered.count(box => box.overlaps(start))) == (width, height, 0)
  expect start.y > 0.0 and start.x + start.width < yard.width and start.height >= 40.0
}

test "from 568 by 320 up, and on an upright phone, Start covers neither the title nor any thing" {
  set_time_limit(180s)
  tab = open_yard()
  for width in [568, 667, 750, 800, 801, 1000, 1280, 1920, 3440] {
    for height in [320, 375, 480, 481, 800, 1400] { expect_start_in_the_clear(tab, width, height) }
  }

  for (width, height) in [(360, 640), (390, 800), (567, 800)] {
    expect_start_in_the_clear(tab, width, height)
  }
}

test "on a small upright phone, Start covers neither the title nor any thing, and a tap starts" {
  set_time_limit(120s)
  tab = open_yard(address: "/#yard-7-r00r11r16r24C29C30C31C00C01z")
  for (width, height) in [(320, 550), (320, 568), (375, 553), (375, 667), (567, 550)] {
    expect_start_in_the_clear(tab, width, height)
    start = tab.bounding_box(css(".start"))
    expect start.x >= 0.0 and start.y + start.height <= F64(height)
  }

  tab.tap("Start the getaway")
  expect tab.is_visible("Pause")
}

test "at 568 by 320, Start covers none of a link's things on spots 9 to 24, and no notice covers a control" {
  set_time_limit(120s)
  ducks = List.filled_by(16, i => "D{(9 + i).zero_pad(2)}").join("")
  tab = open_yard(address: "/#yard-7-r00r11r16r24{ducks}z")
  tab.resize(568, 320)
  wait(400ms)
  start = tab.bounding_box(css(".start"))
  expect tab.count(css(".slot .peg")) == 16
    and not start.overlaps(tab.bounding_box(css(".caption")))

  // Nothing is drawn along its foot, where its shadow ends.
  for step in 0..(start.width / 3.0).to_int_clamped() {
    expect tab.color_at(css("#action"), start.x + 3.0 * F64(step), start.y + start.height + 4.0).a
      == 0
  }

  tab.press("1")
  pick_from_menu(tab, "Share")
  wait(400ms)
  expect tab.count(css(".toast")) == 2 and tab.bounding_boxes(css(".toast")).size == 1
  expect controls_out_of_sight(tab, 568, 320) == []
}
