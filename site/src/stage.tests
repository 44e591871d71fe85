// What the canvases show.
import test_tabs { TestColor, css, open_tab, wait }
import ./page {
  click_pixel, color_of, is_root_at, is_water, looks_like, open_yard, pixel_of, point_at,
  read_gauges, slot_at, start_getaway,
}
import ./picture/space { Place, Point, on_path, up }

with test_tabs

test "the yard is painted again to fit the window" {
  tab = open_yard()
  tab.resize(700, 1000)
  wait(400ms)
  lid = color_of(tab, Place { x: 17.0, z: 63.0 }, canvas: "#roots")
  expect lid == TestColor { r: 0xec, g: 0x6d, b: 0x52, a: 255 }
  signpost = color_of(tab, space.on_ground(-0.89, 615.0) + up * 30.0, canvas: "#backdrop")
  expect signpost == TestColor { r: 0xa0, g: 0x6a, b: 0x45, a: 255 }
  expect is_water(color_of(tab, on_path(-1.9) + up * 45.0))
}

test "through any run of sizes the causes keep up, and the slow backdrop waits for the last" {
  tab = open_yard()
  for (width, height) in [(1200, 800), (600, 800), (600, 400), (1500, 900), (900, 700)] {
    tab.resize(width, height)
    wait(200ms)
    expect is_water(color_of(tab, on_path(-1.9) + up * 45.0))
    expect is_root_at(tab, pixel_of(tab, on_path(24.0) + up * 17.0))
    expect tab.attribute(css("#backdrop"), "width") == "1280"
  }

  wait(200ms)
  expect tab.attribute(css("#backdrop"), "width") == "900"
}

test "a knock leaves a sea-green stain behind the first root" {
  tab = start_getaway()
  wait(2s)
  stain = color_of(tab, on_path(-1.0))
  expect 50 < stain.a < 255 and stain.g > stain.r + 100

  // By the third bar it has settled, and moved to the canvas below.
  expect color_of(tab, on_path(-1.0), canvas: "#stains").a == 0
  wait(3s)
  settled = color_of(tab, on_path(-1.0), canvas: "#stains")
  expect 50 < settled.a < 255 and settled.g > settled.r + 100
}

test "the roots can still be seen after two laps of heavy spills" {
  set_time_limit(120s)
  tab = start_getaway()
  for _ in 0..11 { tab.press("3") }
  wait(19s)
  roots = [0.0, 11.0, 16.0, 24.0].map(spot => pixel_of(tab, on_path(spot) + up * 13.0))
  expect roots.count(pixel => is_root_at(tab, pixel)) == 4
}

test "the coconut lies on its spot until the pan kicks it away" {
  tab = start_getaway()
  coconut = on_path(27.0, outward: -13.0) + up * 25.0
  husk = TestColor { r: 0x8a, g: 0x56, b: 0x36, a: 255 }
  wait(5s)
  expect color_of(tab, coconut) == husk
  wait(5s)
  expect color_of(tab, coconut) != husk
}

test "the first bong is marked on the frame in which it sounds, and not before" {
  tab = open_tab("/")
  tab.click("Start the getaway")

  // One of the mark's rays is straight above the pan. The knock comes at 300 ms.
  ray = on_path(-1.25) + up * 150.0
  wait(280ms)
  expect color_of(tab, ray).a == 0
  wait(60ms)
  expect color_of(tab, ray) == TestColor { r: 0xc8, g: 0x40, b: 0x2f, a: 255 }
}

test "a ghost shows where a drop would land, until the pointer leaves" {
  tab = open_yard()
  ghost = on_path(21.0) + up * 18.0
  point_at(tab, on_path(21.0, outward: 90.0))
  expect 0 < color_of(tab, ghost).a < 255
  tab.hover("Sweep")
  expect color_of(tab, ghost).a == 0
}

const peg_pink = TestColor { r: 0xe6, g: 0x21, b: 0x8c, a: 255 }

test "on a phone, a peg is plain to see in the yard and the strip, and a tap on it frees its thing" {
  set_time_limit(120s)
  tab = open_yard()
  (width, height) = each((360, 640), (568, 320))
  tab.resize(width, height)
  wait(400ms)
  spoon = on_path(14.0, outward: 13.0) + up * 20.0
  head = pixel_of(tab, spoon, offset: Point { x: 22.0, y: -33.0 })
  across = List.filled_by(6, i => head.x + F64(i) - 2.5)
  expect across.all(x => tab.color_at(css("#action"), x, head.y) != peg_pink)
  expect tab.count(css(".slot .peg")) == 0

  tab.press("g")
  tab.press_in(slot_at(14), "enter")
  tab.press("g")
  expect across.all(x => tab.color_at(css("#action"), x, head.y) == peg_pink)
  expect tab.bounding_box(css("[aria-label$='pegged spoon'] .peg path:last-child")).width >= 9.0

  tab.press("p")
  tab.finger_down(css("#action"), head.x, head.y)
  tab.finger_up()
  expect tab.name_of(slot_at(14)) == "Bar 2, beat 4: spoon" and tab.count(css(".slot .peg")) == 0
}

test "a pegged bottle is seen to shudder as it's knocked, and then lies as it did" {
  set_time_limit(120s)
  tab = open_yard()
  for step in ["Sweep", "Bottle", "Peg", slot_at(20)] { tab.click(step) }

  // Its neck swings out to here. It's knocked at 5.94 seconds.
  beside = pixel_of(tab, on_path(20.0, outward: 13.0) + up * 20.0) + Point { x: -12.0, y: -14.8 }
  is_green = [3s, 3s, 2s].map(time => {
    wait(time)
    looks_like(tab.color_at(css("#action"), beside.x, beside.y), "#4cb58a")
  })

  expect is_green == [false, true, false]
}

test "a falling duck's peg is already where it will land, and a click on it takes the duck back" {
  set_time_limit(120s)
  is_taken_back = each(true, false)
  tab = open_yard(address: "/#yard-7-r00r11r16r24z")
  tab.click("Start the getaway")
  wait(1s)
  tab.click("Pause")
  wait(1s)
  tab.press("g")
  tab.click(slot_at(26))
  (head, landed) = (Point { x: 968.0, y: 428.0 }, on_path(26.0, outward: 13.0) + up * 18.0)
  expect tab.color_at(css("#action"), head.x, head.y) == peg_pink
  expect not looks_like(color_of(tab, landed), "#ffd23f")
  if is_taken_back { click_pixel(tab, head) }
  expect tab.name_of(slot_at(26)).ends_with(if is_taken_back { ": clear" } else { ": pegged duck" })

  tab.click("Play")
  wait(2s)
  expect (tab.color_at(css("#action"), head.x, head.y) == peg_pink) != is_taken_back
  expect looks_like(color_of(tab, landed), "#ffd23f") != is_taken_back
  wait(5600ms)
  expect read_gauges(tab)[0] == if is_taken_back { "1080 ml" } else { "1065 ml" }
}
