// The Peg switch, and what it does to clicks, drops and sweeps.
import test_tabs { TestColor, css, role, wait }
import ./page {
  bare_yard, click_at, looks_like, open_yard, pick_from_menu, pixel_of, read_gauges, read_strip,
  slot_at,
}
import ./picture/space { Point, on_path, up }
import ./app { pause_before_first_shell }

with test_tabs

test "Peg starts off, and is switched by G, Space or a tap, which the hint follows" {
  tab = open_yard()
  tab.resize(470, 700)
  yard = tab.bounding_box(css("#action"))
  expect not tab.is_checked(role(:switch, "Peg"))
  expect tab.has_text(css(".hint"), "Turn on Peg") and not tab.has_text(css(".hint"), "With Peg on")
  tab.press("g")
  expect tab.is_checked("Peg") and tab.bounding_box(css("#action")) == yard
  expect tab.has_text(css(".hint"), "With Peg on") and not tab.has_text(css(".hint"), "Turn on Peg")
  tab.press_in("Peg", "space")
  expect not tab.is_checked("Peg")
  tab.press("g")
  tab.tap(css(".peg-switch"))
  expect not tab.is_checked("Peg")
}

test "a click on a thing, or on its slot, pegs it, frees it or takes it back" {
  set_time_limit(120s)
  is_on_slot = each(true, false)
  tab = open_yard()
  for (spot, is_peg_on, left) in [
    (14, true, "pegged spoon"), (14, false, "spoon"), (14, false, "clear"),
    (19, true, "pegged shell"), (19, true, "clear"),
  ] {
    if tab.is_checked("Peg") != is_peg_on { tab.press("g") }
    if is_on_slot {
      tab.click(slot_at(spot))
    } else {
      click_at(tab, on_path(F64(spot)) + up * 20.0)
    }

    expect tab.name_of(slot_at(spot)).ends_with(": {left}") and tab.is_visible("Start the getaway")
  }
}

test "with Peg on, every way to drop a thing pegs it, and a slot acts on its top thing" {
  tab = open_yard()
  tab.press("g")
  tab.press("2")
  tab.click(slot_at(21))
  click_at(tab, on_path(30.0, outward: 90.0))
  tab.press_in(slot_at(14), "shift+enter")
  tab.press("p")
  expect read_strip(tab).filter(label => label.contains("pegged")) == [
    "Bar 2, beat 1½: pegged bottle",
    "Bar 2, beat 4: spoon, pegged bottle",
    "Bar 3, beat 3½: pegged bottle",
    "Bar 4, beat 4: pegged bottle",
  ]
  tab.click(slot_at(14))
  expect tab.name_of(slot_at(14)) == "Bar 2, beat 4: spoon"
}

test "a shell that's pegged in a pause is knocked on Play, and stays" {
  tab = pause_before_first_shell()
  tab.press("g")
  tab.click("Bar 1, beat 2½: shell")
  tab.click("Play")
  wait(800ms)
  expect read_gauges(tab)[0] == "1155 ml"
    and tab.name_of(slot_at(3)) == "Bar 1, beat 2½: pegged shell"
}

test "a yard that's full of pegged things suggests pulling pegs, and only then does a sweep clear it" {
  set_time_limit(120s)
  tab = open_yard()
  tab.click("Sweep")
  tab.press("g")
  for _ in 0..17 { tab.press("1") }
  expect tab.texts(css(".toast")).size == 1 and tab.has_text(css(".toast"), "or pull pegs.")
  expect not tab.has_text(css(".toast"), "sweep")
  tab.click("Pause")
  wait(1s)
  tab.click("Sweep")
  expect read_strip(tab).count(label => label.ends_with(": pegged duck")) == 16

  // The newer notice takes the place of the one that's no longer true.
  pick_from_menu(tab, "Pull pegs")
  tab.press("1")
  expect tab.texts(css(".toast")).size == 1 and tab.has_text(css(".toast"), "or sweep.")
  tab.click("Sweep")
  expect read_strip(tab) == bare_yard
}

test "the menu works by keyboard, and the letters that find its items aren't shortcuts there" {
  tab = open_yard()
  before = read_strip(tab)
  tab.press("g")
  tab.click(slot_at(14))
  tab.press_in("More", "enter")
  tab.press("s")
  wait(2s)
  tab.press("p")
  tab.press("enter")
  expect read_strip(tab) == before and tab.is_visible("Start the getaway")
}

test "on a small phone on its side, a finger can pull the pegs while the notice is up" {
  set_time_limit(120s)
  tab = open_yard()
  tab.resize(568, 320)
  tab.tap("Sweep")
  tab.tap(css(".peg-switch"))
  for _ in 0..17 { tab.press("1") }
  wait(400ms)
  expect tab.count(css(".slot[aria-label*=pegged]")) == 16
  tab.tap("More")
  tab.tap(role(:menuitem, "Pull pegs"))
  expect tab.count(css(".slot[aria-label*=pegged]")) == 0
}

const peg_pink = TestColor { r: 0xe6, g: 0x21, b: 0x8c, a: 255 }

test "on a phone, a peg is plain to see in the yard and the strip, and a tap on it frees its thing" {
  set_time_limit(120s)
  tab = open_yard()
  (width, height) = each((360, 640), (568, 320))
  tab.resize(width, height)
  wait(400ms)
  spoon = on_path(14.0, outward: 13.0) + up * 20.0
  head = pixel_of(tab, spoon, offset: Point { x: 22.0, y: -33.0 })
  across = List.filled_by(6, i => head.x + F64(i) - 2.5)
  expect across.all(x => tab.color_at(css("#action"), x, head.y) != peg_pink)
  expect tab.count(css(".slot .peg")) == 0

  tab.press("g")
  tab.press_in(slot_at(14), "enter")
  tab.press("g")
  expect across.all(x => tab.color_at(css("#action"), x, head.y) == peg_pink)
  expect tab.bounding_box(css("[aria-label$='pegged spoon'] .peg path:last-child")).width >= 9.0

  tab.press("p")
  tab.finger_down(css("#action"), head.x, head.y)
  tab.finger_up()
  expect tab.name_of(slot_at(14)) == "Bar 2, beat 4: spoon" and tab.count(css(".slot .peg")) == 0
}

test "a pegged bottle is seen to shudder as it's knocked, and then lies as it did" {
  set_time_limit(120s)
  tab = open_yard()
  for step in ["Sweep", "Bottle", "Peg", slot_at(20)] { tab.click(step) }

  // Its neck swings out to here. It's knocked at 5.94 seconds.
  beside = pixel_of(tab, on_path(20.0, outward: 13.0) + up * 20.0) + Point { x: -12.0, y: -14.8 }
  is_green = [3s, 3s, 2s].map(time => {
    wait(time)
    looks_like(tab.color_at(css("#action"), beside.x, beside.y), "#4cb58a")
  })

  expect is_green == [false, true, false]
}
