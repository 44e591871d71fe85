// Dropping, taking back, pegging, freeing and shifting.
import test_tabs { BrowserTab, TestColor, css, wait }
import ./page {
  bare_yard, bottle_spots, click_at, click_pixel, color_of, looks_like, only_spoon, open_bottles,
  open_yard, peg_the_spoon, pick_from_menu, pixel_of, read_gauges, read_strip, read_things,
  share_from, slot_at, start_getaway,
}
import ./picture/space { Point, on_path, up }

with test_tabs

const duck_yellow = TestColor { r: 0xff, g: 0xd2, b: 0x3f, a: 255 }

test "a click near the path drops a duck on it, and a click on the duck takes it back" {
  tab = open_yard()
  click_at(tab, on_path(21.2, outward: 90.0))
  expect tab.is_visible("Pause")
  wait(1s)
  duck = on_path(21.0, outward: 13.0) + up * 18.0
  expect color_of(tab, duck) == duck_yellow

  tab.click("Pause")
  click_at(tab, duck)
  tab.hover("Sweep")
  expect color_of(tab, duck).a == 0
}

test "each number tosses the thing that its button names, ahead of the crab" {
  tab = start_getaway()
  tab.click("Sweep")
  for (label, slot) in [
    ("Duck", "2, beat 1½"), ("Bottle", "2, beat 2"), ("Coconut", "2, beat 3"),
    ("Spoon", "2, beat 3½"), ("Shell", "2, beat 4"),
  ] {
    tab.press(tab.attribute(label, "data-tip-keys") else "")
    expect tab.is_visible("Bar {slot}: {label.lower_ascii()}")
  }
}

test "a click on a thing, or on its slot, pegs it, frees it or takes it back" {
  set_time_limit(120s)
  is_on_slot = each(true, false)
  tab = open_yard()
  for (spot, is_peg_on, left) in [
    (14, true, "pegged spoon"), (14, false, "spoon"), (14, false, "clear"),
    (19, true, "pegged shell"), (19, true, "clear"),
  ] {
    if tab.is_checked("Peg") != is_peg_on { tab.press("g") }
    if is_on_slot {
      tab.click(slot_at(spot))
    } else {
      click_at(tab, on_path(F64(spot)) + up * 20.0)
    }

    expect tab.name_of(slot_at(spot)).ends_with(": {left}") and tab.is_visible("Start the getaway")
  }
}

test "with Peg on, every way to drop a thing pegs it, and a slot acts on its top thing" {
  tab = open_yard()
  tab.press("g")
  tab.press("2")
  tab.click(slot_at(21))
  click_at(tab, on_path(30.0, outward: 90.0))
  tab.press_in(slot_at(14), "shift+enter")
  tab.press("p")
  expect read_strip(tab).filter(label => label.contains("pegged")) == [
    "Bar 2, beat 1½: pegged bottle",
    "Bar 2, beat 4: spoon, pegged bottle",
    "Bar 3, beat 3½: pegged bottle",
    "Bar 4, beat 4: pegged bottle",
  ]
  tab.click(slot_at(14))
  expect tab.name_of(slot_at(14)) == "Bar 2, beat 4: spoon"
}

test "with a coconut in front of a duck, a click takes back the one whose drawing or peg it's on" {
  set_time_limit(120s)
  (duck, coconut) = ("Bar 4, beat 1½: pegged duck", "Bar 4, beat 2: pegged coconut")

  // These are the coconut's upper part, its peg, the duck's tail and the duck's peg.
  (x, y, left) = each(
    (944.0, 446.0, duck),
    (969.0, 428.0, duck),
    (918.0, 428.0, coconut),
    (951.0, 391.0, coconut),
  )

  tab = open_yard(address: "/#yard-7-r00r11r16r24C26D25z")
  tab.press("g")
  click_pixel(tab, Point { x, y })
  expect read_things(tab) == [left]
  tab.reload()
  expect read_things(tab) == [left]
}

test "in a pile, a click acts on the thing that's in front there, and not on the top one" {
  set_time_limit(120s)
  (x, y, left) = each((514.0, 232.0, "pegged duck"), (520.0, 256.0, "coconut, duck"))
  tab = open_yard(address: "/#yard-7-r00r11r16r24c14D13z")
  tab.press("l")
  click_pixel(tab, Point { x, y })
  expect read_things(tab) == ["Bar 2, beat 4: {left}"]
}

test "on a phone, a tap acts on the thing that's in front" {
  set_time_limit(120s)
  tab = open_yard(address: "/#yard-7-r00r11r16r24C26D25z")
  tab.resize(390, 844)
  wait(400ms)
  tab.press("g")
  pixel = pixel_of(tab, on_path(26.0, outward: 13.0) + up * 40.0)
  expect looks_like(tab.color_at(css("#action"), pixel.x, pixel.y), "#8a5636")
  tab.finger_down(css("#action"), pixel.x, pixel.y)
  tab.finger_up()
  expect read_things(tab) == ["Bar 4, beat 1½: pegged duck"]
}

test "a full yard says so once, and sweeping makes room" {
  tab = open_yard()
  for _ in 0..11 { tab.press("2") }
  expect tab.count(css(".toast")) == 0
  for _ in 0..2 { tab.press("2") }
  expect tab.count(css(".toast"), showing: "The yard is full.") == 1
  tab.press("s")
  wait(5s)
  tab.press("2")
  expect tab.count(css(".toast")) == 0
}

test "a yard that's full of pegged things suggests pulling pegs, and only then does a sweep clear it" {
  set_time_limit(120s)
  tab = open_yard()
  tab.click("Sweep")
  tab.press("g")
  for _ in 0..17 { tab.press("1") }
  expect tab.texts(css(".toast")).size == 1 and tab.has_text(css(".toast"), "or pull pegs.")
  expect not tab.has_text(css(".toast"), "sweep")
  tab.click("Pause")
  wait(1s)
  tab.click("Sweep")
  expect read_strip(tab).count(label => label.ends_with(": pegged duck")) == 16

  // The newer notice takes the place of the one that's no longer true.
  pick_from_menu(tab, "Pull pegs")
  tab.press("1")
  expect tab.texts(css(".toast")).size == 1 and tab.has_text(css(".toast"), "or sweep.")
  tab.click("Sweep")
  expect read_strip(tab) == bare_yard
}

// The link's last bottle lies a little outside the path, and this is its shoulder.
fn is_last_bottle_drawn_on(tab: BrowserTab, spot: Int) -> Bool {
  looks_like(color_of(tab, on_path(F64(spot), outward: 26.0) + up * 25.0), "#4cb58a")
}

test "L shifts the bottles before Start, and they're remembered in place of the link" {
  set_time_limit(120s)
  tab = open_bottles()
  expect is_last_bottle_drawn_on(tab, 28) and not is_last_bottle_drawn_on(tab, 29)
  tab.press("l")
  expect bottle_spots(tab) == [5, 13, 21, 29] and tab.count(css(".toast")) == 0
  expect is_last_bottle_drawn_on(tab, 29) and not is_last_bottle_drawn_on(tab, 28)
  wait(1s)
  tab.click("Start the getaway")
  wait(8600ms)
  expect read_gauges(tab)[0] == "980 ml"
  tab.reload()
  expect bottle_spots(tab) == [5, 13, 21, 29] and tab.address() == "/"
}

test "Earlier puts bottles on top of roots and wraps round the lap, and L brings them back" {
  set_time_limit(120s)
  tab = open_bottles()
  for _ in 0..4 { pick_from_menu(tab, "Earlier") }
  expect read_things(tab) == [
    "Bar 1, beat 1: root, pegged bottle",
    "Bar 2, beat 1: pegged bottle",
    "Bar 3, beat 1: root, pegged bottle",
    "Bar 4, beat 1: root, pegged bottle",
  ]
  pick_from_menu(tab, "Earlier")
  expect bottle_spots(tab) == [7, 15, 23, 31]
  for _ in 0..5 { tab.press("l") }
  expect bottle_spots(tab) == [4, 12, 20, 28] and tab.is_visible("Start the getaway")
}

test "a shifted pile goes on top of a coconut, and is shared like that" {
  set_time_limit(120s)
  tab = open_yard(address: "/#yard-7-r00r11r16r24D02S02h02c03z")
  tab.press("l")
  expect read_things(tab)
    == ["Bar 1, beat 2: shell", "Bar 1, beat 2½: coconut, pegged duck, pegged spoon"]
  friend = open_yard(address: "/{share_from(tab)}", browser: "friend")
  expect read_strip(friend) == read_strip(tab)
}

test "during play a shift is shared at once, shows within a second, and the getaway carries on" {
  set_time_limit(120s)
  tab = open_bottles()
  tab.click("Start the getaway")
  wait(2100ms)
  tab.press("l")
  expect share_from(tab).ends_with("B05B13B21B29z") and tab.address() == "/"
  wait(1s)
  expect bottle_spots(tab) == [5, 13, 21, 29] and tab.is_visible("Pause")
}

test "in a pause, E shows at once in the yard and the strip, and it stays paused" {
  set_time_limit(120s)
  tab = open_bottles()
  tab.click("Start the getaway")
  wait(2400ms)
  tab.click("Pause")
  wait(1s)
  expect tab.name_of(css(".slot.playing")) == "Bar 1, beat 4½: clear"
  tab.press("e")
  expect bottle_spots(tab) == [3, 11, 19, 27] and is_last_bottle_drawn_on(tab, 27)
  wait(1s)
  tab.click("Play")
  wait(6200ms)
  expect read_gauges(tab)[0] == "1005 ml"
}

test "with nothing pegged there's a notice, and the yard, the link and what's remembered stay" {
  set_time_limit(120s)
  tab = peg_the_spoon()
  tab.visit("/#yard-7-r00r11r16r24d05z")
  for key in ["l", "e"] { tab.press(key) }
  expect tab.count(css(".toast")) == 1 and tab.has_text(css(".toast"), "Nothing is pegged.")
  expect read_things(tab) == ["Bar 1, beat 3½: duck"] and tab.is_visible("Start the getaway")
  expect tab.address() == "/#yard-7-r00r11r16r24d05z"
  tab.visit("/")
  expect read_things(tab) == only_spoon
}
