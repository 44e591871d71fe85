// Earlier and Later, by key and from the menu.
import test_tabs { BrowserTab, css, role, wait }
import ./page {
  bottle_spots, color_of, looks_like, only_spoon, open_bottles, open_yard, peg_the_spoon,
  pick_from_menu, read_gauges, read_strip, read_things, share_from, slot_at,
}
import ./picture/space { on_path, up }

with test_tabs

// The link's last bottle lies a little outside the path, and this is its shoulder.
fn is_last_bottle_drawn_on(tab: BrowserTab, spot: Int) -> Bool {
  looks_like(color_of(tab, on_path(F64(spot), outward: 26.0) + up * 25.0), "#4cb58a")
}

test "L shifts the bottles before Start, and they're remembered in place of the link" {
  set_time_limit(120s)
  tab = open_bottles()
  expect is_last_bottle_drawn_on(tab, 28) and not is_last_bottle_drawn_on(tab, 29)
  tab.press("l")
  expect bottle_spots(tab) == [5, 13, 21, 29] and tab.count(css(".toast")) == 0
  expect is_last_bottle_drawn_on(tab, 29) and not is_last_bottle_drawn_on(tab, 28)
  wait(1s)
  tab.click("Start the getaway")
  wait(8600ms)
  expect read_gauges(tab)[0] == "980 ml"
  tab.reload()
  expect bottle_spots(tab) == [5, 13, 21, 29] and tab.address() == "/"
}

test "Earlier puts bottles on top of roots and wraps round the lap, and L brings them back" {
  set_time_limit(120s)
  tab = open_bottles()
  for _ in 0..4 { pick_from_menu(tab, "Earlier") }
  expect read_things(tab) == [
    "Bar 1, beat 1: root, pegged bottle",
    "Bar 2, beat 1: pegged bottle",
    "Bar 3, beat 1: root, pegged bottle",
    "Bar 4, beat 1: root, pegged bottle",
  ]
  pick_from_menu(tab, "Earlier")
  expect bottle_spots(tab) == [7, 15, 23, 31]
  for _ in 0..5 { tab.press("l") }
  expect bottle_spots(tab) == [4, 12, 20, 28] and tab.is_visible("Start the getaway")
}

test "a shifted pile goes on top of a coconut, and is shared like that" {
  set_time_limit(120s)
  tab = open_yard(address: "/#yard-7-r00r11r16r24D02S02h02c03z")
  tab.press("l")
  expect read_things(tab)
    == ["Bar 1, beat 2: shell", "Bar 1, beat 2½: coconut, pegged duck, pegged spoon"]
  friend = open_yard(address: "/{share_from(tab)}", browser: "friend")
  expect read_strip(friend) == read_strip(tab)
}

test "during play a shift is shared at once, shows within a second, and the getaway carries on" {
  set_time_limit(120s)
  tab = open_bottles()
  tab.click("Start the getaway")
  wait(2100ms)
  tab.press("l")
  expect share_from(tab).ends_with("B05B13B21B29z") and tab.address() == "/"
  wait(1s)
  expect bottle_spots(tab) == [5, 13, 21, 29] and tab.is_visible("Pause")
}

test "in a pause, E shows at once in the yard and the strip, and it stays paused" {
  set_time_limit(120s)
  tab = open_bottles()
  tab.click("Start the getaway")
  wait(2400ms)
  tab.click("Pause")
  wait(1s)
  expect tab.name_of(css(".slot.playing")) == "Bar 1, beat 4½: clear"
  tab.press("e")
  expect bottle_spots(tab) == [3, 11, 19, 27] and is_last_bottle_drawn_on(tab, 27)
  wait(1s)
  tab.click("Play")
  wait(6200ms)
  expect read_gauges(tab)[0] == "1005 ml"
}

test "with nothing pegged there's a notice, and the yard, the link and what's remembered stay" {
  set_time_limit(120s)
  tab = peg_the_spoon()
  tab.visit("/#yard-7-r00r11r16r24d05z")
  for key in ["l", "e"] { tab.press(key) }
  expect tab.count(css(".toast")) == 1 and tab.has_text(css(".toast"), "Nothing is pegged.")
  expect read_things(tab) == ["Bar 1, beat 3½: duck"] and tab.is_visible("Start the getaway")
  expect tab.address() == "/#yard-7-r00r11r16r24d05z"
  tab.visit("/")
  expect read_things(tab) == only_spoon
}

test "a key that's held down shifts once, even if the menu is open" {
  set_time_limit(120s)
  tab = open_bottles()
  is_menu_open = each(false, true)
  for (key, first) in [("l", 5), ("e", 4)] {
    if is_menu_open { tab.press_in("More", "enter") }
    tab.key_down(key)
    for _ in 0..3 { tab.key_repeat(key) }
    tab.key_up(key)
    expect bottle_spots(tab)[0] == first
  }
}

fn tap_in_menu(tab: BrowserTab, item: Str, width: F64, height: F64) {
  tab.tap("More")
  wait(400ms)
  boxes = tab.bounding_boxes(role(:menuitem))
  expect boxes.size == 4
  for box in boxes {
    expect 0.0 <= box.x <= width - box.width and 0.0 <= box.y <= height - box.height
  }

  tab.tap(role(:menuitem, item))
}

test "on a phone, the menu's four items are in sight and work by touch, even over a notice" {
  set_time_limit(120s)
  (width, height) = each((320, 568), (390, 844), (568, 320))
  tab = open_yard(address: "/#yard-7-r00r11r16r24D01B02C03S04H05z")
  tab.resize(width, height)
  wait(400ms)
  for (item, bottle) in [("Share", 2), ("Later", 3), ("Earlier", 2)] {
    tap_in_menu(tab, item, F64(width), F64(height))
    expect bottle_spots(tab) == [bottle] and tab.has_text(css(".toast"), "has been copied")
  }

  for item in ["Pull pegs", "Later", "Earlier"] { tap_in_menu(tab, item, F64(width), F64(height)) }
  expect tab.count(css(".slot .peg")) == 0 and tab.name_of(slot_at(2)).ends_with(": bottle")
}
