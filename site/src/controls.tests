// The Peg switch and the menu.
import test_tabs { BrowserTab, css, role, wait }
import ./page { bottle_spots, open_yard, read_strip, slot_at }

with test_tabs

test "Peg starts off, and is switched by G, Space or a tap, which the hint follows" {
  tab = open_yard()
  tab.resize(470, 700)
  yard = tab.bounding_box(css("#action"))
  expect not tab.is_checked(role(:switch, "Peg"))
  expect tab.has_text(css(".hint"), "Turn on Peg") and not tab.has_text(css(".hint"), "With Peg on")
  tab.press("g")
  expect tab.is_checked("Peg") and tab.bounding_box(css("#action")) == yard
  expect tab.has_text(css(".hint"), "With Peg on") and not tab.has_text(css(".hint"), "Turn on Peg")
  tab.press_in("Peg", "space")
  expect not tab.is_checked("Peg")
  tab.press("g")
  tab.tap(css(".peg-switch"))
  expect not tab.is_checked("Peg")
}

test "the menu works by keyboard, and the letters that find its items aren't shortcuts there" {
  tab = open_yard()
  before = read_strip(tab)
  tab.press("g")
  tab.click(slot_at(14))
  tab.press_in("More", "enter")
  tab.press("s")
  wait(2s)
  tab.press("p")
  tab.press("enter")
  expect read_strip(tab) == before and tab.is_visible("Start the getaway")
}

test "on a small phone on its side, a finger can pull the pegs while the notice is up" {
  set_time_limit(120s)
  tab = open_yard()
  tab.resize(568, 320)
  tab.tap("Sweep")
  tab.tap(css(".peg-switch"))
  for _ in 0..17 { tab.press("1") }
  wait(400ms)
  expect tab.count(css(".slot[aria-label*=pegged]")) == 16
  tab.tap("More")
  tab.tap(role(:menuitem, "Pull pegs"))
  expect tab.count(css(".slot[aria-label*=pegged]")) == 0
}

fn tap_in_menu(tab: BrowserTab, item: Str, width: F64, height: F64) {
  tab.tap("More")
  wait(400ms)
  boxes = tab.bounding_boxes(role(:menuitem))
  expect boxes.size == 4
  for box in boxes {
    expect 0.0 <= box.x <= width - box.width and 0.0 <= box.y <= height - box.height
  }

  tab.tap(role(:menuitem, item))
}

test "on a phone, the menu's four items are in sight and work by touch, even over a notice" {
  set_time_limit(120s)
  (width, height) = each((320, 568), (390, 844), (568, 320))
  tab = open_yard(address: "/#yard-7-r00r11r16r24D01B02C03S04H05z")
  tab.resize(width, height)
  wait(400ms)
  for (item, bottle) in [("Share", 2), ("Later", 3), ("Earlier", 2)] {
    tap_in_menu(tab, item, F64(width), F64(height))
    expect bottle_spots(tab) == [bottle] and tab.has_text(css(".toast"), "has been copied")
  }

  for item in ["Pull pegs", "Later", "Earlier"] { tap_in_menu(tab, item, F64(width), F64(height)) }
  expect tab.count(css(".slot .peg")) == 0 and tab.name_of(slot_at(2)).ends_with(": bottle")
}
