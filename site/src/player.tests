// Starting, pausing and hiding the getaway, and what's done in a pause.
import test_tabs { BrowserTab, css, wait }
import ./page { color_of, is_water, open_yard, read_gauges, read_strip, slot_at, start_getaway }
import ./picture/space { on_path, up }
import ./hand { choices }

with test_tabs

test "the pan waits for the start, goes round the yard, and stops for a pause" {
  tab = open_yard()
  wait(2s)
  expect is_water(color_of(tab, on_path(-1.9) + up * 45.0))

  // At 104 beats a minute, three seconds and the moment that it takes to stop make ten spots.
  tab.click("Start the getaway")
  wait(3s)
  tab.click("Pause")
  wait(2s)
  expect is_water(color_of(tab, on_path(8.3) + up * 45.0))
  expect not is_water(color_of(tab, on_path(-1.9) + up * 45.0))
}

test "the getaway waits while its tab is hidden" {
  tab = start_getaway()
  wait(3s)
  tab.hide()
  wait(4s)
  tab.show()
  wait(200ms)

  // It has been watched for 3.2 seconds in all.
  expect is_water(color_of(tab, on_path(8.8) + up * 45.0))
}

test "no part of the getaway goes unseen, however often and however long it's hidden" {
  tab = start_getaway()
  for i in 0..8 {
    tab.hide()
    wait(400ms * i)
    tab.show()
    wait(200ms)
  }

  // That's 1.6 seconds of watching.
  expect tab.name_of(css(".slot.playing")) == "Bar 1, beat 3: clear"
}

// The picture comes to rest in tick 5, when the first shell's knock has already been planned.
fn pause_before_first_shell() -> BrowserTab {
  tab = start_getaway()
  wait(1s)
  tab.click("Pause")
  wait(1s)
  expect tab.name_of(css(".slot.playing")) == "Bar 1, beat 2: clear"
  expect read_gauges(tab)[0] == "1170 ml"
  tab
}

// What the strip says of each spot that has something other than a root on it.
fn read_movable_things(tab: BrowserTab) -> List<Text> {
  read_strip(tab).filter(label => choices.any(kind => label.contains(kind.name)))
}

test "a sweep in a pause leaves only the roots, and nothing else is knocked on Play" {
  tab = pause_before_first_shell()
  shell = on_path(3.0) + up * 20.0
  expect color_of(tab, shell).a == 255
  tab.click("Sweep")
  expect read_movable_things(tab) == [] and tab.count(css(".slot .drawing")) == 4
  expect color_of(tab, shell).a < 255

  // The next root is knocked at 3.46 seconds.
  tab.click("Play")
  wait(2200ms)
  expect read_gauges(tab)[0] == "1170 ml"
  wait(400ms)
  expect read_gauges(tab)[0] == "1140 ml"
}

test "in a pause, a click on a slot takes back a shell that's about to be knocked" {
  tab = pause_before_first_shell()
  tab.click("Bar 1, beat 2½: shell")
  expect read_movable_things(tab) == [
    "Bar 1, beat 4: shell",
    "Bar 2, beat 4: spoon",
    "Bar 3, beat 2½: shell",
    "Bar 4, beat 2½: coconut",
  ]

  // The next shell is knocked at 2.03 seconds.
  tab.click("Play")
  wait(800ms)
  expect read_gauges(tab)[0] == "1170 ml"
  wait(400ms)
  expect read_gauges(tab)[0] == "1155 ml"
}

test "a shell that's pegged in a pause is knocked on Play, and stays" {
  tab = pause_before_first_shell()
  tab.press("g")
  tab.click("Bar 1, beat 2½: shell")
  tab.click("Play")
  wait(800ms)
  expect read_gauges(tab)[0] == "1155 ml"
    and tab.name_of(slot_at(3)) == "Bar 1, beat 2½: pegged shell"
}
