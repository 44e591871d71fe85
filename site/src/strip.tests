// What the strip shows, and what its slots do.
import test_tabs { css, role, wait }
import ./page {
  bare_yard, click_at, open_yard, read_gauges, read_strip, read_things, slot_at, start_getaway,
}
import ./picture/space { on_path }

with test_tabs

test "the strip shows the first lap, and sweeping leaves only the roots" {
  tab = open_yard()
  expect read_strip(tab).filter(label => not bare_yard.has(label)) == [
    "Bar 1, beat 2½: shell",
    "Bar 1, beat 4: shell",
    "Bar 2, beat 4: spoon",
    "Bar 3, beat 2½: shell",
    "Bar 4, beat 2½: coconut",
  ]
  expect tab.count(css(".slot .drawing")) == 9
  tab.click("Sweep")
  expect read_strip(tab) == bare_yard and tab.count(css(".slot .drawing")) == 4
}

test "the strip follows the pan, and shows what it spilled and kicked" {
  tab = start_getaway()

  // This is between the first shell, at 1.16 seconds, and the second, at 2 seconds.
  wait(1600ms)
  expect tab.name_of(css(".slot.playing")) == "Bar 1, beat 3: clear"
  labels = read_strip(tab)
  wet = labels.filter(label => label.ends_with("wet")).map(label => "{label.cut(':').0}")
  expect wet == ["Bar 1, beat 2", "Bar 4, beat 4½"] and tab.count(css(".patch")) == 2
  expect not labels.has("Bar 1, beat 2½: shell")
  expect labels.count(label => label.contains("shell")) == 3
}

test "a slot drops what's held and takes it back, by keyboard and while paused" {
  tab = start_getaway()
  tab.press("p")
  tab.press("s")
  tab.click("Spoon")
  expect tab.texts(css(".tray [aria-pressed=true]")) == ["Spoon"]
  tab.press_in("Bar 3, beat 1: root", "enter")
  expect tab.is_focused(role(:button, "Bar 3, beat 1: root, spoon")) and tab.is_visible("Play")
  tab.press("enter")
  expect read_strip(tab) == bare_yard
}

test "Shift and Enter pile a duck on a shell" {
  tab = open_yard()
  tab.press_in("Bar 1, beat 4: shell", "shift+enter")
  expect tab.is_focused(role(:button, "Bar 1, beat 4: shell, duck"))
}

test "a keyboard can make the same drops as a mouse, whatever is on the spot" {
  // These have a root, nothing, a shell and a coconut, and then each has a pile.
  spots = [0, 1, 3, 27, 0, 1, 3, 27]
  by_mouse = open_yard()
  for spot in spots { click_at(by_mouse, on_path(F64(spot), outward: 130.0)) }
  by_keys = open_yard()
  for spot in spots { by_keys.press_in(slot_at(spot), "shift+enter") }
  expect read_strip(by_keys) == read_strip(by_mouse)
  expect by_keys.count(css(".slot .drawing")) == 9 + spots.size
}

test "a duck under a root spills for it, and a click on their slot frees the duck either way up" {
  set_time_limit(120s)
  (things, pile, freed, levels) = each(
    ("r00D11r11", "pegged duck, root", "duck, root", [1170, 1155, 1125, 1095]),
    ("r00r11D11", "root, pegged duck", "root, duck", [1170, 1140, 1110, 1080]),
  )

  tab = open_yard(address: "/#yard-7-{things}r16r24z")
  expect read_things(tab) == ["Bar 2, beat 2½: {pile}"]
  tab.click("Start the getaway")

  // The knocks come at about 0.3, 3.5, 4.9 and 7.1 seconds.
  for level in levels {
    wait(2s)
    expect read_gauges(tab)[0] == "{level} ml"
  }

  tab.click(slot_at(11))
  expect tab.name_of(slot_at(11)) == "Bar 2, beat 2½: {freed}"
}
