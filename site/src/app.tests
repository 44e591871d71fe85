// The keys, and the page as a whole.
import test_tabs { becomes_true, css }
import ./page { bottle_spots, color_of, open_bottles, open_yard, read_gauges, start_getaway }
import ./picture/space { on_path }

with test_tabs

test "a key that's held down acts only once" {
  tab = open_yard()
  tab.key_down("p")
  tab.key_repeat("p")
  tab.key_up("p")
  expect tab.is_visible("Pause")
}

test "a key that's held down shifts once, even if the menu is open" {
  set_time_limit(120s)
  tab = open_bottles()
  is_menu_open = each(false, true)
  for (key, first) in [("l", 5), ("e", 4)] {
    if is_menu_open { tab.press_in("More", "enter") }
    tab.key_down(key)
    for _ in 0..3 { tab.key_repeat(key) }
    tab.key_up(key)
    expect bottle_spots(tab)[0] == first
  }
}

test "the pan empties, lands on the thief, and is filled by the rain" {
  set_time_limit(180s)
  tab = start_getaway()
  tab.resize(390, 700)
  expect becomes_true(60s, () => tab.has_text(css(".caption"), "Oh."))
  expect tab.count(css(".slot.playing")) == 0
  expect becomes_true(2s, () => tab.has_text(css(".caption"), "Night has fallen"))

  // The high notes have left warm colors behind the roots.
  stains = [31.0, 10.0, 15.0, 23.0].map(spot => color_of(tab, on_path(spot), canvas: "#stains"))
  expect stains.any(stain => stain.r > stain.b)
  expect read_gauges(tab)[..2] == ["0 ml", "D6"]
  expect tab.color_at(css("#action"), 1.0, 1.0).a == 0
  expect becomes_true(20s, () => tab.has_text(css(".caption"), "Free water"))
  expect tab.color_at(css("#action"), 1.0, 1.0).a > 0
  expect becomes_true(20s, () => tab.has_text(css(".caption"), "The perfect crime"))
  expect read_gauges(tab)[1] == "D3"
}

test "nothing that's done at random breaks the page" {
  set_time_limit(180s)
  start_getaway().run_random_steps(25)
}
