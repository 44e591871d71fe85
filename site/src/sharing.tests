import test_tabs { wait }
import ./page {
  open_yard, read_gauges, read_strip, read_things, share_from, slot_at, start_getaway,
}
import ./rules/link { bottles_link, pile_link }

with test_tabs

test "a pile of 16 falling things is shared, and opens in another browser just as it was" {
  set_time_limit(120s)
  tab = start_getaway()
  tab.click("Pause")
  wait(1s)
  tab.click("Sweep")
  for i in 0..16 {
    tab.press("g")
    tab.click(["Duck", "Bottle", "Coconut", "Spoon", "Shell"][i % 5])
    tab.press_in(slot_at(11), "shift+enter")
  }

  added = share_from(tab)
  expect added.size <= 120 and added.cut_last('-').1 == pile_link.cut_last('-').1
  expect tab.address() == "/"
  friend = open_yard(address: "/{added}", browser: "friend")
  expect read_strip(friend) == read_strip(tab)
  expect read_things(friend)[0]
    .starts_with("Bar 2, beat 2½: root, pegged duck, bottle, pegged coconut, spoon,")
}

test "a yard that's shared before Start has the same kicks for a friend" {
  set_time_limit(120s)
  tab = open_yard()
  friend = open_yard(address: "/{share_from(tab)}", browser: "friend")
  for it in [tab, friend] { it.click("Start the getaway") }
  wait(8400ms)
  expect read_gauges(tab)[3] == "1" and read_strip(friend) == read_strip(tab)
}

test "a link that's opened is shared as it came, and the getaway carries on through a Share" {
  set_time_limit(120s)
  tab = open_yard(address: "/?from=ann#{bottles_link}")
  expect share_from(tab) == "#{bottles_link}"
  expect (tab.copied() else "").ends_with("/?from=ann#{bottles_link}")
  tab.click("Start the getaway")
  wait(1s)
  _ = share_from(tab)
  wait(1s)
  expect tab.is_visible("Pause") and read_gauges(tab)[0] == "1145 ml"
}
