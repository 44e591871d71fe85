import test_tabs { BrowserTab, css, wait }
import ./app { bare_yard, color_of, open_yard, read_gauges, read_strip }
import ./picture/space { on_path }
import ./rules/link { bottles_link }

with test_tabs

// What the strip says, apart from the roots that have nothing on them.
pub fn read_things(tab: BrowserTab) -> List<Text> {
  read_strip(tab).filter(label => not bare_yard.has(label))
}

const four_bottles: List<Text> = List.filled_by(4, bar => "Bar {bar + 1}, beat 3: pegged bottle")

test "the bottles open waiting for Start, and their first lap leaves 980 ml" {
  set_time_limit(120s)
  tab = open_yard(address: "/#{bottles_link}")
  expect read_things(tab) == four_bottles and tab.count(css(".toast")) == 0
  tab.click("Start the getaway")
  wait(8400ms)
  expect read_gauges(tab)[0] == "980 ml"
  expect read_things(tab).filter(label => label.contains("bottle")) == four_bottles
}

test "a link that's pasted into a playing tab starts afresh, even if it's the same one" {
  set_time_limit(120s)
  tab = open_yard(address: each("/", "/#{bottles_link}"))
  fresh = read_gauges(tab)
  tab.click("Start the getaway")
  wait(5s)
  expect color_of(tab, on_path(-1.0), canvas: "#stains").a > 0
  tab.visit("/#{bottles_link}")
  wait(2s)
  expect tab.is_visible("Start the getaway") and read_gauges(tab) == fresh
  expect read_things(tab) == four_bottles
  expect color_of(tab, on_path(-1.0), canvas: "#stains").a == 0
  tab.click("Start the getaway")
  wait(2s)
  expect read_gauges(tab)[0] == "1145 ml"
}

test "a damaged link gets a notice and the usual yard, and another kind of fragment gets no notice" {
  (fragment, notices) = each(("yard-7-r00r11", 1), ("yard-%", 1), ("top", 0))
  tab = open_yard(address: "/#{fragment}")
  expect tab.count(css(".toast"), showing: "link is damaged") == notices
  expect tab.count(css(".slot .drawing")) == 9
}
