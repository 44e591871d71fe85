// What the gauges read.
import test_tabs { css, wait }
import ./page { read_gauges, start_getaway }

with test_tabs

test "the gauges follow the first lap" {
  tab = start_getaway()
  expect tab.texts(css(".gauges dt")) == ["Water", "Pitch", "Pulse", "Lap", "Fled", "Escaped"]
  expect read_gauges(tab) == ["1200 ml", "D3", "104 bpm", "1", "0 m", "0 m"]

  // By now it has hit three roots, two shells and the spoon. The tempo was set just before the
  // last of those, with 1090 ml.
  wait(5200ms)
  expect read_gauges(tab) == ["1060 ml", "E3", "109 bpm", "1", "4 m", "0 m"]
}
