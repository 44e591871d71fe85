import test_tabs { css, open_tab, wait }

with test_tabs

test "the yard is painted again to fit the window" {
  tab = open_tab("/")
  tab.resize(1000, 1000)
  wait(100ms)

  // The pan's red lid lies in the middle.
  box = tab.bounding_box(css("#backdrop"))
  lid = tab.color_at(css("#backdrop"), box.width / 2.0 + 17.0, box.height / 2.0)
  expect lid.r > 200 and lid.g < 130
}
