// Which thing a click on the yard acts on, where things overlap.
import test_tabs { css, wait }
import ./page { click_pixel, looks_like, open_yard, pixel_of, read_things }
import ./picture/space { Point, on_path, up }

with test_tabs

test "with a coconut in front of a duck, a click takes back the one whose drawing or peg it's on" {
  set_time_limit(120s)
  (duck, coconut) = ("Bar 4, beat 1½: pegged duck", "Bar 4, beat 2: pegged coconut")

  // These are the coconut's upper part, its peg, the duck's tail and the duck's peg.
  (x, y, left) = each(
    (944.0, 446.0, duck),
    (969.0, 428.0, duck),
    (918.0, 428.0, coconut),
    (951.0, 391.0, coconut),
  )

  tab = open_yard(address: "/#yard-7-r00r11r16r24C26D25z")
  tab.press("g")
  click_pixel(tab, Point { x, y })
  expect read_things(tab) == [left]
  tab.reload()
  expect read_things(tab) == [left]
}

test "in a pile, a click acts on the thing that's in front there, and not on the top one" {
  set_time_limit(120s)
  (x, y, left) = each((514.0, 232.0, "pegged duck"), (520.0, 256.0, "coconut, duck"))
  tab = open_yard(address: "/#yard-7-r00r11r16r24c14D13z")
  tab.press("l")
  click_pixel(tab, Point { x, y })
  expect read_things(tab) == ["Bar 2, beat 4: {left}"]
}

test "on a phone, a tap acts on the thing that's in front" {
  set_time_limit(120s)
  tab = open_yard(address: "/#yard-7-r00r11r16r24C26D25z")
  tab.resize(390, 844)
  wait(400ms)
  tab.press("g")
  pixel = pixel_of(tab, on_path(26.0, outward: 13.0) + up * 40.0)
  expect looks_like(tab.color_at(css("#action"), pixel.x, pixel.y), "#8a5636")
  tab.finger_down(css("#action"), pixel.x, pixel.y)
  tab.finger_up()
  expect read_things(tab) == ["Bar 4, beat 1½: pegged duck"]
}
