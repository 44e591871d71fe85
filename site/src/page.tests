// Helpers that open the page, use it and read it back.
import test_tabs { BrowserTab, TestColor, css, open_tab, role, wait }
import ./picture/space { Camera, Place, Point }
import ./rules/link { bottles_link }

// Five frames a second is the fewest at which the getaway keeps time.
pub fn open_yard(address: Str = "/", browser: Str = "tab") -> BrowserTab {
  tab = open_tab(address, browser: browser)
  tab.set_frame_rate(5)
  wait(200ms)
  tab
}

pub fn start_getaway() -> BrowserTab {
  tab = open_yard()
  tab.click("Start the getaway")
  tab
}

pub fn open_bottles() -> BrowserTab { open_yard(address: "/#{bottles_link}") }

pub const only_spoon: List<Text> = ["Bar 2, beat 4: pegged spoon"]

pub fn peg_the_spoon() -> BrowserTab {
  tab = open_yard()
  tab.press("g")
  tab.click(slot_at(14))
  tab
}

pub fn pick_from_menu(tab: BrowserTab, item: Str) {
  tab.click("More")
  tab.click(role(:menuitem, item))
}

// What a copied link has after the page's own address.
pub fn share_from(tab: BrowserTab) -> Text {
  pick_from_menu(tab, "Share")
  expect tab.has_text(css(".toast"), "has been copied")
  copied = tab.copied() else panic("nothing was copied")
  expect copied.starts_with("https://page.test/")
  "#{copied.cut('#').1 else panic("it has no yard")}"
}

pub fn slot_at(spot: Int) -> Text {
  css(".bar:nth-child({spot / 8 + 1}) .slot:nth-child({spot % 8 + 1})")
}

// What the strip says of each spot that has something on it.
pub fn read_strip(tab: BrowserTab) -> List<Text> {
  labels = List.filled_by(32, spot => tab.name_of(slot_at(spot)))
  labels.filter(label => not label.ends_with("clear"))
}

pub const bare_yard: List<Text> = [
  "Bar 1, beat 1: root",
  "Bar 2, beat 2½: root",
  "Bar 3, beat 1: root",
  "Bar 4, beat 1: root",
]

// What the strip says, apart from the roots that have nothing on them.
pub fn read_things(tab: BrowserTab) -> List<Text> {
  read_strip(tab).filter(label => not bare_yard.has(label))
}

pub fn bottle_spots(tab: BrowserTab) -> List<Int> {
  List
    .filled_by(32, spot => spot)
    .filter(spot => tab.name_of(slot_at(spot)).contains("pegged bottle"))
}

pub fn read_gauges(tab: BrowserTab) -> List<Text> { tab.texts(css(".gauges dd")) }

pub fn camera_of(tab: BrowserTab) -> Camera {
  yard = tab.bounding_box(css("#action"))
  Camera(yard.width, yard.height)
}

// Where a place in the yard is drawn, or a point that's a little way from it on the picture.
pub fn pixel_of(tab: BrowserTab, place: Place, offset: Point = Point {}) -> Point {
  camera = camera_of(tab)
  camera.center + (camera.project(place) + offset) * camera.scale
}

// This is transparent for a place that's off the canvas.
pub fn color_of(
  tab: BrowserTab,
  place: Place,
  offset: Point = Point {},
  canvas: Str = "#action",
) -> TestColor {
  (camera, pixel) = (camera_of(tab), pixel_of(tab, place, offset: offset))
  is_on_canvas = 0.0 <= pixel.x < camera.width and 0.0 <= pixel.y < camera.height
  if is_on_canvas { tab.color_at(css(canvas), pixel.x, pixel.y) } else { TestColor {} }
}

// A thin line is blended a little with what's behind it.
pub fn looks_like(color: TestColor, hex: Str) -> Bool {
  wanted = [1, 3, 5].map(at => hex[at..at + 2].parse_digits(16) else panic("not a color"))
  color.a > 100
    and (color.r - wanted[0]).abs() + (color.g - wanted[1]).abs() + (color.b - wanted[2]).abs() < 30
}

// The color of the ground at a pixel, once all the canvases under the action are laid on each
// other.
fn ground_color(tab: BrowserTab, pixel: Point) -> TestColor {
  var color = TestColor { a: 255 }
  for canvas in 1..tab.count(css(".stage canvas")) {
    over = tab.color_at(css(".stage canvas:nth-of-type({canvas})"), pixel.x, pixel.y)
    color.r += (over.r - color.r) * over.a / 255
    color.g += (over.g - color.g) * over.a / 255
    color.b += (over.b - color.b) * over.a / 255
  }

  color
}

// Bark is #a06a45, its highlight is #c48f60, and they blend where they meet.
pub fn is_root_at(tab: BrowserTab, pixel: Point) -> Bool {
  color = ground_color(tab, pixel)
  shine = color.r - 0xa0
  0 <= shine <= 36
    and (color.g - 0x6a - shine).abs() < 4
    and (color.b - 0x45 - shine * 3 / 4).abs() < 4
}

pub fn is_water(color: TestColor) -> Bool { color.a == 255 and color.b > color.g > color.r }

pub fn point_at(tab: BrowserTab, place: Place) {
  pixel = pixel_of(tab, place)
  tab.point_at(css("#action"), pixel.x, pixel.y)
}

pub fn click_pixel(tab: BrowserTab, pixel: Point) {
  tab.point_at(css("#action"), pixel.x, pixel.y)
  tab.pointer_down()
  tab.pointer_up()
}

pub fn click_at(tab: BrowserTab, place: Place) { click_pixel(tab, pixel_of(tab, place)) }
