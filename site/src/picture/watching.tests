// Helpers that watch the page's canvas, beside a show of their own that says what's being heard.
import test_tabs { BrowserTab, TestColor, css, open_tab, wait }
import ../rules/getaway { Getaway }
import ../rules/show { Show }
import ./pose { Pose }
import ./space { Camera, Place, Point }

pub data Viewer { tab: BrowserTab, camera: Camera, show: Show }

// A test can't know the page's luck, which decides where a kick goes. So this yard has only the
// roots and one falling duck, which is swept away once it has been kicked.
pub fn Viewer.new() -> Viewer {
  var twin = Show(0)
  twin.sweep()
  _ = twin.drop(:duck, 4)

  tab = open_tab("/")
  tab.set_frame_rate(5)
  wait(200ms)
  tab.click("Sweep")
  tab.click("Bar 1, beat 3: clear")
  box = tab.bounding_box(css("#action"))
  Viewer { tab, camera: Camera(box.width, box.height), show: twin }
}

pub fn Viewer.next_frame(edit self) {
  wait(200ms)
  @show.advance(0.2, 0.2)
  if @show.things().any(thing => thing.flight?.from is not none) {
    @tab.press("s")
    @show.sweep()
  }
}

// One long wait is much quicker than a wait for each frame.
pub fn Viewer.skip_until(edit self, has_arrived: fn(Getaway) -> Bool) {
  var frames = 0
  while not has_arrived(@show.current().getaway) {
    @show.advance(0.2, 0.2)
    frames += 1
  }

  wait(200ms * frames)
}

pub fn Viewer.pose(self) -> Pose { Pose { cue: @show.current(), progress: @show.progress() } }

pub fn Viewer.pixel_of(self, place: Place) -> Point {
  @camera.center + @camera.project(place) * @camera.scale
}

// The color that's drawn at a place in the yard, or a little way from it on the picture.
pub fn Viewer.color_of(
  self,
  place: Place,
  offset: Point = Point {},
  canvas: Str = "#action",
) -> TestColor {
  pixel = @pixel_of(place) + offset * @camera.scale
  if not (0.0 <= pixel.x < @camera.width and 0.0 <= pixel.y < @camera.height) {
    return TestColor {}
  }

  @tab.color_at(css(canvas), pixel.x, pixel.y)
}

// The color of the ground at a pixel, once all the canvases under the action are laid on each
// other.
fn ground_color(tab: BrowserTab, pixel: Point) -> TestColor {
  var color = TestColor { a: 255 }
  for layer in 1..tab.count(css(".stage canvas")) {
    over = tab.color_at(css(".stage canvas:nth-of-type({layer})"), pixel.x, pixel.y)
    color.r += (over.r - color.r) * over.a / 255
    color.g += (over.g - color.g) * over.a / 255
    color.b += (over.b - color.b) * over.a / 255
  }

  color
}

// Bark is #a06a45, its highlight is #c48f60, and they blend where they meet.
pub fn is_root_at(tab: BrowserTab, pixel: Point) -> Bool {
  color = ground_color(tab, pixel)
  shine = color.r - 0xa0
  0 <= shine <= 36
    and (color.g - 0x6a - shine).abs() < 4
    and (color.b - 0x45 - shine * 3 / 4).abs() < 4
}

// A thin line is blended a little with what's behind it.
pub fn looks_like(color: TestColor, hex: Str) -> Bool {
  wanted = [1, 3, 5].map(at => hex[at..at + 2].parse_digits(16) else panic("not a color"))
  color.a > 100
    and (color.r - wanted[0]).abs() + (color.g - wanted[1]).abs() + (color.b - wanted[2]).abs() < 30
}
