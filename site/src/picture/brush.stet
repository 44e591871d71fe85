// Draws simple solids in ink and flat color, given their places in the yard.
import browser
import math { tau }
import ./space { Camera, Place, Point }

pub const ink = "#2c2447"
pub const paper = "#fbf3df"
pub const water_blue = "#45b4dc"

pub const ink_width = 2.0

pub data Brush { pen: CanvasRenderingContext2D, camera: Camera }

// Gives a canvas enough pixels for its size on the page, which also wipes it.
pub fn Brush.fitted_to(canvas: HTMLCanvasElement, camera: Camera, density: F64) -> Brush? {
  canvas.width = (camera.width * density).round()
  canvas.height = (camera.height * density).round()
  pen = try canvas.get_context("2d")
  pen.scale(density, density)
  pen.translate(camera.center.x, camera.center.y)
  pen.scale(camera.scale, camera.scale)
  pen.line_cap = :round
  pen.line_join = :round
  Brush { pen, camera }
}

pub fn Brush.wipe(self) {
  @pen.save()
  @pen.reset_transform()
  @pen.clear_rect(0, 0, @pen.canvas.width, @pen.canvas.height)
  @pen.restore()
}

// These three finish whichever shape was traced last.
pub fn Brush.fill(self, color: Str) {
  @pen.fill_style = color
  @pen.fill()
}

pub fn Brush.stroke(self, color: Str, width: F64) {
  @pen.stroke_style = color
  @pen.line_width = width
  @pen.stroke()
}

pub fn Brush.fill_and_ink(self, color: Str) {
  @fill(color)
  @stroke(ink, ink_width)
}

// Fills and inks a path that's written as in SVG.
pub fn Brush.paint_path(self, path: Str, color: Str) {
  shape = Path2D(path)
  @pen.fill_style = color
  @pen.fill(shape)
  @pen.stroke_style = ink
  @pen.line_width = ink_width
  @pen.stroke(shape)
}

pub fn Brush.trace_line(self, places: [Place]) {
  @pen.begin_path()
  for place in places {
    point = @camera.project(place)
    @pen.line_to(point.x, point.y)
  }
}

pub fn Brush.trace_polygon(self, corners: [Place]) {
  @trace_line(corners)
  @pen.close_path()
}

// A circle that's level with the ground.
pub fn Brush.trace_ring(self, center: Place, radius: F64) {
  point = @camera.project(center)
  @pen.begin_path()
  @pen.ellipse(point.x, point.y, radius, radius * @camera.squash, 0, 0, tau)
}

pub fn Brush.cast_shadow(self, above: Place, radius: F64) {
  @trace_ring(Place { ..above, z: 0.0 }, radius)
  @fill("#4a34582a")
}

// An ellipsoid with three radii, or a disc with two. From any side its outline is an ellipse, whose
// axes are the eigenvectors of the projected radii's covariance.
pub fn Brush.trace_oval(self, center: Place, radii: [Place]) {
  flat = radii.map(radius => @camera.project(radius))
  xx = flat.sum(radius => radius.x * radius.x)
  xy = flat.sum(radius => radius.x * radius.y)
  yy = flat.sum(radius => radius.y * radius.y)
  mean = (xx + yy) / 2.0
  spread = Point { x: (xx - yy) / 2.0, y: xy }
  long = (mean + spread.length()).sqrt()
  short = max(mean - spread.length(), 0.0).sqrt()
  point = @camera.project(center)
  @pen.begin_path()
  @pen.ellipse(point.x, point.y, long, short, spread.y.atan2(spread.x) / 2.0, 0, tau)
}

// A tapering stick with round ends.
pub fn Brush.trace_stick(self, from: Place, from_radius: F64, to: Place, to_radius: F64) {
  (start, end) = (@camera.project(from), @camera.project(to))
  along = end - start
  heading = along.y.atan2(along.x)
  flare = ((from_radius - to_radius) / max(along.length(), 0.01)).clamp(-0.99, 0.99).acos()
  @pen.begin_path()
  @pen.arc(start.x, start.y, from_radius, heading + flare, heading + tau - flare)
  @pen.arc(end.x, end.y, to_radius, heading - flare, heading + flare)
  @pen.close_path()
}

// Has `draw` make a flat drawing that faces the viewer, with its origin at a place in the yard.
pub fn Brush.at(self, place: Place, draw: fn(), turn: F64 = 0.0, size: F64 = 1.0) {
  point = @camera.project(place)
  @pen.save()
  @pen.translate(point.x, point.y)
  @pen.rotate(turn)
  @pen.scale(size, size)
  draw()
  @pen.restore()
}

pub const type_size = 24.0

// Fonts differ, so a word that would be wider than this is squeezed.
fn most_width(word: Str) -> F64 { 17.0 * F64(word.size) }

// The most room that a lettered word takes, with its slant and its halo.
pub fn letter_size(word: Str) -> Point { Point { x: most_width(word) + 12.0, y: 34.0 } }

// Letters a word at the origin, with a halo that keeps it legible.
pub fn Brush.letter(self, word: Str, color: Str) {
  @pen.font = "italic bold {type_size}px Georgia, serif"
  @pen.text_align = :center
  @pen.text_baseline = :middle
  @pen.stroke_style = paper
  @pen.line_width = 5
  @pen.stroke_text(word, 0, 0, max_width: most_width(word))
  @pen.fill_style = color
  @pen.fill_text(word, 0, 0, max_width: most_width(word))
}
