// The shape of a drawing, for telling how near a click is to it.
import math { tau }
import ./space { Point, on_picture }

const corners_per_curve = 16
const command_letters = ascii_set("MLHVQCaZ")

// A polygon, whose last corner joins its first.
pub type Outline { corners: List<Point> }

// Gives an outline for each part of an SVG path. It reads only what the page's own drawings use.
pub fn trace(path: Str) -> List<Outline> {
  var parts = List<List<Point>>(), start = 0
  while start < path.size {
    end = start + 1 + (path[start + 1..].find_in(command_letters) else path.size - start - 1)
    numbers = path[start + 1..end].words().list().map(word => word.to_float() else panic("{path}"))
    if path[start] == 'M' { parts.push([]) }
    edit corners = parts[parts.size - 1]
    corners.append(follow(corners.last() else Point {}, path[start], numbers))
    start = end
  }

  parts.map(corners => Outline { corners })
}

// The corners that one command adds.
fn follow(from: Point, command: u8, numbers: [F64]) -> List<Point> {
  match (command, numbers) {
    ('M' | 'L', [x, y]) => [Point { x, y }]
    ('H', [x]) => [Point { ..from, x }]
    ('V', [y]) => [Point { ..from, y }]
    ('Q' | 'C', _) => curve([from] + numbers.chunks(2).map(it => Point { x: it[0], y: it[1] }))
    ('a', [radius, _, _, is_long, is_clockwise, x, y]) if is_long == 1.0 and is_clockwise == 0.0 =>
      long_arc(from, Point { x, y }, radius)
    ('Z', []) => []
    else => panic("a path has a command that can't be traced")
  }
}

// This is de Casteljau's way to follow a Bézier curve.
fn curve(controls: [Point]) -> List<Point> {
  List.filled_by(corners_per_curve, step => {
    share = F64(step + 1) / F64(corners_per_curve)
    var points = controls.list()
    for count in reverse 1..points.size {
      for i in 0..count { points[i] += (points[i + 1] - points[i]) * share }
    }

    points[0]
  })
}

// Goes counterclockwise, the long way round a circle.
fn long_arc(from: Point, chord: Point, radius: F64) -> List<Point> {
  shortfall = (chord.length() / (2.0 * radius)).asin()
  first_angle = chord.y.atan2(chord.x) - tau / 4.0 - shortfall
  center = from - on_picture(first_angle, radius)
  List.filled_by(corners_per_curve, step => {
    share = F64(step + 1) / F64(corners_per_curve)
    center + on_picture(first_angle - (tau - 2.0 * shortfall) * share, radius)
  })
}

// This is 0 for a point that's inside.
pub fn Outline.distance_to(self, point: Point) -> F64 {
  var is_inside = false, nearest = (@corners[0] - point).length()
  for i, corner in @corners {
    from = corner - point
    to = @corners[(i + 1) % @corners.size] - point
    side = to - from
    if (from.y > 0.0) != (to.y > 0.0) and from.x - side.x * from.y / side.y > 0.0 {
      is_inside = not is_inside
    }

    if side == Point {} { continue }
    share = -(from.x * side.x + from.y * side.y) / (side.x * side.x + side.y * side.y)
    nearest = min(nearest, (from + side * share.clamp(0.0, 1.0)).length())
  }

  if is_inside { 0.0 } else { nearest }
}

test "the distance to a path is measured to its lines, curves and arcs" {
  (path, x, y, distance) = each(
    ("M0 0H10V10L0 10Z", 5.0, 5.0, 0.0),
    ("M0 0H10V10L0 10Z", -2.0, 5.0, 2.0),
    ("M0 0H10V10L0 10Z", 13.0, 14.0, 5.0),
    ("M0 0Q5 -10 10 0Z", 5.0, -8.0, 3.0),
    ("M0 0C0 8 10 8 10 0Z", 5.0, 10.0, 4.0),
    ("M0 0a5 5 0 1 0 10 0", 5.0, 7.0, 2.0),
    ("M0 0a5 5 0 1 0 8 0", 4.0, 9.0, 1.0),
  )

  expect trace(path).map(it => it.distance_to(Point { x, y }).round_to(2)) == [distance]
}
