// What the things and their pegs look like. Each is made of SVG paths, which serve both the canvas
// and the buttons. They're in the picture's units, and are measured from the middle of the thing.
import ../rules/clutter { Kind }
import ./brush { ink_width }
import ./outline { Outline }
import ./space { Point }

pub data Shape { path: Text, fill: Literal = "transparent" }

pub data Circle { center: Point, radius: F64 }

// The shapes are in order from the back. A click inside `reach` is near enough to count.
pub type Artwork {
  pub readonly shapes: List<Shape>,
  pub readonly outlines: List<Outline>,
  pub readonly reach: Circle,
}

fn Artwork.new(shapes: List<Shape>, reach: Circle) -> Artwork {
  Artwork { outlines: shapes.flat_map(shape => outline.trace(shape.path)), shapes, reach }
}

// Each thing's shapes fit in a square from -30 to 30.
fn shapes_of(kind: Kind) -> List<Shape> {
  match kind {
    :root => [
      Shape { path: "M-27 16C-20 -22 18 -24 27 16L13 16C8 -4 -8 -4 -12 16Z", fill: "#a06a45" },
    ]
    :shell => [
      Shape { path: "M-10 12L-12 22H12L10 12Z", fill: "#f29a94" },
      Shape {
        path: "M0 20L-24 0Q-28 -11 -17 -13Q-15 -23 -6 -19Q0 -26 6 -19Q15 -23 17 -13Q28 -11 24 0Z",
        fill: "#ffc6bd",
      },
      Shape { path: "M-5 10L-17 -13M-2 7L-6 -19M2 7L6 -19M5 10L17 -13" },
    ]
    :spoon => [
      Shape { path: "M-6 3L21 -23Q29 -26 27 -17L-3 7Z", fill: "#b9c2d4" },
      Shape { path: "M-2 2C8 14 -16 31 -25 21C-33 10 -12 -8 -2 2Z", fill: "#e6ebf5" },
      Shape { path: "M-21 15Q-19 8 -11 5" },
    ]
    :coconut => [
      Shape { path: "M-23 1C-23 -29 23 -29 23 1C23 29 -23 29 -23 1Z", fill: "#8a5636" },
      Shape { path: "M-16 4Q-14 13 -6 16M-9 3Q-7 9 -1 11M-15 -9L-13 -12M9 16L13 13" },
      Shape {
        path: "M1 -10a2 2 0 1 0 0 -.1M11 -6a2 2 0 1 0 0 -.1M4 0a2 2 0 1 0 0 -.1",
        fill: "#2c2447",
      },
    ]
    :bottle => [
      Shape { path: "M-4 -26H4V-14Q12 -9 12 -1V21Q0 27 -12 21V-1Q-12 -9 -4 -14Z", fill: "#4cb58a" },
      Shape { path: "M-12 3Q0 8 12 3V14Q0 19 -12 14Z", fill: "#fff6e0" },
      Shape { path: "M-6 -28H6V-23H-6Z", fill: "#9be0c0" },
    ]
    :duck => [
      Shape { path: "M16 -15L28 -12Q25 -5 15 -7Z", fill: "#f2772e" },
      Shape {
        path: "M-25 -4Q-13 4 -1 -2C-12 -26 24 -30 18 -6L15 -1C28 12 16 23 -2 23C-18 23 -26 12 -25 -4Z",
        fill: "#ffd23f",
      },
      Shape { path: "M-13 8Q-6 20 7 9M9 -14a1 1 0 1 0 0 -.1" },
    ]
  }
}

// This would just hold a thing.
const thing_reach = Circle { center: Point {}, radius: 32.0 }

const things: List<Artwork> = Kind.all.map(kind => Artwork(shapes_of(kind), thing_reach))

pub fn of_kind(kind: Kind) -> read Artwork { things[Int(kind)] }

// A peg stands beside its thing, and its head is above any pile.
const peg_head = Circle { center: Point { x: 22.0, y: -33.0 }, radius: 15.0 }

// A peg's reach just holds its head, with the ink round it.
pub const peg: Artwork = Artwork(
  [
    Shape { path: "M14 -26L27 -24L20 14L13 26L10 12Z", fill: "#fff6e0" },
    Shape { path: peg_head.path(), fill: "#e6218c" },
  ],
  Circle { ..peg_head, radius: peg_head.radius + ink_width / 2.0 },
)

// This is two half turns from its leftmost point.
fn Circle.path(self) -> Text {
  half_turn = "a{@radius} {@radius} 0 1 0"
  "M{@center.x - @radius} {@center.y}{half_turn} {2.0 * @radius} 0{half_turn} {-2.0 * @radius} 0Z"
}

expect peg_head.path() == "M7 -33a15 15 0 1 0 30 0a15 15 0 1 0 -30 0Z"
