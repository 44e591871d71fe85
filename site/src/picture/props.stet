// The things, and their pegs. Each is drawn from SVG paths, which serve both the canvas and the
// buttons.
import browser
import math { tau }
import ../rules/clutter { Kind, Thing }
import ../rules/show { Show }
import ./brush { Brush }
import ./outline { Outline }
import ./space { Camera, Place, Point, arch, on_path, up }

pub const height_of_middle = 20.0

const reach = 32.0

const seconds_to_shudder = 0.5
const shudders_per_second = 8.0

// A drawing fits in a square from -30 to 30.
pub data Layer { path: Literal, fill: Literal = "transparent" }

pub fn layers(kind: Kind) -> List<Layer> {
  match kind {
    :root => [
      Layer { path: "M-27 16C-20 -22 18 -24 27 16L13 16C8 -4 -8 -4 -12 16Z", fill: "#a06a45" },
    ]
    :shell => [
      Layer { path: "M-10 12L-12 22H12L10 12Z", fill: "#f29a94" },
      Layer {
        path: "M0 20L-24 0Q-28 -11 -17 -13Q-15 -23 -6 -19Q0 -26 6 -19Q15 -23 17 -13Q28 -11 24 0Z",
        fill: "#ffc6bd",
      },
      Layer { path: "M-5 10L-17 -13M-2 7L-6 -19M2 7L6 -19M5 10L17 -13" },
    ]
    :spoon => [
      Layer { path: "M-6 3L21 -23Q29 -26 27 -17L-3 7Z", fill: "#b9c2d4" },
      Layer { path: "M-2 2C8 14 -16 31 -25 21C-33 10 -12 -8 -2 2Z", fill: "#e6ebf5" },
      Layer { path: "M-21 15Q-19 8 -11 5" },
    ]
    :coconut => [
      Layer { path: "M-23 1C-23 -29 23 -29 23 1C23 29 -23 29 -23 1Z", fill: "#8a5636" },
      Layer { path: "M-16 4Q-14 13 -6 16M-9 3Q-7 9 -1 11M-15 -9L-13 -12M9 16L13 13" },
      Layer {
        path: "M1 -10a2 2 0 1 0 0 -.1M11 -6a2 2 0 1 0 0 -.1M4 0a2 2 0 1 0 0 -.1",
        fill: "#2c2447",
      },
    ]
    :bottle => [
      Layer { path: "M-4 -26H4V-14Q12 -9 12 -1V21Q0 27 -12 21V-1Q-12 -9 -4 -14Z", fill: "#4cb58a" },
      Layer { path: "M-12 3Q0 8 12 3V14Q0 19 -12 14Z", fill: "#fff6e0" },
      Layer { path: "M-6 -28H6V-23H-6Z", fill: "#9be0c0" },
    ]
    :duck => [
      Layer { path: "M16 -15L28 -12Q25 -5 15 -7Z", fill: "#f2772e" },
      Layer {
        path: "M-25 -4Q-13 4 -1 -2C-12 -26 24 -30 18 -6L15 -1C28 12 16 23 -2 23C-18 23 -26 12 -25 -4Z",
        fill: "#ffd23f",
      },
      Layer { path: "M-13 8Q-6 20 7 9M9 -14a1 1 0 1 0 0 -.1" },
    ]
  }
}

// A peg stands beside its thing, and its head is above any pile.
pub const peg_layers: List<Layer> = [
  Layer { path: "M14 -26L27 -24L20 14L13 26L10 12Z", fill: "#fff6e0" },
  Layer { path: "M7 -33a15 15 0 1 0 30 0a15 15 0 1 0 -30 0Z", fill: "#e6218c" },
]

// This is measured from the middle of the thing, on the picture.
const peg_head = Point { x: 22.0, y: -33.0 }

fn outlines_of(drawing: [Layer]) -> List<Outline> {
  drawing.flat_map(layer => outline.trace(layer.path))
}

const kind_outlines: List<List<Outline>> = Kind.all.map(kind => outlines_of(layers(kind)))
const peg_outlines: List<Outline> = outlines_of(peg_layers)

pub data Perch { place: Place, turn: F64 }

// Things lie a little to one side or the other, so that those in a pile can all be seen.
fn resting_place(thing: Thing, spot: Int) -> Place {
  on_path(F64(spot), outward: 13.0 * F64(thing.id * 2 % 5 - 2))
}

// Where a thing is at `playhead`, which is in ticks.
pub fn perch_of(thing: Thing, playhead: F64) -> Perch {
  rest = Perch { place: resting_place(thing, thing.spot), turn: 0.2 * F64(thing.id % 3 - 1) }
  flight = thing.flight else return rest
  ticks_left = max(F64(flight.lands_at) - playhead, 0.0)
  from = flight.from else {
    height = 230.0 * (1.0 - (-ticks_left / 3.0).exp())
    return Perch { ..rest, place: rest.place + up * height }
  }

  left = ticks_left / F64(clutter.ticks_in_flight)
  place = rest.place.toward(resting_place(thing, from), left) + up * (210.0 * arch(left))
  Perch { place, turn: rest.turn + 2.0 * tau * left }
}

// How far a thing is rocking from a knock that its peg held it for, as an angle.
fn shudder_of(thing: Thing, show: Show) -> F64 {
  knock = show.cues.last_where(cue => {
    cue.time <= show.now
      and cue.events.any(
        event => event is :knock(struck) and struck.id == thing.id and struck.is_pegged
      )
  }) else return 0.0

  age = show.now - knock.time
  0.55 * max(1.0 - age / seconds_to_shudder, 0.0) * (tau * shudders_per_second * age).cos()
}

// A thing's drawing or its peg, as one frame has it. Both the picture and a click go by these.
pub data Sprite { thing: Thing, is_peg: Bool, perch: Perch }

// These are in order from the back. Roots are left out, since they have a canvas of their own.
pub fn sprites(show: Show, camera: Camera) -> List<Sprite> {
  things = show.things().filter(thing => not thing.is_root())
  drawings = things.map(thing => {
    perch = perch_of(thing, show.playhead())
    turn = perch.turn + shudder_of(thing, show)
    Sprite { thing, is_peg: false, perch: Perch { ..perch, turn } }
  })

  // A thing that's still in the air has its peg waiting where it will land.
  pegs = things.filter(thing => thing.is_pegged).map(thing => {
    perch = Perch { place: resting_place(thing, thing.spot), turn: 0.0 }
    Sprite { thing, is_peg: true, perch }
  })

  (drawings + pegs).sorted_by(sprite => camera.drawing_order_of(sprite.footing()))
}

// The place that decides what it's in front of. A peg counts as nearer than all of its pile.
pub fn Sprite.footing(self) -> Place {
  if @is_peg { on_path(F64(@thing.spot)) + Place { y: 30.0 } } else { @perch.place }
}

// Where a point of the picture is on the sprite's own drawing.
fn Sprite.locate(self, point: Point, camera: Camera) -> Point {
  offset = point - camera.project(@perch.place + up * height_of_middle)
  space.on_picture(offset.y.atan2(offset.x) - @perch.turn, offset.length())
}

// This is 0 for a point that it covers, with its color or its ink.
pub fn Sprite.gap_to(self, point: Point, camera: Camera) -> F64 {
  located = @locate(point, camera)
  outlines = if @is_peg { peg_outlines[..] } else { kind_outlines[Int(@thing.kind)][..] }
  distance = outlines.map(it => it.distance_to(located)).min() else panic("a drawing is empty")
  max(distance - brush.ink_width / 2.0, 0.0)
}

// Whether a click there is near enough to count, even if it misses.
pub fn Sprite.is_in_reach(self, point: Point, camera: Camera) -> Bool {
  located = @locate(point, camera)
  if @is_peg { (located - peg_head).length() < reach / 2.0 } else { located.length() < reach }
}

pub fn Sprite.draw(self, brush: Brush) {
  if @is_peg { draw(brush, peg_layers, @perch) } else { draw(brush, layers(@thing.kind), @perch) }
}

pub fn draw(brush: Brush, drawing: [Layer], perch: Perch) {
  brush.at(perch.place + up * height_of_middle, turn: perch.turn, () => {
    for layer in drawing { brush.paint_path(layer.path, layer.fill) }
  })
}

test "a kicked thing leaves from where it lay, and touches down on the tick of its landing" {
  lying = Thing { id: 1, kind: :shell, spot: 9 }
  kicked = Thing { ..lying, spot: 4, flight: clutter.Flight { from: 9, lands_at: 24 } }
  expect (perch_of(kicked, 18.0).place - perch_of(lying, 18.0).place).length() < 0.001
  expect perch_of(kicked, 23.9).place.z > 5.0
  expect perch_of(kicked, 24.0).place == on_path(4.0)
}

test "a dropped thing touches down on the tick of its landing" {
  dropped = Thing {
    id: 1,
    kind: :duck,
    spot: 4,
    flight: clutter.Flight { from: none, lands_at: 24 },
  }

  expect perch_of(dropped, 23.9).place.z > 5.0
  expect perch_of(dropped, 24.0).place == on_path(4.0)
}

test "a pegged thing shudders from the instant of its knock, and a kicked one doesn't" {
  var story = Show(1)
  story.set_peg(1, true)

  // The shell on spot 3 is knocked at 1.16 seconds, and the next at 2.03.
  shudders = [1.155, 0.005, 0.06, 0.5, 0.31].map(seconds => {
    story.advance(seconds, 0.2)
    story.things()[1..3].map(thing => shudder_of(thing, story).round_to(1))
  })

  expect shudders == [[0.0, 0.0], [0.5, 0.0], [-0.5, 0.0], [0.0, 0.0], [0.0, 0.0]]
}
