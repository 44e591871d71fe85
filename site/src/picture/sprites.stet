// The things and their pegs, as one frame has them. Both the picture and a click go by these.
import browser
import ../rules/clutter { Thing }
import ../rules/show { Show }
import ./artwork { Artwork }
import ./brush { Brush }
import ./perch { Perch, perch_of, resting_place, shudder_of }
import ./space { Camera, Place, Point, on_path, up }

pub const height_of_middle = 20.0

// `footing` is the place that decides what it's in front of.
pub data Sprite {
  thing: Thing,
  artwork: read Artwork,
  perch: Perch,
  footing: Place,
  has_shadow: Bool,
}

fn sprite_of(thing: Thing, show: Show) -> Sprite {
  Perch { place, turn } = perch_of(thing, show.playhead())
  Sprite {
    thing,
    artwork: artwork.of_kind(thing.kind),
    perch: Perch { place, turn: turn + shudder_of(thing, show) },
    footing: place,
    has_shadow: true,
  }
}

// A thing that's still in the air has its peg waiting where it will land. A peg counts as nearer
// than all of its pile.
fn peg_of(thing: Thing) -> Sprite {
  Sprite {
    thing,
    artwork: artwork.peg,
    perch: Perch { place: resting_place(thing, thing.spot), turn: 0.0 },
    footing: on_path(F64(thing.spot)) + Place { y: 30.0 },
    has_shadow: false,
  }
}

// These are in order from the back. Roots are left out, since they have a canvas of their own.
pub fn in_frame(show: Show, camera: Camera) -> List<Sprite> {
  things = show.things().filter(thing => not thing.is_root())
  pegs = things.filter(thing => thing.is_pegged).map(thing => peg_of(thing))
  all = things.map(thing => sprite_of(thing, show)) + pegs
  all.sorted_by(sprite => camera.drawing_order_of(sprite.footing))
}

pub fn draw(brush: Brush, drawn: Artwork, at: Perch) {
  brush.at(at.place + up * height_of_middle, turn: at.turn, () => {
    for shape in drawn.shapes { brush.paint_path(shape.path, shape.fill) }
  })
}

// Undoes `draw`, to find where a point of the picture is on the sprite's own artwork.
pub fn Sprite.locate(self, point: Point, camera: Camera) -> Point {
  offset = point - camera.project(@perch.place + up * height_of_middle)
  space.on_picture(offset.y.atan2(offset.x) - @perch.turn, offset.length())
}
