// What a click on the yard would do.
import browser
import ../rules/clutter { Kind, Thing }
import ../rules/lap { Spot }
import ../rules/show { Show }
import ./artwork { Artwork }
import ./brush { Brush, ink, ink_width }
import ./perch { Perch, perch_of }
import ./space { Camera, Point, on_path }
import ./sprites { Sprite }

pub type Aim = drop(Spot) | touch(Thing)

// A click on a thing or its peg acts on it. One anywhere else drops on the nearest part of the
// path.
pub fn aim_at(pixel: Point, camera: Camera, show: Show) -> Aim {
  point = (pixel - camera.center) / camera.scale
  candidates = sprites.in_frame(show, camera).map(sprite => measure(sprite, point, camera))
  if choose(candidates) is some(thing) { :touch(thing) } else { :drop(camera.spot_nearest(point)) }
}

// How a click lies to a thing's drawing or its peg. The gap is in hundredths of the picture's unit.
data Candidate { thing: Thing, gap: Int, is_in_reach: Bool } where gap >= 0

// The gap is 0 for a point that the sprite covers, with its color or its ink.
fn measure(sprite: Sprite, point: Point, camera: Camera) -> Candidate {
  located = sprite.locate(point, camera)
  Artwork { outlines, reach, .. } = sprite.artwork
  distance = outlines.map(it => it.distance_to(located)).min() else panic("a drawing is empty")
  Candidate {
    thing: sprite.thing,
    gap: (100.0 * max(distance - ink_width / 2.0, 0.0)).to_int_clamped(0),
    is_in_reach: (located - reach.center).length() < reach.radius,
  }
}

// The candidates are in order from the back.
fn choose(candidates: [Candidate]) -> Thing? {
  // A click on what can be seen of a thing acts on that thing, whatever else is near or behind it.
  claim every i in 0..candidates.size {
    if candidates[i].gap == 0
        and every later in i + 1..candidates.size { candidates[later].gap > 0 } {
      result == candidates[i].thing
    }
  }

  // A miss acts on the nearest thing, unless nothing is in reach.
  claim (result is none) == candidates.all(it => it.gap > 0 and not it.is_in_reach)
  claim if result is some(thing) {
    any chosen in candidates {
      chosen.thing == thing and every other in candidates { chosen.gap <= other.gap }
    }
  }

  if not candidates.any(it => it.gap == 0 or it.is_in_reach) { return none }
  least = try candidates.map(it => it.gap).min()
  candidates.last_where(it => it.gap == least)?.thing
}

// The first free spot that the crab's tail won't have reached by the time that a thing has fallen.
pub fn spot_ahead(show: Show) -> Spot { free_spot_ahead(show.things(), show.drop_tick()) }

fn free_spot_ahead(things: [Thing], tick: Int) -> Spot {
  nearest = lap.spot_after(0, tick / lap.ticks_per_spot + 9)
  spots = List.filled_by(lap.spots_per_lap, i => lap.spot_after(nearest, i))
  spots.first_where(spot => things.all(thing => thing.spot != spot)) else nearest
}

// Rings the place, and shows a ghost of the thing that would land there.
pub fn Aim.draw(self, brush: Brush, held: Kind, playhead: F64) {
  place = match self {
    :drop(spot) => on_path(F64(spot))
    :touch(thing) => perch_of(thing, playhead).place
  }

  brush.pen.save()
  brush.pen.global_alpha = 0.55
  if self is :drop(_) {
    sprites.draw(brush, artwork.of_kind(held), Perch { place, turn: 0.0 })
  }

  brush.pen.set_line_dash([7, 8])
  brush.trace_ring(place, 44.0)
  brush.stroke(ink, 2.5)
  brush.pen.restore()
}
