// What a click on the yard would do.
import browser
import ../rules/clutter { Kind, Thing }
import ../rules/lap { Spot }
import ../rules/show { Show }
import ./brush { Brush, ink }
import ./props { Perch, perch_of }
import ./space { Camera, Point, on_path, up }

const reach = 32.0

pub type Aim = drop(Spot) | touch(Thing)

// A click on a thing or its peg acts on it. One anywhere else drops on the nearest part of the
// path.
pub fn aim_at(pixel: Point, camera: Camera, show: Show) -> Aim {
  point = (pixel - camera.center) / camera.scale
  touched = show.things().last_where(thing => {
    middle = perch_of(thing, show.playhead()).place + up * props.height_of_middle
    head = camera.project(props.peg_place(thing)) + props.peg_head
    is_on_peg = thing.is_pegged and (head - point).length() < reach / 2.0
    is_on_peg or (not thing.is_root() and (camera.project(middle) - point).length() < reach)
  })

  if touched is some(thing) { :touch(thing) } else { :drop(camera.spot_nearest(point)) }
}

// The first free spot that the crab's tail won't have reached by the time that a thing has fallen.
pub fn spot_ahead(show: Show) -> Spot { free_spot_ahead(show.things(), show.drop_tick()) }

fn free_spot_ahead(things: [Thing], tick: Int) -> Spot {
  nearest = lap.spot_after(0, tick / lap.ticks_per_spot + 9)
  spots = List.filled_by(lap.spots_per_lap, i => lap.spot_after(nearest, i))
  spots.first_where(spot => things.all(thing => thing.spot != spot)) else nearest
}

// Rings the place, and shows a ghost of the thing that would land there.
pub fn Aim.draw(self, brush: Brush, held: Kind, playhead: F64) {
  place = match self {
    :drop(spot) => on_path(F64(spot))
    :touch(thing) => perch_of(thing, playhead).place
  }

  brush.pen.save()
  brush.pen.global_alpha = 0.55
  if self is :drop(_) { props.draw(brush, held, Perch { place, turn: 0.0 }) }
  brush.pen.set_line_dash([7, 8])
  brush.trace_ring(place, 44.0)
  brush.stroke(ink, 2.5)
  brush.pen.restore()
}
