// Draws one frame of everything that moves, from the ground up.
import ../rules/clutter { Kind }
import ../rules/gait
import ../rules/show { Show }
import ../rules/slosh { slosh }
import ./blooms { Swatches }
import ./brush { Brush }
import ./crab
import ./marks
import ./pose { Pose }
import ./props { Perch }
import ./rain
import ./saucepan
import ./space { Place, on_path }

pub fn draw(brush: Brush, swatches: Swatches, show: Show) {
  // The pan is drawn with the water that's being heard, and the slosh that's bending its pitch.
  claim before saucepan.surface_of(_, water, tilt) {
    water == show.current().getaway.water
      and identical(tilt, slosh(water, show.now - show.current().last_knock_time))
  }

  // There's a set of rays for each mark, and the crab, the pan and the things never cover them.
  claim before draw_figures(_, _, _) { marks.Mark.draw_rays never called }
  claim marks.Mark.draw_rays.calls.size == marks.showing(show).size

  pose = Pose { cue: show.current(), progress: show.progress() }
  heard = marks.showing(show)
  brush.wipe()
  blooms.draw_fresh(brush, swatches, show)
  rain.draw_gloom(brush, pose)
  draw_shadows(brush, show, pose)
  for mark in heard { mark.draw_ripple(brush) }
  draw_figures(brush, show, pose)
  for stain in pose.cue.getaway.stains { blooms.draw_spray(brush, stain, pose.playhead()) }
  rain.draw_drops(brush, show, pose)
  for mark in heard { mark.draw_rays(brush) }
}

// Roots are left out, since they're part of the backdrop.
fn perched_things(show: Show, pose: Pose) -> List<(Kind, Perch)> {
  things = show.things().filter(thing => not thing.is_root())
  things.map(thing => {
    perch = props.perch_of(thing, pose.playhead())
    (thing.kind, Perch { ..perch, turn: perch.turn + props.shudder_of(thing, show) })
  })
}

fn draw_shadows(brush: Brush, show: Show, pose: Pose) {
  brush.cast_shadow(pose.body().origin, 88.0)
  brush.cast_shadow(pose.tail(), 44.0)
  brush.cast_shadow(pose.pan().origin, 78.0)
  brush.cast_shadow(pose.fist(), 26.0)
  for leg in 0..gait.leg_count { brush.cast_shadow(pose.foot(leg), 11.0) }
  for (_, perch) in perched_things(show, pose) { brush.cast_shadow(perch.place, 25.0) }
}

type Figure = crab_part(crab.Part) | pan | thing(Kind, Perch) | peg(Place)

fn draw_figures(brush: Brush, show: Show, pose: Pose) {
  var figures: List<(Place, Figure)> = [(pose.pan().origin, :pan)]
  for part in crab.parts(pose, brush.camera) { figures.push((part.center, :crab_part(part))) }
  for (kind, perch) in perched_things(show, pose) {
    figures.push((perch.place, :thing(kind, perch)))
  }

  // A peg counts as nearer than all of its pile.
  for thing in show.things().filter(it => it.is_pegged) {
    figures.push((on_path(F64(thing.spot)) + Place { y: 30.0 }, :peg(props.peg_place(thing))))
  }

  figures.sort_by(((place, _)) => brush.camera.nearness(place).to_int_clamped())

  tilt = slosh(pose.cue.getaway.water, show.now - pose.cue.last_knock_time)
  for (_, figure) in figures {
    match figure {
      :crab_part(part) => part.draw(brush)
      :pan => saucepan.draw(brush, pose, tilt)
      :thing(kind, perch) => props.draw(brush, kind, perch)
      :peg(place) => props.draw_peg(brush, place)
    }
  }
}
