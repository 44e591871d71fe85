// Draws one frame of everything that moves, from the ground up.
import ../rules/gait
import ../rules/show { Show }
import ../rules/slosh { slosh }
import ./blooms { Swatches }
import ./brush { Brush }
import ./crab
import ./marks
import ./pose { Pose }
import ./rain
import ./saucepan
import ./space { Place }
import ./sprites { Sprite }

pub fn draw(brush: Brush, swatches: Swatches, show: Show) {
  // The pan is drawn with the water that's being heard, and the slosh that's bending its pitch.
  claim before saucepan.surface_of(_, water, tilt) {
    water == show.current().getaway.water
      and identical(tilt, slosh(water, show.now - show.current().last_knock_time))
  }

  // There's a set of rays for each mark, and the crab, the pan and the things never cover them.
  claim before draw_figures(_, _, _, _) { marks.Mark.draw_rays never called }
  claim marks.Mark.draw_rays.calls.size == marks.showing(show).size

  pose = Pose { cue: show.current(), progress: show.progress() }
  heard = marks.showing(show)
  in_frame = sprites.in_frame(show, brush.camera)
  brush.wipe()
  blooms.draw_fresh(brush, swatches, show)
  rain.draw_gloom(brush, pose)
  draw_shadows(brush, pose, in_frame)
  for mark in heard { mark.draw_ripple(brush) }
  draw_figures(brush, show, pose, in_frame)
  for stain in pose.cue.getaway.stains { blooms.draw_spray(brush, stain, pose.playhead()) }
  rain.draw_drops(brush, show, pose)
  for mark in heard { mark.draw_rays(brush) }
}

fn draw_shadows(brush: Brush, pose: Pose, in_frame: [Sprite]) {
  brush.cast_shadow(pose.body().origin, 88.0)
  brush.cast_shadow(pose.tail(), 44.0)
  brush.cast_shadow(pose.pan().origin, 78.0)
  brush.cast_shadow(pose.fist(), 26.0)
  for leg in 0..gait.leg_count { brush.cast_shadow(pose.foot(leg), 11.0) }
  for sprite in in_frame {
    if sprite.has_shadow { brush.cast_shadow(sprite.perch.place, 25.0) }
  }
}

type Figure = crab_part(crab.Part) | pan | sprite(Sprite)

fn draw_figures(brush: Brush, show: Show, pose: Pose, in_frame: [Sprite]) {
  var figures: List<(Place, Figure)> = [(pose.pan().origin, :pan)]
  for part in crab.parts(pose, brush.camera) { figures.push((part.center, :crab_part(part))) }
  for sprite in in_frame { figures.push((sprite.footing, :sprite(sprite))) }
  figures.sort_by(((place, _)) => brush.camera.drawing_order_of(place))

  tilt = slosh(pose.cue.getaway.water, show.now - pose.cue.last_knock_time)
  for (_, figure) in figures {
    match figure {
      :crab_part(part) => part.draw(brush)
      :pan => saucepan.draw(brush, pose, tilt)
      :sprite(sprite) => sprites.draw(brush, sprite.artwork, sprite.perch)
    }
  }
}
