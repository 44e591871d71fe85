// The pan, whichever way up it is, and the water in it.
import browser
import math { tau }
import ../rules/pan { Water }
import ./brush { Brush, ink, water_blue }
import ./pose { Frame, Pose, pan_depth, pan_radius }
import ./space { Place, up }

const enamel = "#e2513b"
const cream = "#fff6e0"
const rim_height = pan_depth / 2.0
const facets = 48

pub fn draw(brush: Brush, pose: Pose, slosh: F64) {
  frame = pose.pan()
  is_handle_in_front = brush.camera.nearness(frame.forward) > 0.0
  is_open = brush.camera.nearness(frame.top) > 0.0
  if not is_handle_in_front { draw_handle(brush, frame, pose.grip()) }
  draw_wall(brush, frame, is_open)
  if is_open {
    draw_inside(brush, frame, pose.cue.getaway.water, slosh)
  } else {
    draw_base(brush, frame)
  }

  if is_handle_in_front { draw_handle(brush, frame, pose.grip()) }
}

fn outward(frame: Frame, angle: F64) -> Place {
  frame.forward * angle.cos() + frame.side * angle.sin()
}

fn trace_disc(brush: Brush, frame: Frame, height: F64, radius: F64) {
  brush.trace_oval(frame.at(0.0, 0.0, height), [frame.forward * radius, frame.side * radius])
}

fn draw_handle(brush: Brush, frame: Frame, grip: Place) {
  rivet = frame.at(pan_radius + 4.0, 0.0, rim_height - 13.0)
  brush.trace_stick(rivet, 7.0, rivet.toward(grip, 0.4), 4.5)
  brush.fill_and_ink("#c9ced8")
  brush.trace_stick(rivet.toward(grip, 0.3), 7.0, grip + up * 4.0, 9.0)
  brush.fill_and_ink("#54382f")
}

// The wall's outline follows the rim on one side, and the base on the other.
fn draw_wall(brush: Brush, frame: Frame, is_open: Bool) {
  outline = List.filled_by(facets, i => {
    direction = outward(frame, tau * F64(i) / F64(facets))
    is_facing = brush.camera.nearness(direction) > 0.0
    height = if is_facing == is_open { -rim_height } else { rim_height }
    frame.at(0.0, 0.0, height) + direction * pan_radius
  })

  brush.trace_polygon(outline)
  brush.fill_and_ink(enamel)
  for i in 0..16 {
    angle = tau * F64(i) / 16.0
    if brush.camera.nearness(outward(frame, angle)) < 0.15 { continue }
    dot = frame.at(0.0, 0.0, 7.0 - 19.0 * F64(i % 2)) + outward(frame, angle) * pan_radius
    brush.trace_oval(dot, [frame.top * 6.0, outward(frame, angle + tau / 4.0) * 6.0])
    brush.fill(cream)
  }
}

fn draw_inside(brush: Brush, frame: Frame, water: Water, slosh: F64) {
  trace_disc(brush, frame, rim_height, pan_radius)
  brush.fill("#e3d3b4")
  brush.pen.save()
  brush.pen.clip()
  trace_disc(brush, frame, -rim_height, pan_radius)
  brush.fill(cream)
  if water > 0 { draw_water(brush, frame, water, slosh) }
  brush.pen.restore()
  trace_disc(brush, frame, rim_height, pan_radius)
  brush.stroke(ink, 8.0)
  brush.stroke(cream, 4.0)
}

fn surface_of(frame: Frame, water: Water, slosh: F64) -> Frame {
  depth = (pan_depth - 9.0) * F64(water) / F64(pan.capacity)
  forward = frame.forward + up * (0.24 * slosh)
  Frame { ..frame, origin: frame.at(0.0, 0.0, depth - rim_height), forward }
}

fn draw_water(brush: Brush, frame: Frame, water: Water, slosh: F64) {
  surface = surface_of(frame, water, slosh)
  trace_disc(brush, surface, 0.0, pan_radius)
  brush.fill(water_blue)
  for (radius, drift) in [(47.0, 9.0), (27.0, 17.0), (9.0, 24.0)] {
    trace_disc(brush, Frame { ..surface, origin: surface.at(drift * slosh, 0.0, 0.0) }, 0.0, radius)
    brush.fill("#ffffff22")
    brush.stroke("#ffffff99", 1.8)
  }
}

fn draw_base(brush: Brush, frame: Frame) {
  trace_disc(brush, frame, -rim_height, pan_radius)
  brush.fill_and_ink("#ec6d52")
  trace_disc(brush, frame, -rim_height - 3.0, 55.0)
  brush.fill_and_ink("#c9ced8")
  for radius in [43.0, 30.0, 17.0] {
    trace_disc(brush, frame, -rim_height - 3.0, radius)
    brush.stroke("#9aa1b4", 1.5)
  }
}

test "the water is drawn at its level, and heaps up at the front as it sloshes" {
  level = Frame {
    origin: up * rim_height,
    forward: Place { x: 1.0 },
    side: Place { y: 1.0 },
    top: up,
  }

  expect [1200, 400].map(water => surface_of(level, water, 0.0).origin.z) == [45.0, 15.0]
  expect surface_of(level, 400, 1.0).at(pan_radius, 0.0, 0.0).z.round() == 31.0
}
