// The crab, as a list of solids. It's in parts so that the nearer ones can be drawn last.
import ../rules/gait { Leg }
import ../rules/pan
import ./brush { Brush, ink }
import ./pose { Frame, Pose, tail_radius }
import ./space { Camera, Place, up }

const shell_blue = "#5a5cb8"
const deep_blue = "#47448f"
const pale_blue = "#9ca6ee"
const orange = "#f29441"
const ivory = "#fff6e0"

type Shape =
  | oval(center: Place, radii: List<Place>)
  | stick(from: Place, from_radius: F64, to: Place, to_radius: F64)

type Solid { shape: Shape, color: Text, is_inked: Bool }

pub type Part { pub readonly center: Place, solids: List<Solid> = [] }

fn Part.add(edit self, take shape: Shape, color: Str) {
  @solids.push(Solid { shape, color, is_inked: true })
}

// A marking has no outline.
fn Part.mark(edit self, take shape: Shape, color: Str) {
  @solids.push(Solid { shape, color, is_inked: false })
}

pub fn Part.draw(self, brush: Brush) {
  for solid in @solids {
    match solid.shape {
      :oval(center, radii) => brush.trace_oval(center, radii)
      :stick(from, from_radius, to, to_radius) =>
        brush.trace_stick(from, from_radius, to, to_radius)
    }

    if solid.is_inked { brush.fill_and_ink(solid.color) } else { brush.fill(solid.color) }
  }
}

fn ball(center: Place, radius: F64) -> Shape {
  :oval(center, [Place { x: radius }, Place { y: radius }, up * radius])
}

fn egg(frame: Frame, center: Place, length: F64, width: F64, height: F64) -> Shape {
  :oval(center, [frame.forward * length, frame.side * width, frame.top * height])
}

// One armored length of a limb, with a shine along its top.
fn Part.add_segment(edit self, from: Place, from_radius: F64, to: Place, to_radius: F64) {
  @add(:stick(from, from_radius, to, to_radius), shell_blue)
  shine = up * (0.45 * from_radius)
  @mark(
    :stick(
      from.toward(to, 0.15) + shine,
      0.2 * from_radius,
      from.toward(to, 0.5) + shine,
      0.2 * to_radius,
    ),
    pale_blue,
  )
  @mark(ball(from.toward(to, 0.72) + shine, 0.17 * to_radius), pale_blue)
}

pub fn parts(pose: Pose, camera: Camera) -> List<Part> {
  body = pose.body()
  var all: List<Part> = [back(body), tail(pose)]
  for leg in 0..gait.leg_count { all.push(walking_leg(pose, leg)) }
  all.push(claw(body, 1.0, pose.fist(), pose.gape(), 1.25))
  all.push(claw(body, -1.0, pose.grip().toward(pose.pan().origin, 0.09), 0.25, 0.95))
  for side in [-1.0, 1.0] { all.push(eye(pose, side, camera)) }
  all
}

fn back(body: Frame) -> Part {
  var part = Part { center: body.at(0.0, 0.0, 10.0) }
  part.add(:stick(body.at(0.0, 0.0, -6.0), 40.0, body.at(58.0, 0.0, -4.0), 23.0), orange)
  part.add(egg(body, body.at(34.0, 0.0, 10.0), 46.0, 36.0, 24.0), deep_blue)
  part.add(egg(body, body.at(-10.0, 0.0, 12.0), 54.0, 62.0, 30.0), shell_blue)
  for side in [-1.0, 1.0] {
    part.mark(egg(body, body.at(-14.0, 26.0 * side, 28.0), 30.0, 19.0, 6.0), "#7479d2")
    for i in 0..4 {
      freckle = body.at(14.0 - 16.0 * F64(i), (24.0 + 11.0 * F64(i % 2)) * side, 31.0)
      part.mark(ball(freckle, 2.6), ivory)
    }
  }

  part.mark(:stick(body.at(22.0, 0.0, 34.0), 5.5, body.at(-40.0, 0.0, 32.0), 2.0), orange)
  part
}

fn tail(pose: Pose) -> Part {
  body = pose.body()
  var part = Part { center: pose.tail() + up * 32.0 }
  part.add(egg(body, part.center, tail_radius, 44.0, 32.0), "#d9703c")
  for i in 0..3 {
    plate = part.center + body.forward * (10.0 - 16.0 * F64(i)) + up * (24.0 - 4.0 * F64(i))
    part.add(egg(body, plate, 11.0, 33.0 - 6.0 * F64(i), 7.0), deep_blue)
  }

  part
}

fn walking_leg(pose: Pose, leg: Leg) -> Part {
  (hip, foot) = (pose.hip(leg), pose.foot(leg))

  // The closer the foot is, the higher the knee has to fold.
  fold = max(105.0 - 0.3 * (foot - hip).length(), 25.0)
  knee = hip.toward(foot, 0.48) + up * fold
  ankle = hip.toward(foot, 0.88) + up * (0.72 * fold)
  var part = Part { center: hip.toward(foot, 0.4) }
  part.add(:stick(ankle, 8.0, foot, 1.5), orange)
  part.add_segment(hip, 12.0, knee, 14.0)
  part.add_segment(knee, 12.5, ankle, 9.0)
  part.add(ball(knee + up * 3.0, 7.0), orange)
  part
}

fn claw(body: Frame, side: F64, tip: Place, gape: F64, size: F64) -> Part {
  shoulder = body.at(42.0, 26.0 * side, -12.0)
  elbow = body.at(52.0, 72.0 * side, 0.0).toward(tip, 0.08)
  wrist = elbow.toward(tip, 0.16) + up * 6.0
  knuckle = elbow.toward(tip, 0.38) + up * 8.0
  var part = Part { center: knuckle }
  part.add_segment(shoulder, 13.0, elbow, 16.0 * size)
  for jaw in [-1.0, 1.0] {
    opening = (up * 0.85 + body.side * (0.5 * side)) * (jaw * size)
    bend = knuckle.toward(tip, 0.6) + opening * (19.0 + 13.0 * gape)
    part.add(:stick(bend, 8.5 * size, tip + opening * (30.0 * gape), 2.0), ivory)
    part.add(:stick(knuckle + opening * 10.0, 13.0 * size, bend, 9.0 * size), orange)
  }

  part.add_segment(wrist, 16.0 * size, knuckle, 23.0 * size)
  part
}

// The eyes widen as the pan empties, and peer out from under it once it's a hat.
fn eye(pose: Pose, side: F64, camera: Camera) -> Part {
  body = pose.body()
  ducked = pose.overturn().powi(4)
  alarm = 1.0 - F64(pose.cue.getaway.water) / F64(pan.capacity)
  sway = (3.0 + 4.0 * alarm) * (1.57 * pose.playhead() + side).sin()
  socket = body.at(62.0, 11.0 * side, 14.0)
  eyeball = body.at(72.0 + sway + 24.0 * ducked, 21.0 * side, 62.0 - 52.0 * ducked)
  var part = Part { center: eyeball }
  feeler = body.at(100.0, 34.0 * side, 16.0 + sway)
  part.mark(:stick(body.at(76.0, 8.0 * side, 0.0), 1.6, feeler, 1.2), ink)
  part.mark(:stick(feeler, 1.2, body.at(116.0 + sway, 62.0 * side, 8.0), 0.5), ink)
  part.add(:stick(socket, 5.5, eyeball, 4.5), orange)
  part.add(ball(eyeball, 13.0 + 3.0 * alarm), "#fffdf6")

  // The pupils cheat toward the viewer, and only hide when the crab has turned right away.
  if camera.nearness(body.forward) > -0.9 * camera.rise {
    pupil = eyeball + body.forward * 6.0 + up * (9.0 * space.arch(pose.overturn()))
    part.mark(ball(pupil, 6.8 - 2.8 * alarm), ink)
    part.mark(ball(pupil + Place { x: -1.5, z: 2.5 }, 1.6), "white")
  }

  part
}
