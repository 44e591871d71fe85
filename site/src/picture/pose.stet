// Where every part of the crab and its pan is at a given moment. It's worked out from the same
// ticks as the music, so each part meets the ground just as it's heard to.
import math { pi, tau }
import ../rules/gait { Leg }
import ../rules/lap
import ../rules/plot
import ../rules/show { Cue }
import ./space { Place, arch, on_ground, on_path, up }

pub const pan_radius = 68.0
pub const pan_depth = 54.0
pub const tail_radius = 40.0

// These are in spots, ahead of the one that the pan is about to hit.
const pan_lead = -1.25
const grip_lead = 1.15
const body_lead = 3.9

const ticks_on_ground = 3.2

// Where each foot belongs: how many spots ahead of the body, and how far outside the path. They're
// in the order that they land.
const footholds: List<(F64, F64)> = [
  (-0.75, 185.0), (0.35, -200.0), (1.5, 140.0),
  (-1.7, -185.0), (0.35, 195.0), (2.4, -145.0),
]

// A solid's position, and its own three directions.
pub data Frame { origin: Place, forward: Place, side: Place, top: Place }

pub fn Frame.at(self, forward: F64, side: F64, top: F64) -> Place {
  @origin + @forward * forward + @side * side + @top * top
}

// Faces the way that the getaway is going, with its side toward the fence.
fn Frame.along_path(spots: F64, height: F64) -> Frame {
  angle = space.angle_of(spots)
  forward = on_ground(angle + pi / 2.0, 1.0)
  Frame { origin: on_path(spots) + up * height, forward, side: on_ground(angle, 1.0), top: up }
}

fn Frame.tipped_forward(self, angle: F64) -> Frame {
  forward = @forward * angle.cos() - @top * angle.sin()
  Frame { ..self, forward, top: @top * angle.cos() + @forward * angle.sin() }
}

// `progress` is how far it is from the cue's tick to the next, from 0 to 1.
pub data Pose { cue: read Cue, progress: F64 }

pub fn Pose.playhead(self) -> F64 { F64(@cue.tick) + @progress }

fn Pose.share_of_beat(self) -> F64 { (@playhead() / F64(lap.ticks_per_beat)).floor_mod(1.0) }

// The crab lurches on each beat, but is never early or late for a spot.
fn Pose.spots_traveled(self) -> F64 {
  @playhead() / F64(lap.ticks_per_spot) + 0.13 * (tau * @share_of_beat()).sin()
}

// The crab hauls backward, with its eyes on the prize, which is why it never sees the gate.
pub fn Pose.body(self) -> Frame {
  height = 56.0 + 12.0 * arch(@share_of_beat())
  frame = Frame.along_path(@spots_traveled() + body_lead, height)
  Frame { ..frame, forward: -frame.forward }
}

pub fn Pose.foot(self, leg: Leg) -> Place {
  (lead, outward) = footholds[leg]
  stride = F64(gait.ticks_per_stride)
  since_landing = (@playhead() - F64(gait.footfall_of(leg))).floor_mod(stride)
  swing = max(since_landing - ticks_on_ground, 0.0) / (stride - ticks_on_ground)
  mid_step = @playhead() - since_landing + ticks_on_ground / 2.0 + stride * swing
  on_path(mid_step / F64(lap.ticks_per_spot) + body_lead + lead, outward: outward)
    + up * (38.0 * arch(swing))
}

pub fn Pose.hip(self, leg: Leg) -> Place {
  (lead, outward) = footholds[leg]
  @body().at(5.0 - 16.0 * lead, 44.0 * outward.sign(), -8.0)
}

// The tip of the free claw, which rises slowly and comes down hard.
pub fn Pose.fist(self) -> Place {
  swing = @share_of_beat().powi(2)
  on_path(@spots_traveled() + 1.75, outward: 112.0) + up * (105.0 * arch(swing))
}

// How far open that claw is, from 0 to 1.
pub fn Pose.gape(self) -> F64 {
  next_beat = (@cue.tick.floor_div(lap.ticks_per_beat) + 1) * lap.ticks_per_beat
  if gait.snaps_at(next_beat) { arch(@share_of_beat().powi(3)) } else { 0.0 }
}

// The end of the handle, in the other claw.
pub fn Pose.grip(self) -> Place {
  sag = arch((@share_of_beat() + 0.5).floor_mod(1.0))
  on_path(@spots_traveled() + grip_lead) + up * (32.0 * sag * sag + 45.0 * arch(@overturn()))
}

// The underside of the tail.
pub fn Pose.tail(self) -> Place {
  var last = @cue.tick, next = @cue.tick + 1
  while last >= 0 and not gait.thumps_at(last) { last -= 1 }
  while not gait.thumps_at(next) { next += 1 }
  bounce = arch((@playhead() - F64(last)) / F64(next - last))
  on_path(@spots_traveled() + body_lead + 1.35) + up * (26.0 * bounce)
}

// From 0 for a pan on the ground to 1 for a pan on the crab.
pub fn Pose.overturn(self) -> F64 {
  flown = (@playhead() - F64(@cue.getaway.phase_began)) / F64(plot.ticks_to_flip)
  match @cue.getaway.phase {
    :hauling | :refilling => 0.0
    :flipping => flown
    :muffled | :sheltering => 1.0
    :righting => 1.0 - flown
  }
}

// The ground under the middle of the pan, if it's being dragged. This alone can be foreseen, by a
// progress of more than 1.
pub fn Pose.track(self) -> Place { on_path(@spots_traveled() + pan_lead) }

// The middle of the pan. Its handle points forward.
pub fn Pose.pan(self) -> Frame {
  overturn = @overturn()
  was_knocked = @cue.events.any(event => event is :knock(_))
  jolt = if was_knocked { arch(@progress) } else { 0.0 }
  hop = 10.0 * jolt + 11.0 * F64(@cue.getaway.rebounds) * arch(@progress)
  flight = (@body().origin.z + 20.0) * overturn + 150.0 * arch(overturn)
  lead = pan_lead + (body_lead - 0.2 - pan_lead) * overturn
  frame = Frame.along_path(@spots_traveled() + lead, pan_depth / 2.0 + hop + flight)
  frame.tipped_forward(pi * overturn - 0.22 * jolt)
}
