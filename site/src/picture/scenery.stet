// The parts of the yard that never move, which are painted only when it changes size.
import browser
import math { tau }
import random { Rng }
import ../rules/clutter { Clutter }
import ./brush { Brush, ink, paper }
import ./ground { seaward }
import ./space { Place, on_ground, on_path, up }

const fence_radius = 640.0
const bark = "#a06a45"
const dark_bark = "#6b4230"

pub fn paint_backdrop(brush: Brush) {
  // A fixed seed keeps the yard the same when it's painted again.
  var rng = random.new(11)
  ground.paint(brush, edit rng)
  paint_fence(brush, seaward - 0.1, -18, edit rng)
  paint_fence(brush, seaward + 0.1, 17, edit rng)
  paint_fence(brush, 2.85, 14, edit rng)
  paint_signpost(brush, on_ground(seaward - 0.17, fence_radius - 25.0))
  for _ in 0..46 {
    paint_tuft(brush, on_ground(3.9 * rng.float() - 0.4, 560.0 + 260.0 * rng.float()), edit rng)
  }

  for angle in [0.42, 0.74, 1.15, 2.0, 2.42, 2.74] {
    paint_young_palm(brush, on_ground(angle, 800.0 + 60.0 * rng.float()), edit rng)
  }
}

pub fn paint_roots(brush: Brush) {
  var rng = random.new(11)
  for thing in Clutter().things {
    if thing.is_root() { paint_root(brush, F64(thing.spot), edit rng) }
  }

  paint_stump(brush)
}

// The fence runs clockwise from an angle, or the other way for a negative count of stakes. Its far
// end sinks into the sand.
fn paint_fence(brush: Brush, from: F64, count: Int, edit rng: Rng) {
  stakes = List.filled_by(count.abs(), i => {
    foot = on_ground(from + 0.052 * F64(i * count.sign()), fence_radius)
    height = min(56.0, 10.0 * F64(count.abs() - i)) + 16.0 * rng.float()
    (foot, foot + Place { x: 3.0 * rng.normal(), z: height })
  })

  for rail in [0.3, 0.65] {
    brush.trace_line(stakes.map(((foot, top)) => foot.toward(top, rail)))
    brush.stroke("#9b7650", 3.0)
  }

  for (foot, top) in stakes.sorted_by(stake => stake.0.y.to_int_clamped()) {
    brush.trace_stick(foot, 5.5, top, 4.5)
    brush.fill(if rng.chance(0.5) { "#e6c987" } else { "#d8b36d" })
    brush.stroke(dark_bark, 1.3)
  }
}

fn paint_signpost(brush: Brush, foot: Place) {
  brush.trace_stick(foot, 4.0, foot + up * 100.0, 4.0)
  brush.fill_and_ink(bark)
  brush.at(foot + up * 88.0, turn: -0.1, () => {
    brush.pen.begin_path()
    for (x, y) in [(-44, -17), (34, -17), (54, 0), (34, 17), (-44, 17)] { brush.pen.line_to(x, y) }
    brush.pen.close_path()
    brush.fill_and_ink(paper)
    brush.letter("EXIT", "#c8402f")
  })
}

// A root wanders out from the stump, and is at its highest just where it crosses the path.
fn paint_root(brush: Brush, spot: F64, edit rng: Rng) {
  wander = 0.5 + 0.4 * rng.float()
  knots = List.filled_by(25, i => {
    outward = 16.0 * F64(i - 19)
    hump = 13.0 * (-(outward / 45.0).powi(2)).exp()
    bend = wander * (outward / 40.0).sin() * (0.25 + outward.abs() / 260.0)
    on_path(spot + bend, outward: outward) + up * (4.0 + hump)
  })

  brush.trace_line(knots.map(knot => Place { x: knot.x + 5.0, y: knot.y + 12.0 }))
  brush.stroke("#6b423020", 20.0)
  for i, knot in knots {
    if i % 3 != 2 { continue }
    heading = space.angle_of(spot) + if i % 2 == 0 { 0.9 } else { -0.9 }
    fork = knot + on_ground(heading, 30.0)
    brush.trace_line([knot, fork, fork + on_ground(heading + 0.7 * rng.normal(), 16.0)])
    brush.stroke(bark, 3.0)
  }

  paint_bark(brush, knots)
}

// The outline, the wood and the highlight are each painted whole, so that no joints show.
fn paint_bark(brush: Brush, knots: [Place]) {
  coats = [(dark_bark, 1.0, 1.6, 0.0), (bark, 1.0, 0.0, 0.0), ("#c48f60", 0.35, 0.0, 5.0)]
  for (color, share, edge, lift) in coats {
    for i in 1..knots.size {
      radius = min(17.0 - 0.4 * F64(i), 2.6 * F64(knots.size - i)) * share + edge
      brush.trace_stick(knots[i - 1] + up * lift, radius + 0.4, knots[i] + up * lift, radius)
      brush.fill(color)
    }
  }
}

// The stump was the cook's table. The thief left the lid.
fn paint_stump(brush: Brush) {
  for ring in 0..=7 {
    brush.trace_ring(up * (7.0 * F64(ring)), 58.0 + 16.0 * (-0.5 * F64(ring)).exp())
    brush.fill(if ring == 7 { "#ecd09c" } else { bark })
    brush.stroke(dark_bark, 1.5)
  }

  for (height, radius, color) in [
    (53.0, 47.0, paper),
    (57.0, 44.0, "#e2513b"),
    (63.0, 27.0, "#ec6d52"),
  ] {
    brush.trace_ring(up * height, radius)
    brush.fill_and_ink(color)
  }

  brush.trace_stick(up * 66.0, 4.0, up * 76.0, 8.0)
  brush.fill(ink)
}

fn paint_tuft(brush: Brush, foot: Place, edit rng: Rng) {
  for blade in -2..=2 {
    tip = foot + Place { x: 7.0 * F64(blade), z: 14.0 + 16.0 * rng.float() }
    brush.trace_stick(foot + Place { x: 2.0 * F64(blade) }, 1.6, tip, 0.3)
    brush.fill("#4d9160b0")
  }
}

fn paint_young_palm(brush: Brush, foot: Place, edit rng: Rng) {
  for frond in 0..8 {
    heading = tau * (F64(frond) + rng.float()) / 8.0
    color = "hsl({110.0 + 60.0 * rng.float()} 42% {30.0 + 16.0 * rng.float()}% / 0.72)"
    paint_frond(brush, foot, heading, 130.0 + 70.0 * rng.float(), color)
  }
}

fn paint_frond(brush: Brush, foot: Place, heading: F64, length: F64, color: Str) {
  spine = List.filled_by(17, i => {
    share = F64(i) / 16.0
    foot + on_ground(heading, length * share) + up * (0.62 * length * space.arch(share * 0.7))
  })

  brush.trace_line(spine)
  brush.stroke(color, 2.5)
  for i in 3..spine.size {
    for side in [-0.9, 0.9] {
      tip = spine[i]
        + on_ground(heading + side, 24.0 + 38.0 * space.arch(F64(i) / 17.0))
        - up * 16.0
      brush.trace_polygon([
        spine[i - 1],
        spine[i - 1].toward(tip, 0.5) - up * 4.0,
        tip,
        spine[i].toward(tip, 0.5) + up * 7.0,
      ])
      brush.fill(color)
    }
  }
}
