// The shower, which is drawn over the whole yard.
import browser
import ../rules/show { Show }
import ./brush { Brush, water_blue }
import ./pose { Pose, pan_depth }
import ./space { Camera, Place, up }

const streaks = 200
const fall_speed = 1500.0

pub fn draw_drops(brush: Brush, show: Show, pose: Pose) {
  if pose.cue.getaway.phase.is_raining {
    for streak in 0..streaks { draw_streak(brush, streak, show.now) }
  }

  // A big drop is seen on its way, and reaches the pan just as it's heard.
  for cue in show.cues {
    if cue.time <= show.now or not cue.events.has(:raindrop) { continue }
    height = pan_depth / 2.0 + fall_speed * (cue.time - show.now)
    drop = Pose { cue, progress: 0.0 }.pan().origin + up * height
    brush.trace_stick(drop, 8.0, drop + up * 28.0, 1.0)
    brush.fill_and_ink(water_blue)
  }
}

// How overcast it is, from 0 to 1. The sky takes half a bar to darken or to clear.
fn gloom(pose: Pose) -> F64 {
  getaway = pose.cue.getaway
  changed = min((pose.playhead() - F64(getaway.phase_began)) / 8.0, 1.0)
  match getaway.phase {
    :hauling => if getaway.phase_began == 0 { 0.0 } else { 1.0 - changed }
    :flipping | :muffled => 0.0
    :sheltering => changed
    :righting | :refilling => 1.0
  }
}

pub fn draw_gloom(brush: Brush, pose: Pose) {
  if gloom(pose) == 0.0 { return }
  size = brush.camera.view_size()
  brush.pen.fill_style = "rgb(30 120 215 / {0.2 * gloom(pose)})"
  brush.pen.fill_rect(-size.x, -size.y, 2.0 * size.x, 2.0 * size.y)
}

// A number from -0.5 to 0.5 that looks random.
fn scatter(seed: F64) -> F64 { (43758.5453 * seed.sin()).floor_mod(1.0) - 0.5 }

// Where a streak lands, and how far through its life it is, from 0 to 1.
fn course_of(streak: Int, now: F64, camera: Camera) -> (Place, F64) {
  falls = 1.6 * now + F64(streak) / F64(streaks)
  seed = F64(streak) + 0.37 * falls.floor()
  size = camera.view_size()
  target = Place {
    x: size.x * scatter(seed),
    y: 1.2 * size.y * scatter(1.7 * seed) / camera.squash,
  }

  (target, falls.floor_mod(1.0))
}

// Each streak falls, leaves a ripple, and starts again somewhere else.
fn draw_streak(brush: Brush, streak: Int, now: F64) {
  (target, share) = course_of(streak, now, brush.camera)
  if share < 0.5 {
    slant = Place { x: 0.15, z: 1.0 }
    tip = target + slant * (900.0 * (0.5 - share))
    brush.trace_line([tip, tip + slant * 44.0])
    brush.stroke("#2f6fa890", 1.8)
  } else {
    brush.trace_ring(target, 36.0 * (share - 0.45))
    brush.stroke("rgb(255 255 255 / {2.0 * (1.0 - share)})", 1.5)
  }
}
