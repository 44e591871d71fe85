// The flat part of the backdrop: sand, grass, sea, and the rut that the crab has worn.
import math { tau }
import random { Rng }
import ../rules/lap
import ./brush { Brush }
import ./space { Place, on_ground, on_path, up }
import ./watercolor

// The gate and the sea both lie in this direction.
pub const seaward = -0.72

const greens: List<Text> = ["#5aa672", "#8dbb5a", "#3d9684"]

pub fn paint(brush: Brush, edit rng: Rng) {
  paint_surroundings(brush, edit rng)
  paint_path(brush, edit rng)
  paint_grit(brush, edit rng)
}

fn puddle(brush: Brush, place: Place, radius: F64, color: Str, strength: F64, edit rng: Rng) {
  center = brush.camera.project(place)
  shape = watercolor.blob(center, radius, radius * brush.camera.squash, edit rng)
  watercolor.wash(brush.pen, shape, color, strength, edit rng)
}

fn paint_surroundings(brush: Brush, edit rng: Rng) {
  puddle(brush, Place {}, 260.0, "#f3d08e", 0.6, edit rng)
  for i in 0..22 {
    color = if i % 3 == 0 { "#f5c9a0" } else { "#f3d694" }
    puddle(brush, on_ground(tau * F64(i) / 22.0, 550.0), 170.0, color, 0.4, edit rng)
  }

  for i in 0..36 {
    place = on_ground(-0.1 + F64(i) * 0.098, 760.0 + 260.0 * rng.float())
    puddle(brush, place, 130.0 + 90.0 * rng.float(), greens[i % 3], 0.28, edit rng)
  }

  for row, color in ["#4cc4c0", "#2ba3c4", "#2b7fbf"] {
    for i in -4..=4 {
      place = on_ground(seaward + F64(i) * 0.11, 880.0 + 150.0 * F64(row))
      puddle(brush, place, 190.0, color, 0.26, edit rng)
    }
  }

  for _ in 0..60 {
    crest = on_ground(seaward + rng.float() - 0.5, 740.0 + 450.0 * rng.float())
    brush.trace_line(List.filled_by(13, i => {
      crest + Place { x: 3.0 * F64(i) } - up * (5.0 * (F64(i) * tau / 12.0).sin().abs())
    }))

    brush.stroke("#ffffffb0", 2.0)
  }
}

// The path is worn pale, so that stains show on it as they would on paper.
fn paint_path(brush: Brush, edit rng: Rng) {
  for spot in 0..lap.spots_per_lap {
    place = on_path(F64(spot) + 0.5, outward: 14.0 * rng.normal())
    puddle(brush, place, 105.0, "#fffaee", 0.42, edit rng)
  }

  for _ in 0..70 {
    (start, outward) = (32.0 * rng.float(), 26.0 * rng.normal())
    brush.trace_line(List.filled_by(9, i => on_path(start + F64(i) * 0.25, outward: outward)))
    brush.stroke("#9a6b3c28", 1.5)
  }

  for beat in 0..lap.spots_per_lap by lap.spots_per_beat {
    brush.trace_ring(on_path(F64(beat)), 5.0)
    brush.fill("#9a6b3c50")
  }
}

fn paint_grit(brush: Brush, edit rng: Rng) {
  for _ in 0..1600 {
    brush.trace_ring(
      on_ground(tau * rng.float(), 900.0 * rng.float().sqrt()),
      0.7 + 1.6 * rng.float(),
    )
    brush.fill("#8a5f3530")
  }
}
