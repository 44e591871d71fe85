// Spilled water, in the air and on the ground. A stain's color is the note that the pan rang.
import browser
import math { tau }
import random { Rng }
import ../rules/lap
import ../rules/pan { Note }
import ../rules/show { Show }
import ../rules/stains { Stain }
import ./brush { Brush, water_blue }
import ./space { Place, Point, arch, on_ground, on_path, on_picture, up }
import ./watercolor { blob, wash }

const swatch_size = 256.0
const ticks_to_spread = 18

// There's one for each note. They climb from sea green through blue, violet and rose to gold.
pub const pigments: List<Literal> = [
  "#1fb09a", "#1ca7b3", "#2498c9", "#3583d1", "#4d6fd0", "#6a62c9", "#895bc0", "#ab55b0",
  "#c94f98", "#df4f7c", "#ea5a62", "#f06e4c", "#f3863a", "#f49d2c", "#f2b222", "#ecc41e",
]

// A wash is slow to paint, so there's one for each note, which is stamped wherever it's needed.
pub type Swatches { canvases: List<HTMLCanvasElement> }

pub fn Swatches.new() -> Swatches {
  var rng = random.new(5)
  var canvases = List<HTMLCanvasElement>()
  for note in 0..=pan.top_note {
    canvas = document.create_element("canvas")
    canvas.width = swatch_size
    canvas.height = swatch_size
    if canvas.get_context("2d") is some(pen) { paint_swatch(pen, note, edit rng) }
    canvases.push(canvas)
  }

  Swatches { canvases }
}

fn paint_swatch(pen: CanvasRenderingContext2D, note: Note, edit rng: Rng) {
  pen.translate(swatch_size / 2.0, swatch_size / 2.0)
  wash(pen, blob(Point {}, 76.0, 70.0, edit rng), pigments[note], 0.75, edit rng)
  for shift in [-2, 2] {
    center = on_picture(tau * rng.float(), 38.0)
    neighbor = pigments[(note + shift).clamp(0, pan.top_note)]
    wash(pen, blob(center, 44.0, 40.0, edit rng), neighbor, 0.45, edit rng)
  }

  for _ in 0..9 {
    center = on_picture(tau * rng.float(), 90.0 + 24.0 * rng.float())
    radius = 1.5 + 4.0 * rng.float()
    wash(pen, blob(center, radius, radius, edit rng), pigments[note], 0.9, edit rng)
  }

  // Water pushes the pigment out from where it landed.
  pen.global_composite_operation = :destination_out
  wash(pen, blob(Point {}, 38.0, 34.0, edit rng), "black", 0.55, edit rng)
}

// A number from -1 to 1 that looks random, but is always the same for one stain.
fn quirk(stain: Stain, salt: Int) -> F64 { (F64(stain.spilled_at * 7 + salt) * 12.9898).sin() }

pub fn place_of(stain: Stain) -> Place { on_path(F64(stain.spot), outward: 48.0 * quirk(stain, 0)) }

// Stains are too many to stamp on every frame. Those that had finished spreading when this bar
// began go on a canvas of their own, which is painted once a bar.
fn has_settled(stain: Stain, tick: Int) -> Bool {
  bar_began = tick - tick % lap.ticks_per_bar
  bar_began - stain.spilled_at >= stains.ticks_in_flight + ticks_to_spread
}

pub fn draw_settled(brush: Brush, swatches: Swatches, show: Show) {
  brush.wipe()
  for stain in show.current().getaway.stains {
    if has_settled(stain, show.current().tick) { stamp(brush, swatches, stain, show.playhead()) }
  }
}

pub fn draw_fresh(brush: Brush, swatches: Swatches, show: Show) {
  tick = show.current().tick
  for stain in show.current().getaway.stains {
    if not stain.is_wet(tick) { continue }
    if not has_settled(stain, tick) { stamp(brush, swatches, stain, show.playhead()) }
    draw_glint(brush, stain, show.playhead())
  }
}

// A stain bursts open, and then creeps outward.
fn radius_of(stain: Stain, playhead: F64) -> F64 {
  soaked = playhead - F64(stain.spilled_at + stains.ticks_in_flight)
  still_to_creep = max(1.0 - soaked / F64(ticks_to_spread), 0.0).powi(2)
  (76.0 + 1.8 * F64(stain.milliliters)) * (1.0 - 0.5 * (-soaked / 1.5).exp() - 0.3 * still_to_creep)
}

// A stain pales quickly as it dries, and slowly after that.
fn stamp(brush: Brush, swatches: Swatches, stain: Stain, playhead: F64) {
  age = playhead - F64(stain.spilled_at)
  wetness = max(1.0 - (age / F64(stains.ticks_wet)).powi(2), 0.0)
  brush.at(place_of(stain), size: radius_of(stain, playhead), () => {
    brush.pen.global_alpha = 0.55 * (1.0 - age / F64(stains.ticks_to_fade)) + 0.45 * wetness
    brush.pen.scale(1.0, brush.camera.squash)
    brush.pen.rotate(tau * quirk(stain, 1))
    brush.pen.draw_image(swatches.canvases[stain.note], -1, -1, 2, 2)
  })
}

// This shows that a patch is still wet enough to squelch.
fn draw_glint(brush: Brush, stain: Stain, playhead: F64) {
  radius = 0.36 * radius_of(stain, playhead)
  brush.trace_line(List.filled_by(6, i => place_of(stain) + on_ground(3.6 + 0.2 * F64(i), radius)))
  brush.stroke("#ffffffd8", 3.5)
}

// The drops on their way from the pan's rim to the ground.
pub fn draw_spray(brush: Brush, stain: Stain, playhead: F64) {
  flown = (playhead - F64(stain.spilled_at)) / F64(stains.ticks_in_flight)
  if flown >= 1.0 { return }

  for i in 0..4 + stain.milliliters / 4 {
    scatter = on_ground(2.4 * F64(i), 30.0 + 14.0 * quirk(stain, i))
    rim = on_path(F64(stain.spot)) + scatter * 0.6 + up * 55.0
    height = (75.0 + 35.0 * quirk(stain, 3 * i)) * arch(flown)
    drop = rim.toward(place_of(stain) + scatter, flown) + up * height
    brush.trace_stick(
      drop,
      6.0 + 2.0 * quirk(stain, 5 * i),
      drop + up * (30.0 * (flown - 0.45)),
      2.0,
    )
    brush.fill(water_blue)
    brush.stroke("white", 1.2)
  }
}
