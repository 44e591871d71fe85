// A wash is many thin coats of one shape, each with a differently ragged edge.
import browser
import math { tau }
import random { Rng }
import ./space { Point, on_picture }

const coats = 9

pub fn blob(center: Point, width: F64, height: F64, edit rng: Rng) -> List<Point> {
  List.filled_by(11, corner => {
    reach = on_picture(tau * F64(corner) / 11.0, 0.82 + 0.3 * rng.float())
    center + Point { x: reach.x * width, y: reach.y * height }
  })
}

// `strength` is roughly the opacity of the middle.
pub fn wash(
  pen: CanvasRenderingContext2D,
  shape: [Point],
  color: Str,
  strength: F64,
  edit rng: Rng,
) {
  outline = roughen(shape, edit rng)
  pen.save()
  pen.fill_style = color
  pen.stroke_style = color
  pen.line_width = 1.4
  for coat in 0..coats {
    trace_smoothly(pen, roughen(roughen(outline, edit rng), edit rng))
    pen.global_alpha = strength / F64(coats)
    pen.fill()

    // Pigment gathers where a coat's edge dries.
    if coat < 2 {
      pen.global_alpha = strength * 0.3
      pen.stroke()
    }
  }

  pen.restore()
}

fn roughen(shape: [Point], edit rng: Rng) -> List<Point> {
  var rough = List<Point>()
  for i, corner in shape {
    next = shape[(i + 1) % shape.size]
    nudge = Point { x: rng.normal(), y: rng.normal() } * ((next - corner).length() * 0.17)
    rough.extend([corner, (corner + next) / 2.0 + nudge])
  }

  rough
}

fn trace_smoothly(pen: CanvasRenderingContext2D, shape: [Point]) {
  pen.begin_path()
  for i, corner in shape {
    middle = (corner + shape[(i + 1) % shape.size]) / 2.0
    pen.quadratic_curve_to(corner.x, corner.y, middle.x, middle.y)
  }

  pen.close_path()
}
