// Shows the faults of a finished page on its sheet.
import browser
import ../hand { Hand }
import ../ink { Dab }
import ../vector { Vector }
import ./brush { Brush, outline, ring, vellum }
import ./writing { trace_stroke }

pub const untrue_color = "#f2551c"
pub const kink_color = "#008c5a"
pub const smear_color = "#8a2be2"

// `pixel` is how many of the page's units a pixel covers. The signs have a least size in pixels,
// so that they can be made out on a phone.
pub fn paint_faults(brush: Brush, dabs: [Dab], hand: Hand, pixel: F64) {
  for piece in hand.untrue.chunks(24) { paint_untrue(brush, dabs, piece, pixel) }

  // A rim of vellum sets each sign off from the ink under it.
  width = max(4.0, 2.0 * pixel)
  for at in hand.smears {
    for (breadth, color) in [(1.8 * width, vellum), (width, smear_color)] {
      ring(brush, dabs[at].stroke.to, max(48.0, 12.0 * pixel), 1.0, breadth, color)
    }
  }

  for at in hand.kinks {
    trace_diamond(brush, dabs[at].stroke.from, max(28.0, 7.0 * pixel))
    outline(brush, 1.8 * width, vellum)
    outline(brush, width, kink_color)
  }
}

// The strokes are painted over, and a line down their middle makes even a hairline show.
fn paint_untrue(brush: Brush, dabs: [Dab], steps: [Int], pixel: F64) {
  brush.begin_path()
  for at in steps { trace_stroke(brush, dabs[at].stroke) }
  brush.fill_style = untrue_color
  brush.fill()

  brush.begin_path()
  for at in steps {
    stroke = dabs[at].stroke
    brush.move_to(stroke.from.x, stroke.from.y)
    brush.line_to(stroke.to.x, stroke.to.y)
  }

  outline(brush, max(7.0, 3.0 * pixel), untrue_color)
}

fn trace_diamond(brush: Brush, center: Vector, radius: F64) {
  brush.begin_path()
  for angle in [0.0, 90.0, 180.0, 270.0] {
    corner = center + Vector.at_angle(angle) * radius
    brush.line_to(corner.x, corner.y)
  }

  brush.close_path()
}
