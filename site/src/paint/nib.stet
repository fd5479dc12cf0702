// The pen, seen from above.
import browser
import ../ink { Ink, nib_capacity }
import ../stroke { nib_width }
import ../vector { Vector }
import ./brush { Brush, dark_gold, disc, lapis, line, outline, placed, ring, vermilion }

// The nib's edge lies along the x axis, and its body trails off along y.
pub fn paint_nib(brush: Brush, place: Vector, angle: F64) {
  half = nib_width / 2.0
  placed(brush, place, angle, () => {
    paint_holder(brush)
    brass = brush.create_linear_gradient(-18, 0, 18, 0)
    brass.add_color_stop(0, "rgb(190 140 44 / 0.85)")
    brass.add_color_stop(0.35, "rgb(255 234 164 / 0.85)")
    brass.add_color_stop(1, "rgb(160 112 30 / 0.85)")
    brush.begin_path()
    brush.move_to(-half, 0)
    brush.quadratic_curve_to(-half, 22, -18, 36)
    brush.quadratic_curve_to(-11, 48, -11, 62)
    brush.line_to(11, 62)
    brush.quadratic_curve_to(11, 48, 18, 36)
    brush.quadratic_curve_to(half, 22, half, 0)
    brush.fill_style = brass
    brush.fill()
    outline(brush, 1.2, dark_gold)
    line(brush, Vector {}, Vector { y: 34.0 }, 1.2, "#4a3410")
    disc(brush, Vector { y: 35.0 }, 3.2, "#4a3410")
    line(brush, Vector { x: -half }, Vector { x: half }, 7.0, "#fffaf0")
    line(brush, Vector { x: -half }, Vector { x: half }, 3.5, vermilion)
  })
}

// The holder fades away, so that it hides little of the guide.
fn paint_holder(brush: Brush) {
  wood = brush.create_linear_gradient(0, 62, 0, 130)
  wood.add_color_stop(0, "rgb(122 40 26 / 0.75)")
  wood.add_color_stop(1, "rgb(122 40 26 / 0)")
  brush.fill_style = wood
  brush.fill_rect(-13, 62, 26, 68)
}

// It reaches past the ring of ink, so that its ends still show when the nib lies on it.
pub fn paint_pale_edge(brush: Brush, place: Vector, angle: F64) {
  half = Vector.at_angle(angle) * 44.0
  line(brush, place - half, place + half, 9.0, "rgb(134 96 26 / 0.7)")
  line(brush, place - half, place + half, 5.5, "#ffffff")
}

// A ring round the nib shows its ink, since that's where the player is looking.
pub fn paint_ink_ring(brush: Brush, place: Vector, ink: Ink) {
  color = if ink.is_low() { vermilion } else { lapis }
  ring(brush, place, 31.0, 1.0, 4.0, "rgb(39 72 168 / 0.14)")
  ring(brush, place, 31.0, F64(ink.in_nib) / F64(nib_capacity), 4.0, color)
}
