// The sheet of vellum, with its ruling and its illuminated border.
import browser
import math { pi }
import random
import ../alphabet { x_height }
import ../bounds { Bounds }
import ../guide { Guide }
import ../vector { Vector }
import ./brush { Brush, dark_gold, disc, gold, lapis, line, outline, placed, vellum, vermilion }

pub fn sheet_of(guide: Guide) -> Bounds { guide.bounds.grown(230.0) }

// The vine grows round the border as the page is written, from a `progress` of 0 to 1.
pub fn paint_sheet(brush: Brush, guide: Guide, progress: F64) {
  sheet = sheet_of(guide)
  brush.fill_style = vellum
  brush.fill_rect(sheet.left, sheet.top, sheet.width(), sheet.height())
  paint_age(brush, sheet)

  field = sheet.grown(-140.0)
  for ruled in guide.lines {
    for y in [ruled.baseline, ruled.baseline - x_height] {
      line(brush, Vector { x: field.left, y }, Vector { x: field.right, y }, 1.2, "#e3c3a6")
    }
  }

  frame(brush, field, 1.6, vermilion)
  frame(brush, field.grown(9.0), 6.0, gold)
  paint_vine(brush, sheet.grown(-76.0), progress)
}

fn frame(brush: Brush, bounds: Bounds, width: F64, color: Str) {
  brush.line_width = width
  brush.line_join = :miter
  brush.stroke_style = color
  brush.stroke_rect(bounds.left, bounds.top, bounds.width(), bounds.height())
}

// Browns the edges and freckles the skin. The seed is fixed, so that the freckles keep still.
fn paint_age(brush: Brush, sheet: Bounds) {
  for depth in [4.0, 10.0, 18.0, 28.0, 42.0, 60.0, 84.0, 112.0] {
    frame(brush, sheet.grown(-depth / 2.0), depth, "rgb(160 110 40 / 0.035)")
  }

  var chance = random.new(7)
  for _ in 0..200 {
    x = sheet.left + chance.float() * sheet.width()
    y = sheet.top + chance.float() * sheet.height()
    disc(brush, Vector { x, y }, 0.7 + chance.float().powi(4) * 2.6, "rgb(140 96 40 / 0.14)")
  }
}

fn paint_vine(brush: Brush, border: Bounds, progress: F64) {
  corners = [
    Vector { x: border.left, y: border.top },
    Vector { x: border.right, y: border.top },
    Vector { x: border.right, y: border.bottom },
    Vector { x: border.left, y: border.bottom },
  ]
  for side, corner in corners {
    paint_stem(brush, corner, corners[(side + 1) % 4], (progress * 4.0 - F64(side)).clamp(0.0, 1.0))
  }

  for corner in corners { paint_rosette(brush, corner) }
}

// The stem bends to each side in turn, with a leaf and some berries at each bend.
fn paint_stem(brush: Brush, from: Vector, to: Vector, progress: F64) {
  bends = (from.distance_to(to) / 92.0).round()
  bend_length = from.distance_to(to) / bends
  grown = bends * progress
  placed(brush, from, (to - from).angle(), () => {
    brush.begin_path()
    for i in 0..=(grown * 10.0).to_int_clamped() {
      along = F64(i) / 10.0
      brush.line_to(along * bend_length, (along * pi).sin() * 20.0)
    }

    outline(brush, 2.6, "#6b7a45")
    for bend in 0..grown.round().to_int_clamped() {
      side = if bend % 2 == 0 { 1.0 } else { -1.0 }
      crest = Vector { x: (F64(bend) + 0.5) * bend_length, y: side * 20.0 }
      size = ((grown - F64(bend) - 0.5) * 2.0).clamp(0.0, 1.0)
      paint_leaf(brush, crest, side * 68.0, 46.0 * size, gold)
      for x in [-13.0, 0.0, 13.0] {
        berry = crest + Vector { x, y: side * (15.0 - x.abs() * 0.4) }
        disc(brush, berry, 4.6 * size, if side > 0.0 { lapis } else { vermilion })
      }
    }
  })
}

fn paint_leaf(brush: Brush, root: Vector, angle: F64, length: F64, color: Str) {
  placed(brush, root, angle, () => {
    brush.begin_path()
    brush.move_to(0, 0)
    brush.bezier_curve_to(length * 0.3, -length * 0.5, length * 0.7, -length * 0.2, length, 0)
    brush.bezier_curve_to(length * 0.7, length * 0.2, length * 0.3, length * 0.5, 0, 0)
    brush.fill_style = color
    brush.fill()
    outline(brush, 1.2, dark_gold)
  })
}

fn paint_rosette(brush: Brush, center: Vector) {
  for petal in 0..8 {
    (length, color) = if petal % 2 == 0 { (36.0, vermilion) } else { (54.0, lapis) }
    paint_leaf(brush, center, F64(petal) * 45.0, length, color)
  }

  disc(brush, center, 12.0, gold)
  disc(brush, center, 4.0, vellum)
}
