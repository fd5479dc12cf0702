// The colors and the plain shapes that all of the painting shares.
import browser
import math { tau }
import ../camera { Camera }
import ../vector { Vector }

pub const vellum = "#f4e9cf"
pub const gold = "#c8962e"
pub const dark_gold = "#86601a"
pub const vermilion = "#c23d22"
pub const lapis = "#2748a8"
pub const wet_blue = "#265ce2"
pub const verdigris = "#1f8a6d"

pub type Brush = CanvasRenderingContext2D

// After this, the brush works in the page's own units.
pub fn look_through(brush: Brush, camera: Camera, pixel_ratio: F64) {
  origin = camera.to_screen(Vector {}) * pixel_ratio
  scale = camera.scale * pixel_ratio
  brush.set_transform(scale, 0, 0, scale, origin.x, origin.y)
}

pub fn disc(brush: Brush, center: Vector, radius: F64, color: Str) {
  brush.fill_style = color
  brush.begin_path()
  brush.arc(center.x, center.y, radius, 0, tau)
  brush.fill()
}

pub fn line(brush: Brush, from: Vector, to: Vector, width: F64, color: Str) {
  brush.begin_path()
  brush.move_to(from.x, from.y)
  brush.line_to(to.x, to.y)
  outline(brush, width, color)
}

// Strokes the path that's been traced.
pub fn outline(brush: Brush, width: F64, color: Str) {
  brush.line_width = width
  brush.line_cap = :round
  brush.line_join = :round
  brush.stroke_style = color
  brush.stroke()
}

// Paints with the origin at `place`, and the x axis at `angle` degrees.
pub fn placed(brush: Brush, place: Vector, angle: F64, paint: fn()) {
  brush.save()
  brush.translate(place.x, place.y)
  brush.rotate(-angle.to_radians())
  paint()
  brush.restore()
}

// Goes this share of the way round, clockwise from the top.
pub fn ring(brush: Brush, center: Vector, radius: F64, share: F64, width: F64, color: Str) {
  brush.begin_path()
  brush.arc(center.x, center.y, radius, -tau / 4.0, tau * (share - 0.25))
  outline(brush, width, color)
}

// A few words on a colored tag.
pub fn label(brush: Brush, words: Str, center: Vector, color: Str) {
  brush.font = "italic 20px Palatino, Georgia, serif"
  brush.text_align = :center
  brush.text_baseline = :middle
  half = Vector { x: brush.measure_text(words).width / 2.0 - 2.0 }
  line(brush, center - half, center + half, 28.0, color)
  brush.fill_style = "#fffaf0"
  brush.fill_text(words, center.x, center.y)
}
