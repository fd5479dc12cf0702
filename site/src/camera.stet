// Which part of the page the canvas shows.
import ./bounds { Bounds }
import ./guide { Guide }
import ./vector { Vector }

// `center` is a place on the page, and `scale` is in pixels to a unit. `size` is in pixels.
pub data Camera { center: Vector = Vector {}, scale: F64 = 1.0, size: Vector = Vector {} }

pub fn Camera.fitting(bounds: Bounds, size: Vector) -> Camera {
  scale = min(size.x / bounds.width(), size.y / bounds.height())
  Camera { center: bounds.center(), scale, size }
}

// Close enough to write by. A line that's too long for the canvas slides under the pen.
pub fn Camera.following(guide: Guide, at: Int, size: Vector) -> Camera {
  line = guide.line_at(at).bounds
  scale = min(min(size.x / 560.0, size.y / max(620.0, line.height() + 140.0)), 1.25)
  hidden = max(0.0, line.width() + 300.0 - size.x / scale)
  slide = (steady_x(guide, at) - line.center().x) / line.width() * hidden
  Camera { center: line.center() + Vector { x: slide }, scale, size }
}

// The guide is averaged over a letter or so, or else each loop would rock the page.
fn steady_x(guide: Guide, at: Int) -> F64 {
  line = guide.line_at(at)
  nearby = guide.steps[max(line.first, at - 90)..min(line.end, at + 90)]
  nearby.sum(step => step.to.x) / F64(nearby.size)
}

// Where the camera is after gliding toward `target` for some milliseconds.
pub fn Camera.eased(self, target: Camera, time: F64) -> Camera {
  share = 1.0 - (-time / 170.0).exp()
  scale = @scale + (target.scale - @scale) * share
  Camera { center: @center.toward(target.center, share), scale, size: target.size }
}

// The camera, moved just far enough to have these bounds in view.
pub fn Camera.showing(self, bounds: Bounds) -> Camera {
  half = @size / 2.0 / @scale
  x = min(max(@center.x, bounds.right - half.x), bounds.left + half.x)
  y = min(max(@center.y, bounds.bottom - half.y), bounds.top + half.y)
  Camera { ..self, center: Vector { x, y } }
}

pub fn Camera.to_page(self, pixel: Vector) -> Vector { @center + (pixel - @size / 2.0) / @scale }
pub fn Camera.to_screen(self, point: Vector) -> Vector { (point - @center) * @scale + @size / 2.0 }
pub fn Camera.in_view(self) -> Bounds { Bounds.around([@to_page(Vector {}), @to_page(@size)]) }
