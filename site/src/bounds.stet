import ./vector { Vector }

// An upright rectangle on the page.
pub data Bounds { left: F64, top: F64, right: F64, bottom: F64 }

pub fn Bounds.around(points: [Vector]) -> Bounds {
  first = points.first() else Vector {}
  var bounds = Bounds { left: first.x, top: first.y, right: first.x, bottom: first.y }
  for point in points {
    bounds.left = min(bounds.left, point.x)
    bounds.top = min(bounds.top, point.y)
    bounds.right = max(bounds.right, point.x)
    bounds.bottom = max(bounds.bottom, point.y)
  }

  bounds
}

pub fn Bounds.width(self) -> F64 { @right - @left }
pub fn Bounds.height(self) -> F64 { @bottom - @top }
pub fn Bounds.center(self) -> Vector { Vector { x: @left + @right, y: @top + @bottom } / 2.0 }

pub fn Bounds.grown(self, margin: F64) -> Bounds {
  Bounds {
    left: @left - margin,
    top: @top - margin,
    right: @right + margin,
    bottom: @bottom + margin,
  }
}

pub fn Bounds.has(self, point: Vector) -> Bool {
  @left <= point.x <= @right and @top <= point.y <= @bottom
}
