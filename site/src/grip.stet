// Where on the page a pointer is pointing, while the page slides under it.
import ./camera { Camera }
import ./course { Course }
import ./run { Run }
import ./vector { Vector }

// `place` is on the page, and `pixel` is on the canvas.
pub type Grip { pub readonly place: Vector, pixel: Vector }

pub fn Grip.new(pixel: Vector, camera: Camera) -> Grip {
  Grip { place: camera.to_page(pixel), pixel }
}

pub fn Grip.move_to(edit self, pixel: Vector, camera: Camera) { self = Grip(pixel, camera) }

// The next frame's camera, which would go from `camera` to `eased` with no pointer on the page.
pub fn Grip.slide_page(edit self, _: Camera, eased: Camera, _: Course, _: Run) -> Camera {
  self = Grip(@pixel, eased)
  eased
}
