// Where on the page a pointer is pointing, while the page slides under it. The page slides only as
// the pointer travels, so a pointer that has stopped keeps its place.
import ./bounds { Bounds }
import ./camera { Camera }
import ./course { Course }
import ./run { Run }
import ./vector { Vector }

// A move of under this many pixels is a tremble.
const least_move = 1.5

// A pointer drags its `trail` on a string of this many pixels. One that trembles from side to side
// leaves the string slack, and doesn't travel.
const string_length = 2.0

// For each pixel that the pointer travels, the page may slide by one, and this much of its sliding
// is made up.
const made_up_per_pixel = 1.5

// This many steps ahead of the nib are kept in view, with a margin around them.
const steps_in_view = 20
const margin = 20.0

// `place` is on the page, and the rest are in pixels. `travel` is since the last frame.
pub type Grip { pub readonly place: Vector, pixel: Vector, trail: Vector, travel: F64 = 0.0 }

pub fn Grip.new(pixel: Vector, camera: Camera) -> Grip {
  Grip { place: camera.to_page(pixel), pixel, trail: pixel }
}

// If the page has slid since the last move, that's made up as the pointer travels and not all at
// once, so that the nib doesn't leap.
pub fn Grip.move_to(edit self, pixel: Vector, camera: Camera) {
  travel = pixel.distance_to(@trail) - string_length
  if travel <= 0.0 or pixel.distance_to(@pixel) < least_move { return }
  carried = @place + (pixel - @pixel) / camera.scale
  slid = camera.to_page(pixel) - carried
  @place = carried + slid.at_most(made_up_per_pixel * travel / camera.scale)
  @pixel = pixel
  @trail += (pixel - @trail).at_most(travel)
  @travel += travel
}

// Returns the camera, slid from `camera` toward `eased` as far as the pointer's travel allows, or
// as far as it takes to keep the way ahead in view.
pub fn Grip.slide_page(
  edit self,
  camera: Camera,
  eased: Camera,
  course: Course,
  run: Run,
) -> Camera {
  if run.phase is not :writing | :paused {
    @let_slide(eased)
    return eased
  }

  not_made_up = camera.to_page(@pixel).distance_to(@place)
  slide = (eased.center - camera.center).at_most(max(0.0, @travel / camera.scale - not_made_up))
  @travel = 0.0
  Camera { ..eased, center: camera.center + slide }.showing(way_ahead(course, run))
}

// While the pointer isn't leading the nib, it points at whatever slides under it.
pub fn Grip.let_slide(edit self, camera: Camera) { self = Grip(@pixel, camera) }

fn way_ahead(course: Course, run: Run) -> Bounds {
  at = run.pen.at()
  steps = course.guide.steps[at..min(at + steps_in_view, course.guide.line_at(at).end)]
  Bounds.around(steps.map(step => step.to) + [run.nib(course)]).grown(margin)
}
