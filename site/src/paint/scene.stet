// Puts the parts of the picture together.
import browser
import ../bounds { Bounds }
import ../course { Course }
import ../guide { Guide }
import ../ink { Dab }
import ../lookout { pale_edge }
import ../run { Run }
import ./brush { Brush }
import ./markers { paint_markers, paint_trial_pen, paint_wet_warning }
import ./nib { paint_ink_ring, paint_nib, paint_pale_edge }
import ./sheet { paint_sheet }
import ./track { paint_guide, paint_way_on }
import ./writing { paint_writing }

// The sheet with the dabs that have been made on it, and the guide for the rest.
pub fn paint_page(brush: Brush, guide: Guide, dabs: [Dab], now: Int, in_view: Bounds) {
  paint_sheet(brush, guide, F64(dabs.size) / F64(guide.steps.size))
  paint_guide(brush, guide, dabs.size, in_view)
  paint_writing(brush, guide, dabs, now, in_view)
}

pub fn paint_demonstration(brush: Brush, course: Course, now: Int, in_view: Bounds) {
  written = course.trial.steps_by(now)
  paint_page(brush, course.guide, course.trial.dabs[..written], now, in_view)
  next = course.trial.dabs.get(written) else return
  paint_nib(brush, next.stroke.from, next.stroke.angle)
}

pub fn paint_race(brush: Brush, course: Course, run: Run, in_view: Bounds) {
  paint_page(brush, course.guide, run.pen.ink.dabs, run.now, in_view)
  paint_markers(brush, course, run)
  paint_trial_pen(brush, course, run)
  paint_wet_warning(brush, course, run)
  if pale_edge(course, run.pen) is some(angle) { paint_pale_edge(brush, run.nib(course), angle) }
  paint_ink_ring(brush, run.nib(course), run.pen.ink)
  paint_nib(brush, run.nib(course), run.pen.angle)
  paint_way_on(brush, course.guide, run.pen.at())
}
