// What stands on the guide: wells, gates, warnings of wet ink and the trial pen.
import browser
import ../course { Course }
import ../gates { Gate }
import ../lookout { is_open, wet_crossing }
import ../run { Run }
import ../vector { Vector }
import ./brush {
  Brush, dark_gold, disc, gold, label, line, placed, ring, verdigris, vermilion, wet_blue,
}
import ./nib { paint_nib }

// Only the next well and the next gate are at full strength.
pub fn paint_markers(brush: Brush, course: Course, run: Run) {
  at = run.pen.at()
  for i, leg in course.legs.filter(it => it.from > at) {
    brush.global_alpha = if i == 0 { 1.0 } else { 0.4 }
    paint_well(brush, course.guide.point_at(leg.from), if i == 0 { 18.0 } else { 10.0 })
  }

  for i, gate in course.gates.filter(it => it.at >= at) {
    brush.global_alpha = if i == 0 { 1.0 } else { 0.4 }
    color = if i > 0 {
      dark_gold
    } else if is_open(course, gate, run.pen) {
      verdigris
    } else {
      vermilion
    }

    paint_gate(brush, course, gate, color)
  }

  brush.global_alpha = 1
}

fn paint_well(brush: Brush, center: Vector, radius: F64) {
  disc(brush, center + Vector { x: 2.0, y: 3.0 }, radius + 1.0, "rgb(60 36 10 / 0.25)")
  disc(brush, center, radius, dark_gold)
  disc(brush, center, radius * 0.92, gold)
  disc(brush, center, radius * 0.72, "#16225c")
  disc(brush, center + Vector { x: 0.06, y: 0.08 } * radius, radius * 0.54, wet_blue)
  disc(brush, center - Vector { x: 0.3, y: 0.32 } * radius, radius * 0.14, "#eef3ff")
}

// A gate lies the way that the nib has to: a bar across the guide, or a slot along it.
fn paint_gate(brush: Brush, course: Course, gate: Gate, color: Str) {
  placed(brush, course.guide.steps[gate.at].to, gate.ideal_angle(course.guide), () => {
    for side in [-1.0, 1.0] {
      match gate.demand {
        :thick => {
          line(brush, Vector {}, Vector { x: side * 26.0 }, 9.0, color)
          paint_post(brush, Vector { x: side * 26.0 }, 8.0, color)
        }
        :thin => {
          (near, far) = (Vector { x: -22.0, y: side * 10.0 }, Vector { x: 22.0, y: side * 10.0 })
          line(brush, near, far, 4.0, color)
          paint_post(brush, near, 5.0, color)
          paint_post(brush, far, 5.0, color)
        }
      }
    }
  })
}

fn paint_post(brush: Brush, center: Vector, radius: F64, color: Str) {
  disc(brush, center, radius, color)
  disc(brush, center, radius * 0.5, "#f6dc94")
}

// The ring runs down as the ink dries.
pub fn paint_wet_warning(brush: Brush, course: Course, run: Run) {
  crossing = wet_crossing(course, run) else return
  disc(brush, crossing.place, 24.0, "rgb(38 92 226 / 0.2)")
  ring(brush, crossing.place, 24.0, min(1.0, F64(crossing.wait) / 2000.0), 5.0, wet_blue)
  label(brush, "wet", crossing.place + Vector { x: -44.0, y: -30.0 }, wet_blue)
}

pub fn paint_trial_pen(brush: Brush, course: Course, run: Run) {
  if run.elapsed == 0 { return }
  stroke = course.trial.dabs.get(course.trial.steps_by(run.elapsed))?.stroke else return
  brush.global_alpha = 0.28
  paint_nib(brush, stroke.from, stroke.angle)
  brush.global_alpha = 1
}
