// Turns where the player is pointing into a pull along the guide.
import ./guide { Guide, step_length }
import ./vector { Vector }

// A pointer that's further than this from the guide has let go of the nib.
pub const reach = 95.0

const lookahead = 80

// Where the guide passes one place twice, this makes the earlier pass seem the nearer.
const reluctance = 0.2 * step_length

// A pointer that's within this many steps' length of the nib pulls it no more steps than that
// distance, so that a tremble can't take it round the tip of a stem and back.
const close_by = 3

// A pointer that's within this many steps of a line's end counts as having reached it.
const last_stretch = 10

// The pointer is `lead` steps ahead of the nib, and `miss` away from the guide there.
pub data Pull { lead: Int, miss: Vector }

pub fn pull(guide: Guide, at: Int, aim: Vector) -> Pull? {
  steps_left = guide.line_at(at).end - at
  var best = Pull { lead: 0, miss: aim - guide.point_at(at) }
  steps_away = (best.miss.length() / step_length).round().to_int_clamped()
  furthest = if steps_away <= close_by { steps_away } else { lookahead }
  for lead in 1..=min(furthest, steps_left) {
    further = Pull { lead, miss: aim - guide.steps[at + lead - 1].to }
    if further.strain() < best.strain() { best = further }
  }

  if best.lead > 0 and steps_left - best.lead < last_stretch { best.lead += last_stretch }
  if best.miss.length() <= reach { best } else { none }
}

fn Pull.strain(self) -> F64 { @miss.length() + F64(@lead) * reluctance }

// The nib follows only part of the hand's error, so that anyone's writing can be read.
pub fn Pull.lean(self) -> Vector { @miss * 0.55 }

// In steps a millisecond. The nib hurries to catch up, and drags when it's pulled off the guide.
pub fn Pull.speed(self) -> F64 {
  min(F64(@lead) * 0.013, 0.25) * (1.0 - 0.75 * @miss.length() / reach)
}
