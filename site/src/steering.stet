// Turns where the player is pointing into a pull along the guide.
import ./guide { Guide, step_length }
import ./vector { Vector }

// A pointer that's further than this from the guide has let go of the nib.
pub const reach = 95.0

const lookahead = 80

// Where the guide passes one place twice, this makes the earlier pass seem the nearer.
const reluctance = 0.2 * step_length

// A pointer that's within this many steps' length of the nib is right by it.
const close_by = 3

// A pointer can't get far ahead of the nib near a line's end, where the nib would crawl. So with
// fewer than this many steps to go, it pulls as hard as if it were this many further on. The nib
// still stops where the pointer does.
const last_stretch = 10

// The pointer is `lead` steps ahead of the nib, and `miss` away from the guide there.
pub data Pull { lead: Int, miss: Vector, is_on_last_stretch: Bool = false }

pub fn pull(guide: Guide, at: Int, aim: Vector) -> Pull? {
  steps_left = guide.line_at(at).end - at
  furthest = min(longest_lead(guide.point_at(at).distance_to(aim)), steps_left)
  found = easiest_pull(guide, at, aim, furthest)
  is_on_last_stretch = steps_left - found.lead < last_stretch
  if found.miss.length() <= reach { Pull { ..found, is_on_last_stretch } } else { none }
}

// A pointer that's right by the nib leads it by no more steps than it is away, so that a tremble
// can't take it round the tip of a stem and back.
fn longest_lead(distance: F64) -> Int {
  steps_away = (distance / step_length).round().to_int_clamped()
  if steps_away <= close_by { steps_away } else { lookahead }
}

// The pull with the least strain, of those that lead by up to `furthest` steps.
fn easiest_pull(guide: Guide, at: Int, aim: Vector, furthest: Int) -> Pull {
  var best = Pull { lead: 0, miss: aim - guide.point_at(at) }
  for lead in 1..=furthest {
    further = Pull { lead, miss: aim - guide.steps[at + lead - 1].to }
    if further.strain() < best.strain() { best = further }
  }

  best
}

fn Pull.strain(self) -> F64 { @miss.length() + F64(@lead) * reluctance }

// The nib follows only part of the hand's error, so that anyone's writing can be read.
pub fn Pull.lean(self) -> Vector { @miss * 0.55 }

// In steps a millisecond. The nib hurries to catch up, and drags when it's pulled off the guide.
pub fn Pull.speed(self) -> F64 {
  hurry = if @is_on_last_stretch and @lead > 0 { last_stretch } else { 0 }
  min(F64(@lead + hurry) * 0.013, 0.25) * (1.0 - 0.75 * @miss.length() / reach)
}
