// Gates stand across the guide, and open only for a stroke of the width that they demand.
import ./guide { Guide, step_length }
import ./stroke { Stroke }

pub type Demand = thick | thin

// A gate stands on the step `at`.
pub data Gate { at: Int, demand: Demand }

// A thick stroke is within 30° of broadside, and a thin one is within about 18° of edgewise.
pub fn Gate.admits(self, stroke: Stroke) -> Bool {
  match @demand {
    :thick => stroke.width() >= 21.0
    :thin => stroke.width() <= 9.0
  }
}

// The angle at which the nib suits the gate best.
pub fn Gate.ideal_angle(self, guide: Guide) -> F64 {
  guide.steps[@at].heading().angle() + (if @demand == :thick { 90.0 } else { 0.0 })
}

// A gate needs this many steps of fairly straight guide on each side.
const approach = 9

// Puts one gate in each stretch of `spacing` steps, making each of the demands in turn. The first
// third of a stretch is left clear, so that there's time to twist between gates.
pub fn place_gates(guide: Guide, spacing: Int, demands: [Demand]) -> List<Gate> {
  require spacing >= 100 and not demands.is_empty()
  claim result.size == guide.steps.size / spacing
  claim every i, gate in result { i * spacing <= gate.at < (i + 1) * spacing }

  List.filled_by(guide.steps.size / spacing, stretch => {
    start = stretch * spacing
    demand = demands[stretch % demands.size]
    Gate { at: best_place(guide, demand, start + spacing / 3, start + spacing - approach), demand }
  })
}

fn best_place(guide: Guide, demand: Demand, from: Int, to: Int) -> Int {
  claim result == from or from < result < to

  var best = from, most = -F64.infinity()
  for at in from..to by 3 {
    // A thick upstroke spoils the look of a letter.
    ugliness = if demand == :thick and guide.steps[at].heading().y < -0.2 { 60.0 } else { 0.0 }
    merit = clearance(guide, at) - bend(guide, at) - ugliness
    if merit > most { (best, most) = (at, merit) }
  }

  best
}

// How far it is to any other part of the guide, up to the most that a gate has use for.
fn clearance(guide: Guide, at: Int) -> F64 {
  line = guide.line_at(at)
  var nearest = 64.0
  for other in line.first..line.end by 3 {
    apart = guide.steps[at].from.distance_to(guide.steps[other].from)
    has_turned_back = apart < 0.6 * step_length * F64((other - at).abs())
    if has_turned_back { nearest = min(nearest, apart) }
  }

  nearest
}

// How badly the guide turns, or jumps to another word, on either side of a step.
fn bend(guide: Guide, at: Int) -> F64 {
  step = guide.steps[at]
  straight_on = step.heading() * step_length * F64(approach)
  before = guide.steps[at - approach].from.distance_to(step.from - straight_on)
  after = guide.steps[at + approach].from.distance_to(step.from + straight_on)
  3.0 * (before + after)
}
