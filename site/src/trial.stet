// Before a page is played, a careful pen writes all of it, dipping as often as it likes. What it
// spends decides where the wells go, and its time is the one to beat.
import ./gates { Gate }
import ./guide { Guide }
import ./ink { Dab }
import ./pen { Pen, italic_angle }
import ./stroke { turn_between }
import ./vector { Vector }

const degrees_per_step = 1.5

// The pen starts to twist this many steps before a gate.
const foresight = 40

// `times` has the time at which each dab was made, in milliseconds.
pub type Trial { pub readonly dabs: List<Dab>, pub readonly times: List<Int> }
  claim @times.size == @dabs.size
  claim every at, dab in @dabs { dab.stroke.step == at and dab.made_at() == @times[at] }
  claim every dab in @dabs { dab.ink == dab.stroke.cost() }

pub fn Trial.new(guide: Guide, gates: [Gate], pace: Size) -> Trial {
  // It writes the whole guide, and is never quicker than its pace.
  claim result.dabs.size == guide.steps.size
  claim every at in 0..result.times.size { result.times[at] >= result.time_at(at) + pace }

  var pen = Pen(), times = List<Int>(), now = 0
  while pen.at() < guide.steps.size {
    invariant now >= (times.last() else 0)

    at = pen.at()
    step = guide.steps[at]
    turn = turn_between(pen.angle, wanted_angle(guide, gates, at))
    pen.twist(turn.clamp(-degrees_per_step, degrees_per_step))
    pen.dip()

    // It waits for wet ink to dry, and so never smears.
    now += pace
    now = pen.ink.wet_until(pen.stroke_along(step, at), now) else now
    gate = gates.first_where(it => it.at == at)
    if pen.take_step(step, gate, Vector {}, now) is :clean | :smeared { times.push(now) }
  }

  Trial { dabs: pen.ink.dabs, times }
}

// The pen keeps as close to the italic angle as the next gate comfortably allows.
fn wanted_angle(guide: Guide, gates: [Gate], at: Int) -> F64 {
  gate = gates.first_where(it => at <= it.at <= at + foresight) else return italic_angle
  ideal = gate.ideal_angle(guide)
  leeway = if gate.demand == :thick { 22.0 } else { 12.0 }
  ideal + turn_between(ideal, italic_angle).clamp(-leeway, leeway)
}

pub fn Trial.total_time(self) -> Int { @time_at(@times.size) }

// How long the trial pen took to make this many steps.
pub fn Trial.time_at(self, steps: Int) -> Int {
  if steps == 0 { 0 } else { @times[steps - 1] }
}

// How many steps it had made by this time.
pub fn Trial.steps_by(self, time: Int) -> Int { @times.partition_point(made => made <= time) }
