// Looks ahead of the nib, so that the page can warn of what's coming.
import ./course { Course }
import ./gates { Demand, Gate }
import ./hand { is_sharp_turn }
import ./pen { Pen }
import ./run { Run }
import ./stroke { turn_between }
import ./vector { Vector }

const sight = 60

// `wait` is how many milliseconds it has left to dry.
pub data WetCrossing { at: Int, place: Vector, wait: Int }

// The first wet ink that the pen will cross if it holds its line.
pub fn wet_crossing(course: Course, run: Run) -> WetCrossing? {
  claim if result is some(crossing) { crossing.at >= run.pen.at() }

  for at in run.pen.at()..min(run.pen.at() + sight, course.length()) {
    stroke = run.pen.stroke_along(course.guide.steps[at], at)
    if run.pen.ink.wet_until(stroke, run.now) is some(dry_at) {
      return WetCrossing { at, place: stroke.to, wait: dry_at - run.now }
    }
  }

  none
}

pub fn is_open(course: Course, gate: Gate, pen: Pen) -> Bool {
  gate.admits(pen.stroke_along(course.guide.steps[gate.at], gate.at))
}

// The trial pen's angle for the step that this pen takes next.
pub fn pale_edge(course: Course, pen: Pen) -> F64? { course.trial.dabs.get(pen.at())?.stroke.angle }

// The one thing that the player most needs to be told.
pub type Advice =
  | begin_line
  | try_again
  | resume
  | ran_dry
  | skidding
  | twist(demand: Demand, is_clockwise: Bool)
  | come_back
  | mind_wet_ink
  | save_ink
  | lay_nib
  | follow

pub fn advise(course: Course, run: Run, aim: Vector?) -> Advice {
  // Whatever else is going on, a player who is held up by a gate is told what it wants.
  claim every gate in course.gates {
    if run.phase == :writing and gate.at == run.pen.at() and not is_open(course, gate, run.pen) {
      result is :twist(demand, _) and demand == gate.demand
    }
  }

  // The pale edge never draws a player away from a gate, or from anything else that's pressing.
  spec is_clear = run.phase == :writing
    and every gate in course.gates { not run.pen.at() <= gate.at <= run.pen.at() + 60 }
  spec is_off = run.pen.at() < course.length()
    and is_sharp_turn(run.pen.angle, course.trial.dabs[run.pen.at()].stroke.angle)
  claim if result == :follow { not (is_clear and is_off) }
  claim if result == :lay_nib {
    is_clear
      and is_off
      and run.pen.skid == 0
      and not run.pen.ink.is_low()
      and wet_crossing(course, run) is none
      and (aim is none or run.pull(course, aim) is not none)
  }

  match run.phase {
    :lifted => :begin_line
    :sent_back => :try_again
    :paused => :resume
    :dry(_) => :ran_dry
    :finished => :follow
    :writing => advise_writer(course, run, aim)
  }
}

fn advise_writer(course: Course, run: Run, aim: Vector?) -> Advice {
  // A skid can't end while a gate holds the nib.
  if run.pen.skid > 0 {
    return twist_for_gate(course, run.pen, run.pen.at()) else :skidding
  }

  // A gate that's beyond some wet ink can wait its turn.
  crossing = wet_crossing(course, run)
  horizon = crossing?.at else (run.pen.at() + sight)
  if twist_for_gate(course, run.pen, horizon) is some(advice) { return advice }
  if aim is not none and run.pull(course, aim) is none { return :come_back }
  if crossing is not none { return :mind_wet_ink }
  if run.pen.ink.is_low() { return :save_ink }
  if is_off_edge(course, run.pen) and not is_near_gate(course, run.pen) {
    :lay_nib
  } else {
    :follow
  }
}

fn is_off_edge(course: Course, pen: Pen) -> Bool {
  pale_edge(course, pen) is some(angle) and is_sharp_turn(pen.angle, angle)
}

fn is_near_gate(course: Course, pen: Pen) -> Bool {
  course.next_gate(pen.at()) is some(gate) and gate.at <= pen.at() + sight
}

fn twist_for_gate(course: Course, pen: Pen, horizon: Int) -> Advice? {
  gate = try course.next_gate(pen.at())
  if gate.at > horizon or is_open(course, gate, pen) { return none }
  Advice.twist(gate.demand, turn_between(pen.angle, gate.ideal_angle(course.guide)) < 0.0)
}
