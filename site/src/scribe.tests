// Plays a run with no browser, for the tests of the rules. player.tests plays one in a tab.
import ./course { Course }
import ./run { Event, Run }
import ./stroke { turn_between }
import ./vector { Vector }

// These two say how to hold the nib on each step.
pub fn trial_angle(course: Course, at: Int) -> F64 { course.trial.dabs[at].stroke.angle }

// Along the guide, except at a thick gate.
pub fn hairline_angle(course: Course, at: Int) -> F64 {
  across = if course.gate_on(at)?.demand == :thick { 90.0 } else { 0.0 }
  course.guide.steps[at].heading().angle() + across
}

pub fn hold_at(edit run: Run, angle: F64) { run.twist(turn_between(run.pen.angle, angle)) }

// Points a little way on from the nib. Where the guide doubles back, that's more steps ahead.
pub fn just_ahead(run: Run, course: Course) -> Vector {
  at = run.pen.at()
  ahead = course.guide.steps[at..course.guide.line_at(at).end]
  far_enough = ahead.first_where(step => step.to.distance_to(ahead[0].from) > 40.0)
  far_enough?.to else ahead[ahead.size - 1].to
}

// A number of steps to point ahead by, which goes from 12 to 31 and starts again. A fixed number
// would stall the nib on the way into a stem, where the step that far on is right beside it.
pub fn roving_lead(run: Run) -> Int { 12 + run.now / 40 % 20 }

// Writes a tick at a time, taking up the pen whenever it waits, and returns all that happened.
// `is_done` is given the events so far. It has to come true in the run's first five minutes.
pub fn write_until(
  edit run: Run,
  course: Course,
  angle_at: fn(Course, Int) -> F64,
  minds_wet_ink: Bool,
  is_done: fn(Run, [Event]) -> Bool,
) -> List<Event> {
  var events = List<Event>()
  while not is_done(run, events) {
    expect run.now < 300_000
    run.take_up_pen()
    at = run.pen.at()
    hold_at(edit run, angle_at(course, at))
    next = run.pen.stroke_along(course.guide.steps[at], at)
    waits = minds_wet_ink and run.pen.ink.wet_until(next, run.now) is not none
    events.append(run.advance(course, if waits { none } else { just_ahead(run, course) }, 4.0))
  }

  events
}

// Writes up to a step, or until the nib runs dry.
pub fn write_to(
  edit run: Run,
  course: Course,
  end: Int,
  angle_at: fn(Course, Int) -> F64,
  minds_wet_ink: Bool = true,
) {
  _ = write_until(edit run, course, angle_at, minds_wet_ink, (it, _) => {
    it.pen.at() >= end or it.phase is :dry(_)
  })
}

// Writes the whole page at the trial pen's angles, and tries again if the nib runs dry.
pub fn play(course: Course, minds_wet_ink: Bool) -> (Run, List<Event>) {
  var run = Run()
  events =
    write_until(edit run, course, trial_angle, minds_wet_ink, (it, _) => it.phase == :finished)
  (run, events)
}

// A run that has written up to a step at the trial pen's angles, and whose ink has dried.
pub fn written_to(course: Course, end: Int) -> Run {
  var run = Run()
  write_to(edit run, course, end, trial_angle)
  _ = run.advance(course, none, 4000.0)
  run
}
