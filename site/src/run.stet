// One attempt at a page, from the first dip to the last flourish.
import ./course { Course }
import ./pen { Pen }
import ./steering { Pull }
import ./vector { Vector }

// Time passes in ticks of this many milliseconds, so that every screen plays the same game.
const tick_time = 4

// In steps a millisecond. A skid is slow, which is what a smear costs in time.
const skid_speed = 0.012

// How long a dry nib scratches at the page before its line is drawn back.
const dry_time = 700

// A pen that's `lifted` waits at the start of a line, and one that's `sent_back` at its last well.
pub type Phase = lifted | writing | paused | dry(since: Int) | sent_back | finished

// Something that the player should see or hear.
pub type Event = dipped(drops: Int) | passed_gate | smeared | ran_dry | ended_line | finished

pub type Run {
  pub readonly pen: Pen,
  pub readonly phase: Phase = :lifted,
  // The time that ink dries by, which stops only for a pause.
  pub readonly now: Int = 0,
  // The time of the race, which also stops while the pen is waiting.
  pub readonly elapsed: Int = 0,
  pub readonly times_dry: Int = 0,
  part_tick: F64 = 0.0,
  part_step: F64 = 0.0,
}

pub fn Run.new() -> Run {
  var pen = Pen()
  pen.dip()
  Run { pen }
}

pub fn Run.nib(self, course: Course) -> Vector { course.guide.point_at(@pen.at()) + @pen.drift }

pub fn Run.is_waiting(self) -> Bool { @phase is :lifted | :paused | :sent_back }

pub fn Run.take_up_pen(edit self) {
  if @is_waiting() { @phase = :writing }
}

pub fn Run.pause(edit self) {
  if @phase == :writing { @phase = :paused }
}

pub fn Run.twist(edit self, degrees: F64) {
  if @phase != :paused { @pen.twist(degrees) }
}

// Lets some milliseconds pass, while the player points at `aim`.
pub fn Run.advance(edit self, course: Course, aim: Vector?, time: F64) -> List<Event> {
  var events = List<Event>()
  if @phase == :paused { return events }
  @part_tick += time
  while @part_tick >= F64(tick_time) {
    @part_tick -= F64(tick_time)
    @tick(course, aim, edit events)
  }

  events
}

fn Run.tick(edit self, course: Course, aim: Vector?, edit events: List<Event>) {
  @now += tick_time
  match @phase {
    :writing =>
      @write(course, @pull(course, aim) else Pull { lead: 0, miss: Vector {} }, edit events)
    :dry(since) => if @now - since > dry_time { @go_back(course) }
    :lifted | :paused | :sent_back | :finished => return
  }

  @elapsed += tick_time
}

pub fn Run.pull(self, course: Course, aim: Vector?) -> Pull? {
  steering.pull(course.guide, @pen.at(), try aim)
}

fn Run.write(edit self, course: Course, pull: Pull, edit events: List<Event>) {
  speed = if @pen.skid > 0 { skid_speed } else { pull.speed() }
  @part_step += speed * F64(tick_time)
  if @part_step < 1.0 { return }
  @part_step -= 1.0

  at = @pen.at()
  match @pen.take_step(course.guide.steps[at], course.gate_on(at), pull.lean(), @now) {
    :clean => @arrive(course, edit events)
    :smeared => {
      events.push(:smeared)
      @arrive(course, edit events)
    }
    :dry => {
      events.push(:ran_dry)
      @phase = :dry(@now)
      @times_dry += 1
    }
    :barred => {}
  }
}

// Deals with whatever is at the step that the pen has just reached.
fn Run.arrive(edit self, course: Course, edit events: List<Event>) {
  at = @pen.at()
  if course.gate_on(at - 1) is not none { events.push(:passed_gate) }
  if course.has_well(at) {
    before = @pen.ink.drops_taken
    @pen.dip()
    events.push(:dipped(@pen.ink.drops_taken - before))
  }

  if at == course.length() {
    events.push(:finished)
    @phase = :finished
  } else if at == course.guide.line_at(at).first {
    events.push(:ended_line)
    @phase = :lifted
  }
}

fn Run.go_back(edit self, course: Course) {
  if not @pen.step_back(course.guide.steps) { @phase = :sent_back }
}
