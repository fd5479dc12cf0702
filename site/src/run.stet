// One attempt at a page, from the first dip to the last flourish.
import ./course { Course }
import ./ink { least_dip }
import ./pen { Pen }
import ./steering { Pull }
import ./vector { Vector }

// Time passes in ticks of this many milliseconds, so that every screen plays the same game.
const tick_time = 4

// In steps a millisecond. A skid is slow, which is what a smear costs in time.
const skid_speed = 0.012

// How long a dry nib scratches at the page before its line is drawn back.
const dry_time = 700

// A pen that's `lifted` waits at the start of a line, and one that's `sent_back` at its last well.
pub type Phase = lifted | writing | paused | dry(since: Int) | sent_back | finished

// Something that the player should see or hear.
pub type Event = dipped(drops: Int) | passed_gate | smeared | ran_dry | ended_line | finished

pub type Run {
  pub readonly pen: Pen,
  pub readonly phase: Phase = :lifted,
  // The time that ink dries by, which stops only for a pause.
  pub readonly now: Int = 0,
  // The time of the race, which also stops while the pen is waiting.
  pub readonly elapsed: Int = 0,
  pub readonly times_dry: Int = 0,
  part_tick: F64 = 0.0,
  part_step: F64 = 0.0,
}
  claim @pen.ink.drops_taken > 0
  // A pen that's been sent back is at its last dip, in control, and with a full nib.
  claim if @phase == :sent_back {
    @pen.at() == @pen.ink.dipped_at and @pen.skid == 0 and @pen.ink.in_nib > least_dip
  }

// The pen last dipped at a well, and hasn't reached another since.
spec fn Run.keeps_to_wells(self, course: Course) -> Bool {
  (any leg in course.legs { leg.from == @pen.ink.dipped_at })
    and every leg in course.legs { leg.from <= @pen.ink.dipped_at or leg.from > @pen.at() }
}

pub proof fn starts_at_a_well(course: Course) { claim Run().keeps_to_wells(course) }

pub fn Run.new() -> Run {
  var pen = Pen()
  pen.dip()
  Run { pen }
}

pub fn Run.nib(self, course: Course) -> Vector { course.guide.point_at(@pen.at()) + @pen.drift }

pub fn Run.is_waiting(self) -> Bool { @phase is :lifted | :paused | :sent_back }

pub fn Run.take_up_pen(edit self) {
  if @is_waiting() { @phase = :writing }
}

pub fn Run.pause(edit self) {
  if @phase == :writing { @phase = :paused }
}

pub fn Run.twist(edit self, degrees: F64) {
  if @phase != :paused { @pen.twist(degrees) }
}

// Lets some milliseconds pass, while the player points at `aim`.
pub fn Run.advance(edit self, course: Course, aim: Vector?, time: F64) -> List<Event> {
  claim if old @keeps_to_wells(course) { @keeps_to_wells(course) }

  // What was written before the last well is safe, and neither time nor a dry nib is forgotten.
  claim @pen.ink.dipped_at >= old @pen.ink.dipped_at
  claim every at in 0..old @pen.ink.dipped_at {
    identical(@pen.ink.marks[at], old @pen.ink.marks[at])
  }

  claim @elapsed >= old @elapsed and @times_dry >= old @times_dry
  claim if old @phase == :paused { identical(self, old self) }
  claim if @phase == :finished and old @phase != :finished { @pen.at() == course.length() }

  var events = List<Event>()
  if @phase == :paused { return events }
  @part_tick += time
  while @part_tick >= F64(tick_time) {
    @part_tick -= F64(tick_time)
    @tick(course, aim, edit events)
  }

  events
}

fn Run.tick(edit self, course: Course, aim: Vector?, edit events: List<Event>) {
  @now += tick_time
  match @phase {
    :writing =>
      @write(course, @pull(course, aim) else Pull { lead: 0, miss: Vector {} }, edit events)
    :dry(since) => if @now - since > dry_time { @go_back(course) }
    :lifted | :paused | :sent_back | :finished => return
  }

  @elapsed += tick_time
}

pub fn Run.pull(self, course: Course, aim: Vector?) -> Pull? {
  steering.pull(course.guide, @pen.at(), try aim)
}

fn Run.write(edit self, course: Course, pull: Pull, edit events: List<Event>) {
  proved require @phase == :writing

  // The nib is filled at each well that it reaches, and nowhere else.
  claim if @pen.at() > old @pen.at() and any leg in course.legs { leg.from == @pen.at() } {
    @pen.ink.in_nib > least_dip and @pen.ink.dipped_at == @pen.at()
  } else {
    @pen.ink.drops_taken == old @pen.ink.drops_taken
  }

  // Ink dries by the run's own time.
  claim if @pen.at() > old @pen.at() { @pen.ink.marks[old @pen.at()].made_at() == @now }
  claim @times_dry == old @times_dry + (if @phase is :dry(_) { 1 } else { 0 })

  speed = if @pen.skid > 0 { skid_speed } else { pull.speed() }
  @part_step += speed * F64(tick_time)
  if @part_step < 1.0 { return }
  @part_step -= 1.0

  at = @pen.at()
  match @pen.take_step(course.guide.steps[at], course.gate_on(at), pull.lean(), @now) {
    :clean => @arrive(course, edit events)
    :smeared => {
      events.push(:smeared)
      @arrive(course, edit events)
    }
    :dry => {
      events.push(:ran_dry)
      @phase = :dry(@now)
      @times_dry += 1
    }
    :barred => {}
  }
}

// Deals with whatever is at the step that the pen has just reached.
fn Run.arrive(edit self, course: Course, edit events: List<Event>) {
  proved require @phase == :writing

  at = @pen.at()
  if course.gate_on(at - 1) is not none { events.push(:passed_gate) }
  if course.has_well(at) {
    before = @pen.ink.drops_taken
    @pen.dip()
    events.push(:dipped(@pen.ink.drops_taken - before))
  }

  if at == course.length() {
    events.push(:finished)
    @phase = :finished
  } else if at == course.guide.line_at(at).first {
    events.push(:ended_line)
    @phase = :lifted
  }
}

fn Run.go_back(edit self, course: Course) {
  if not @pen.step_back(course.guide.steps) { @phase = :sent_back }
}
