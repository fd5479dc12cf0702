// One attempt at a page, from the first dip to the last flourish.
import ./course { Course }
import ./gates { Gate }
import ./ink { Dab, least_dip }
import ./pen { Pen }
import ./steering { Pull }
import ./vector { Vector }

// Time passes in ticks of this many milliseconds, so that every screen plays the same game.
const tick_time = 4

// In steps a millisecond. A skid is slow, which is what a smear costs in time.
const skid_speed = 0.012

// How long a dry nib scratches at the page before its line is drawn back.
const dry_time = 700

// A pen that's `lifted` waits at the start of a line, and one that's `sent_back` at its last well.
pub type Phase = lifted | writing | paused | dry(since: Int) | sent_back | finished

// Something that the player should see or hear.
pub type Event = dipped(drops: Int) | passed_gate | smeared | ran_dry | ended_line | finished

pub type Run {
  pub readonly pen: Pen,
  pub readonly phase: Phase = :lifted,
  // The time that ink dries by, which stops only for a pause.
  pub readonly now: Int = 0,
  // The time of the race, which also stops while the pen is waiting.
  pub readonly elapsed: Int = 0,
  pub readonly times_dry: Int = 0,
  part_tick: F64 = 0.0,
  part_step: F64 = 0.0,
}
  claim @pen.ink.drops_taken > 0
  // A pen that's been sent back is at its last dip, in control, and with a full nib.
  claim if @phase == :sent_back {
    @pen.at() == @pen.ink.dipped_at and @pen.skid == 0 and @pen.ink.in_nib > least_dip
  }

// The pen last dipped at a well, and hasn't reached another since.
spec fn Run.keeps_to_wells(self, course: Course) -> Bool {
  (any leg in course.legs { leg.from == @pen.ink.dipped_at })
    and every leg in course.legs { leg.from <= @pen.ink.dipped_at or leg.from > @pen.at() }
}

// Each gate that's behind the pen has a stroke through it that it admits.
spec fn Run.keeps_to_gates(self, course: Course) -> Bool {
  every at, dab in @pen.ink.dabs {
    every gate in course.gates { gate.at != at or suits(dab, gate) }
  }
}

// It's opaque to keep the prover out of the trigonometry.
spec fn suits(dab: Dab, gate: Gate) -> Bool {
  opaque
  gate.admits(dab.stroke)
}

// What holds between any moment of a run and a later one.
spec fn Run.follows_from(self, earlier: Run, course: Course) -> Bool {
  (@keeps_to_wells(course) or not earlier.keeps_to_wells(course))
    and (@keeps_to_gates(course) or not earlier.keeps_to_gates(course))
    // What was written before the last well is safe.
    and @pen.ink.dipped_at >= earlier.pen.ink.dipped_at
    and (every at in 0..earlier.pen.ink.dipped_at {
      identical(@pen.ink.dabs[at], earlier.pen.ink.dabs[at])
    })
    // Neither time nor a dry nib is forgotten, and it finishes only at the end of the guide.
    and @elapsed >= earlier.elapsed
    and @times_dry >= earlier.times_dry
    and (@phase != :finished or earlier.phase == :finished or @pen.at() == course.length())
}

pub proof fn starts_fairly(course: Course) {
  claim Run().keeps_to_wells(course) and Run().keeps_to_gates(course)
}

pub fn Run.new() -> Run {
  var pen = Pen()
  pen.dip()
  Run { pen }
}

pub fn Run.nib(self, course: Course) -> Vector { course.guide.point_at(@pen.at()) + @pen.drift }

pub fn Run.is_waiting(self) -> Bool { @phase is :lifted | :paused | :sent_back }

pub fn Run.take_up_pen(edit self) {
  // A waiting pen can always be taken up, and that forgives nothing.
  claim if old @is_waiting() { @phase == :writing } else { @phase == old @phase }
  claim identical(self, Run { ..old self, phase: @phase })

  if @is_waiting() { @phase = :writing }
}

pub fn Run.pause(edit self) {
  // A writing pen can always be paused, and that changes nothing else. So a pause is no way out of
  // being sent back, and doesn't reopen a finished page.
  claim if old @phase == :writing { @phase == :paused } else { @phase == old @phase }
  claim identical(self, Run { ..old self, phase: @phase })

  if @phase == :writing { @phase = :paused }
}

pub fn Run.twist(edit self, degrees: F64) {
  claim identical(@pen.ink, old @pen.ink)

  // It's no way out of a skid, and leaves the clocks alone.
  claim @pen.skid == old @pen.skid and identical(self, Run { ..old self, pen: @pen })

  if @phase != :paused { @pen.twist(degrees) }
}

// Lets some milliseconds pass, while the player points at `aim`.
pub fn Run.advance(edit self, course: Course, aim: Vector?, time: F64) -> List<Event> {
  claim @follows_from(old self, course)
  claim if old @phase == :paused { identical(self, old self) }

  // However long a pen waits, or a finished page is admired, it costs nothing.
  claim if old @is_waiting() or old @phase == :finished {
    identical(self, Run { ..old self, now: @now, part_tick: @part_tick })
  }

  var events = List<Event>()
  if @phase == :paused { return events }
  @part_tick += time
  while @part_tick >= F64(tick_time) {
    @part_tick -= F64(tick_time)
    @tick(course, aim, edit events)
  }

  events
}

fn Run.tick(edit self, course: Course, aim: Vector?, edit events: List<Event>) {
  claim @follows_from(old self, course)
  claim if old @phase == :finished {
    @phase == :finished and identical(@pen, old @pen) and @elapsed == old @elapsed
  }

  // Ink goes on drying while the pen waits to be taken up, but the race's clock stops.
  claim @now == old @now + tick_time
  claim @elapsed == old @elapsed + (if old @phase is :writing | :dry(_) { tick_time } else { 0 })

  @now += tick_time
  match @phase {
    :writing =>
      @write(course, @pull(course, aim) else Pull { lead: 0, miss: Vector {} }, edit events)
    :dry(since) => if @now - since > dry_time { @go_back(course) }
    :lifted | :paused | :sent_back | :finished => return
  }

  @elapsed += tick_time
}

pub fn Run.pull(self, course: Course, aim: Vector?) -> Pull? {
  steering.pull(course.guide, @pen.at(), try aim)
}

fn Run.write(edit self, course: Course, pull: Pull, edit events: List<Event>) {
  proved require @phase == :writing

  claim @follows_from(old self, course)

  // The nib is filled at each well that it reaches, and nowhere else.
  claim if @pen.at() > old @pen.at() and any leg in course.legs { leg.from == @pen.at() } {
    @pen.ink.in_nib > least_dip and @pen.ink.dipped_at == @pen.at()
  } else {
    @pen.ink.drops_taken == old @pen.ink.drops_taken
  }

  // Ink dries by the run's own time.
  claim if @pen.at() > old @pen.at() { @pen.ink.dabs[old @pen.at()].made_at() == @now }
  claim @times_dry == old @times_dry + (if @phase is :dry(_) { 1 } else { 0 })

  speed = if @pen.skid > 0 { skid_speed } else { pull.speed() }
  @part_step += speed * F64(tick_time)
  if @part_step < 1.0 { return }
  @part_step -= 1.0

  at = @pen.at()
  outcome = @pen.take_step(course.guide.steps[at], course.gate_on(at), pull.lean(), @now)
  proof gates_stay_kept(course, old self, self)
  match outcome {
    :clean => @arrive(course, edit events)
    :smeared => {
      events.push(:smeared)
      @arrive(course, edit events)
    }
    :dry => {
      events.push(:ran_dry)
      @phase = :dry(@now)
      @times_dry += 1
    }
    :barred => {}
  }
}

// Deals with whatever is at the step that the pen has just reached.
fn Run.arrive(edit self, course: Course, edit events: List<Event>) {
  proved require @phase == :writing
  claim identical(@pen.ink.dabs, old @pen.ink.dabs)

  at = @pen.at()
  if course.gate_on(at - 1) is not none { events.push(:passed_gate) }
  if course.has_well(at) {
    before = @pen.ink.drops_taken
    @pen.dip()
    events.push(:dipped(@pen.ink.drops_taken - before))
  }

  if at == course.length() {
    events.push(:finished)
    @phase = :finished
  } else if at == course.guide.line_at(at).first {
    events.push(:ended_line)
    @phase = :lifted
  }
}

fn Run.go_back(edit self, course: Course) {
  proved require @phase is :dry(_)
  claim @follows_from(old self, course)

  if not @pen.step_back(course.guide.steps) { @phase = :sent_back }
}

// A step keeps to the gates if it leaves the earlier dabs alone, and suits any gate that it
// passes.
proof fn gates_stay_kept(course: Course, earlier: Run, later: Run) {
  require earlier.pen.at() <= later.pen.at() <= earlier.pen.at() + 1
  require every at, dab in earlier.pen.ink.dabs { identical(later.pen.ink.dabs[at], dab) }
  require if later.pen.at() > earlier.pen.at() and course.gate_on(earlier.pen.at()) is some(gate) {
    suits(later.pen.ink.dabs[earlier.pen.at()], gate)
  }

  claim if earlier.keeps_to_gates(course) { later.keeps_to_gates(course) }
}
