// The state of the game: what's on the desk, and the records.
import storage
import ./course { Course }
import ./folios { Folio, folios }
import ./guide { Guide }
import ./lookout { Advice, advise }
import ./manuscript { Manuscript }
import ./records { Best, Records, best_in }
import ./run { Event, Run }
import ./shelf
import ./stroke { Stroke }
import ./vector { Vector }

// Until a race begins, the trial pen writes the title at this many times its real speed.
const demonstration_speed = 6.0

const title_page = folios[folios.size - 1]

// Beside the list, the trial pen has been writing the title for `time` milliseconds of its own.
pub type Desk = choosing(time: F64) | racing(Race) | admiring(Admired)

pub data Race { run: Run = Run(), advice: Advice = :begin_line }

// A finished page, with the guide that it was written on. For a kept page, that may differ from the
// one that a race of the same words has now.
pub data Admired {
  page: Manuscript,
  guide: Guide,
  age: Age,
  failed_to_keep: Bool = false,
  shows_faults: Bool = false,
}

// A page that has just been written dries by its run's clock. One that was kept dried long ago.
pub type Age = drying(Run) | just_dried | kept

// The time that its ink is shown at.
pub fn Admired.now(self) -> Int {
  if @age is :drying(run) { run.now } else { Int.max_value() }
}

pub var desk = Desk.choosing(0.0)
pub live is_racing = @desk is :racing(_)

// The course for the words that are on the desk. It's slow to lay out, so it stays for as long as
// they do, and is ready for them to be written again.
pub var course = Course(title_page)

// The records from before there were marks are only read. A tab that still runs that game couldn't
// read today's, and would save its own over them.
live unmarked = storage.slot("records", Records {})
live saved = storage.slot("marked-records", Records {})

pub fn best_on(folio: Folio) -> Best? { best_in(@saved.value, @unmarked.value, folio.numeral) }

pub live next_unwritten = folios.first_where(folio => best_on(folio) is none) else title_page

fn lay_out(folio: Folio) {
  if folio != @course.folio { @course = Course(folio) }
}

pub fn begin(folio: Folio) {
  lay_out(folio)
  @desk = :racing(Race {})
}

pub fn start_over() {
  if @desk is not :choosing(_) { @desk = :racing(Race {}) }
}

pub fn admire_kept(page: Manuscript) {
  lay_out(page.folio())
  @desk = :admiring(Admired { page, guide: page.guide(), age: :kept })
}

pub fn leave() {
  lay_out(title_page)
  @desk = :choosing(0.0)
}

pub fn take_up_pen() {
  if edit @desk is :racing(race) { race.run.take_up_pen() }
}

pub fn pause() {
  if edit @desk is :racing(race) { race.run.pause() }
}

pub fn toggle_faults() {
  if edit @desk is :admiring(admired) { admired.shows_faults = not admired.shows_faults }
}

// What there is to see and hear from a frame of a race. `stroke` is the first that was made in it.
pub data Progress { events: List<Event>, nib: Vector, stroke: Stroke? }

// Lets some milliseconds pass. Only a race has any progress to tell.
pub fn advance(time: F64, aim: Vector?, twist: F64) -> Progress? {
  match edit @desk {
    :choosing(so_far) => so_far += time * demonstration_speed
    :admiring(admired) => admired.let_dry(@course, time)
    :racing(race) => {
      progress = race.advance(@course, time, aim, twist)
      if progress.events.has(:finished) { finish(copy race.run) }
      return progress
    }
  }

  none
}

fn Race.advance(edit self, course: Course, time: F64, aim: Vector?, twist: F64) -> Progress {
  written = @run.pen.at()
  @run.twist(twist)
  events = @run.advance(course, aim, time)
  @advice = advise(course, @run, aim)
  Progress { events, nib: @run.nib(course), stroke: @run.pen.ink.dabs.get(written)?.stroke }
}

fn Admired.let_dry(edit self, course: Course, time: F64) {
  if edit @age is :drying(run) { _ = run.advance(course, none, time) } else { return }
  if not @page.dabs.any(dab => dab.is_wet(@now())) { @age = :just_dried }
}

// Whether the page that's showing is finished and dry.
pub fn is_at_rest() -> Bool {
  match @desk {
    :choosing(time) => not @course.trial.dabs.any(dab => dab.is_wet(time.to_int_clamped()))
    :racing(_) => false
    :admiring(admired) => admired.age is not :drying(_)
  }
}

fn finish(take run: Run) {
  page = Manuscript(@course, run)
  if not @course.folio.is_own() { @saved.change(it => it.add(page.numeral, page.score)) }
  @desk = :admiring(Admired { page, guide: @course.guide, age: :drying(run) })
  keep(page)
}

action keep(page: Manuscript) {
  overlap if running

  if await shelf.keep(page) { return }

  // The player may have moved on meanwhile.
  if edit @desk is :admiring(admired) and admired.age is not :kept { admired.failed_to_keep = true }
}
