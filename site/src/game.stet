// The state of the game: which page is on the desk, and how the race over it is going.
import storage
import ./course { Course }
import ./folios { Folio, folios }
import ./lookout { Advice, advise }
import ./manuscript { Manuscript }
import ./records { Best, Records, best_in }
import ./run { Event, Run }
import ./shelf
import ./vector { Vector }

// Until a race begins, the trial pen writes the title at this many times its real speed.
const demonstration_speed = 6.0

const title_page = folios[folios.size - 1]

pub type Screen = choosing | racing | admiring

pub var course = Course(title_page)
pub var run = Run()
pub var advice = Advice.begin_line
var has_begun = false
pub var demonstration_time = 0.0

// The finished page that's on the desk, whether it has just been written or was kept.
pub var admired: Manuscript? = none
pub var failed_to_keep = false
pub var shows_faults = false

pub live screen = match @admired {
  some(_) => Screen.admiring
  none if @has_begun => Screen.racing
  none => Screen.choosing
}

// The guide of the sheet that's showing. A kept page's may differ from the one that a race of the
// same words has now.
pub live guide = if @admired is some(page) { page.guide() } else { @course.guide }

// The records from before there were marks are only read. A tab that still runs that game couldn't
// read today's, and would save its own over them.
live unmarked = storage.slot("records", Records {})
live saved = storage.slot("marked-records", Records {})

pub fn best_on(folio: Folio) -> Best? { best_in(@saved.value, @unmarked.value, folio.numeral) }

pub live next_unwritten = folios.first_where(folio => best_on(folio) is none) else title_page

fn lay_out(folio: Folio) {
  if folio != @course.folio { @course = Course(folio) }
  @run = Run()
  @advice = :begin_line
  @admired = none
  @failed_to_keep = false
  @shows_faults = false
}

pub fn begin(folio: Folio) {
  lay_out(folio)
  @has_begun = true
}

pub fn start_over() { begin(copy @course.folio) }

pub fn admire(page: Manuscript) {
  lay_out(page.folio())
  @admired = page
}

pub fn toggle_faults() { @shows_faults = not @shows_faults }

pub fn leave() {
  lay_out(title_page)
  @has_begun = false
  @demonstration_time = 0.0
}

pub fn take_up_pen() { @run.take_up_pen() }
pub fn pause() { @run.pause() }

pub fn advance(time: F64, aim: Vector?, twist: F64) -> List<Event> {
  if not @has_begun {
    @demonstration_time += time * demonstration_speed
    return []
  }

  @run.twist(twist)
  events = @run.advance(@course, aim, time)
  @advice = advise(@course, @run, aim)
  if events.has(:finished) { finish() }
  events
}

// The time that the admired page's ink dries by. A kept page has no run, and dried long ago.
pub fn admiring_time() -> Int {
  if @run.phase == :finished { @run.now } else { Int.max_value() }
}

// Whether the page that's showing is finished and dry.
pub fn is_at_rest() -> Bool {
  match @screen {
    :choosing =>
      not @course.trial.marks.any(mark => mark.is_wet(@demonstration_time.to_int_clamped()))
    :admiring => not @run.pen.ink.marks.any(mark => mark.is_wet(@run.now))
    :racing => false
  }
}

fn finish() {
  page = Manuscript(@course, @run)
  if not @course.folio.is_own() { @saved.change(it => it.add(page.numeral, page.score)) }
  @admired = page
  keep(page)
}

action keep(page: Manuscript) {
  overlap if running

  is_kept = await shelf.keep(page)

  // The player may have moved on meanwhile.
  if not is_kept and @run.phase == :finished { @failed_to_keep = true }
}
