// The state of the game: which page is on the desk, and how the race over it is going.
import ./course { Course }
import ./folios { Folio, folios }
import ./lookout { Advice, advise }
import ./run { Event, Run }
import ./vector { Vector }

// Until a race begins, the trial pen writes the title at this many times its real speed.
const demonstration_speed = 6.0

pub type Screen = choosing | racing | admiring

pub var course = Course(folios[folios.size - 1])
pub var run = Run()
pub var advice = Advice.begin_line
var has_begun = false
pub var demonstration_time = 0.0

pub live screen = match @run.phase {
  _ if not @has_begun => Screen.choosing
  :finished => Screen.admiring
  else => Screen.racing
}

pub fn begin(folio: Folio) {
  if folio != @course.folio { @course = Course(folio) }
  @run = Run()
  @has_begun = true
}

pub fn take_up_pen() { @run.take_up_pen() }
pub fn pause() { @run.pause() }

pub fn advance(time: F64, aim: Vector?, twist: F64) -> List<Event> {
  if not @has_begun {
    @demonstration_time += time * demonstration_speed
    return []
  }

  @run.twist(twist)
  events = @run.advance(@course, aim, time)
  @advice = advise(@course, @run, aim)
  events
}
