// Judges the writing on a page against the trial pen's, and gives it a mark out of 100.
import bytes { Bytes }
import ./course { Course }
import ./guide { Step }
import ./ink { Dab }
import ./stroke { Stroke, turn_between }

const width_leeway = 5.0
const place_leeway = 12.0
const angle_leeway = 20.0

// A value that's on a limit is within it, though trigonometry can leave it this far over.
const rounding = 1e-9

const kink_cost = 2
const smear_cost = 3

// The lists have the steps at which the faults are. The mark is worked out from them, so the faults
// that are shown are the ones that were counted. A kink is at the start of its step's stroke.
pub type Hand {
  pub readonly strokes: Size,
  pub readonly untrue: List<Int>,
  pub readonly kinks: List<Int>,
  pub readonly smears: List<Int>,
}
  claim @strokes > 0 and @untrue.size <= @strokes
  claim every faults in [@untrue, @kinks, @smears] {
    every at in faults { 0 <= at < @strokes }
  }

pub Hand is Bytes

// The hand of the dabs that have been made on a course, if there are any.
pub fn hand_of(course: Course, dabs: [Dab]) -> Hand? {
  claim (result is none) == dabs.is_empty()

  // Every fault is listed once, and nothing else is.
  spec written = range_list(0, dabs.size)
  claim if result is some(hand) {
    hand.strokes == dabs.size
      and hand.untrue == written.filter(at => not should_be_true(course, dabs[at].stroke, at))
      and hand.kinks == written.filter(at => should_be_kink(course, dabs, at))
      and hand.smears == written.filter(at => dabs[at].is_smeared)
  }

  judge(dabs, course.trial.dabs, course.guide.steps)
}

spec fn should_be_true(course: Course, stroke: Stroke, at: Int) -> Bool {
  (stroke.width() - course.trial.dabs[at].stroke.width()).abs() <= 5.0 + 1e-9
    and stroke.to.distance_to(course.guide.steps[at].to).abs() <= 12.0 + 1e-9
}

spec fn should_be_kink(course: Course, dabs: [Dab], at: Int) -> Bool {
  at > 0
    and course.guide.steps[at - 1].to == course.guide.steps[at].from
    and not turn_between(dabs[at - 1].stroke.angle, dabs[at].stroke.angle).abs() <= 20.0 + 1e-9
}

// Neither time, nor ink, nor what was written and taken back has any say in the mark.
pub proof fn depends_only_on_the_page(course: Course, dabs: [Dab], others: [Dab]) {
  require dabs.size == others.size <= course.length()
  require every at, dab in dabs {
    identical(dab.stroke, others[at].stroke) and dab.is_smeared == others[at].is_smeared
  }

  claim if hand_of(course, dabs) returns first {
    if hand_of(course, others) returns second { first == second }
  }

  spec written = range_list(0, dabs.size)
  proof filter_same(
    written,
    at => not should_be_true(course, dabs[at].stroke, at),
    at => not should_be_true(course, others[at].stroke, at),
  )
  proof filter_same(
    written,
    at => should_be_kink(course, dabs, at),
    at => should_be_kink(course, others, at),
  )
}

fn judge(dabs: [Dab], exemplar: [Dab], steps: [Step]) -> Hand? {
  if dabs.is_empty() { return none }
  var untrue = List<Int>(), kinks = List<Int>(), smears = List<Int>()
  for at, dab in dabs {
    if not is_true(dab.stroke, exemplar[at].stroke, steps[at]) { untrue.push(at) }
    if has_kink(dabs, steps, at) { kinks.push(at) }
    if dab.is_smeared { smears.push(at) }
  }

  Hand { strokes: dabs.size, untrue, kinks, smears }
}

fn is_true(stroke: Stroke, exemplar: Stroke, step: Step) -> Bool {
  is_within(stroke.width() - exemplar.width(), width_leeway)
    and is_within(stroke.to.distance_to(step.to), place_leeway)
}

// The guide says which strokes join, since a pen that's been sent back may start a hair off.
fn has_kink(dabs: [Dab], steps: [Step], at: Int) -> Bool {
  at > 0
    and steps[at].from == steps[at - 1].to
    and is_sharp_turn(dabs[at - 1].stroke.angle, dabs[at].stroke.angle)
}

pub fn is_sharp_turn(from: F64, to: F64) -> Bool {
  not is_within(turn_between(from, to), angle_leeway)
}

fn is_within(difference: F64, leeway: F64) -> Bool { difference.abs() <= leeway + rounding }

pub fn Hand.percent_true(self) -> Int {
  claim result * @strokes <= (@strokes - @untrue.size) * 100 < (result + 1) * @strokes

  (@strokes - @untrue.size) * 100 / @strokes
}

pub fn Hand.mark(self) -> Int {
  claim result == max(0, @percent_true() - 2 * @kinks.size - 3 * @smears.size)
  claim 0 <= result <= 100

  // No fault is rounded away, however long the page.
  claim (result == 100) == (@untrue.is_empty() and @kinks.is_empty() and @smears.is_empty())

  max(0, @percent_true() - kink_cost * @kinks.size - smear_cost * @smears.size)
}

pub fn Hand.parts(self) -> Text {
  kinks = @kinks.size.with_noun("kink", "kinks")
  "{@percent_true()}% true, {kinks}, {@smears.size.with_noun("smear", "smears")}"
}
