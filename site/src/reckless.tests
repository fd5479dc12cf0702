// Races with careless hands, and checks the page against a plain model of the rules. The model
// works from angles and points of intersection, and shares no geometry with the game.
import random
import ./course { Course }
import ./folios { Folio, folios }
import ./guide { Step }
import ./hand { hand_of }
import ./ink { Dab }
import ./run { Event, Run }
import ./scribe { hairline_angle, roving_lead }
import ./stroke { Stroke }
import ./vector { Vector }

fn bearing(stroke: Stroke) -> F64 {
  (stroke.from.y - stroke.to.y).atan2(stroke.to.x - stroke.from.x)
}

fn model_width(stroke: Stroke) -> F64 {
  2.0 + 22.0 * (bearing(stroke) - stroke.angle.to_radians()).sin().abs()
}

fn model_distance(a: Vector, b: Vector) -> F64 { (a.x - b.x).hypot(a.y - b.y) }

// A sharp corner can fall in the middle of a step, so this looks at the steps on either side of
// one.
fn model_turns_back(steps: [Step], at: Int) -> Bool {
  if at < 2 { return false }
  (a, b) = (steps[at - 2].to - steps[at - 2].from, steps[at].to - steps[at].from)
  (a.y.atan2(a.x) - b.y.atan2(b.x)).cos() < 0.0
}

fn model_crosses(steps: [Step], late: Stroke, early: Stroke) -> Bool {
  if late.step - early.step < 16 or model_distance(late.from, early.from) > 20.0 { return false }
  if (bearing(late) - bearing(early)).sin().abs() < 30.0.to_radians().sin() {
    for at in early.step + 1..=late.step {
      if model_turns_back(steps, at) { return false }
    }
  }

  // How far along each stroke their lines meet.
  (a, b, gap) = (late.to - late.from, early.to - early.from, early.from - late.from)
  determinant = a.x * b.y - a.y * b.x
  along_late = (gap.x * b.y - gap.y * b.x) / determinant
  along_early = (gap.x * a.y - gap.y * a.x) / determinant
  0.0 <= along_late <= 1.0 and 0.0 <= along_early <= 1.0
}

data ModelDab { stroke: Stroke, dries_at: F64, is_smeared: Bool }

// `clock` and `page` are the model's, and `tally` is all that the run has reported.
data Race {
  course: Course,
  run: Run = Run(),
  clock: F64 = 0.0,
  page: List<ModelDab> = [],
  tally: List<Event> = [],
}

// Four milliseconds are enough for one step at most.
fn Race.tick(edit self, aim: Vector?) {
  if @run.phase != :paused { @clock += 4.0 }
  was_dry = @run.phase is :dry(_)
  @tally.append(@run.advance(@course, aim, 4.0))
  if @run.pen.at() < @page.size {
    expect was_dry
    @page.truncate(@run.pen.at())
  }

  if copy @run.pen.ink.dabs.get(@page.size) is some(dab) { @check_new_dab(dab) }
}

fn Race.check_new_dab(edit self, dab: Dab) {
  (stroke, steps) = (dab.stroke, @course.guide.steps[..])
  area = model_width(stroke) * model_distance(stroke.from, stroke.to)
  expect F64(dab.ink) == area.round()
  expect dab.is_smeared
    == @page.any(early => @clock < early.dries_at and model_crosses(steps, stroke, early.stroke))

  // The nib keeps to its lane, and leaves the page only between words.
  at = @page.size
  expect model_distance(stroke.to, steps[at].to) < 44.001
  if at > 0 and steps[at].from == steps[at - 1].to {
    expect model_distance(stroke.from, @page[at - 1].stroke.to) < 0.001
  }

  for gate in @course.gates.filter(it => it.at == at) {
    width = model_width(stroke)
    expect if gate.demand == :thick { width >= 21.0 } else { width <= 9.0 }
  }

  @page.push(ModelDab {
    stroke,
    is_smeared: dab.is_smeared,
    dries_at: @clock + (250.0 + 125.0 * model_width(stroke)).round(),
  })
}

// Checks the faults and the mark against the model's page, which has lost what was taken back.
fn Race.check_hand(self) {
  var untrue = List<Int>(), kinks = List<Int>(), smears = List<Int>()
  for at, dab in @page {
    stroke = dab.stroke
    too_wide = model_width(stroke) - model_width(@course.trial.dabs[at].stroke)
    is_astray = model_distance(stroke.to, @course.guide.steps[at].to) > 12.0
    if too_wide.abs() > 5.0 or is_astray { untrue.push(at) }
    if dab.is_smeared { smears.push(at) }
    earlier = @page.get(at - 1)?.stroke else continue
    is_turned = (stroke.angle - earlier.angle).to_radians().sin().abs() > 20.0.to_radians().sin()
    if is_turned and model_distance(earlier.to, stroke.from) < 0.001 { kinks.push(at) }
  }

  found = hand_of(@course, @run.pen.ink.dabs)
  expect (found is none) == @page.is_empty()
  hand = found else return
  expect (hand.untrue, hand.kinks, hand.smears) == (untrue, kinks, smears)
  percentage = (F64(100 * (@page.size - untrue.size)) / F64(@page.size)).floor()
  expect F64(hand.mark()) == max(0.0, percentage - F64(2 * kinks.size + 3 * smears.size))
}

fn Race.ahead(self, lead: Int) -> Vector {
  at = @run.pen.at()
  @course.guide.steps[min(at + lead, @course.guide.line_at(at).end - 1)].to
}

// For up to a second, points somewhere near the guide and twists at a steady rate.
fn Race.flail(edit self, edit chance: random.Rng) {
  if chance.below(10) == 0 { @run.pause() } else { @run.take_up_pen() }
  miss = Vector.at_angle(360.0 * chance.float()) * 100.0 * chance.float()
  (lead, turn) = (chance.below(60), 2.0 * chance.float() - 1.0)
  for _ in 0..chance.below(250) {
    @run.twist(turn)
    @tick(@ahead(lead) + miss)
  }
}

// Writes in hairlines except at thick gates, and waits for nothing.
fn Race.finish_thinly(edit self) {
  deadline = @clock + 120_000.0
  while @run.phase != :finished and @clock < deadline {
    @run.take_up_pen()
    @run.twist(hairline_angle(@course, @run.pen.at()) - @run.pen.angle)
    @tick(@ahead(roving_lead(@run)))
  }
}

// The words are full of loops, and have the hardest page's wells and gates.
fn race_recklessly(seed: u32) -> Race {
  var chance = random.new(seed)
  var race = Race { course: Course(Folio { ..folios[5], lines: ["fly by", "elk"] }) }
  for _ in 0..chance.below(160) {
    race.flail(edit chance)
    race.check_hand()
  }

  race.finish_thinly()
  race.check_hand()
  race
}

test "a careless race keeps the rules, and can always be finished" (seed: u32) {
  set_time_limit(5m)
  race = race_recklessly(seed)
  expect race.run.phase == :finished and race.page.size == race.course.length()
  expect race.tally.count(event => event == :ran_dry) == race.run.times_dry
  expect race.tally.count(event => event == :finished) == 1
}

test "careless races do smear and run dry" {
  runs = List.filled_by(10, seed => race_recklessly(u32(seed)).run)
  expect runs.count(run => run.times_dry > 0 and run.pen.ink.smears() > 0) >= 5
}
