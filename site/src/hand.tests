import ./folios { folios, own_folio }
import ./gates { Demand, Gate }
import ./guide { Guide }
import ./trial { Trial }
import ./vector { Vector }

fn ruled(size: Int, heading: F64 = 0.0) -> List<Step> {
  along = Vector.at_angle(heading) * 3.0
  List.filled_by(size, at => Step { from: along * F64(at), to: along * F64(at + 1), line: 0 })
}

fn angle_for(width: F64) -> F64 { ((width - 2.0) / 22.0).asin().to_degrees() }

fn written_at(steps: [Step], angle: F64, drift: Vector = Vector {}) -> List<Dab> {
  List.filled_by(steps.size, at => Dab {
    stroke: Stroke { step: at, from: steps[at].from + drift, to: steps[at].to + drift, angle },
    ink: 1,
    spill: 0,
    is_smeared: false,
    load: 0,
    dries_at: 0,
  })
}

// The dabs are on a straight line to the right, where the trial pen's strokes are 15 wide.
fn judge_ruled(dabs: [Dab]) -> Hand {
  steps = ruled(dabs.size)
  judge(dabs, written_at(steps, angle_for(15.0)), steps) else panic("there are strokes")
}

// A page of 1,000 strokes. Those that aren't true are out of place, and each kink mirrors the nib,
// which leaves the width as it was.
pub fn hand_with(true_strokes: Int, kinks: Int = 0, smears: Int = 0) -> Hand {
  var dabs = written_at(ruled(1000), angle_for(15.0))
  for at in 0..1000 {
    edit dab = dabs[at]
    if at >= true_strokes { (dab.stroke.from.y, dab.stroke.to.y) = (30.0, 30.0) }
    if min(at, kinks) % 2 == 1 { dab.stroke.angle *= -1.0 }
    dab.is_smeared = at < smears
  }

  judge_ruled(dabs)
}

test "the mark is the percentage of true strokes, rounded down, less the kinks and smears" {
  expect [1000, 999, 900, 899, 0].map(count => hand_with(count).mark()) == [100, 99, 90, 89, 0]
  hand = hand_with(939, kinks: 3, smears: 1)
  expect (hand.mark(), hand.parts()) == (84, "93% true, 3 kinks, 1 smear")
  expect hand_with(1000, kinks: 1).parts() == "100% true, 1 kink, 0 smears"
  expect hand_with(170, kinks: 19).mark() == 0
}

expect hand_of(Course(folios[0]), []) is none

test "a stroke is true within 5 of the trial pen's width" {
  faults = [9.9, 10.0, 15.0, 20.0, 20.1].map(width => {
    Int(judge_ruled(written_at(ruled(1), angle_for(width))).untrue.size)
  })

  expect faults == [1, 0, 0, 0, 1]
}

test "a stroke is true if it ends within 12 of its place, in any direction" {
  way = Vector.at_angle(F64(each(0..24)) * 15.0)
  faults = [12.0, 12.1].map(off => {
    Int(judge_ruled(written_at(ruled(9), angle_for(15.0), drift: way * off)).untrue.size)
  })

  expect faults == [0, 9]
}

test "it's the end of a stroke that has to be in place, and not its start" {
  var dabs = written_at(ruled(2), angle_for(15.0), drift: Vector { y: 11.9 })
  (dabs[0].stroke.to.y, dabs[1].stroke.from.y) = (12.2, 12.2)
  expect judge_ruled(dabs).untrue == [0]
}

// The kinks in the trial pen's strokes, if the nib is at 40° before a step and at `angle` from it.
fn kinks_from_turning(course: Course, turned_at: Int, angle: F64) -> List<Int> {
  var dabs = copy course.trial.dabs
  for edit dab in dabs {
    dab.stroke.angle = if dab.stroke.step < turned_at { 40.0 } else { angle }
  }

  hand_of(course, dabs)?.kinks else panic("there are strokes")
}

test "a kink is a turn of more than 20°, by the shortest way" {
  course = Course(own_folio(["i"]))
  for angle in [60.0, 20.0, 215.0, 220.0, 240.0, -140.0, 400.0] {
    expect kinks_from_turning(course, 50, angle) == []
  }

  for angle in [61.0, 19.0, 130.0, 241.0] { expect kinks_from_turning(course, 50, angle) == [50] }
}

test "there's no kink across a gap between words or lines" {
  course = Course(own_folio(each(["o i"], ["o", "i"])))
  steps = course.guide.steps
  var gap = 1
  while steps[gap].from.distance_to(steps[gap - 1].to) < 9.0 { gap += 1 }
  expect [gap - 1, gap, gap + 1].map(at => kinks_from_turning(course, at, 100.0))
    == [[gap - 1], [], [gap + 1]]
}

// Only a gate makes the trial pen twist. No page has gates closer together than these.
test "the trial pen makes no kink at a gate, whichever way the guide runs there" {
  (first, second) = (each(Demand.thick, Demand.thin), each(Demand.thick, Demand.thin))
  gates = [Gate { at: 93, demand: first }, Gate { at: 195, demand: second }]
  any_guide = Guide(["i"], :flourished)
  for heading in 0..180 {
    guide = Guide { ..any_guide, steps: ruled(260, heading: F64(heading)) }
    trial = Trial(guide, gates, 10)
    expect judge(trial.dabs, trial.dabs, guide.steps)?.mark() == 100
  }
}
