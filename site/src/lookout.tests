import ./folios { folios }
import ./scribe { roving_lead, trial_angle, written_to }

// Leads the nib up to a step, with a pause of `delay` milliseconds after each tick.
fn lead_to(edit run: Run, course: Course, end: Int, delay: F64 = 0.0) {
  run.take_up_pen()
  while run.pen.at() < end and run.phase == :writing {
    _ = run.advance(course, course.guide.point_at(run.pen.at() + roving_lead(run)), 4.0)
    _ = run.advance(course, none, delay)
  }
}

test "a wet crossing is shown for exactly as long as it would smear" {
  course = Course(folios[0])
  var run = Run()
  lead_to(edit run, course, 300)
  crossing = wet_crossing(course, run) else panic("the first loop is wet")
  expect advise(course, run, none) == :mind_wet_ink

  var hasty = copy run
  lead_to(edit hasty, course, 330)
  expect hasty.pen.ink.dabs.first_where(dab => dab.is_smeared)?.stroke.to == crossing.place

  _ = run.advance(course, none, F64(crossing.wait - 4))
  expect wet_crossing(course, run) is not none
  _ = run.advance(course, none, 8.0)
  expect wet_crossing(course, run) is none
  lead_to(edit run, course, 330)
  expect run.pen.ink.smears() == 0
}

test "twisting the way that's advised opens a gate within a sixth of a turn" {
  course = Course(folios[0])
  var run = Run()
  lead_to(edit run, course, course.gates[0].at, delay: 20.0)
  run.twist(F64(each(0..12)) * 15.0)
  var turned = 0
  while advise(course, run, none) is :twist(_, is_clockwise) {
    run.twist(if is_clockwise { -1.0 } else { 1.0 })
    turned += 1
    expect turned <= 60
  }

  _ = run.advance(course, course.guide.point_at(course.gates[0].at + 10), 100.0)
  expect run.pen.at() > course.gates[0].at
}

test "a pointer that has left the nib behind is called back" {
  course = Course(folios[0])
  var run = Run()
  expect advise(course, run, none) == :begin_line
  run.take_up_pen()
  expect advise(course, run, course.guide.point_at(20)) == :follow
  expect advise(course, run, course.guide.point_at(500)) == :come_back
}

test "a nib that skids into a shut gate is told how to open it" {
  course = Course(folios[3])
  gate = course.gates[4]
  var run = Run()
  while run.pen.at() < gate.at {
    expect run.now < 100_000
    run.take_up_pen()
    at = run.pen.at()
    run.twist(trial_angle(course, at) - run.pen.angle)
    stray = if run.now / 400 % 8 == 0 { Vector {} } else { Vector.at_angle(-45.0) * 67.0 }
    _ = run.advance(course, course.guide.point_at(at + roving_lead(run)) + stray, 4.0)
  }

  run.twist(90.0)
  _ = run.advance(course, none, 10_000.0)
  expect run.pen.at() == gate.at and run.pen.skid > 0
  expect advise(course, run, none) is :twist(:thick, _)
}

test "a nib that's more than 20° off the pale edge is told so, but only while it's writing" {
  course = Course(folios[0])
  for (turn, is_off) in [(20.0, false), (20.1, true), (-20.1, true), (90.0, true), (165.0, false)] {
    var run = Run()
    run.twist(turn)
    expect advise(course, run, none) == :begin_line
    run.take_up_pen()
    expect advise(course, run, none) == (if is_off { :lay_nib } else { :follow })
    expect advise(course, run, course.guide.point_at(500)) == :come_back
  }
}

test "the pale edge isn't mentioned from 60 steps before a gate until it's passed" {
  course = Course(folios[0])
  gate = course.gates[0]
  advice = [61, 60, 50, 0, -1].map(ahead => {
    var run = written_to(course, gate.at - ahead)
    run.twist(gate.ideal_angle(course.guide) - run.pen.angle)
    expect pale_edge(course, run.pen) == course.trial.dabs[gate.at - ahead].stroke.angle
    expect is_open(course, gate, run.pen) and is_off_edge(course, run.pen)
    advise(course, run, none)
  })

  expect advice == [:lay_nib, :follow, :follow, :follow, :lay_nib]
}

test "wet ink and low ink matter more than the pale edge" {
  (course, thirsty) = (Course(folios[0]), Course(folios[5]))
  var run = Run()
  lead_to(edit run, course, 270)
  run.twist(90.0)
  expect not is_near_gate(course, run.pen) and advise(course, run, none) == :mind_wet_ink

  run = written_to(thirsty, thirsty.legs[2].to - 1)
  run.twist(90.0)
  expect not is_near_gate(thirsty, run.pen) and advise(thirsty, run, none) == :save_ink
}
