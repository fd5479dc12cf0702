import ./folios { folios }

// Leads the nib up to a step, with a pause of `delay` milliseconds after each tick.
fn lead_to(edit run: Run, course: Course, end: Int, delay: F64 = 0.0) {
  run.take_up_pen()
  while run.pen.at() < end and run.phase == :writing {
    _ = run.advance(course, course.guide.point_at(run.pen.at() + 12 + run.now / 40 % 20), 4.0)
    _ = run.advance(course, none, delay)
  }
}

test "a wet crossing is shown for exactly as long as it would smear" {
  course = Course(folios[0])
  var run = Run()
  lead_to(edit run, course, 300)
  crossing = wet_crossing(course, run) else panic("the first loop is wet")
  expect advise(course, run, none) == :mind_wet_ink

  var hasty = copy run
  lead_to(edit hasty, course, 330)
  expect hasty.pen.ink.marks.first_where(mark => mark.is_smeared)?.stroke.to == crossing.place

  _ = run.advance(course, none, F64(crossing.wait - 4))
  expect wet_crossing(course, run) is not none
  _ = run.advance(course, none, 8.0)
  expect wet_crossing(course, run) is none
  lead_to(edit run, course, 330)
  expect run.pen.ink.smears() == 0
}

test "twisting the way that's advised opens a gate within a sixth of a turn" {
  course = Course(folios[0])
  var run = Run()
  lead_to(edit run, course, course.gates[0].at, delay: 20.0)
  run.twist(F64(each(0..12)) * 15.0)
  var turned = 0
  while advise(course, run, none) is :twist(_, is_clockwise) {
    run.twist(if is_clockwise { -1.0 } else { 1.0 })
    turned += 1
    expect turned <= 60
  }

  _ = run.advance(course, course.guide.point_at(course.gates[0].at + 10), 100.0)
  expect run.pen.at() > course.gates[0].at
}

test "a pointer that has left the nib behind is called back" {
  course = Course(folios[0])
  var run = Run()
  expect advise(course, run, none) == :begin_line
  run.take_up_pen()
  expect advise(course, run, course.guide.point_at(20)) == :follow
  expect advise(course, run, course.guide.point_at(500)) == :come_back
}

test "a nib that skids into a shut gate is told how to open it" {
  course = Course(folios[0])
  gate = course.gates[1]
  var run = Run()
  while run.pen.at() < gate.at {
    expect run.now < 100_000
    run.take_up_pen()
    at = run.pen.at()
    run.twist(course.trial.marks[at].stroke.angle - run.pen.angle)
    stray = if run.now / 400 % 8 == 0 { Vector {} } else { Vector { x: 60.0, y: 30.0 } }
    _ = run.advance(course, course.guide.point_at(at + 12 + run.now / 40 % 20) + stray, 4.0)
  }

  run.twist(90.0)
  _ = run.advance(course, none, 10_000.0)
  expect run.pen.at() == gate.at and run.pen.skid > 0
  expect advise(course, run, none) is :twist(:thick, _)
}
