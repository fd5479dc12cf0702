import random
import ./folios { folios, own_folio }
import ./hand { hand_of }
import ./records { score_of }
import ./scribe { hold_at, just_ahead, play, trial_angle, write_to, write_until }
import ./verse { verse_of }

test "a careful player finishes each folio without running dry" {
  expect_careful_finish(Course(folios[each(0..6)]))
}

test "a well on the first step of a line is dipped at" {
  course = Course(own_folio(["tot", "wonderfully"]))
  expect course.has_well(course.guide.lines[1].first)
  expect_careful_finish(course)
}

// Words that fill a line of 12 to its end.
fn full_line(edit chance: random.Rng) -> Text {
  var line = ""
  for place in 0..12 {
    parts_words = 0 < place < 11 and not line.ends_with(" ") and chance.below(5) == 0
    line.push(if parts_words { ' ' } else { u8(chance.below(26)) + 'a' })
  }

  line
}

test "a careful player finishes a full page of any words" (seed: u32) {
  set_time_limit(10m)
  var chance = random.new(seed)
  lines = verse_of("{full_line(edit chance)} {full_line(edit chance)} {full_line(edit chance)}")
  expect lines.map(line => Int(line.size)) == [12, 12, 12]
  expect_careful_finish(Course(own_folio(lines)))
}

test "a careful player finishes the longest page, the widest, the most looped and the most broken" {
  line = each("gggggggggggg", "mmmmmmmmmmmm", "ffffffffffff", "i i i i i i")
  expect_careful_finish(Course(own_folio(verse_of("{line} {line} {line}"))))
}

test "a careful player finishes a page of one letter" {
  expect_careful_finish(Course(own_folio(["{Char(u8(each(0..26)) + 'a')}"])))
}

fn expect_careful_finish(course: Course) {
  expect course.trial.dabs.all(dab => not dab.is_smeared)
  expect hand_of(course, course.trial.dabs)?.mark() == 100
  (run, events) = play(course, true)
  expect run.phase == :finished and run.times_dry == 0
  expect events.count(event => event == :passed_gate) == course.gates.size
  expect events.count(event => event is :dipped(_)) == course.legs.size - 1
  expect events.count(event => event == :ended_line) == course.folio.lines.size - 1
}

test "a player who never waits smears the loops, and one who waits doesn't" {
  course = Course(folios[0])
  (hasty, events) = play(course, false)
  expect hasty.phase == :finished and hasty.pen.ink.smears() >= 3
  expect events.count(event => event == :smeared) == hasty.pen.ink.smears()
  expect score_of(course, hasty).seals == [:swift, :thrifty]
  expect play(course, true).0.pen.ink.smears() == 0
}

test "one wet crossing of a narrow loop is one smear, and spills half a drop" {
  (run, _) = play(Course(own_folio(["l"])), false)

  // The other loop is in the closing flourish.
  expect run.pen.ink.dabs.filter(dab => dab.is_smeared).map(dab => Int(dab.spill)) == [1000, 1000]
}

test "all four seals can be won on each folio" {
  course = Course(folios[each(0..6)])
  expect score_of(course, play(course, true).0).seals == [:swift, :spotless, :thrifty, :fair]
}

test "all four seals can be won on own words" {
  course = Course(own_folio(verse_of(each("happy birthday anna", "hello", "i"))))
  expect score_of(course, play(course, true).0).seals == [:swift, :spotless, :thrifty, :fair]
}

test "Swift is for beating the trial pen, and not for a tie" {
  course = Course(folios[0])
  wins = [-1, 0, 1].map(behind => {
    score_of(course, Run { ..Run(), elapsed: course.trial.total_time() + behind }).seals.has(:swift)
  })

  expect wins == [true, false, false]
}

test "a shaky hand that cuts corners is followed to the end" {
  course = Course(folios[each(0..6)])
  var run = Run(), place = 0.0, hand = Vector {}
  while run.phase != :finished and run.now < 300_000 {
    at = run.pen.at()
    if run.is_waiting() { (place, hand) = (F64(at), run.nib(course)) }
    run.take_up_pen()
    hold_at(edit run, course.guide.steps[at].heading().angle())
    if course.gate_on(at)?.demand == :thick { run.twist(90.0) }

    place = min(place + 0.4, F64(min(at + 50, course.guide.line_at(at).end - 1)))
    hand = hand.toward(course.guide.steps[place.to_int_clamped()].to, 0.06)
    shake = Vector { x: (F64(run.now) / 170.0).sin(), y: (F64(run.now) / 230.0).sin() } * 16.0
    _ = run.advance(course, hand + shake, 4.0)
  }

  // The hand takes 10 ms a step, and each skid costs a second and a third.
  expect run.phase == :finished
  expect run.elapsed < course.length() * 11 + run.pen.ink.smears() * 1333
}

test "a hand that keeps to one side takes the nib about half as far that way" {
  course = Course(folios[0])
  side = each(-1.0, 1.0)
  var run = Run()
  run.take_up_pen()
  while run.pen.at() < 120 {
    expect run.now < 2000
    step = course.guide.steps[run.now / 10]
    _ = run.advance(course, step.from + step.heading().quarter_turned() * 20.0 * side, 4.0)
  }

  expect (course.guide.steps[120].heading().cross(run.pen.drift) * side).is_near(10.0, 2.0)
}

test "a nib that's held broadside runs dry, and goes back to its well with the ink it had" {
  course = Course(folios[1])
  well = course.legs[1].from
  var run = Run(), at_well = Run()
  run.take_up_pen()
  while run.phase == :writing {
    at = run.pen.at()
    if at == well { at_well = copy run }
    hold_at(
      edit run,
      course.guide.steps[at].heading().angle() + (if at < well { 0.0 } else { 90.0 }),
    )
    _ = run.advance(course, just_ahead(run, course), 4.0)
  }

  expect run.phase is :dry(_) and run.times_dry == 1 and run.pen.ink.in_nib < 80
  when_dry = run.elapsed
  _ = run.advance(course, none, 5000.0)
  expect run.phase == :sent_back and run.pen.ink == at_well.pen.ink
  expect run.elapsed > when_dry + dry_time

  run.take_up_pen()
  _ = run.advance(course, none, F64(course.trial.total_time()))
  expect score_of(course, run).seals == [:spotless]
}

test "running dry takes a kink and a smear back with the ink" {
  // The first loop is before the first well that's reached on page VI, and after it on page II.
  (course, leg) = each((Course(folios[5]), 0), (Course(folios[1]), 1))
  well = course.legs[leg].from
  var run = Run()
  write_to(edit run, course, well, trial_angle)
  at_well = hand_of(course, run.pen.ink.dabs)
  expect at_well?.mark() == (if leg == 0 { none } else { some(100) })

  broadside = course.guide.steps.map(step => step.heading().angle() + 90.0)
  write_to(edit run, course, well + 5, (_, at) => trial_angle(course, at) + 45.0 * F64(at - well))
  write_to(edit run, course, 320, trial_angle, minds_wet_ink: false)
  write_to(edit run, course, course.length(), (_, at) => broadside[at])
  spoiled = hand_of(course, run.pen.ink.dabs) else panic("there are strokes")
  expect not spoiled.kinks.is_empty() and not spoiled.smears.is_empty()
  _ = run.advance(course, none, 5000.0)
  expect run.phase == :sent_back and hand_of(course, run.pen.ink.dabs) == at_well

  write_to(edit run, course, course.length(), trial_angle)
  expect score_of(course, run).hand?.parts() == "100% true, 0 kinks, 0 smears"
}

test "ink dries while the pen is lifted, but nothing happens in a pause" {
  course = Course(folios[0])
  var run = Run()
  _ = run.advance(course, just_ahead(run, course), 1000.0)
  expect (run.now, run.elapsed, run.pen.at()) == (1000, 0, 0)
  run.take_up_pen()
  _ = run.advance(course, none, 400.0)
  expect (run.now, run.elapsed, run.pen.at()) == (1400, 400, 0)

  run.pause()
  paused = copy run
  run.twist(30.0)
  _ = run.advance(course, just_ahead(run, course), 1000.0)
  expect run == paused
}

// Writes without minding wet ink until something happens, within a minute and at the first try.
fn hurried_until(course: Course, event: Event) -> Run {
  var run = Run()
  _ = write_until(edit run, course, trial_angle, false, (_, events) => events.has(event))
  expect run.now <= 60_000 and run.times_dry == 0
  run
}

test "the pen and the clock wait at the start of each line" {
  course = Course(folios[0])
  var run = hurried_until(course, :ended_line)
  time = run.elapsed
  _ = run.advance(course, just_ahead(run, course), 1000.0)
  expect (run.phase, run.pen.at(), run.elapsed) == (:lifted, course.guide.lines[1].first, time)
}

test "the nib stops where the pointer does near a line's end, and only the end itself ends it" {
  course = Course(folios[0])
  end = course.guide.lines[0].end
  short = each(5, 1, 0)
  var run = Run()
  write_to(edit run, course, end - 30, trial_angle)
  events = run.advance(course, course.guide.steps[end - short - 1].to, 3000.0)
  expect run.pen.at() == end - short and events.has(:ended_line) == (short == 0)
}

test "a skid takes a second and a third, whatever the hand does" {
  course = Course(folios[0])
  var run = hurried_until(course, :smeared)
  aim: Vector? = if each(false, true) { course.guide.point_at(run.pen.at() + 30) } else { none }
  _ = run.advance(course, aim, 1240.0)
  expect run.pen.skid > 0
  _ = run.advance(course, aim, 100.0)
  expect run.pen.skid == 0
}

test "the frame rate makes no difference" {
  course = Course(folios[0])
  aim = course.guide.point_at(60)
  var slow = Run()
  slow.take_up_pen()
  var fast = copy slow
  _ = slow.advance(course, aim, 200.0)
  for _ in 0..80 { _ = fast.advance(course, aim, 2.5) }
  expect slow == fast and slow.pen.at() > 30
}
