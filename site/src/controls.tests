import test_tabs { css, wait }
import ./course { Course }
import ./folios { Folio, folios, own_folio }
import ./lookout { advise, wet_crossing }
import ./records { score_of }
import ./run { Run }
import ./stroke { turn_between }
import ./player { Player, fresh_dry_ink, is_bare, is_ink, start_first_folio }

with test_tabs

// Around this step, the first flourish sweeps to the left and a little upward.
const sweep = 100

test "the nib follows the pointer only once it's been taken up" {
  set_time_limit(120s)
  var player = start_first_folio()
  player.click_at(player.beside(400))
  player.trace_to(150)
  expect is_bare(player.color_beside(sweep))
  player.at = 0
  player.take_up_pen()
  player.trace_to(150)
  expect is_ink(player.color_beside(sweep))
}

test "ink goes on blue, and dries black" {
  set_time_limit(120s)
  var player = start_first_folio()
  player.take_up_pen()
  player.trace_to(150)
  expect player.color_beside(sweep).b == 226
  wait(3s)
  expect player.color_beside(sweep) == fresh_dry_ink
}

test "the keys and the wheel twist the nib, and so change the width of the stroke" {
  set_time_limit(120s)
  twist = each("none", "key", "wheel")
  var player = start_first_folio()
  if twist == "key" { player.hold_key("d", 400ms) }
  if twist == "wheel" { player.tab.scroll_by(css("canvas"), 0.0, 500.0) }
  player.take_up_pen()
  player.trace_to(150)
  flank = player.color_beside(sweep, distance: 6.0)
  expect if twist == "none" { is_ink(flank) } else { is_bare(flank) }
  expect is_ink(player.color_beside(28))
}

test "the arrow keys steer" {
  set_time_limit(120s)
  player = start_first_folio()
  player.hold_key("right", 400ms)
  player.hold_key("down", 400ms)
  expect is_bare(player.color_beside(sweep))
  player.hold_key("left", 1500ms)
  expect is_ink(player.color_beside(sweep))
}

test "a finger steers, a second one is ignored, and a canceled touch lets go" {
  set_time_limit(120s)
  player = start_first_folio()
  (tab, canvas) = (player.tab, css("canvas"))
  [start, near, far] =
    [0, 60, 136].map(at => player.pixel_of(player.beside(at))) else panic("three")
  tab.finger_down(canvas, start.x, start.y)
  tab.finger_move(canvas, near.x, near.y)
  wait(1s)
  tab.finger_down(canvas, far.x, far.y, finger: 2)
  wait(1s)
  expect is_ink(player.color_beside(22)) and is_bare(player.color_beside(sweep))
  tab.cancel_touch()
  tab.finger_down(canvas, far.x, far.y, finger: 3)
  wait(1s)
  expect is_ink(player.color_beside(sweep))
}

test "a twist key that's let go while the help is open doesn't stay held" {
  set_time_limit(120s)
  player = start_first_folio()
  player.tab.key_down("d")
  player.tab.press("?")
  player.tab.key_up("d")
  player.tab.click("Close")
  gate = player.beside(player.course.gates[0].at + 1, distance: 12.0)
  shut = player.color_of(gate)
  wait(400ms)
  expect player.color_of(gate) == shut
}

// The first gate turns green once the nib has been twisted clockwise for 400 ms.
fn is_gate_open(player: Player) -> Bool {
  player.color_beside(player.course.gates[0].at + 1, distance: 12.0).g == 138
}

test "a twist key goes on twisting when the mouse leaves its button" {
  set_time_limit(120s)
  player = start_first_folio()
  player.tab.hover("Twist clockwise")
  player.tab.key_down("d")
  player.point_at(player.beside(0))
  wait(400ms)
  expect is_gate_open(player)
}

test "the nib twists just while its key or its button is held, whichever was let go" {
  set_time_limit(120s)
  (keeps_key, keeps_button) = (each(false, true), each(false, true))
  player = start_first_folio()
  player.tab.hover("Twist clockwise")
  player.tab.pointer_down()
  player.tab.key_down("d")
  if not keeps_key { player.tab.key_up("d") }
  if not keeps_button { player.tab.pointer_up() }
  wait(400ms)
  expect is_gate_open(player) == (keeps_key or keeps_button)
}

// Of the eight ways that the arrow keys can point, the one that leads on and is nearest the guide.
fn best_arrows(course: Course, run: Run) -> Vector? {
  here = course.guide.point_at(run.pen.at())
  List
    .filled_by(8, eighth => Vector.at_angle(45.0 * F64(eighth)) * arrow_reach)
    .filter(way => (run.pull(course, here + way)?.lead else 0) > 0)
    .min_by(way => run.pull(course, here + way)?.miss.length() else panic("it pulls"))
}

// A turns the nib one way, and D the other. A shut gate comes first, and then the pale edge.
fn best_twist(course: Course, run: Run) -> F64 {
  if advise(course, run, none) is :twist(_, is_clockwise)
      and course.gate_on(run.pen.at()) is not none {
    return if is_clockwise { -1.0 } else { 1.0 }
  }

  turn = turn_between(run.pen.angle, course.trial.dabs[run.pen.at()].stroke.angle)
  if turn.abs() < 4.0 { 0.0 } else { turn / turn.abs() }
}

// The keys change only 20 times a second, and are let go when wet ink is within `wariness` steps.
fn race_with_keys(course: Course, wariness: Int) -> Run {
  var run = Run()
  while run.phase != :finished and run.now < 300_000 {
    run.take_up_pen()
    waits = wet_crossing(course, run) is some(crossing) and crossing.at < run.pen.at() + wariness
    arrows = if waits { none } else { best_arrows(course, run) }
    twist = best_twist(course, run)
    for _ in 0..3 {
      run.twist(twist * degrees_per_ms * 16.0)
      _ = run.advance(course, arrows.map(way => course.guide.point_at(run.pen.at()) + way), 16.0)
    }
  }

  expect run.phase == :finished
  run
}

test "each page can win Fair with the arrow keys, A and D alone" {
  set_time_limit(120s)
  course = Course(folios[each(0..6)])
  expect score_of(course, race_with_keys(course, 24)).seals.has(:fair)
}

fn smears_with_keys(folio: Folio) -> Int {
  race_with_keys(Course(folio), each(24, 60)).pen.ink.smears()
}

test "going back up the stem of a p with the arrow keys doesn't smear" {
  set_time_limit(120s)
  expect smears_with_keys(each(folios[0], own_folio(["happy"]), own_folio(["p"]))) == 0
}

test "a player who heeds the warnings smears no page and no letter with the arrow keys" {
  set_time_limit(5m)
  letters = List.filled_by(26, letter => own_folio(["{Char(u8(letter) + 'a')}"]))
  expect smears_with_keys(each(folios + letters)) == 0
}
