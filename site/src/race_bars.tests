import test_tabs { becomes_true, css, wait }
import ./folios { folios, own_folio }
import ./player { Player, begin, full_nib, is_bare, open_game, start_first_folio, verdict }
import ./scribe { trial_angle }

with test_tabs

// Works out by trigonometry the specks that a nib held at 40° uses.
fn specks_up_to(player: Player, end: Int) -> F64 {
  player.course.guide.steps[..end].sum(step => {
    direction = (step.from.y - step.to.y).atan2(step.to.x - step.from.x)
    3.0 * (2.0 + 22.0 * (direction - 0.6981).sin().abs())
  })
}

test "the sum of the ink follows the stroke, and a well adds whole drops" {
  set_time_limit(120s)
  var player = start_first_folio()
  expect player.ink_sum() == full_nib
  player.take_up_pen()
  player.trace_to(200)
  wait(500ms)
  expect 9000.0 < specks_up_to(player, 200) < 9200.0
  expect player.ink_sum() == "5.4 in the nib + 4.6 on the page = 10 drops"
  expect player.tab.count(css(".drops [style='height: 100%;']")) == 5

  // The well is at step 223, by when 5.3 drops have gone.
  player.trace_to(238)
  wait(500ms)
  expect 11_200.0 < specks_up_to(player, 238) < 11_400.0
  expect player.ink_sum() == "9.3 in the nib + 5.7 on the page = 15 drops"
}

test "the clock starts with the pen, and is compared with the trial's at the same place" {
  set_time_limit(120s)
  var player = start_first_folio()
  expect player.figures() == ["0.0 s", "level", "0", "–"]
  player.take_up_pen()
  wait(1s)
  expect player.figures() == ["1.0 s", "1.0 s behind", "0", "–"]

  // The trial pen takes 14 ms over each of these 160 steps.
  player.trace_to(160)
  wait(500ms)
  expect player.figures() == ["3.5 s", "1.2 s behind", "0", "100"]
}

test "crossing the first loop smears unless the player waits as they're told" {
  set_time_limit(120s)
  waits = each(false, true)
  var player = start_first_folio()
  player.take_up_pen()
  player.trace_to(296)
  expect player.advice() == "Blue ink is wet. Let it dry before you cross it."
  if waits { wait(2500ms) }
  player.trace_to(328)
  expect player.figures()[2] == (if waits { "0" } else { "1" })
  expect (player.advice() == "That ink was still wet!") == not waits
}

test "a shut gate holds the nib until a twist button has been held long enough" {
  set_time_limit(120s)
  var player = start_first_folio()
  player.take_up_pen()
  player.trace_to(296)
  wait(2500ms)
  player.trace_to(player.course.gates[0].at + 30)
  at_gate = player.ink_sum()
  wait(500ms)
  expect player.ink_sum() == at_gate
  expect player.advice() == "This gate wants a thick stroke. Twist the nib across the line."

  player.tab.hover("Twist clockwise")
  player.tab.pointer_down()
  wait(400ms)
  player.tab.pointer_up()
  wait(500ms)
  player.trace_to(player.at + 1)
  expect player.advice() == "Lay the nib on the pale edge for a fair hand."
  expect player.ink_sum() != at_gate
}

test "a nib that runs dry gets its ink back at the well, but not its time" {
  set_time_limit(120s)
  var player = begin(open_game(), folios[5])
  player.hold_key("a", 300ms)
  player.take_up_pen()
  player.trace_to(272)
  wait(3s)
  expect player.advice().starts_with("The ink is low.")
  player.trace_to(360, pace: 100ms)
  expect becomes_true(1s, () => player.advice().starts_with("The nib has run dry"))
  expect becomes_true(3s, () => player.advice().starts_with("Take up the nib again."))
  expect player.ink_sum() == full_nib
  expect player.figures()[1] == "{player.figures()[0]} behind" and player.figures()[0] > "8.0 s"
  expect is_bare(player.color_beside(100))
}

test "a twist costs the hand only once it's on the page" {
  set_time_limit(120s)
  var player = start_first_folio()
  player.take_up_pen()
  player.trace_to(160)
  wait(500ms)
  player.hold_key("a", 400ms)
  player.hold_key("d", 400ms)
  player.trace_to(176)
  wait(500ms)
  expect player.mark_so_far() == "100"

  // That's a kink, and then all but the first two of these 24 strokes are too thick.
  player.hold_key("d", 400ms)
  expect player.mark_so_far() == "100"
  player.trace_to(200)
  wait(500ms)
  expect player.mark_so_far() == "87"
}

test "the mark is back to what it was at the well after running dry, and the finish agrees" {
  set_time_limit(5m)
  var player = begin(open_game(), own_folio(["ml"]))
  well = player.course.legs[1].from
  player.take_up_pen()

  // This angle passes the gate in the m.
  player.twist_to(17.0)
  player.trace_to(well)
  wait(500ms)
  at_well = player.mark_so_far()
  expect player.ink_sum().starts_with("9.") and "10" < at_well < "99"

  // The twist makes a kink, the first loop is still wet, and the rest is written broadside.
  player.twist_to(-30.0)
  player.trace_to(well + 40, pace: 100ms)
  wait(1500ms)
  expect player.figures()[2] == "1" and player.mark_so_far() != at_well
  while not player.advice().starts_with("Take up the nib again.") {
    expect player.at < player.course.legs[2].from + 96
    player.twist_to(player.course.guide.steps[player.at].heading().angle() + 90.0)
    player.trace_to(player.at + 8, pace: 100ms)
  }

  expect player.figures()[2..] == ["0", at_well]
  player.at = well
  player.twist_to(25.0)
  player.take_up_pen()
  player.trace_to(well + 4)
  player.write_at_angles(player.course.length() - 16, trial_angle)
  nearly_done = player.mark_so_far()
  player.write_at_angles(player.course.length(), trial_angle)
  expect verdict(player.tab) == "Hand {nearly_done}: {nearly_done}% true, 0 kinks, 0 smears"
  expect player.figures()[2..] == ["0", "1"]
}
