import test_tabs { TestColor, wait }
import ./player { start_first_folio }

with test_tabs

test "the next well is painted where it stands, and a gate turns green as the nib suits it" {
  set_time_limit(120s)
  player = start_first_folio()
  well = player.beside(player.course.legs[1].from)
  expect player.color_of(well) == TestColor { r: 38, g: 92, b: 226, a: 255 }

  gate = player.beside(player.course.gates[0].at + 1, distance: 12.0)
  expect player.color_of(gate) == TestColor { r: 194, g: 61, b: 34, a: 255 }
  player.hold_key("d", 400ms)
  expect player.color_of(gate) == TestColor { r: 31, g: 138, b: 109, a: 255 }
}

test "the trial pen's ghost is as far along as the trial was at that time" {
  set_time_limit(120s)
  player = start_first_folio()

  // At 14 ms a step, it reaches step 100 in 1.4 s. This spot is then under its holder.
  spot = player.beside(100) + Vector.at_angle(40.0 - 90.0) * 70.0
  bare = player.color_of(spot)
  player.take_up_pen()
  wait(1400ms)
  expect player.color_of(spot).g < bare.g - 20
  wait(1s)
  expect player.color_of(spot) == bare
}

test "a wet crossing is ringed in blue until it's dry" {
  set_time_limit(120s)
  var player = start_first_folio()
  player.take_up_pen()
  player.trace_to(272)
  spot = player.beside(312) + Vector { x: 2.0, y: -19.0 }
  expect player.color_of(spot).b >= player.color_of(spot).r - 10
  wait(4s)
  expect player.color_of(spot).b < player.color_of(spot).r - 30
}

test "the pale edge stays at the trial pen's angle, and a nib that's far from it is told" {
  set_time_limit(120s)
  var player = start_first_folio()
  spots = [40.0, 70.0].map(angle => player.beside(0) - Vector.at_angle(angle) * 40.0)
  player.take_up_pen()
  player.twist_to(70.0)
  wait(200ms)
  expect spots.map(spot => player.color_of(spot).b == 255) == [true, false]
  expect player.advice() == "Lay the nib on the pale edge for a fair hand."
  player.twist_to(55.0)
  wait(200ms)
  expect player.advice() == "Follow the red line to the next well."
  expect player.mark_so_far() == "–"
}
