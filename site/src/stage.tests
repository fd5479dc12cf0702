import test_tabs { TestColor, wait }
import ./player { start_first_folio }

with test_tabs

test "the next well is painted where it stands, and a gate turns green as the nib suits it" {
  set_time_limit(120s)
  player = start_first_folio()
  well = player.beside(player.course.legs[1].from)
  expect player.color_of(well) == TestColor { r: 38, g: 92, b: 226, a: 255 }

  gate = player.beside(player.course.gates[0].at + 1, distance: 12.0)
  expect player.color_of(gate) == TestColor { r: 194, g: 61, b: 34, a: 255 }
  player.hold_key("d", 400ms)
  expect player.color_of(gate) == TestColor { r: 31, g: 138, b: 109, a: 255 }
}
