fn line(x1: F64, y1: F64, x2: F64, y2: F64, angle: F64 = 0.0) -> Stroke {
  Stroke { step: 0, from: Vector { x: x1, y: y1 }, to: Vector { x: x2, y: y2 }, angle }
}

test "a stroke made broadside is thick, thirsty and slow to dry" {
  down = line(0.0, 0.0, 0.0, 10.0)
  expect (down.width(), down.cost(), down.drying_time()) == (24.0, 240, 3250)
}

test "a stroke made edgewise is a hairline" {
  along = line(0.0, 0.0, 10.0, 0.0)
  expect (along.width(), along.cost(), along.drying_time()) == (2.0, 20, 500)
}

test "twisting the nib changes the width of the same movement" {
  expect line(0.0, 0.0, 10.0, 0.0, angle: 30.0).cost() == 130
  expect line(0.0, 0.0, 10.0, 0.0, angle: 90.0).cost() == 240
  expect line(0.0, 0.0, 10.0, 0.0, angle: 180.0).cost() == 20
}

test "at 45°, a stroke up to the right is thin and one down to the right is thick" {
  expect line(0.0, 0.0, 5.0, -5.0, angle: 45.0).width().is_near(2.0, 0.001)
  expect line(0.0, 0.0, 5.0, 5.0, angle: 45.0).width().is_near(24.0, 0.001)
}

test "strokes cross only where they cut across each other" {
  bar = Stroke { ..line(0.0, 0.0, 10.0, 0.0), step: 100 }
  expect line(5.0, -5.0, 5.0, 5.0).crosses(bar)
  expect not line(5.0, -5.0, 5.0, -1.0).crosses(bar)
  expect not line(11.0, -5.0, 11.0, 5.0).crosses(bar)
  expect not line(0.0, 0.0, 10.0, 0.0).crosses(bar)
}

test "a cut is a crossing at any angle, but only from 30° where the guide has doubled back" {
  (sweep, bearing) = (each(0, 1), each(0.0, 70.0, 215.0))
  along = Vector.at_angle(bearing) * 5.0
  bar = Stroke { step: 100, sweep, from: -along, to: along, angle: 0.0 }
  for degrees in 1..90 {
    // Just on the limit, rounding decides.
    if degrees == 30 { continue }
    for turn in [degrees, -degrees, 180 + degrees, 180 - degrees] {
      across = Vector.at_angle(bearing + F64(turn)) * 5.0
      cut = Stroke { step: 0, from: -across, to: across, angle: 0.0 }
      expect cut.crosses(bar) == (sweep == 0 or degrees > 30)
    }
  }
}

test "a stroke through a joint crosses just one of its two sides" {
  down = Stroke { ..line(10.0, -5.0, 10.0, 5.0), step: 100 }
  expect down.crosses(line(0.0, 0.0, 10.0, 0.0)) != down.crosses(line(10.0, 0.0, 20.0, 0.0))
}

test "a sharp corner isn't a crossing" {
  for y in [-3.0, 3.0] {
    turned = Stroke { ..line(3.0, 0.0, 3.0, y), step: 1 }
    expect not turned.crosses(line(0.0, 0.0, 3.0, 0.0))
  }
}

expect turn_between(10.0, 40.0) == 30.0
expect turn_between(10.0, 170.0) == -20.0
expect turn_between(-350.0, 190.0) == 0.0
