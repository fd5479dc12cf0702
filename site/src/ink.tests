import ./vector { Vector }

// Both of these are broadside, so that each unit of length costs 24 specks.
fn across(y: F64, length: F64 = 10.0) -> Stroke {
  Stroke { step: 0, from: Vector { y }, to: Vector { x: length, y }, angle: 90.0 }
}

fn down(x: F64, length: F64 = 10.0) -> Stroke {
  Stroke { step: 100, from: Vector { x }, to: Vector { x, y: length }, angle: 0.0 }
}

fn dipped() -> Ink {
  var ink = Ink()
  ink.dip()
  ink
}

fn ledger(ink: Ink) -> (Int, Int, Int) { (ink.on_page, ink.in_nib, ink.drops_taken) }

test "a dip takes only the whole drops that fit" {
  var ink = dipped()
  expect ledger(ink) == (0, 20_000, 10)
  expect ink.write(across(0.0, length: 200.0), 0) == :clean
  ink.dip()
  expect ledger(ink) == (4800, 19_200, 12)
  ink.dip()
  expect ledger(ink) == (4800, 19_200, 12)
}

test "a crossing smears until the very moment that the earlier stroke dries" {
  for (now, outcome, on_page) in [(3349, Outcome.smeared, 1480), (3350, Outcome.clean, 480)] {
    var ink = dipped()
    _ = ink.write(across(5.0), 100)
    expect ink.write(down(5.0), now) == outcome
    expect ink.on_page == on_page
  }
}

test "a hairline can be crossed long before a thick stroke can" {
  var ink = dipped()
  _ = ink.write(Stroke { ..across(5.0), angle: 0.0 }, 0)
  expect ink.wet_until(down(5.0), 499) == 500
  expect ink.wet_until(down(5.0), 500) is none
}

test "a stroke over two wet ones has to wait for the slower" {
  var ink = dipped()
  _ = ink.write(across(3.0), 0)
  _ = ink.write(Stroke { ..across(6.0), angle: 0.0 }, 10)
  expect ink.wet_until(down(5.0), 20) == 3250
}

test "wet ink that isn't crossed does no harm" {
  var ink = dipped()
  _ = ink.write(across(5.0), 0)
  expect ink.write(down(15.0), 0) == :clean
}

test "a smear takes no more than is left, and then the nib is dry" {
  var ink = dipped()
  _ = ink.write(across(5.0, length: 800.0), 0)
  expect ink.write(down(5.0), 0) == :smeared
  expect ledger(ink) == (20_000, 0, 10)
  expect ink.write(down(900.0), 0) == :dry
}

test "dabs are taken back, with their smears, only as far as the last dip" {
  var ink = dipped()
  _ = ink.write(across(5.0), 0)
  ink.dip()
  _ = ink.write(down(5.0), 0)
  expect ink.smears() == 1
  expect ink.take_back()
  expect not ink.take_back()
  expect ledger(ink) == (240, 19_760, 10) and ink.smears() == 0
}

test "a wet stem may be cut at 25° but not at 35°, and a wet loop not even at 10°" {
  (sweep, degrees, outcome) =
    each((1, 25.0, Outcome.clean), (1, 35.0, Outcome.smeared), (0, 10.0, Outcome.smeared))
  var ink = dipped()
  _ = ink.write(across(0.0), 0)
  (middle, half) = (Vector { x: 5.0 }, Vector.at_angle(degrees) * 2.0)
  cut = Stroke { step: 100, sweep, from: middle + half, to: middle - half, angle: 0.0 }
  expect ink.write(cut, 100) == outcome
}
