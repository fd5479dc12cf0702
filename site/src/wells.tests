fn wells(spent: [Spent], spare: Spare) -> List<Int> {
  space_wells(spent, spare).map(leg => Int(leg.from))
}

fn steps(count: Size, cost: Spent) -> List<Spent> { List.filled(count, cost) }

test "wells are close where the trial was thirsty, and far apart where it was thin" {
  expect wells(steps(18, 2000) + steps(200, 100), 0) == [0, 9, 18, 198]
}

test "more ink to spare brings the wells closer" {
  expect wells(steps(40, 1000), 0) == [0, 18, 36]
  expect wells(steps(40, 1000), 50) == [0, 12, 24, 36]
}

test "a trial that ends on its last speck needs no well at the end" {
  expect wells(steps(18, 1000), 0) == [0]
}

expect wells([], 20) == [0]
