import ./vector { Vector }

fn rightward(angle: F64) -> Stroke {
  Stroke { step: 0, from: Vector {}, to: Vector { x: 3.0 }, angle }
}

test "a gate admits only the width that it demands" {
  angles = [0.0, 18.0, 19.0, 59.0, 61.0, 90.0]
  (thick, thin) = (Gate { at: 0, demand: :thick }, Gate { at: 0, demand: :thin })
  expect angles.filter(angle => thick.admits(rightward(angle))) == [61.0, 90.0]
  expect angles.filter(angle => thin.admits(rightward(angle))) == [0.0, 18.0]
}

test "thick gates keep off the upstrokes" {
  guide = Guide(["before", "the nib", "runs dry"], :flourished)
  expect place_gates(guide, 280, [:thick]).all(gate => guide.steps[gate.at].heading().y >= -0.2)
}

test "gates take turns, well apart, and never stand on a corner" {
  guide = Guide(["minimum", "is a joy"], :flourished)
  gates = place_gates(guide, 300, [:thick, :thick, :thin])
  expect gates.size == guide.steps.size / 300
  expect gates[..4].map(gate => gate.demand) == [:thick, :thick, :thin, :thick]
  for i in 1..gates.size { expect gates[i].at - gates[i - 1].at > 100 }
  for gate in gates {
    expect guide.point_at(gate.at - 5).distance_to(guide.point_at(gate.at + 5)).is_near(30.0, 0.5)
  }
}
