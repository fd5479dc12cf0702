fn lifts(guide: Guide) -> Int {
  var count = 0
  for i in 1..guide.steps.size {
    if guide.steps[i].from != guide.steps[i - 1].to { count += 1 }
  }

  count
}

test "each letter is whole curves, so that the next one joins it" {
  for name in "abcdefghijklmnopqrstuvwxyz".chars {
    expect alphabet.letter(name).map(glyph => glyph.points.size % 3) == 0
  }
}

test "the pen is lifted only between words, and no step is long" {
  guide = Guide(["the quick brown", "fox jumps over", "a lazy dog"], each(Openings.all))
  expect lifts(guide) == 8
  expect guide.steps.all(step => step.from.distance_to(step.to) <= 3.001)
}

test "lines follow one another down the middle of the page" {
  guide = Guide(["oh my", "hand"], each(Openings.all))
  [top, bottom] = guide.lines else panic("there are two lines")
  expect (top.first, top.end, bottom.end) == (0, bottom.first, guide.steps.size)
  expect (top.baseline, bottom.baseline) == (0.0, 400.0)
  expect guide.lines.all(line => line.bounds.center().x.abs() < 20.0)
  expect guide.line_at(top.end - 1) == top and guide.line_at(top.end) == bottom
  expect guide.line_at(guide.steps.size) == bottom
}

expect Guide(["jinx it"], :flourished).accents.size == 5
expect Guide(["hand"], :flourished).accents.is_empty()

// Whether two runs of steps have the same shape, wherever they are along their lines.
fn are_alike(steps: [Step], others: [Step]) -> Bool {
  shift = Vector { x: others[0].from.x - steps[0].from.x }
  for i, step in steps {
    if (step.to + shift).distance_to(others[i].to) > 0.001 { return false }
  }

  true
}

test "a plain line begins just as its second word does, whatever the letter" {
  name = Char(u8(each(0..26)) + 'a')
  guide = Guide(List.filled(3, "{name}o {name}o"), :plain)
  for line in guide.lines {
    steps = guide.steps[line.first..line.end]
    var second = 1
    while steps[second].from == steps[second - 1].to { second += 1 }
    expect steps[0].from.y == line.baseline - 4.0

    // The two words part only as they leave the o.
    expect second > 150 and are_alike(steps[..second - 40], steps[second..])
  }
}

test "a plain line is centered, counting its lead-in and its closing flourish" {
  guide = Guide(["happy", "birthday", "anna"], :plain)

  // The lead-in is 56 wide, the words 718, 1,030 and 632, and the flourishes 300, 230 and 190.
  for i, width in [1074.0, 1316.0, 878.0] {
    expect guide.steps[guide.lines[i].first].from.x.is_near(-width / 2.0 + 0.8, 0.001)
  }
}

test "the letters, gold and closing flourishes move over together when the openings are plain" {
  texts: List<Text> = ["jinx it", "birthday", "fox"]
  (plain, flourished) = (Guide(texts, :plain), Guide(texts, :flourished))

  // They move by half of what the big flourish or the small one is wider than the lead-in.
  shifts = [77.0, 97.0, 97.0].map(x => Vector { x })
  for i, line in plain.lines {
    earlier = flourished.steps[flourished.lines[i].first..flourished.lines[i].end]

    // The first steps are the lead-in's, and the rest are cut at other places along the same curve.
    for step in plain.steps[line.first + 50..line.end] {
      expect earlier.any(other => other.to.distance_to(step.to + shifts[i]) < step_length)
    }
  }

  expect plain.accents.size == 8 and flourished.accents.size == 8
  for i, accent in plain.accents {
    shift = shifts[plain.steps[accent.after].line]
    expect flourished.accents[i].from.distance_to(accent.from + shift) < 0.001
    expect flourished.accents[i].to.distance_to(accent.to + shift) < 0.001
  }
}
