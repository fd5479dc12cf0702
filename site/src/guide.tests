fn lifts(guide: Guide) -> Int {
  var count = 0
  for i in 1..guide.steps.size {
    if guide.steps[i].from != guide.steps[i - 1].to { count += 1 }
  }

  count
}

test "each letter is whole curves, so that the next one joins it" {
  for name in "abcdefghijklmnopqrstuvwxyz".chars {
    expect alphabet.letter(name).map(glyph => glyph.points.size % 3) == 0
  }
}

test "the pen is lifted only between words, and no step is long" {
  guide = Guide(["the quick brown", "fox jumps over", "a lazy dog"])
  expect lifts(guide) == 8
  expect guide.steps.all(step => step.from.distance_to(step.to) <= 3.001)
}

test "lines follow one another down the middle of the page" {
  guide = Guide(["oh my", "hand"])
  [top, bottom] = guide.lines else panic("there are two lines")
  expect (top.first, top.end, bottom.end) == (0, bottom.first, guide.steps.size)
  expect (top.baseline, bottom.baseline) == (0.0, 400.0)
  expect guide.lines.all(line => line.bounds.center().x.abs() < 20.0)
  expect guide.line_at(top.end - 1) == top and guide.line_at(top.end) == bottom
  expect guide.line_at(guide.steps.size) == bottom
}

expect Guide(["jinx it"]).accents.size == 5
expect Guide(["hand"]).accents.is_empty()
