const page = Guide(["hole", "in"], :flourished)

test "the pull is toward the step under the pointer" {
  expect pull(page, 100, page.point_at(120)) == Pull { lead: 20, miss: Vector {} }
}

test "a pointer behind the nib doesn't move it, and one that's far away lets go" {
  expect pull(page, 100, page.point_at(90))?.speed() == 0.0
  expect pull(page, 100, page.point_at(100) + Vector { y: -200.0 }) is none
}

test "a pointer that's just ahead never pulls the nib round a loop or a corner" {
  for at in 0..page.lines[0].end - 20 {
    expect pull(page, at, page.point_at(at + 5)) is some(found) and found.lead <= 5
  }
}

test "straying from the guide is slower" {
  true_pull = Pull { lead: 10, miss: Vector {} }
  expect Pull { lead: 10, miss: Vector { x: reach } }.speed()
    .is_near(true_pull.speed() / 4.0, 0.0001)
}

test "a pointer that's right by the nib pulls it no further than it is away" {
  steps_away = each(1, 2, 3)
  for at in 0..page.lines[0].end - 20 {
    for degrees in 0..360 by 45 {
      aim = page.point_at(at) + Vector.at_angle(F64(degrees)) * (F64(steps_away) * 3.0 + 1.4)
      expect pull(page, at, aim) is some(found) and found.lead <= steps_away
    }
  }
}

test "a pointer on a line's last stretch hurries the nib, unless the nib is already there" {
  end = page.lines[0].end
  for (short, lead, pulls_like) in [(10, 4, 4), (9, 4, 14), (1, 4, 14), (5, 0, 0)] {
    found = pull(page, end - short - lead, page.point_at(end - short)) else panic("it's in reach")
    expect found.lead == lead
    expect found.speed() == Pull { lead: pulls_like, miss: Vector {} }.speed()
  }
}
