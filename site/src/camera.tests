import ./guide { Openings }

test "a page is fitted to the tighter side of the canvas" {
  page = Bounds { left: -100.0, top: 0.0, right: 300.0, bottom: 100.0 }
  camera = Camera.fitting(page, Vector { x: 800.0, y: 600.0 })
  expect camera.to_screen(Vector { x: -100.0 }) == Vector { y: 200.0 }
  expect camera.to_page(Vector { x: 800.0, y: 400.0 }) == Vector { x: 300.0, y: 100.0 }
}

test "the nib always has room around it, on any screen" {
  // A line by itself is the tallest, since it has a flourish both above and below.
  lines: List<Text> = if each(true, false) { ["mmmmmmmmmmmm", "i", "fly"] } else { ["o i"] }
  guide = Guide(lines, each(Openings.all))
  for (x, y) in [
    (320.0, 440.0), (390.0, 620.0), (800.0, 240.0), (1280.0, 660.0), (2560.0, 1300.0),
  ] {
    for at in 0..guide.steps.size {
      view = Camera.following(guide, at, Vector { x, y }).in_view()
      expect view.grown(-40.0).has(guide.point_at(at))
    }
  }
}
