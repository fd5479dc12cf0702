import test_tabs { TestColor, css, open_tab, wait }
import ./camera { Camera }
import ./folios { folios }
import ./guide { Guide }
import ./paint/sheet { sheet_of }
import ./vector { Vector }

test "the trial pen writes the title" with test_tabs {
  tab = open_tab("/")
  tab.set_frame_rate(10)
  guide = Guide(folios[5].lines)
  camera = Camera.fitting(sheet_of(guide).grown(60.0), Vector { x: 1280.0, y: 800.0 })
  spot = camera.to_screen(guide.point_at(guide.steps.size - 80))
  wait(300ms)
  expect tab.color_at(css("canvas"), spot.x, spot.y) == TestColor { r: 244, g: 233, b: 207, a: 255 }
  wait(9s)
  expect tab.color_at(css("canvas"), spot.x, spot.y).r < 110
}
