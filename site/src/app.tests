import test_tabs { wait }
import ./course { Course }
import ./folios { folios }
import ./player { color_on_sheet, fresh_dry_ink, open_game }

with test_tabs

test "the trial pen writes the title" {
  set_time_limit(120s)
  tab = open_game()
  tab.resize(1280, 800)
  course = Course(folios[5])
  last_gate = course.gates.last_where(gate => gate.demand == :thick) else panic("it has gates")
  wait(2s)
  expect color_on_sheet(tab, course, course.guide.point_at(last_gate.at)).r > 160
  wait(7s)
  expect color_on_sheet(tab, course, course.guide.point_at(last_gate.at)) == fresh_dry_ink
}
