import test_tabs { css, open_blank_tab, wait }
import ./course { Course }
import ./folios { folios }
import ./player { color_on_sheet, fresh_dry_ink, is_bare, open_game }

with test_tabs

test "the trial pen writes the title" {
  set_time_limit(120s)
  tab = open_game()
  tab.resize(1280, 800)
  course = Course(folios[5])
  last_gate = course.gates.last_where(gate => gate.demand == :thick) else panic("it has gates")
  wait(2s)
  expect is_bare(color_on_sheet(tab, course, course.guide.point_at(last_gate.at)))
  wait(7s)
  expect color_on_sheet(tab, course, course.guide.point_at(last_gate.at)) == fresh_dry_ink
}

test "the list and the race both fit a small phone" {
  set_time_limit(120s)
  tab = open_blank_tab()
  tab.add_touch_screen()
  tab.resize(320, 600)
  tab.set_frame_rate(10)
  tab.visit("/")
  expect not tab.overflows_horizontally(css("html"))
  tab.tap("Take up the pen")
  expect not tab.overflows_horizontally(css("html"))
  expect not tab.bounding_box(css(".drops > :last-child")).overlaps(tab.bounding_box("Pause"))
  expect tab.bounding_box(css("canvas")).height > 400.0
  twist = tab.bounding_box("Twist clockwise")
  expect twist.y + twist.height <= 600.0
}

test "nothing that's pressed at random breaks the page" {
  set_time_limit(120s)
  open_game().run_random_steps(30)
}

test "the top bar's figures keep clear of each other, and of the ink and the tools" {
  set_time_limit(120s)
  tab = open_game()
  tab.click(css(".folio", showing: "dip the quill"))
  tab.press("right")
  wait(11s)
  for width in [320, 800, 801, 1280] {
    tab.resize(width, 600)
    expect not tab.overflows_horizontally(css("html, .top-bar, .figures div"))
    figures = tab.bounding_box(css(".figures"))
    expect tab.bounding_boxes(css(".ink-sum, .tools button")).all(box => not box.overlaps(figures))
    expect tab.bounding_boxes(css(".figures dt")).all(box => box.height < 24.0)
  }
}
