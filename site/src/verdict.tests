import test_tabs { BrowserTab, TestColor, css, wait }
import ./course { Course }
import ./folios { folios }
import ./manuscript { Manuscript }
import ./player { color_on_sheet, open_game, saved_picture, see, verdict }
import ./run { Run }
import ./scribe { hairline_angle, trial_angle, write_to }
import ./vector { Vector }

with test_tabs

const thin_from = 3040
const thin_to = 3090

// The first loop is taken without waiting, and the nib is snapped along a late stroke and back.
fn faulty_page(course: Course) -> Manuscript {
  var run = Run()
  write_to(edit run, course, 330, trial_angle, minds_wet_ink: false)
  write_to(edit run, course, thin_from, trial_angle)
  write_to(edit run, course, thin_to, hairline_angle)
  write_to(edit run, course, course.length(), trial_angle)
  Manuscript(course, run)
}

fn is_orange(color: TestColor) -> Bool { color.r > 220 and color.g < 130 and color.b < 80 }
fn is_green(color: TestColor) -> Bool { color.r < 80 and color.g > 120 and color.b < 140 }
fn is_violet(color: TestColor) -> Bool { color.r > 110 and color.g < 110 and color.b > 190 }

// Whether any of the places on the way out from `center` has a kind of color.
fn has_sign(
  tab: BrowserTab,
  course: Course,
  center: Vector,
  is_sign: fn(TestColor) -> Bool,
) -> Bool {
  for distance in 16..90 by 2 {
    if is_sign(color_on_sheet(tab, course, center + Vector { x: F64(distance) })) { return true }
  }

  false
}

test "the faults are marked where they are and nowhere else, and never in the picture" {
  set_time_limit(5m)
  (width, height) = each((1280, 720), (320, 640))
  course = Course(folios[0])
  page = faulty_page(course)
  hand = page.score.hand else panic("it's marked")
  expect (hand.kinks, hand.smears) == ([thin_from, thin_to], [313])
  expect hand.untrue.filter(at => not 313 < at < 360) == List.filled_by(50, i => thin_from + i)

  tab = open_game()
  tab.resize(width, height)
  tab.store_file("page/I", page.packed())
  tab.reload()
  see(tab, "dip the quill")
  wait(3s)
  expect verdict(tab) == "Hand 90: 97% true, 2 kinks, 1 smear"
  places = page.dabs.filter(dab => dab.stroke.step % 30 == 15).map(dab => dab.stroke.to)
  (hidden, picture) = (places.map(place => color_on_sheet(tab, course, place)), saved_picture(tab))
  expect tab.count(css(".fault-key")) == 0

  // Each wait is too short for the repainting that comes once a second.
  button = tab.bounding_box("Show the faults")
  tab.click("Show the faults")
  wait(200ms)
  expect tab.texts(css(".fault-key li")) == ["Not true", "Kink", "Smear"]

  // A phone has been scrolled down to save the page, and comes back. On a desk nothing moves.
  expect tab.bounding_box(css("canvas")).y == 0.0
  expect width == 320 or tab.bounding_box("Hide the faults").y.is_near(button.y, 1.0)
  expect not tab.overflows_horizontally(css("html, .panel, .fault-key"))
  expect is_orange(color_on_sheet(tab, course, page.dabs[thin_from + 25].stroke.to))
  expect hand.kinks.all(at => has_sign(tab, course, page.dabs[at].stroke.from, is_green))
  expect has_sign(tab, course, page.dabs[313].stroke.to, is_violet)
  faults = (hand.untrue + hand.kinks + hand.smears).map(at => page.dabs[at].stroke.to)
  for i, place in places {
    if faults.any(fault => fault.distance_to(place) < 100.0) { continue }
    expect color_on_sheet(tab, course, place) == hidden[i]
  }

  expect saved_picture(tab) == picture
  tab.click("Hide the faults")
  wait(200ms)
  expect places.map(place => color_on_sheet(tab, course, place)) == hidden

  tab.click("Show the faults")
  tab.click("All pages")
  see(tab, "dip the quill")
  wait(3s)
  expect tab.is_visible("Show the faults") and tab.count(css(".fault-key")) == 0
  expect places.map(place => color_on_sheet(tab, course, place)) == hidden
}
