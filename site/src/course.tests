import crc { crc32 }
import ./figures { seconds }
import ./folios { folios, own_folio }
import ./ink { Ink }
import ./vector { Vector }
import ./verse { verse_of }

test "the trial passes every gate without a smear" {
  course = Course(folios[each(0..6)])
  expect course.trial.dabs.size == course.length()
  expect course.trial.dabs.all(dab => not dab.is_smeared)
  expect course.gates.all(gate => gate.admits(course.trial.dabs[gate.at].stroke))
}

test "the trial can be written again with only the ink from the wells" {
  write_again(Course(folios[each(0..6)]))
}

type Key = u8 where it <= 27
type Keys = List<Key> where it.size <= 14

test "any words that fit make a page that can be finished" (keys: Keys) {
  typed = keys.map(key => if key < 26 { key + 'a' } else { ' ' }).utf8_lossy()
  lines = verse_of(typed) catch _ { return }
  write_again(Course(own_folio(lines)))
}

fn write_again(course: Course) {
  var ink = Ink()
  for at, dab in course.trial.dabs {
    if course.has_well(at) { ink.dip() }
    expect ink.write(dab.stroke, course.trial.times[at]) == :clean
  }
}

test "with half as much again to spare, the trial uses just under six drops between wells" {
  course = Course(folios[1])
  expect course.legs.size > 4
  for leg in course.legs[..course.legs.size - 1] {
    used = course.trial.dabs[leg.from..leg.to].sum(dab => Int(dab.stroke.cost()))
    expect 12_000 - 72 < used <= 12_000
  }
}

test "the trial pen is quicker on each page" {
  expect folios.map(folio => Course(folio).trial.time_at(100)) == [1400, 1200, 1000, 900, 800, 700]
}

test "the trial pen's place and its time agree" {
  trial = Course(folios[0]).trial
  expect (trial.time_at(0), trial.time_at(10)) == (0, 140)
  expect (trial.steps_by(0), trial.steps_by(139), trial.steps_by(140)) == (0, 9, 10)
  expect trial.steps_by(trial.total_time()) == trial.dabs.size
}

// The steps in each line, the gates, the wells and the time to beat.
fn figures_for(typed: Str) -> (List<Int>, Int, Int, Text) {
  course = Course(own_folio(verse_of(typed)))
  steps = course.guide.lines.map(line => Int(line.end - line.first))
  (steps, course.gates.size, course.legs.size, seconds(course.trial.total_time()))
}

test "the gates, wells and times of own words follow from their shorter guide" {
  expect figures_for("hello") == ([1456], 3, 5, "15.1 s")
  expect figures_for("happy birthday anna") == ([1543, 1785, 1260], 11, 14, "51.7 s")
  expect figures_for("i") == ([638], 1, 2, "6.3 s")
  expect figures_for("old hat") == ([1789], 4, 6, "18.1 s")

  // These are page I's words, and are still own words.
  expect figures_for("dip the quill") == ([1462, 1453], 7, 9, "32.1 s")
}

// Positions are rounded, so that the last digit of a sine has no say.
fn fingerprint(course: Course) -> u32 {
  var text = ""
  for step in course.guide.steps {
    text.add("{spelled(step.from)} {spelled(step.to)} {step.line} {step.sweep};")
  }

  for accent in course.guide.accents {
    text.add("{spelled(accent.from)} {spelled(accent.to)} {accent.after};")
  }

  for gate in course.gates { text.add("{gate.at} {gate.demand.name};") }
  for leg in course.legs { text.add("{leg.from};") }
  for time in course.trial.times { text.add("{time};") }
  crc32(0, text)
}

fn spelled(point: Vector) -> Text { "{point.x.to_fixed(3)},{point.y.to_fixed(3)}" }

test "the six pages keep the guides, gates, wells and times that their records were set on" {
  courses = folios.map(folio => Course(folio))
  expect courses.map(course => course.length()) == [3539, 3302, 3385, 3271, 5543, 5099]
  expect courses.map(course => seconds(course.trial.total_time()))
    == ["53.2 s", "44.6 s", "38.6 s", "35.8 s", "54.3 s", "47.8 s"]
  expect (courses[0].gates.size, courses[0].legs.size) == (5, 14)

  // These were taken before own words began plainly.
  expect courses.map(fingerprint)
    == [569_468_010, 233_204_298, 1_713_414_487, 3_953_885_302, 3_747_850_589, 3_419_526_306]
}
