import ./folios { folios, own_folio }
import ./ink { Ink }
import ./verse { verse_of }

test "the trial passes every gate without a smear" {
  course = Course(folios[each(0..6)])
  expect course.trial.marks.size == course.length()
  expect course.trial.marks.all(mark => not mark.is_smeared)
  expect course.gates.all(gate => gate.admits(course.trial.marks[gate.at].stroke))
}

test "the trial can be written again with only the ink from the wells" {
  write_again(Course(folios[each(0..6)]))
}

type Key = u8 where it <= 27
type Keys = List<Key> where it.size <= 14

test "any words that fit make a page that can be finished" (keys: Keys) {
  typed = keys.map(key => if key < 26 { key + 'a' } else { ' ' }).utf8_lossy()
  lines = verse_of(typed) catch _ { return }
  write_again(Course(own_folio(lines)))
}

fn write_again(course: Course) {
  var ink = Ink()
  for at, mark in course.trial.marks {
    if course.has_well(at) { ink.dip() }
    expect ink.write(mark.stroke, course.trial.times[at]) == :clean
  }
}

test "with half as much again to spare, the trial uses just under six drops between wells" {
  course = Course(folios[1])
  expect course.legs.size > 4
  for leg in course.legs[..course.legs.size - 1] {
    used = course.trial.marks[leg.from..leg.to].sum(mark => Int(mark.stroke.cost()))
    expect 12_000 - 72 < used <= 12_000
  }
}

test "the trial pen is quicker on each page" {
  expect folios.map(folio => Course(folio).trial.time_at(100)) == [1400, 1200, 1000, 900, 800, 700]
}

test "the trial pen's place and its time agree" {
  trial = Course(folios[0]).trial
  expect (trial.time_at(0), trial.time_at(10)) == (0, 140)
  expect (trial.steps_by(0), trial.steps_by(139), trial.steps_by(140)) == (0, 9, 10)
  expect trial.steps_by(trial.total_time()) == trial.marks.size
}
