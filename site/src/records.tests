import ./folios { folios }
import ./hand { hand_with }
import ./scribe { hairline_angle, trial_angle, write_to }

fn scored(time: Int, mark: Int, seals: List<Seal>) -> Score {
  Score { time, seals, hand: hand_with(mark * 10) }
}

test "a slower run keeps the record, and still adds its seals and its mark" {
  var records = Records {}
  records.add("I", scored(30_000, 60, [:swift]))
  records.add("I", scored(50_000, 80, [:thrifty]))
  expect records.best.get("I") == Best { time: 30_000, mark: 80, seals: [:swift, :thrifty] }
}

// Page I, at the trial pen's angles up to a step and then in hairline.
fn fair_until(course: Course, end: Int) -> Score {
  var run = Run()
  write_to(edit run, course, end, trial_angle)
  write_to(edit run, course, course.length(), hairline_angle)
  score_of(course, run)
}

test "a hairline page sets a mark but no time, and takes nothing from a fair one" {
  course = Course(folios[0])
  (hairline, fair) = (fair_until(course, 0), fair_until(course, course.length()))
  expect (hairline.time, hairline.hand?.percent_true()) == (19_020, 17)
  expect (fair.time, fair.hand?.parts()) == (28_032, "100% true, 0 kinks, 0 smears")
  var records = Records {}
  records.add("I", hairline)
  expect records.best.get("I") == Best { mark: 0, seals: [:spotless, :thrifty] }
  for score in [fair, hairline] {
    records.add("I", score)
    expect records.best.get("I") == Best { time: 28_032, mark: 100, seals: Seal.all }
  }
}

test "Fair takes a mark of 90, and Swift and a time take one of 50" {
  course = Course(folios[0])
  (end, mark, seals) = each(
    (2230, 49, "Spotless Thrifty"),
    (2250, 50, "Swift Spotless Thrifty"),
    (3230, 89, "Swift Spotless Thrifty"),
    (3235, 90, "Swift Spotless Thrifty Fair"),
  )
  score = fair_until(course, end)
  expect score.hand?.mark() == mark and score.time < course.trial.total_time()
  expect score.seals.map(seal => seal.title).join(" ") == seals
  var records = Records {}
  records.add("I", score)
  expect records.best["I"].time == (if mark == 49 { none } else { some(score.time) })
}

test "a folio's best is the best of both sets of records" {
  unmarked = json.try_decode<Records>(`{"best":{"I":{"time":19020,"seals":["swift"]}}}`)
    else panic("the old game's records can be read")
  expect best_in(Records {}, unmarked, "I") == Best { time: 19_020, seals: [:swift] }
  var records = Records {}
  records.add("I", scored(28_000, 99, [:fair]))
  records.add("II", scored(9000, 49, []))
  expect best_in(records, unmarked, "I") == Best { time: 19_020, mark: 99, seals: [:swift, :fair] }
  expect best_in(records, unmarked, "II") == Best { mark: 49 }
  expect best_in(records, unmarked, "III") is none
}
