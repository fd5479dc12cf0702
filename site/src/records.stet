// The seals that a finished page earns, and the best that the player has done on each folio.
import json { Json }
import ./course { Course }
import ./run { Run }

pub table Seal | title: Str | feat: Str {
  swift        | "Swift"    | "Beat the trial pen"
  spotless     | "Spotless" | "Leave no smear"
  thrifty      | "Thrifty"  | "Never run dry"
}

// `time` is in milliseconds.
pub data Score { time: Int, seals: List<Seal> }

pub fn score_of(course: Course, run: Run) -> Score {
  claim result.time == run.elapsed

  // A tie with the trial pen's last stroke isn't a win.
  claim result.seals.has(:swift) == (run.elapsed < (course.trial.times.last() else 0))
  claim result.seals.has(:spotless) == every mark in run.pen.ink.marks { not mark.is_smeared }
  claim result.seals.has(:thrifty) == (run.times_dry == 0)

  seals = Seal.all.filter(seal => match seal {
    :swift => run.elapsed < course.trial.total_time()
    :spotless => run.pen.ink.smears() == 0
    :thrifty => run.times_dry == 0
  })

  Score { time: run.elapsed, seals }
}

// Each folio is filed under its numeral.
pub data Records { best: Map<Text, Score> = Map() }
pub Records is Json

// Keeps the best time, and every seal that's been won in any run.
pub fn Records.add(edit self, numeral: Str, score: Score) {
  claim @best.get(numeral) is some(best) and is_as_good(best, score)
  claim every name, before in old @best {
    @best.get(name) is some(best) and is_as_good(best, before)
  }

  // Nor does it give a time or a seal that nobody earned, on this page or another.
  spec kept = (old @best).get(numeral) else score
  claim @best.get(numeral) is some(best)
    and (best.time == score.time or best.time == kept.time)
    and every seal in best.seals { score.seals.has(seal) or kept.seals.has(seal) }
  claim every name, best in @best { name == numeral or (old @best).get(name) == best }

  earlier = @best.get(numeral) else score
  seals = Seal.all.filter(seal => earlier.seals.has(seal) or score.seals.has(seal))
  @best[numeral] = Score { time: min(earlier.time, score.time), seals }
}

spec fn is_as_good(score: Score, other: Score) -> Bool {
  score.time <= other.time
    and every seal: Seal { score.seals.has(seal) or not other.seals.has(seal) }
}

test "a slower run keeps the record, and still adds its seals" {
  var records = Records {}
  records.add("I", Score { time: 30_000, seals: [:swift] })
  records.add("I", Score { time: 50_000, seals: [:thrifty] })
  expect records.best.get("I") == Score { time: 30_000, seals: [:swift, :thrifty] }
}
