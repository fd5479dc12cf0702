// The seals that a finished page earns, and the best that the player has done on each folio.
import json { Json }
import ./course { Course }
import ./hand { Hand, hand_of }
import ./run { Run }

const fair_mark = 90
const passing_mark = 50

pub table Seal | title: Str | feat: Str {
  swift        | "Swift"    | "Beat the trial pen"
  spotless     | "Spotless" | "Leave no smear"
  thrifty      | "Thrifty"  | "Never run dry"
  fair         | "Fair"     | "A hand of 90 or more"
}

// `time` is in milliseconds. A page that was kept before there were marks has no `hand`.
pub data Score { time: Int, seals: List<Seal>, hand: Hand? = none }

// Whether a page is too badly written for its time to count.
pub fn is_scrawl(hand: Hand?) -> Bool { hand is some(it) and it.mark() < passing_mark }

pub fn score_of(course: Course, run: Run) -> Score {
  claim result.time == run.elapsed and result.hand == hand_of(course, run.pen.ink.dabs)

  // A tie with the trial pen's last stroke isn't a win.
  spec is_quicker = run.elapsed < (course.trial.times.last() else 0)
  claim result.seals.has(:swift)
    == (is_quicker and not (result.hand is some(it) and it.mark() < 50))
  claim result.seals.has(:spotless) == every dab in run.pen.ink.dabs { not dab.is_smeared }
  claim result.seals.has(:thrifty) == (run.times_dry == 0)
  claim result.seals.has(:fair) == (result.hand is some(it) and it.mark() >= 90)

  hand = hand_of(course, run.pen.ink.dabs)
  seals = Seal.all.filter(seal => match seal {
    :swift => run.elapsed < course.trial.total_time() and not is_scrawl(hand)
    :spotless => run.pen.ink.smears() == 0
    :thrifty => run.times_dry == 0
    :fair => hand is some(it) and it.mark() >= fair_mark
  })

  Score { time: run.elapsed, seals, hand }
}

// The best of all the runs on a folio. Its parts may come from different ones.
pub data Best { time: Int? = none, mark: Int? = none, seals: List<Seal> = [] }

pub fn Best.merged(self, other: Best) -> Best {
  Best {
    time: [@time, other.time].filter_map(time => time).min(),
    mark: [@mark, other.mark].filter_map(mark => mark).max(),
    seals: Seal.all.filter(seal => @seals.has(seal) or other.seals.has(seal)),
  }
}

// Each folio that's been written is filed under its numeral.
pub data Records { best: Map<Text, Best> = Map() }
pub Records is Json

// Keeps the best time, the best mark, and every seal that's been won in any run.
pub fn Records.add(edit self, numeral: Str, score: Score) {
  spec before = (old @best).get(numeral) else Best {}
  claim every name, earlier in old @best {
    @best.get(name) is some(best) and is_as_good(best, earlier)
  }

  // A page under 50 leaves the best time as it was, and any other page's time counts.
  spec is_under_fifty = score.hand is some(hand) and hand.mark() < 50
  claim @best.get(numeral) is some(best)
    and if is_under_fifty {
      best.time == before.time
    } else {
      best.time is some(it) and it <= score.time
    }

  // Its mark and seals always count. Nothing's given that nobody earned, on this page or another.
  spec offered = Best { time: score.time, mark: score.hand?.mark(), seals: score.seals }
  claim @best.get(numeral) is some(best)
    and is_as_good(best, Best { ..offered, time: none })
    and comes_from(best, before, offered)
  claim every name, best in @best { name == numeral or (old @best).get(name) == best }

  time: Int? = if is_scrawl(score.hand) { none } else { score.time }
  earned = Best { time, mark: score.hand?.mark(), seals: score.seals }
  @best[numeral] = earned.merged(@best.get(numeral) else Best {})
}

// The best that either set of records has for a folio, if it's been written.
pub fn best_in(records: Records, others: Records, numeral: Str) -> Best? {
  claim (result is none) == (not records.best.has(numeral) and not others.best.has(numeral))
  spec first = records.best.get(numeral) else Best {}
  spec second = others.best.get(numeral) else Best {}
  claim if result is some(best) {
    is_as_good(best, first) and is_as_good(best, second) and comes_from(best, first, second)
  }

  best = records.best.get(numeral) else return others.best.get(numeral)
  best.merged(others.best.get(numeral) else Best {})
}

spec fn is_as_good(best: Best, other: Best) -> Bool {
  (if other.time is some(time) { best.time is some(it) and it <= time })
    and (if other.mark is some(mark) { best.mark is some(it) and it >= mark })
    and every seal: Seal { best.seals.has(seal) or not other.seals.has(seal) }
}

spec fn comes_from(best: Best, first: Best, second: Best) -> Bool {
  (best.time == first.time or best.time == second.time)
    and (best.mark == first.mark or best.mark == second.mark)
    and every seal in best.seals { first.seals.has(seal) or second.seals.has(seal) }
}
