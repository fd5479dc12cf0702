// A finished page, with all that's shown of it.
import ./course { Course }
import ./figures { Ledger, ledger_of }
import ./ink { Mark, specks_per_drop }
import ./records { Score, score_of }
import ./run { Run }

// `numeral` and `lines` are its folio's. Times are in milliseconds.
pub type Manuscript {
  pub readonly numeral: Text,
  pub readonly lines: List<Text>,
  pub readonly marks: List<Mark>,
  pub readonly ledger: Ledger,
  pub readonly drops_taken: Int,
  pub readonly score: Score,
  pub readonly trial_time: Int,
  pub readonly times_dry: Int,
}
  // Its ink sum comes to whole drops, and counts the ink that's really in its marks.
  claim @ledger.on_page + @ledger.in_nib == @drops_taken * 10
  claim (@ledger.on_page - 1) * specks_per_drop
    < @marks.sum(mark => Int(mark.ink) + mark.spill) * 10
    <= @ledger.on_page * specks_per_drop

pub fn Manuscript.new(course: Course, run: Run) -> Manuscript {
  require run.phase == :finished

  Manuscript {
    numeral: course.folio.numeral,
    lines: course.folio.lines,
    marks: run.pen.ink.marks,
    ledger: ledger_of(run.pen.ink),
    drops_taken: run.pen.ink.drops_taken,
    score: score_of(course, run),
    trial_time: course.trial.total_time(),
    times_dry: run.times_dry,
  }
}

pub fn Manuscript.smears(self) -> Int { @marks.count(mark => mark.is_smeared) }
