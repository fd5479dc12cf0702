// A finished page, with all that's shown of it, and the bytes that it's kept as.
import bytes { Bytes }
import crc { crc32 }
import ./course { Course }
import ./figures { Ledger, ledger_of }
import ./folios { Folio, folios, own_folio }
import ./guide { Guide }
import ./hand { hand_of }
import ./ink { Dab, specks_per_drop }
import ./records { Score, score_of }
import ./run { Run }
import ./verse { verse_of }

// `numeral` and `lines` are its folio's. Times are in milliseconds.
pub type Manuscript {
  pub readonly numeral: Text,
  pub readonly lines: List<Text>,
  pub readonly dabs: List<Dab>,
  pub readonly ledger: Ledger,
  pub readonly drops_taken: Int,
  pub readonly score: Score,
  pub readonly trial_time: Int,
  pub readonly times_dry: Int,
}
  // Its ink sum comes to whole drops, and counts the ink that's really in its dabs.
  claim @ledger.on_page + @ledger.in_nib == @drops_taken * 10
  claim (@ledger.on_page - 1) * specks_per_drop
    < @dabs.sum(dab => Int(dab.ink) + dab.spill) * 10
    <= @ledger.on_page * specks_per_drop
  // Its mark is for all of its strokes.
  claim if @score.hand is some(hand) { hand.strokes == @dabs.size }

// The pages that browsers have already kept have the dabs under this name.
Manuscript is Bytes { dabs as "marks" }

pub fn Manuscript.new(course: Course, run: Run) -> Manuscript {
  require run.phase == :finished

  // It's the page that was written, with that run's figures.
  claim result.numeral == course.folio.numeral and result.lines == course.folio.lines
  claim identical(result.dabs, run.pen.ink.dabs) and result.smears() == run.pen.ink.smears()
  claim result.drops_taken == run.pen.ink.drops_taken and result.times_dry == run.times_dry
  claim result.score == score_of(course, run) and result.trial_time == course.trial.total_time()

  // It's marked as the race marked it, by the strokes that are kept with it.
  claim result.score.hand == hand_of(course, result.dabs)

  Manuscript {
    numeral: course.folio.numeral,
    lines: course.folio.lines,
    dabs: run.pen.ink.dabs,
    ledger: ledger_of(run.pen.ink),
    drops_taken: run.pen.ink.drops_taken,
    score: score_of(course, run),
    trial_time: course.trial.total_time(),
    times_dry: run.times_dry,
  }
}

pub fn Manuscript.smears(self) -> Int { @dabs.count(dab => dab.is_smeared) }

pub fn Manuscript.folio(self) -> Folio {
  folios.first_where(folio => folio.numeral == @numeral) else own_folio(@lines)
}

// The guide that it was written on. Own words may have been kept when they still opened with
// flourishes, and then they have more strokes than today's guide has steps.
pub fn Manuscript.guide(self) -> Guide {
  guide = @folio().guide()
  if @dabs.size > guide.steps.size { Guide(@lines, :flourished) } else { guide }
}

// A checksum comes first, since a damaged stroke would read as some other stroke.
pub fn Manuscript.packed(self) -> List<u8> {
  contents = bytes.encode(self)
  var packed = List<u8>()
  packed.put_be32(crc32(0, contents))
  packed.extend(contents)
  packed
}

fn unpacked(packed: [u8]) -> Manuscript? {
  checksum = try packed.be32(0)
  if checksum != crc32(0, packed[4..]) { return none }
  bytes.try_decode<Manuscript>(packed[4..])
}

pub proof fn reads_back(page: Manuscript) {
  claim unpacked(page.packed()) is some(read) and identical(read, page)
}

// The page that these bytes hold, if it belongs under this numeral and can be laid out.
pub fn read_manuscript(packed: [u8], numeral: Str) -> Manuscript? {
  claim if result is some(page) {
    page.numeral == numeral and identical(result, unpacked(packed))
  }

  page = try unpacked(packed)
  if page.numeral == numeral and page.fits_its_folio() { page } else { none }
}

fn Manuscript.fits_its_folio(self) -> Bool {
  lines = if @folio().is_own() {
    verse_of(@lines.join(" ")) catch _ { return false }
  } else {
    @folio().lines
  }

  @lines == lines and @dabs.size == @guide().steps.size
}
