import ./records { Seal }
import ./scribe { hairline_angle, play, write_to }

// A page as a player writes it who waits for wet ink, or as one who doesn't.
pub fn written(folio: Folio, is_careful: Bool = true) -> Manuscript {
  course = Course(folio)
  Manuscript(course, play(course, is_careful).0)
}

test "each page reads back as it was finished, under its own numeral and no other" {
  folio = folios.get(each(0..7)) else own_folio(["the ink is", "thin"])

  // The last page has too little ink to spare for a player who smears every loop.
  is_careful = folio.numeral == "VI"
  page = written(folio, is_careful: is_careful)
  packed = page.packed()
  expect (page.smears() == 0) == is_careful and page.folio() == folio
  expect read_manuscript(packed, folio.numeral) == page
  expect read_manuscript(packed, if folio.is_own() { "III" } else { "" }) is none
}

test "a page that's damaged or cut short can't be read" {
  packed = written(own_folio(["i"])).packed()
  for at in 0..packed.size by 499 {
    var damaged = copy packed
    damaged[at] ^= 1
    expect read_manuscript(damaged, "") is none
    expect read_manuscript(packed[..at], "") is none
  }
}

test "a page that doesn't fit its words can't be read, even with a good checksum" {
  page = written(own_folio(["i"]))
  unfit = each(
    Manuscript { ..page, lines: [] },
    Manuscript { ..page, lines: ["i", ""] },
    Manuscript { ..page, lines: ["I"] },
    Manuscript { ..page, lines: ["4"] },
    Manuscript { ..page, lines: ["m"] },
    Manuscript { ..page, numeral: "I" },
  )
  expect read_manuscript(unfit.packed(), unfit.numeral) is none
}

// The types as they were before there were marks.
data UnmarkedScore { time: Int, seals: List<Seal> }

data UnmarkedPage {
  numeral: Text,
  lines: List<Text>,
  marks: List<Dab>,
  ledger: Ledger,
  drops_taken: Int,
  score: UnmarkedScore,
  trial_time: Int,
  times_dry: Int,
}

UnmarkedPage is Bytes

// Page I in hairline, as the game kept it then. The checksum was taken from that game's own file.
pub fn unmarked_file() -> List<u8> {
  course = Course(folios[0])
  var run = Run()
  write_to(edit run, course, course.length(), hairline_angle)
  contents = bytes.encode(UnmarkedPage {
    numeral: "I",
    lines: ["dip the", "quill"],
    marks: run.pen.ink.dabs,
    ledger: Ledger { on_page: 108, in_nib: 92 },
    drops_taken: 20,
    score: UnmarkedScore { time: 19_020, seals: [:swift, :spotless, :thrifty] },
    trial_time: 53_205,
    times_dry: 0,
  })

  var file = List<u8>()
  file.put_be32(crc32(0, contents))
  file.extend(contents)
  file
}

test "a page that was kept before there were marks has its old score, and no mark" {
  file = unmarked_file()
  expect (file.be32(0), file.size) == (3_824_446_938, 280_436)
  page = read_manuscript(file, "I") else panic("it can be read")
  expect page.score == Score { time: 19_020, seals: [:swift, :spotless, :thrifty], hand: none }
}

// Own words as the game kept them when they opened with flourishes, as a numbered page's do.
pub fn flourished_page(take lines: List<Text>) -> Manuscript {
  Manuscript { ..written(Folio { ..folios[2], lines }), numeral: "" }
}

test "own words that were kept with flourishes are read with them, and raced without" {
  lines: List<Text> = ["dip the", "quill"]
  file = flourished_page(lines).packed()

  // The checksum was taken from that game's own file.
  expect (file.be32(0), file.size) == (3_306_099_508, 283_135)
  page = read_manuscript(file, "") else panic("it can be read")
  expect page.guide() == Guide(lines, :flourished) and page.trial_time == 40_386
  expect Course(page.folio()).guide == Guide(lines, :plain)
}

test "a page that's written today is shown on the guide that it was raced on" {
  folio = folios.get(each(0..7)) else own_folio(folios[0].lines)
  expect written(folio).guide() == Course(folio).guide
}

test "a numbered page can't be read with plain openings" {
  page = Manuscript { ..written(own_folio(folios[0].lines)), numeral: "I" }
  expect read_manuscript(page.packed(), "I") is none
}
