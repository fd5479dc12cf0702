import ./run { play }

// A page as a player writes it who waits for wet ink, or as one who doesn't.
pub fn written(folio: Folio, is_careful: Bool = true) -> Manuscript {
  course = Course(folio)
  Manuscript(course, play(course, is_careful).0)
}

test "each page reads back as it was finished, under its own numeral and no other" {
  folio = folios.get(each(0..7)) else own_folio(["the ink is", "thin"])

  // The last page has too little ink to spare for a player who smears every loop.
  is_careful = folio.numeral == "VI"
  page = written(folio, is_careful: is_careful)
  packed = page.packed()
  expect (page.smears() == 0) == is_careful and page.folio() == folio
  expect read_manuscript(packed, folio.numeral) == page
  expect read_manuscript(packed, if folio.is_own() { "III" } else { "" }) is none
}

test "a page that's damaged or cut short can't be read" {
  packed = written(own_folio(["i"])).packed()
  for at in 0..packed.size by 499 {
    var damaged = copy packed
    damaged[at] ^= 1
    expect read_manuscript(damaged, "") is none
    expect read_manuscript(packed[..at], "") is none
  }
}

test "a page that doesn't fit its words can't be read, even with a good checksum" {
  page = written(own_folio(["i"]))
  unfit = each(
    Manuscript { ..page, lines: [] },
    Manuscript { ..page, lines: ["i", ""] },
    Manuscript { ..page, lines: ["I"] },
    Manuscript { ..page, lines: ["4"] },
    Manuscript { ..page, lines: ["m"] },
    Manuscript { ..page, numeral: "I" },
  )
  expect read_manuscript(unfit.packed(), unfit.numeral) is none
}
