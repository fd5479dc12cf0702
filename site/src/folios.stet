// The pages that there are to write. Several are complaints that scribes left in their margins.
import ./gates { Demand }
import ./guide { Guide }
import ./wells { Spare }

// `pace` is how many milliseconds the trial pen takes over a step.
pub data Folio {
  numeral: Text,
  lines: List<Text>,
  spare: Spare,
  pace: Size,
  gate_spacing: Int,
  demands: List<Demand>,
}

pub fn Folio.title(self) -> Text { @lines.join(" ") }

fn folio(
  numeral: Str,
  text: Str,
  spare: Spare,
  pace: Size,
  gate_spacing: Int,
  demands: [Demand],
) -> Folio {
  Folio {
    numeral,
    lines: text.split('/').list().map(line => Text(line)),
    spare,
    pace,
    gate_spacing,
    demands,
  }
}

pub const folios: List<Folio> = [
  folio("I", "dip the/quill", 70, 14, 700, [:thick]),
  folio("II", "oh my/hand", 50, 12, 480, [:thick]),
  folio("III", "the ink/is thin", 35, 10, 400, [:thick, :thin]),
  folio("IV", "festina/lente", 25, 9, 320, [:thick, :thick, :thin]),
  folio("V", "words fly/writing/remains", 15, 8, 320, [:thick, :thick, :thin]),
  folio("VI", "before/the nib/runs dry", 5, 7, 280, [:thick, :thick, :thin]),
]

pub fn Folio.next(self) -> Folio? { folios.get(try folios.find(self) + 1) }

// A page of someone's own words has no numeral, and no record is kept of it. Browsers have kept
// pages under this, so it can't change.
pub const own_numeral = ""

// Own words have the ink, the pace and the gates of page III, which is middling in difficulty and
// is the easiest with both kinds of gate.
const middling_folio = folios[2]

pub fn own_folio(take lines: List<Text>) -> Folio {
  Folio { ..middling_folio, numeral: own_numeral, lines }
}

pub fn Folio.is_own(self) -> Bool { @numeral == own_numeral }

// Own words are meant to be read, and an opening flourish looks like a c.
pub fn Folio.guide(self) -> Guide {
  Guide(@lines, if @is_own() { :plain } else { :flourished })
}

expect folios.filter_map(it => it.next()?.numeral) == ["II", "III", "IV", "V", "VI"]
expect own_folio(folios[2].lines).next() is none
