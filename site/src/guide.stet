// Lays lines of words out as the winding guide that the nib follows.
import ./alphabet { Glyph }
import ./bounds { Bounds }
import ./vector { Vector }

pub const step_length = 3.0
const line_spacing = 400.0

// The guide is cut into steps of the same length, and the pen makes one stroke for each. A step
// begins where the last one ended, except at the start of a word. Two steps have the same `sweep`
// unless the guide doubles back between them.
pub data Step { from: Vector, to: Vector, line: Size, sweep: Int = 0 }

pub fn Step.heading(self) -> Vector { (@to - @from).unit() }

// A line has the steps from `first` up to `end`.
pub data Line { first: Size, end: Size, baseline: F64, bounds: Bounds }

// A dot or a crossbar. It's laid in gold leaf once `after` steps are written, and takes no ink.
pub data Accent { from: Vector, to: Vector, after: Size }

pub data Guide { steps: List<Step>, lines: List<Line>, accents: List<Accent>, bounds: Bounds }

// What comes before each line's first letter.
pub type Openings = flourished | plain

// Each line has to be words of the letters a to z.
pub fn Guide.new(texts: [Text], openings: Openings) -> Guide {
  // In a plain guide, every word begins with the lead-in, even the first of a line.
  claim before Layout.begin_word(opening: begun) {
    openings == :flourished or identical(begun, alphabet.lead_in)
  }

  var layout = Layout {}
  for number, text in texts {
    layout.add_line(text, opening_of(number, openings), closing_of(number, texts.size))
  }

  Guide {
    bounds: bounds_of(layout.steps),
    steps: layout.steps,
    lines: layout.lines,
    accents: layout.accents,
  }
}

fn opening_of(line: Int, openings: Openings) -> Glyph {
  if openings == :plain { return alphabet.lead_in }
  if line == 0 { alphabet.crown } else { alphabet.swash }
}

fn closing_of(line: Int, line_count: Int) -> Glyph {
  if line == line_count - 1 { return alphabet.paraph }
  if line == 0 { alphabet.ribbon } else { alphabet.tendril }
}

fn bounds_of(steps: [Step]) -> Bounds { Bounds.around(steps.map(step => step.to)) }

// Where a pen stands when it has made this many steps.
pub fn Guide.point_at(self, at: Int) -> Vector {
  if at < @steps.size { @steps[at].from } else { @steps[@steps.size - 1].to }
}

pub fn Guide.line_at(self, at: Int) -> Line { @lines[@steps[min(at, @steps.size - 1)].line] }

type Layout {
  steps: List<Step> = [],
  lines: List<Line> = [],
  accents: List<Accent> = [],
  // Where the next glyph goes.
  origin: Vector = Vector {},
  // The points so far of a curve that isn't finished.
  curve: List<Vector> = [],
  // Where the step that isn't finished began, and how long it is so far.
  step_start: Vector = Vector {},
  covered: F64 = 0.0,
}

// The line is centered on x = 0.
fn Layout.add_line(edit self, text: Str, opening: Glyph, closing: Glyph) {
  first = @steps.size
  baseline = F64(@lines.size) * line_spacing
  @origin = Vector { x: -(opening.advance + width_of(text) + closing.advance) / 2.0, y: baseline }
  words = text.words().list()
  for i, word in words {
    @begin_word(if i == 0 { opening } else { alphabet.lead_in })
    for name in word.chars { @add_letter(name) }
    @add_glyph(if i == words.size - 1 { closing } else { alphabet.flick })
  }

  @lines.push(Line { first, end: @steps.size, baseline, bounds: bounds_of(@steps[first..]) })
}

fn width_of(text: Str) -> F64 {
  space = alphabet.flick.advance + alphabet.lead_in.advance
  var width = 0.0
  for name in text.chars { width += alphabet.letter(name)?.advance else space }

  width
}

fn Layout.begin_word(edit self, opening: Glyph) {
  @curve.clear()
  @step_start = @origin + opening.points[0]
  @covered = 0.0
  @add_glyph(opening)
}

fn Layout.add_letter(edit self, name: Char) {
  corner = @origin
  @add_glyph(alphabet.letter(name) else panic("the alphabet has only a to z"))
  if alphabet.accent(name) is some((from, to)) {
    @accents.push(Accent { from: corner + from, to: corner + to, after: @steps.size })
  }
}

fn Layout.add_glyph(edit self, glyph: Glyph) {
  for point in glyph.points {
    @curve.push(@origin + point)
    if @curve.size == 4 { @finish_curve() }
  }

  @origin.x += glyph.advance
}

// Follows the curve in straight pieces that are too short to see.
fn Layout.finish_curve(edit self) {
  pieces = 80
  points = List.filled_by(pieces + 1, i => along_curve(@curve, F64(i) / F64(pieces)))
  for i in 0..pieces { @cover(points[i], points[i + 1]) }
  @curve.remove_range(0, 3)
}

fn along_curve(curve: [Vector], t: F64) -> Vector {
  middle = curve[1].toward(curve[2], t)
  early = curve[0].toward(curve[1], t).toward(middle, t)
  late = middle.toward(curve[2].toward(curve[3], t), t)
  early.toward(late, t)
}

fn Layout.cover(edit self, from: Vector, to: Vector) {
  @covered += from.distance_to(to)
  while @covered >= step_length {
    @covered -= step_length
    end = to - (to - from).unit() * @covered
    @add_step(end)
  }
}

fn Layout.add_step(edit self, end: Vector) {
  // The last step may have been cut across the corner, so this goes by the one before it.
  doubles_back = @steps.size >= 2 and @steps[@steps.size - 2].heading().dot(end - @step_start) < 0.0
  sweep = (@steps.last()?.sweep else 0) + (if doubles_back { 1 } else { 0 })
  @steps.push(Step { from: @step_start, to: end, line: @lines.size, sweep })
  @step_start = end
}
