// The ink that's on the page.
import browser
import random
import ../bounds { Bounds }
import ../guide { Guide }
import ../ink { Dab, nib_capacity }
import ../stroke { Stroke, hairline, nib_width }
import ../vector { Vector }
import ./brush { Brush, dark_gold, disc, gold, line, outline }

// Gold is laid at a flatter angle than the writing, which keeps a crossbar light.
const gilding_angle = 20.0

// Paints the dabs as they look at the time `now`.
pub fn paint_writing(brush: Brush, guide: Guide, dabs: [Dab], now: Int, in_view: Bounds) {
  for at, dab in dabs {
    if not dab.is_smeared { continue }
    skid = dabs.get(at + 1) else dab
    paint_smear(brush, dab, skid.stroke.travel(), shade_of(dab, now).color())
  }

  // A page has thousands of dabs, and it's quickest to fill them a few dozen at a time.
  near_view = in_view.grown(nib_width)
  var shade = Shade { wetness: 0, paleness: 0 }
  brush.begin_path()
  for dab in dabs {
    if not near_view.has(dab.stroke.to) { continue }
    if shade_of(dab, now) != shade or dab.stroke.step % 24 == 0 {
      fill_strokes(brush, shade.color())
      shade = shade_of(dab, now)
    }

    trace_stroke(brush, dab.stroke)
  }

  fill_strokes(brush, shade.color())
  paint_accents(brush, guide, dabs.size)
}

// Each of these goes from 0 to 10.
data Shade { wetness: Int, paleness: Int }

// Ink is plainly blue for just as long as it would smear. It's paler as the nib empties.
fn shade_of(dab: Dab, now: Int) -> Shade {
  wetness = if dab.is_wet(now) { min(10, 6 + (dab.dries_at - now) / 200) } else { 0 }
  Shade { wetness, paleness: max(0, 10 - dab.load * 16 / nib_capacity) }
}

fn Shade.color(self) -> Text {
  "rgb({@channel(30, 104, 38)} {@channel(22, 72, 92)} {@channel(30, 50, 226)})"
}

fn Shade.channel(self, full: Int, pale: Int, wet: Int) -> Int {
  dry = full + (pale - full) * @paleness / 10
  dry + (wet - dry) * @wetness / 10
}

// Traces the shape that the nib's edge sweeps. It's a hairline thicker each way, so that an
// edgewise stroke shows and neighbors overlap. All wind the same way, so that overlaps are filled.
pub fn trace_stroke(brush: Brush, stroke: Stroke) {
  along = Vector.at_angle(stroke.angle)
  edge = if along.cross(stroke.travel()) < 0.0 { -along } else { along }
  (half, lip) = (edge * nib_width / 2.0, edge.quarter_turned() * hairline / 2.0)
  leads_right = stroke.travel().cross(lip) > 0.0
  corners = [
    stroke.from - half - lip,
    stroke.from + half - lip,
    if leads_right { stroke.to + half - lip } else { stroke.from + half + lip },
    stroke.to + half + lip,
    stroke.to - half + lip,
    if leads_right { stroke.from - half + lip } else { stroke.to - half - lip },
  ]
  brush.move_to(corners[5].x, corners[5].y)
  for corner in corners { brush.line_to(corner.x, corner.y) }
}

fn fill_strokes(brush: Brush, color: Str) {
  brush.fill_style = color
  brush.fill()
  brush.begin_path()
}

fn paint_accents(brush: Brush, guide: Guide, written: Int) {
  for accent in guide.accents {
    if accent.after > written { break }
    trace_stroke(brush, Stroke {
      step: accent.after,
      from: accent.from,
      to: accent.to,
      angle: gilding_angle,
    })
  }

  outline(brush, 3.0, dark_gold)
  fill_strokes(brush, gold)
}

// A blot, with streaks and spatter in the direction of the skid.
fn paint_smear(brush: Brush, dab: Dab, skid: Vector, color: Str) {
  var chance = random.new(dab.stroke.step)
  center = dab.stroke.to
  for _ in 0..16 {
    way = Vector.at_angle(skid.angle() + 65.0 * (0.5 - chance.float()))
    start = center + Vector.at_angle(360.0 * chance.float()) * 11.0
    brush.global_alpha = 0.16
    line(
      brush,
      start,
      start + way * (22.0 + 50.0 * chance.float()),
      4.0 + 9.0 * chance.float(),
      color,
    )
    brush.global_alpha = 0.85
    disc(brush, start.toward(center, 0.3), 4.0 + 5.0 * chance.float(), color)
    fleck = center + Vector.at_angle(360.0 * chance.float()) * (18.0 + 30.0 * chance.float())
    disc(brush, fleck, 2.6 * chance.float(), color)
  }

  brush.global_alpha = 1
}
