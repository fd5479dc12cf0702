// What lies ahead of the pen.
import browser
import ../bounds { Bounds }
import ../guide { Guide, Step, step_length }
import ./brush { Brush, outline, placed, vermilion }

// This many steps are picked out in red, to show which way the guide goes next.
const red_steps = 56

// It's painted in pieces, since a browser is slow to paint one long path.
pub fn paint_guide(brush: Brush, guide: Guide, at: Int, in_view: Bounds) {
  piece_size = 24
  near_view = in_view.grown(F64(piece_size) * step_length + 12.0)
  for (width, color) in [(22.0, "#e9dab6"), (1.6, "#a58c62")] {
    for piece in guide.steps[at..].chunks(piece_size) {
      if not near_view.has(piece[0].from) { continue }
      trace_steps(brush, piece)
      outline(brush, width, color)
    }
  }
}

pub fn paint_way_on(brush: Brush, guide: Guide, at: Int) {
  next = guide.steps[at..min(at + red_steps, guide.line_at(at).end)]
  tip = next.last() else return
  trace_steps(brush, next)
  outline(brush, 3.0, vermilion)
  placed(brush, tip.to, tip.heading().angle(), () => {
    brush.begin_path()
    brush.move_to(-9, -7)
    brush.line_to(1, 0)
    brush.line_to(-9, 7)
    outline(brush, 3.0, vermilion)
  })
}

fn trace_steps(brush: Brush, steps: [Step]) {
  brush.begin_path()
  for i, step in steps {
    if i == 0 or step.from != steps[i - 1].to { brush.move_to(step.from.x, step.from.y) }
    brush.line_to(step.to.x, step.to.y)
  }
}
