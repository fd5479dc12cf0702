// The pen moves along the guide a step at a time. The trial stroke and the player both use it.
import ./gates { Gate }
import ./guide { Step }
import ./ink { Ink, crosses_wet_ink }
import ./stroke { Stroke }
import ./vector { Vector }

// The classic angle for an italic hand, at which upstrokes are thin and downstrokes are full.
pub const italic_angle = 40.0

const widest_drift = 44.0
const skid_steps = 16

// What came of trying to take a step.
pub type Move = clean | smeared | dry | barred

pub type Pen {
  pub readonly ink: Ink = Ink(),
  pub readonly angle: F64 = italic_angle,
  // How far the nib is from the guide.
  pub readonly drift: Vector = Vector {},
  // How many more steps it will be out of control.
  pub readonly skid: Int = 0,
  skids_left: Bool = false,
}
  claim 0 <= @skid <= skid_steps
  // There's one dab for each step, in order.
  claim every at, dab in @ink.dabs { dab.stroke.step == at }

pub fn Pen.new() -> Pen { Pen {} }

// The step that it takes next.
pub fn Pen.at(self) -> Size { @ink.dabs.size }

pub fn Pen.dip(edit self) { @ink.dip() }
pub fn Pen.twist(edit self, degrees: F64) { @angle += degrees }

// The stroke that it would make on a step, if it kept its angle and its distance from the guide.
pub fn Pen.stroke_along(self, step: Step, at: Size) -> Stroke {
  Stroke {
    step: at,
    sweep: step.sweep,
    from: step.from + @drift,
    to: step.to + @drift,
    angle: @angle,
  }
}

// `lean` is the drift that the hand is steering toward.
pub fn Pen.take_step(edit self, step: Step, gate: Gate?, lean: Vector, now: Int) -> Move {
  spec has_moved = result == :clean or result == :smeared
  spec tried = old @stroke_to(step, @next_drift(step, gate, lean))
  claim @at() == old @at() + (if has_moved { 1 } else { 0 })
  claim if not has_moved { identical(self, old self) }
  claim if has_moved and gate is some(it) { it.admits(@ink.dabs[old @at()].stroke) }

  // Nothing stops the pen but a shut gate, or too little ink.
  claim (result == :barred) == (gate is some(it) and not it.admits(tried))
  claim (result == :dry) == (result != :barred and old @ink.in_nib < tried.cost())

  // It smears, and so skids, just when the stroke that it leaves crosses ink that's wet at `now`.
  claim (result == :smeared) == (has_moved and crosses_wet_ink(old @ink.dabs, tried, now))
  claim if result == :smeared { @skid == skid_steps }
  claim if result == :clean { @skid == max(old @skid - 1, 0) }
  claim if has_moved {
    dab = @ink.dabs[old @at()]
    identical(dab.stroke, tried) and dab.made_at() == now and dab.is_smeared == (result == :smeared)
  }

  claim every i, dab in old @ink.dabs { identical(@ink.dabs[i], dab) }
  claim @ink.drops_taken == old @ink.drops_taken and @ink.dipped_at == old @ink.dipped_at

  drift = @next_drift(step, gate, lean)
  stroke = @stroke_to(step, drift)
  if gate is some(ahead) and not ahead.admits(stroke) { return :barred }

  outcome = @ink.write(stroke, now)
  if outcome == :dry { return :dry }
  @drift = drift
  if outcome == :smeared {
    @skid = skid_steps
    @skids_left = @ink.dabs.any(dab => {
      dab.is_wet(now) and stroke.crosses(dab.stroke) and ends_up_on_right(dab.stroke, stroke, step)
    })

    return :smeared
  }

  if @skid > 0 { @skid -= 1 }
  :clean
}

// Whether a nib that has just crossed `line` would go back toward it by sliding to the right of the
// guide. A line that's nearly square to the guide is on neither side.
fn ends_up_on_right(line: Stroke, crossing: Stroke, step: Step) -> Bool {
  along = line.travel().unit()
  rightward = along.cross(step.heading().quarter_turned())
  if along.cross(crossing.travel()) > 0.0 { rightward < -0.2 } else { rightward > 0.2 }
}

fn Pen.stroke_to(self, step: Step, drift: Vector) -> Stroke {
  Stroke { ..@stroke_along(step, @at()), to: step.to + drift }
}

// A gate's posts hold the nib straight, so that only its twist decides whether it passes.
fn Pen.next_drift(self, step: Step, gate: Gate?, lean: Vector) -> Vector {
  swerve = if gate is none { @swerve(step, lean) } else { Vector {} }
  (@drift + swerve).at_most(widest_drift)
}

// The nib eases toward the lean, which smooths a shaky hand. In a skid it slides sideways instead,
// away from the line that it crossed.
fn Pen.swerve(self, step: Step, lean: Vector) -> Vector {
  if @skid > 0 {
    right = step.heading().quarter_turned()
    return (if @skids_left { -right } else { right }) * 3.4 * F64(@skid) / F64(skid_steps)
  }

  ((lean - @drift) * 0.05).at_most(0.7)
}

// Undoes one step. Returns false if the pen is already back at its last well.
pub fn Pen.step_back(edit self, steps: [Step]) -> Bool {
  claim result == (old @at() > old @ink.dipped_at)
  claim @at() == old @at() - (if result { 1 } else { 0 })
  claim every i, dab in @ink.dabs { identical(dab, old @ink.dabs[i]) }
  claim @ink.drops_taken == old @ink.drops_taken and @ink.dipped_at == old @ink.dipped_at

  // The next try doesn't begin out of control.
  claim @skid == 0

  @skid = 0
  last = copy @ink.dabs.last()?.stroke else return false
  if not @ink.take_back() { return false }
  @drift = last.from - steps[last.step].from
  true
}
