// The geometry of a flat nib: how wide a stroke is, what it costs and what it crosses.
import ./vector { Vector }

pub const nib_width = 24.0
pub const hairline = 2.0

// Where the guide has doubled back, strokes that meet at less than about 30° run along each other,
// as the two halves of an i do. A loop is a crossing at any angle.
const least_crossing_sine = 0.5

// Strokes that are fewer steps apart than this make a corner, even if it has a tiny loop in it.
const least_crossing_gap = 16

// The straight movement for one step of the guide, with the nib's edge held at `angle` degrees.
// `sweep` is that step's.
pub data Stroke { step: Size, sweep: Int = 0, from: Vector, to: Vector, angle: F64 }

pub fn Stroke.travel(self) -> Vector { @to - @from }

// This is 1 when the nib moves broadside, and 0 when it moves edgewise.
pub fn Stroke.breadth(self) -> F64 { @travel().unit().cross(Vector.at_angle(@angle)).abs() }

pub fn Stroke.width(self) -> F64 { hairline + (nib_width - hairline) * @breadth() }

// Ink is counted in specks, each of which covers one square unit. No stroke is free.
pub fn Stroke.cost(self) -> Size {
  claim result >= 1

  (@width() * @travel().length()).round().to_int_clamped(1, 1_000_000)
}

// How many milliseconds it stays wet, which is from half a second to over three.
pub fn Stroke.drying_time(self) -> Size {
  (250.0 + 125.0 * @width()).round().to_int_clamped(0, 3250)
}

// Whether the center lines of the two strokes cut across each other.
pub fn Stroke.crosses(self, other: Stroke) -> Bool {
  (@step - other.step).abs() >= least_crossing_gap
    and @divides(other)
    and other.divides(self)
    and not @retraces(other)
}

fn Stroke.retraces(self, other: Stroke) -> Bool {
  @sweep != other.sweep
    and @travel().unit().cross(other.travel().unit()).abs() < least_crossing_sine
}

// Whether the ends of `other` are on different sides of this stroke's line. A point on the line
// counts as one side, so a pen can't slip through the joint between two strokes.
fn Stroke.divides(self, other: Stroke) -> Bool {
  (@travel().cross(other.from - @from) > 0.0) != (@travel().cross(other.to - @from) > 0.0)
}

// The shortest turn from one angle of the nib to another. A half turn leaves its edge as it was.
pub fn turn_between(from: F64, to: F64) -> F64 { (to - from + 90.0).floor_mod(180.0) - 90.0 }
