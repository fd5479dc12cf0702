import random
import ./guide { Guide }

fn dipped() -> Pen {
  var pen = Pen()
  pen.dip()
  pen
}

fn rightward(at: Int) -> Step {
  Step { from: Vector { x: F64(at) * 3.0 }, to: Vector { x: F64(at + 1) * 3.0 }, line: 0 }
}

test "a thick gate bars the way until the nib is twisted across it" {
  var pen = dipped()
  gate = Gate { at: 0, demand: :thick }
  expect pen.take_step(rightward(0), gate, Vector { y: 40.0 }, 0) == :barred
  pen.twist(50.0)
  expect pen.take_step(rightward(0), gate, Vector {}, 0) == :clean
  expect pen.ink.on_page == 72
}

test "the nib is steered off the guide, but only so far" {
  for (lean, reached) in [(20.0, 20.0), (-500.0, -44.0)] {
    var pen = dipped()
    for at in 0..150 {
      _ = pen.take_step(rightward(at), none, Vector { y: lean }, 0)
    }

    expect pen.ink.dabs[149].stroke.to.y.is_near(reached, 0.1)
  }
}

test "a loop taken in no time smears, and the skid throws the nib off the guide" {
  steps = Guide(["l"], :flourished).steps
  var pen = dipped()
  while pen.take_step(steps[pen.at()], none, Vector {}, 0) == :clean { pen.dip() }
  expect pen.ink.smears() == 1 and pen.drift == Vector {}
  for _ in 0..16 { _ = pen.take_step(steps[pen.at()], none, Vector {}, 0) }
  expect pen.drift.length() > 25.0 and pen.skid == 0
}

test "stepping back leaves the nib where it was at the well, with the same ink" {
  steps = List.filled_by(20, at => rightward(at))
  var pen = dipped()
  for step in steps[..10] { _ = pen.take_step(step, none, Vector { y: 20.0 }, 0) }
  pen.dip()
  at_well = copy pen
  for step in steps[10..] { _ = pen.take_step(step, none, Vector { y: 20.0 }, 0) }
  while pen.step_back(steps) {}
  expect pen.ink == at_well.ink and pen.drift.distance_to(at_well.drift) < 0.001
}

test "stepping back out of a skid ends it, and the next try keeps to the guide" {
  steps = Guide(["l"], :flourished).steps
  var pen = dipped()
  while pen.take_step(steps[pen.at()], none, Vector {}, 0) == :clean { pen.dip() }
  expect pen.skid == 16
  expect pen.step_back(steps)
  expect pen.take_step(steps[pen.at()], none, Vector {}, 4000) == :clean
  expect pen.skid == 0 and pen.drift == Vector {} and pen.ink.smears() == 0
}

// Counts the places where a page's guide crosses itself.
fn crossings(word: Str) -> Int {
  steps = Guide([Text(word)], :flourished).steps
  strokes = List.filled_by(steps.size, at => Pen().stroke_along(steps[at], at))
  strokes.count(late => strokes[..late.step].any(early => late.crosses(early)))
}

test "the loop of a letter is a crossing, and a stroke that doubles back isn't" {
  in_flourishes = crossings("ii")
  letters = "a b c d e f g h i j k l m n o p q r s t u v w x y z".words().list()
  looped = letters.filter(letter => crossings("i{letter}i") > in_flourishes)
  expect looped.join("") == "bdefghjklyz"
}

// Writes in no time, so that all the ink is wet, with a hand that leans every way in turn.
fn scrawl(steps: [Step], edit chance: random.Rng) -> Ink {
  (start, turn) = (360.0 * chance.float(), 20.0 * chance.float() - 10.0)
  reach = 20.0 * chance.float()
  var pen = Pen()
  for at, step in steps {
    pen.dip()
    _ = pen.take_step(step, none, Vector.at_angle(start + turn * F64(at)) * reach, 0)
  }

  pen.ink
}

fn expect_skids_to_clear(seed: u32) {
  var chance = random.new(seed)
  steps =
    Guide([List.filled_by(3, _ => u8(chance.below(26)) + 'a').utf8_lossy()], :flourished).steps
  ink = scrawl(steps, edit chance)
  for at, smear in ink.dabs {
    if not smear.is_smeared { continue }
    cut = ink.dabs.find_where(dab => smear.stroke.crosses(dab.stroke)) else panic("it smeared")

    // Past a corner, it's another line.
    along = ink.dabs[cut].stroke.travel().unit()
    line = ink.dabs[max(0, cut - 4)..cut + 5].filter(
      dab => dab.stroke.travel().unit().distance_to(along) < 0.2
    )
    for later in at + 1..min(at + 17, steps.size) {
      // The guide itself may turn, or lead back over the line.
      heading = steps[later].heading()
      if heading.distance_to(steps[at].heading()) > 0.5 { break }
      if along.cross(heading) * along.cross(smear.stroke.travel()) <= 0.0 { break }
      expect not line.any(dab => ink.dabs[later].stroke.crosses(dab.stroke))
    }
  }
}

test "a skid never throws the nib back over the line that it has just crossed" (seed: u32) {
  set_time_limit(120s)
  expect_skids_to_clear(seed)
}

test "a skid clears a line that the nib met at another angle than the guide does" {
  expect_skids_to_clear(each(2563, 6580, 10_565))
}

test "leaning into the wet loop of a d doesn't slip through it" {
  var pen = Pen()
  for at, step in Guide(["d"], :flourished).steps[..800] {
    pen.dip()

    // The guide crosses itself at step 743.
    _ = pen.take_step(step, none, if at < 738 { Vector {} } else { Vector { x: -6.0 } }, 0)
  }

  expect pen.ink.dabs[700..].count(dab => dab.is_smeared) == 1
}

test "no hand gets round a wet loop without a smear" (seed: u32) {
  set_time_limit(120s)
  var chance = random.new(seed)
  steps = Guide(["{Char("bdefghjklyz"[chance.below(11)])}"], :flourished).steps

  // This leaves out the loops of the two flourishes.
  expect scrawl(steps, edit chance).dabs[500..steps.size - 300].any(dab => dab.is_smeared)
}
