import random
import ./course { Course }
import ./folios { folios, own_folio }
import ./lookout { wet_crossing }
import ./scribe { written_to }

// The canvases of a small phone, a phone, one that's held sideways, a tablet and a laptop.
const canvases: List<Vector> = [
  Vector { x: 320.0, y: 410.0 },
  Vector { x: 390.0, y: 549.0 },
  Vector { x: 667.0, y: 245.0 },
  Vector { x: 820.0, y: 1040.0 },
  Vector { x: 1280.0, y: 660.0 },
]

// A race that's led by one pointer, which is at `pixel`. `frame_time` is in milliseconds.
data Desk { course: Course, run: Run, camera: Camera, grip: Grip, pixel: Vector, frame_time: F64 }

// The pointer takes up a nib that has written up to a step, and whose ink has dried.
fn desk_at(course: Course, at: Int, canvas: Vector, frame_rate: F64 = 60.0) -> Desk {
  var run = written_to(course, at)
  run.take_up_pen()
  camera = Camera.following(course.guide, at, canvas)
  pixel = camera.to_screen(course.guide.point_at(at))
  Desk { course, run, camera, grip: Grip(pixel, camera), pixel, frame_time: 1000.0 / frame_rate }
}

fn Desk.move_to(edit self, pixel: Vector) {
  @pixel = pixel
  @grip.move_to(pixel, @camera)
}

// A frame goes as it does on the stage, and the nib is twisted as the trial pen's was.
fn Desk.frame(edit self) {
  guide = @course.guide
  if @course.trial.dabs.get(@run.pen.at()) is some(dab) {
    @run.twist(dab.stroke.angle - @run.pen.angle)
  }

  _ = @run.advance(@course, @grip.place, @frame_time)
  wanted = Camera.following(guide, @run.pen.at(), @camera.size)
  @camera = @grip.slide_page(@camera, @camera.eased(wanted, @frame_time), @course, @run)
  if @run.phase != :writing { return }
  view = @camera.in_view()
  expect view.has(@run.nib(@course))
  for at in @run.pen.at()..min(@run.pen.at() + 20, guide.line_at(@run.pen.at()).end) {
    expect view.has(guide.steps[at].to)
  }
}

// Takes the pointer along the line to a step, at so many steps a second. It stays on the canvas,
// and no more than 45 steps ahead of the nib.
fn Desk.lead_to(edit self, end: Int, pace: F64) {
  var place = F64(@run.pen.at())
  deadline = @run.now + 60_000
  while place < F64(end) and @run.phase == :writing {
    expect @run.now < deadline
    place = min(place + pace * @frame_time / 1000.0, F64(min(end, @run.pen.at() + 45)))
    point = @course.guide.steps[max(0, place.round().to_int_clamped() - 1)].to
    if @camera.in_view().has(point) { @move_to(@camera.to_screen(point)) }
    @frame()
  }
}

// For two seconds, the pointer strays by up to `tremble` pixels each way from where it stopped.
fn Desk.keep_still(edit self, tremble: Int, edit chance: random.Rng) {
  (stop, end) = (copy @pixel, @run.now + 2000)
  while @run.now < end {
    [x, y] = [0, 1].map(_ => F64(chance.below(2 * tremble + 1) - tremble)) else panic("two")
    @move_to(stop + Vector { x, y })
    @frame()
  }

  @pixel = stop
}

// Moves the pointer by this much on the canvas, in some frames, and lets the nib catch up.
fn Desk.move_by(edit self, pixels: Vector, frames: Int) {
  for _ in 0..frames {
    @move_to(@pixel + pixels / F64(frames))
    @frame()
  }

  end = @run.now + 1000
  while @run.now < end { @frame() }
}

test "wherever a pointer stops, on any screen, the nib stops too and stays in view" (seed: u32) {
  set_time_limit(5m)
  var chance = random.new(seed)
  course = Course(folios.get(chance.below(7)) else own_folio(["mmmmmmmmmmmm"]))
  line = course.guide.lines[chance.below(course.guide.lines.size)]
  start = line.first + chance.below(line.end - line.first - 200)
  stop = start + 20 + chance.below(160)
  (pace, frame_rate) = (30.0 + 170.0 * chance.float(), [10.0, 30.0, 60.0, 120.0][chance.below(4)])
  var desk = desk_at(course, start, canvases[chance.below(canvases.size)], frame_rate: frame_rate)
  desk.lead_to(stop, pace)
  desk.keep_still(chance.below(2), edit chance)

  // A skid has its own way, and so does a nib that's sent back.
  if desk.run.pen.ink.smears() > 0 or desk.run.times_dry > 0 { return }
  rest = desk.run.pen.at()
  expect rest <= stop + 3

  // A pointer that has been round the tip of a stem is over the way in as well as the way out. And
  // on a slow screen, it's the page that may have made the pointer's last move.
  if course.guide.steps[rest].sweep == course.guide.steps[stop].sweep {
    expect F64(stop - rest) <= 3.0 + (if frame_rate < 60.0 { pace / frame_rate } else { 0.0 })
  }

  before = copy desk.grip.place
  desk.move_by(course.guide.steps[rest].heading() * 6.0, 1 + chance.below(6))
  expect desk.grip.place.distance_to(before) * desk.camera.scale <= 18.0
}

test "a tremble near the tip of a stem doesn't take the nib round it" {
  set_time_limit(120s)
  var chance = random.new(1)
  (course, canvas, frame_rate) =
    (Course(folios[0]), each(canvases[0], canvases[2]), each(10.0, 60.0))
  steps = course.guide.steps
  for tip in 1..course.guide.lines[0].end {
    if steps[tip].sweep == steps[tip - 1].sweep { continue }
    on_the_way = desk_at(course, tip - 50, canvas, frame_rate: frame_rate)
    for stop in tip - 8..tip {
      var desk = copy on_the_way
      desk.lead_to(stop, 160.0)
      desk.keep_still(1, edit chance)
      expect desk.run.pen.at() <= stop + 3
    }
  }
}

test "a page that has to slide under a still finger takes the nib no further, then or afterward" {
  var chance = random.new(1)
  var desk = desk_at(Course(folios[0]), 60, canvases[1])

  // The nib is taken up near the edge, before the page has glided to its place.
  desk.camera.center.x = desk.run.nib(desk.course).x + 170.0
  desk.grip = Grip(desk.camera.to_screen(desk.course.guide.point_at(95)), desk.camera)
  desk.pixel = desk.camera.to_screen(desk.grip.place)
  desk.keep_still(1, edit chance)
  rest = desk.run.pen.at()
  expect 92 <= rest <= 98
  expect desk.camera.to_page(desk.pixel).distance_to(desk.run.nib(desk.course)) > 30.0
  desk.move_by(desk.course.guide.steps[rest].heading() * 6.0, each(1, 6))
  expect rest < desk.run.pen.at() <= rest + 10

  // Once the line has turned from the edge, the finger has the nib under it again.
  desk.lead_to(230, 100.0)
  desk.keep_still(0, edit chance)
  expect desk.run.pen.at() == 230
}

test "a finger that stopped short of wet ink can finish the page on a phone" {
  var chance = random.new(1)
  var desk = desk_at(Course(folios[0]), 0, canvases[1])
  desk.lead_to(308, 160.0)
  desk.keep_still(1, edit chance)
  expect desk.run.pen.ink.smears() == 0
  while desk.run.phase != :finished {
    expect desk.run.now < 300_000
    at = desk.run.pen.at()
    if desk.run.is_waiting() {
      desk.keep_still(0, edit chance)
      desk.move_to(desk.camera.to_screen(desk.run.nib(desk.course)))
      desk.run.take_up_pen()
    }

    short_of_wet_ink = wet_crossing(desk.course, desk.run)?.at else (at + 60)
    desk.lead_to(min(short_of_wet_ink - 4, desk.course.guide.line_at(at).end), 160.0)
    desk.frame()
  }

  expect desk.run.pen.ink.smears() == 0 and desk.run.times_dry == 0
}
