// Plays the game in a tab, for the page tests. scribe.tests plays a run with no browser.
import test_tabs { BrowserTab, TestColor, becomes_true, css, in_row, open_tab, role, wait }
import ./camera { Camera }
import ./course { Course }
import ./folios { Folio, folios }
import ./guide { Guide }
import ./ink { Dab }
import ./paint/sheet { sheet_of }
import ./stroke { turn_between }
import ./vector { Vector }

pub const fresh_dry_ink = TestColor { r: 30, g: 22, b: 30, a: 255 }
pub const full_nib = "10.0 in the nib + 0.0 on the page = 10 drops"

// Ink may be wet or dry, and a bare place may have the guide on it. A stroke's edge is neither.
pub fn is_ink(color: TestColor) -> Bool { color.r < 110 and color.g < 100 }
pub fn is_bare(color: TestColor) -> Bool { color.r > 160 }

// Where the thickest of these strokes begins, which is the surest place to find their color.
pub fn thickest(dabs: [Dab]) -> Vector {
  dabs.max_by(dab => dab.ink)?.stroke.from else panic("there are strokes")
}

// `at` is the step that the pointer has been taken to, and `angle` is where the wheel has left the
// nib.
pub type Player {
  pub readonly tab: BrowserTab,
  pub readonly course: Course,
  pub at: Int = 0,
  angle: F64 = 40.0,
}

// Joins a race that has just begun in this tab, once the page has glided into place.
pub fn Player.new(tab: BrowserTab, folio: Folio) -> Player {
  wait(2s)
  Player { tab, course: Course(folio) }
}

// In a window as wide and low as this a whole line fits, so the page keeps still.
pub fn open_game(address: Str = "/") -> BrowserTab {
  tab = open_tab(address)
  tab.resize(1500, 480)
  tab.set_frame_rate(10)
  tab
}

pub fn start_first_folio() -> Player {
  tab = open_game()
  tab.click("Take up the pen")
  Player(tab, folios[0])
}

// Begins a race from the list.
pub fn begin(tab: BrowserTab, folio: Folio) -> Player {
  if folio.is_own() {
    tab.click("Your own words")
    tab.type("What shall the page say?", folio.title())
    tab.click("Rule the page")
  } else {
    tab.click(css(".folio", showing: folio.title()))
  }

  Player(tab, folio)
}

// Opens a kept page from the list.
pub fn see(tab: BrowserTab, title: Str) {
  tab.click(in_row(title, "See your page"))
  expect tab.is_visible("The page is written")
  expect tab.is_visible(role(:img, "A page that reads: {title}"))
}

// Saves the finished page that's showing, and returns its PNG.
pub fn saved_picture(tab: BrowserTab) -> List<u8> {
  earlier = tab.downloads().size
  tab.click("Save the page")
  expect becomes_true(10s, () => tab.downloads().size > earlier)
  tab.downloads()[earlier].body
}

// The records from before there were marks, and those since.
pub fn stored_records(tab: BrowserTab) -> List<Text?> {
  ["records", "marked-records"].map(key => tab.stored(:local, key))
}

// The mark and its parts on a finished page.
pub fn verdict(tab: BrowserTab) -> Text { tab.texts(css(".verdict p"))[0] }

pub fn mark_shown(tab: BrowserTab) -> Int {
  verdict(tab).cut(':').0.strip_prefix("Hand ")?.to_int() else panic("the page has a mark")
}

fn canvas_size(tab: BrowserTab) -> Vector {
  box = tab.bounding_box(css("canvas"))
  Vector { x: box.width, y: box.height }
}

// The color of a place on the page, while the whole sheet is showing.
pub fn color_on_sheet(tab: BrowserTab, course: Course, point: Vector) -> TestColor {
  color_on_guide(tab, course.guide, point)
}

pub fn color_on_guide(tab: BrowserTab, guide: Guide, point: Vector) -> TestColor {
  pixel = Camera.fitting(sheet_of(guide).grown(60.0), canvas_size(tab)).to_screen(point)
  tab.color_at(css("canvas"), pixel.x, pixel.y)
}

pub fn Player.pixel_of(self, point: Vector) -> Vector {
  Camera.following(@course.guide, @at, canvas_size(@tab)).to_screen(point)
}

pub fn Player.color_of(self, point: Vector) -> TestColor {
  pixel = @pixel_of(point)
  @tab.color_at(css("canvas"), pixel.x, pixel.y)
}

// The place that's this far to the right of a step.
pub fn Player.beside(self, at: Int, distance: F64 = 0.0) -> Vector {
  step = @course.guide.steps[at]
  step.from + step.heading().quarter_turned() * distance
}

pub fn Player.color_beside(self, at: Int, distance: F64 = 0.0) -> TestColor {
  @color_of(@beside(at, distance: distance))
}

pub fn Player.point_at(self, point: Vector) {
  pixel = @pixel_of(point)
  @tab.point_at(css("canvas"), pixel.x, pixel.y)
}

pub fn Player.click_at(self, point: Vector) {
  @point_at(point)
  @tab.pointer_down()
  @tab.pointer_up()
}

pub fn Player.take_up_pen(self) { @click_at(@beside(@at)) }

// Leads the nib along the guide, 16 steps at a time, to a step on the same line.
pub fn Player.trace_to(edit self, end: Int, pace: Duration = 200ms) {
  while @at < end {
    next = min(@at + 16, end)
    @point_at(@course.guide.steps[next - 1].to)
    wait(pace)
    @at = next
  }
}

pub fn Player.hold_key(self, key: Str, time: Duration) {
  @tab.key_down(key)
  wait(time)
  @tab.key_up(key)
}

// Turns the wheel, which brings the nib to an angle in the next frame.
pub fn Player.twist_to(edit self, angle: F64) {
  turn = turn_between(@angle, angle)
  if turn != 0.0 { @tab.scroll_by(css("canvas"), 0.0, -turn / 0.12) }
  @angle = angle
}

pub fn Player.advice(self) -> Text { @tab.texts(css(".bottom-bar p")).join("") }
pub fn Player.ink_sum(self) -> Text { @tab.texts(css(".ink-sum")).join("") }
pub fn Player.figures(self) -> List<Text> { @tab.texts(css(".figures dd")) }
pub fn Player.mark_so_far(self) -> Text { @figures()[3] }

// There are two ways to write. Choose this one if the mark and the seals don't have to be exact. It
// goes by what the page advises, as a newcomer would, and twists with the keys only at a shut gate.
pub fn Player.write_page_as_advised(edit self) {
  for line in copy @course.guide.lines {
    @take_up_pen()
    @write_as_advised(line.end)
    wait(1s)
  }
}

// Writes up to a step on the same line. The nib is put back to its first angle after each gate.
pub fn Player.write_as_advised(edit self, end: Int) {
  while @at < end {
    stop = min(@at + 32, end)
    @trace_to(stop, pace: 100ms)
    if ["Follow", "Lay"].any(word => @advice().starts_with(word)) { continue }
    while @advice().starts_with("Blue ink") { wait(300ms) }
    if @course.gates.any(gate => stop - 32 <= gate.at < stop) { @twist_through_gate() }
  }

  wait(1s)
}

fn Player.twist_through_gate(self) {
  var turns = 0
  while @advice().starts_with("This gate") {
    @hold_key("d", 100ms)
    turns += 1
  }

  wait(600ms)
  @hold_key("a", 100ms * turns)
}

// Choose this way if the strokes' widths or the mark matter. It turns the wheel to an angle for
// each step, such as scribe.tests' `trial_angle` for a fair hand.
pub fn Player.write_page_at_angles(edit self, angle_at: fn(Course, Int) -> F64) {
  for line in copy @course.guide.lines {
    @take_up_pen()
    @write_at_angles(line.end, angle_at)
    wait(1500ms)
  }
}

// Writes up to a step on the same line, and waits for wet ink.
pub fn Player.write_at_angles(edit self, end: Int, angle_at: fn(Course, Int) -> F64) {
  while @at < end {
    is_at_gate = @course.gate_on(@at) is not none
    @twist_to(angle_at(@course, @at))
    @trace_to(min(min(@at + 12, end), @course.next_gate(@at + 1)?.at else end), pace: 100ms)
    if is_at_gate { wait(200ms) }
    while @advice().starts_with("Blue ink") { wait(300ms) }
  }

  wait(500ms)
}
