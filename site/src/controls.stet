// What the player's hands are doing, with a mouse, a keyboard, a stylus or fingers.
import ./camera { Camera }
import ./game
import ./holds { Control, Holds }
import ./pointers { Pointers, pixel_of }
import ./steering
import ./vector { Vector }

const degrees_per_ms = 0.15
const degrees_per_wheel_pixel = 0.12

// The arrow keys point this far ahead of the nib.
const arrow_reach = 38.0

var held = Holds()
var pointers = Pointers()

// How far the wheel has asked the nib to turn, and it hasn't yet.
var wheel_turn = 0.0

pub fn press_button(control: Control, event: PointerEvent) { @held.press_button(control, event) }
pub fn release_button(event: PointerEvent) { @held.release_button(event) }

pub fn nudge(control: Control) {
  @wheel_turn += if control == :clockwise { -15.0 } else { 15.0 }
}

pub fn press_key(event: KeyEvent) {
  if not game.is_racing or event.ctrl or event.meta or event.alt { return }
  control = @held.press_key(event) else return
  event.prevent_default()
  if event.repeat { return }
  if control is :left | :right | :up | :down {
    @pointers.give_way()
    game.take_up_pen()
  }
}

pub fn release_key(event: KeyEvent) { @held.release_key(event) }

pub fn press_pointer(event: PointerEvent, camera: Camera) {
  if not @pointers.press(event, camera) { return }
  :racing(race) = game.desk else return
  pressed = camera.to_page(pixel_of(event))
  if pressed.distance_to(race.run.nib(game.course)) <= steering.reach { game.take_up_pen() }
}

pub fn move_pointer(event: PointerEvent, camera: Camera) { @pointers.move(event, camera) }
pub fn lift_pointer(event: PointerEvent) { @pointers.lift(event) }
pub fn lose_pointer(event: PointerEvent) { @pointers.lose(event) }

pub fn turn_wheel(event: PointerEvent) {
  if not game.is_racing or event.ctrl { return }
  event.prevent_default()
  @wheel_turn -= event.dy * degrees_per_wheel_pixel
}

// A key that's let go in another window is never reported.
task rest_when_away {
  loop {
    await Window.wait_for(["blur"])
    @held = Holds()
    game.pause()
  }
}

// Nor is the release of a button that went away with the race while it was held.
task let_go_between_races {
  restart on game.is_racing

  @held = Holds()
}

fn arrows() -> Vector { Vector { x: axis(:left, :right), y: axis(:up, :down) } }

// Where on the page the player is steering to.
pub fn aim() -> Vector? {
  :racing(race) = game.desk else return none
  if arrows() == Vector {} { return @pointers.place() }
  game.course.guide.point_at(race.run.pen.at()) + arrows().unit() * arrow_reach
}

// The camera goes on from `camera` to `eased`, unless a pointer that's steering holds it back.
pub fn next_camera(camera: Camera, eased: Camera) -> Camera {
  edit grip = @pointers.grip() else return eased
  if game.desk is :racing(race) and arrows() == Vector {} {
    return grip.slide_page(camera, eased, game.course, race.run)
  }

  grip.let_slide(eased)
  eased
}

// How many degrees the nib turns in this many milliseconds. A notch of the wheel is spread over
// several frames, so that it leaves no step in the stroke.
pub fn take_twist(time: F64) -> F64 {
  by_wheel = @wheel_turn * min(1.0, time / 70.0)
  @wheel_turn -= by_wheel
  by_wheel + axis(:clockwise, :anticlockwise) * degrees_per_ms * time
}

fn axis(less: Control, more: Control) -> F64 {
  (if @held.has(more) { 1.0 } else { 0.0 }) - (if @held.has(less) { 1.0 } else { 0.0 })
}
