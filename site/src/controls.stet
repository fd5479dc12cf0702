// What the player's hands are doing, with a mouse, a keyboard or fingers.
import ./camera { Camera }
import ./game
import ./grip { Grip }
import ./steering
import ./vector { Vector }

const degrees_per_ms = 0.15
const degrees_per_wheel_pixel = 0.12

// The arrow keys point this far ahead of the nib.
const arrow_reach = 38.0

pub type Control = left | right | up | down | anticlockwise | clockwise

// Keys go by their place on the keyboard, so that twisting is under the left hand in any layout.
table control_of(code: Str) -> Control? {
  "ArrowLeft"  => :left
  "ArrowRight" => :right
  "ArrowUp"    => :up
  "ArrowDown"  => :down
  "KeyA"       => :anticlockwise
  "KeyD"       => :clockwise
  else         => none
}

data Pointer { id: Int, grip: Grip, is_finger: Bool }

// A control can be held by its key and by its button at once, and each lets go only for itself.
pub type Holder = keyboard | button

var held = Set<(Control, Holder)>()
var pointer: Pointer? = none

// How far the wheel has asked the nib to turn, and it hasn't yet.
var wheel_turn = 0.0

pub fn hold(control: Control, holder: Holder) { @held.add((control, holder)) }
pub fn release(control: Control, holder: Holder) { @held.swap_remove((control, holder)) }
fn is_held(control: Control) -> Bool { Holder.all.any(holder => @held.has((control, holder))) }

pub fn nudge(control: Control) {
  @wheel_turn += if control == :clockwise { -15.0 } else { 15.0 }
}

pub fn press_key(event: KeyEvent) {
  if game.screen != :racing or event.ctrl or event.meta or event.alt { return }
  control = control_of(event.code) else return
  event.prevent_default()
  if event.repeat { return }
  hold(control, :keyboard)
  if control is :left | :right | :up | :down {
    @pointer = none
    game.take_up_pen()
  }
}

pub fn release_key(event: KeyEvent) {
  if control_of(event.code) is some(control) { release(control, :keyboard) }
}

// The first finger on the page steers, and any others are ignored.
fn is_extra(event: PointerEvent) -> Bool {
  @pointer is some(first) and first.is_finger and first.id != event.id
}

fn pixel_of(event: PointerEvent) -> Vector { Vector { x: event.x, y: event.y } }

fn steer_with(event: PointerEvent, camera: Camera) {
  @pointer = Pointer { id: event.id, grip: Grip(pixel_of(event), camera), is_finger: event.touch }
}

pub fn move_pointer(event: PointerEvent, camera: Camera) {
  if edit @pointer is some(steering_one) and steering_one.id == event.id {
    steering_one.grip.move_to(pixel_of(event), camera)
  } else if not is_extra(event) {
    steer_with(event, camera)
  }
}

pub fn press_pointer(event: PointerEvent, camera: Camera) {
  if game.screen != :racing or event.button != 0 or is_extra(event) { return }
  steer_with(event, camera)
  pressed = camera.to_page(pixel_of(event))
  if pressed.distance_to(game.run.nib(game.course)) <= steering.reach { game.take_up_pen() }
}

pub fn lose_pointer(event: PointerEvent) {
  if @pointer?.id == event.id { @pointer = none }
}

pub fn turn_wheel(event: PointerEvent) {
  if game.screen != :racing or event.ctrl { return }
  event.prevent_default()
  @wheel_turn -= event.dy * degrees_per_wheel_pixel
}

// A key that's let go in another window is never reported.
task rest_when_away {
  loop {
    await Window.wait_for(["blur"])
    @held.clear()
    game.pause()
  }
}

// Nor is the release of a button that went away with the race while it was held.
task let_go_between_races {
  restart on game.screen

  @held.clear()
}

fn arrows() -> Vector { Vector { x: axis(:left, :right), y: axis(:up, :down) } }

// Where on the page the player is steering to.
pub fn aim() -> Vector? {
  if arrows() == Vector {} { return @pointer?.grip.place }
  game.course.guide.point_at(game.run.pen.at()) + arrows().unit() * arrow_reach
}

// The next frame's camera, which would go from `camera` to `eased` with no pointer on the page.
pub fn slide_page(camera: Camera, eased: Camera) -> Camera {
  if edit @pointer is some(steering_one) {
    if arrows() == Vector {} {
      return steering_one.grip.slide_page(camera, eased, game.course, game.run)
    }

    steering_one.grip.let_slide(eased)
  }

  eased
}

// How many degrees the nib turns in this many milliseconds. A notch of the wheel is spread over
// several frames, so that it leaves no step in the stroke.
pub fn take_twist(time: F64) -> F64 {
  by_wheel = @wheel_turn * min(1.0, time / 70.0)
  @wheel_turn -= by_wheel
  by_wheel + axis(:clockwise, :anticlockwise) * degrees_per_ms * time
}

fn axis(less: Control, more: Control) -> F64 {
  (if is_held(more) { 1.0 } else { 0.0 }) - (if is_held(less) { 1.0 } else { 0.0 })
}
