// Which controls are being held, by keys or by the buttons on the screen.

pub type Control = left | right | up | down | anticlockwise | clockwise

// Keys go by their place on the keyboard, so that twisting is under the left hand in any layout.
table control_of(code: Str) -> Control? {
  "ArrowLeft"  => :left
  "ArrowRight" => :right
  "ArrowUp"    => :up
  "ArrowDown"  => :down
  "KeyA"       => :anticlockwise
  "KeyD"       => :clockwise
  else         => none
}

// A control can be held by its key and by its button at once, and each lets go only for itself.
type Holder = keyboard | button

pub type Holds { held: Set<(Control, Holder)> = Set() }

pub fn Holds.new() -> Holds { Holds {} }

pub fn Holds.has(self, control: Control) -> Bool {
  Holder.all.any(holder => @held.has((control, holder)))
}

// Returns the key's control, if it has one.
pub fn Holds.press_key(edit self, event: KeyEvent) -> Control? {
  control = try control_of(event.code)
  if not event.repeat { @held.add((control, :keyboard)) }
  control
}

pub fn Holds.release_key(edit self, event: KeyEvent) {
  if control_of(event.code) is some(control) { @held.swap_remove((control, :keyboard)) }
}

pub fn Holds.press_button(edit self, control: Control, _: PointerEvent) {
  @held.add((control, :button))
}

pub fn Holds.release_button(edit self, control: Control, _: PointerEvent) {
  @held.swap_remove((control, :button))
}
