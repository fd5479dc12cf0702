// Which controls are being held, by keys or by the buttons on the screen.

pub type Control = left | right | up | down | anticlockwise | clockwise

// A key goes by what it types, since the game names A and D. Failing that it goes by its place, so
// that twisting is also under the left hand in any layout.
table control_of(typed: Str, code: Str) -> Control? {
  "a" or "A" | _            => :anticlockwise
  "d" or "D" | _            => :clockwise
  _          | "KeyA"       => :anticlockwise
  _          | "KeyD"       => :clockwise
  _          | "ArrowLeft"  => :left
  _          | "ArrowRight" => :right
  _          | "ArrowUp"    => :up
  _          | "ArrowDown"  => :down
  _          | _            => none
}

// Several can hold a control at once, and each lets go only for itself. A key is known by its
// place, since what it types can change while it's down.
type Holder = key(code: Text) | pointer(id: Int)

pub type Holds { held: Map<Holder, Control> = Map() }

pub fn Holds.new() -> Holds { Holds {} }
pub fn Holds.has(self, control: Control) -> Bool { @held.any((_, it) => it == control) }

// Returns the key's control, if it has one.
pub fn Holds.press_key(edit self, event: KeyEvent) -> Control? {
  control = try control_of(event.key, event.code)
  if not event.repeat { @held[:key(event.code)] = control }
  control
}

pub fn Holds.release_key(edit self, event: KeyEvent) { @held.swap_remove(:key(event.code)) }

pub fn Holds.press_button(edit self, control: Control, event: PointerEvent) {
  @held[:pointer(event.id)] = control
}

pub fn Holds.release_button(edit self, event: PointerEvent) {
  @held.swap_remove(:pointer(event.id))
}
