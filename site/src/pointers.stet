// Which of the pointers that are on the sheet leads the nib.
import ./camera { Camera }
import ./grip { Grip }
import ./vector { Vector }

data Leader { id: Int, grip: Grip, is_finger: Bool }

// These sets have the ids of the styluses that are down, and of the touches that are down and have
// never been on the sheet together with one.
pub type Pointers {
  leader: Leader? = none,
  styluses: Set<Int> = Set(),
  free_touches: Set<Int> = Set(),
}
  claim @styluses.is_empty() or @free_touches.is_empty()
  // So no touch leads while a stylus is down.
  claim if @leader is some(leader) and leader.is_finger { @free_touches.has(leader.id) }

pub fn Pointers.new() -> Pointers { Pointers {} }

pub fn pixel_of(event: PointerEvent) -> Vector { Vector { x: event.x, y: event.y } }

// Where on the page the leader is pointing.
pub fn Pointers.place(self) -> Vector? { @leader?.grip.place }

// The leader's grip on the page, which the page slides by.
pub fn Pointers.grip(self) -> edit Grip? { (try @leader).grip }

// The first free touch leads, and keeps out any other pointer but a stylus that's put down.
fn Pointers.may_lead(self, event: PointerEvent) -> Bool {
  if event.touch and not @free_touches.has(event.id) { return false }
  not (@leader is some(first) and first.is_finger and first.id != event.id)
}

fn Pointers.lead_with(edit self, event: PointerEvent, camera: Camera) {
  proved require @may_lead(event)

  @leader = Leader { id: event.id, grip: Grip(pixel_of(event), camera), is_finger: event.touch }
}

fn Pointers.put_stylus_down(edit self, id: Int) {
  @styluses.add(id)
  @free_touches.clear()
  if @leader is some(leader) and leader.is_finger { @leader = none }
}

// Returns whether this press may take up the nib.
pub fn Pointers.press(edit self, event: PointerEvent, camera: Camera) -> Bool {
  // A stylus is never locked out, and no touch gets in while one is down.
  claim if event.pen and not event.touch and event.button == 0 {
    result and @leader?.id == event.id and @styluses.has(event.id)
  }

  claim if event.touch and not event.pen and not old @styluses.is_empty() {
    not result and identical(self, old self)
  }

  if event.pen { @put_stylus_down(event.id) }
  if event.touch and @styluses.is_empty() { @free_touches.add(event.id) }
  if event.button != 0 or not @may_lead(event) { return false }
  @lead_with(event, camera)
  true
}

pub fn Pointers.move(edit self, event: PointerEvent, camera: Camera) {
  // Only a new press frees a touch.
  claim every id in @free_touches { (old @free_touches).has(id) }

  // A stylus may have been put down beside the sheet.
  if event.pen and event.pressure > 0.0 { @put_stylus_down(event.id) }
  if edit @leader is some(leader) and leader.id == event.id {
    leader.grip.move_to(pixel_of(event), camera)
  } else if @may_lead(event) {
    @lead_with(event, camera)
  }
}

// A stylus that's lifted hovers, as a mouse does.
pub fn Pointers.lift(edit self, event: PointerEvent) {
  claim identical(@free_touches, old @free_touches)

  @styluses.swap_remove(event.id)
}

// The pointer has left the sheet, or the browser has taken it over.
pub fn Pointers.lose(edit self, event: PointerEvent) {
  claim every id in @free_touches { (old @free_touches).has(id) }

  @styluses.swap_remove(event.id)
  @free_touches.swap_remove(event.id)
  if @leader?.id == event.id { @leader = none }
}

// No pointer leads until one of them moves.
pub fn Pointers.give_way(edit self) { @leader = none }
