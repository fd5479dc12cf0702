// Which of the pointers that are on the sheet leads the nib.
import ./camera { Camera }
import ./course { Course }
import ./grip { Grip }
import ./run { Run }
import ./vector { Vector }

data Leader { id: Int, grip: Grip, is_finger: Bool }

pub type Pointers { leader: Leader? = none }

pub fn Pointers.new() -> Pointers { Pointers {} }

pub fn pixel_of(event: PointerEvent) -> Vector { Vector { x: event.x, y: event.y } }

// Where on the page the leader is pointing.
pub fn Pointers.place(self) -> Vector? { @leader?.grip.place }

// The first finger on the page steers, and any others are ignored.
fn Pointers.may_lead(self, event: PointerEvent) -> Bool {
  not (@leader is some(first) and first.is_finger and first.id != event.id)
}

fn Pointers.lead_with(edit self, event: PointerEvent, camera: Camera) {
  @leader = Leader { id: event.id, grip: Grip(pixel_of(event), camera), is_finger: event.touch }
}

// Returns whether this press may take up the nib.
pub fn Pointers.press(edit self, event: PointerEvent, camera: Camera) -> Bool {
  if event.button != 0 or not @may_lead(event) { return false }
  @lead_with(event, camera)
  true
}

pub fn Pointers.move(edit self, event: PointerEvent, camera: Camera) {
  if edit @leader is some(leader) and leader.id == event.id {
    leader.grip.move_to(pixel_of(event), camera)
  } else if @may_lead(event) {
    @lead_with(event, camera)
  }
}

pub fn Pointers.lift(edit self, _: PointerEvent) {}

// The pointer has left the sheet, or the browser has taken it over.
pub fn Pointers.lose(edit self, event: PointerEvent) {
  if @leader?.id == event.id { @leader = none }
}

// No pointer leads until one of them moves.
pub fn Pointers.give_way(edit self) { @leader = none }

pub fn Pointers.slide_page(
  edit self,
  camera: Camera,
  eased: Camera,
  course: Course,
  run: Run,
) -> Camera {
  if edit @leader is some(leader) {
    leader.grip.slide_page(camera, eased, course, run)
  } else {
    eased
  }
}

pub fn Pointers.let_slide(edit self, camera: Camera) {
  if edit @leader is some(leader) { leader.grip.let_slide(camera) }
}
