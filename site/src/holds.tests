// These are places on a US keyboard.
table Place | code: Str {
  a         | "KeyA"
  d         | "KeyD"
  q         | "KeyQ"
  h         | "KeyH"
}

table Letter | typed: Str {
  small_a    | "a"
  capital_a  | "A"
  small_d    | "d"
  capital_d  | "D"
  small_q    | "q"
  russian    | "ф"
  dead       | "Dead"
}

type Twist = anticlockwise | clockwise
type Finger = thumb | index

// A key may type one thing as it goes down and another as it comes up, as it does if Shift changes.
type Deed = key_down(Place, Letter) | key_up(Place, Letter) | touch(Finger, Twist) | leave(Finger)

fn twist_of(place: Place, letter: Letter) -> Twist? {
  if letter.typed.lower_ascii() == "a" { return :anticlockwise }
  if letter.typed.lower_ascii() == "d" { return :clockwise }
  if place == :a { return :anticlockwise }
  if place == :d { :clockwise } else { none }
}

fn control_for(twist: Twist) -> Control { Control.from_name(twist.name) else panic("it's one") }

test "on any keyboard, the nib twists just while a key or button for that is held" (
  deeds: List<Deed>,
) {
  var holds = Holds(), keys = Map<Place, Twist?>(), fingers = Map<Finger, Twist>()
  for deed in deeds {
    match deed {
      :key_down(place, letter) => {
        _ = holds.press_key(KeyEvent {
          code: place.code,
          key: letter.typed,
          repeat: keys.has(place),
        })

        if not keys.has(place) { keys[place] = twist_of(place, letter) }
      }
      :key_up(place, letter) => {
        holds.release_key(KeyEvent { code: place.code, key: letter.typed })
        keys.swap_remove(place)
      }
      :touch(finger, twist) => if not fingers.has(finger) {
        holds.press_button(control_for(twist), PointerEvent { id: Int(finger) })
        fingers[finger] = twist
      }
      // It leaves the button that it's holding, or one that it only passed over.
      :leave(finger) => {
        holds.release_button(PointerEvent { id: Int(finger) })
        fingers.swap_remove(finger)
      }
    }

    for twist in Twist.all {
      is_held = keys.any((_, it) => it == twist) or fingers.any((_, it) => it == twist)
      expect holds.has(control_for(twist)) == is_held
    }
  }
}
