type Tool = mouse | stylus | thumb | finger | palm

// A pointer that's up goes down, and one that's down goes up. `arrow` is an arrow key's press.
type Deed = press_or_lift(Tool) | move(Tool) | lose(Tool) | arrow

fn is_touch(tool: Tool) -> Bool { tool is :thumb | :finger | :palm }

// A tool keeps its id, as it does in some browsers. Each event is at a new place.
fn event_of(tool: Tool, number: Int) -> PointerEvent {
  PointerEvent { id: Int(tool), touch: is_touch(tool), pen: tool == :stylus, x: F64(number) * 50.0 }
}

// `resting` has the touches that have been on the sheet together with the stylus.
fn expect_stylus_first(deeds: [Deed]) {
  var pointers = Pointers(), down = Set<Tool>(), resting = Set<Tool>()
  var leader: (Tool, Vector)? = none
  for number, deed in deeds {
    tool = match deed {
      :press_or_lift(it) | :move(it) | :lose(it) => it
      :arrow => {
        pointers.give_way()
        leader = none
        continue
      }
    }

    event = event_of(tool, number)
    is_press = deed is :press_or_lift(_) and not down.has(tool)
    is_move = deed is :move(_) and (down.has(tool) or not is_touch(tool))
    if is_press { down.add(tool) }
    if down.has(:stylus) {
      resting = Set.of(Tool.all.filter(it => is_touch(it) and down.has(it)))
    }

    if leader is some((it, _)) and resting.has(it) { leader = none }
    may_lead =
      not resting.has(tool) and not (leader is some((it, _)) and is_touch(it) and it != tool)

    if is_press {
      expect pointers.press(event, Camera {}) == may_lead
    } else if is_move {
      pointers.move(event, Camera {})
    } else if deed is not :move(_) {
      // A touch that's lifted leaves the sheet, where a mouse or a stylus hovers.
      if deed is :press_or_lift(_) { pointers.lift(event) }
      if deed is :lose(_) or is_touch(tool) {
        pointers.lose(event)
        if leader?.0 == tool { leader = none }
      }

      down.swap_remove(tool)
      resting.swap_remove(tool)
    }

    if (is_press or is_move) and may_lead { leader = (tool, pixel_of(event)) }
    expect pointers.place() == leader?.1
  }
}

test "a stylus comes before any touch, and then the first finger does" (deeds: List<Deed>) {
  expect_stylus_first(deeds)
}

test "a stylus, a hand and a finger may come and go in any order" {
  deeds = [Tool.stylus, :palm, :finger].flat_map(it => [Deed.press_or_lift(it), :move(it)])
  for order in 0..6.pow(6) {
    expect_stylus_first(List.filled_by(6, turn => deeds[order / 6.pow(turn) % 6]))
  }
}

test "a stylus that slides on to the sheet comes before a touch, and one that hovers doesn't" {
  pressure = each(0.0, 0.5)
  (palm, stylus) = (event_of(:palm, 1), PointerEvent { ..event_of(:stylus, 2), pressure })
  var pointers = Pointers()
  expect pointers.press(palm, Camera {})
  pointers.move(stylus, Camera {})
  pointers.move(palm, Camera {})
  expect pointers.place() == pixel_of(if pressure > 0.0 { stylus } else { palm })
}
