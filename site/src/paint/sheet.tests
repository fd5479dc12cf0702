import ../stroke { nib_width }

test "each dot and crossbar is inside the red frame, even with no flourish above it" {
  guide = Guide([Text(each("i", "j", "t", "x"))], :plain)
  [accent] = guide.accents else panic("the letter has one")
  clear_of_frame = sheet_of(guide).grown(-140.0 - nib_width)
  expect clear_of_frame.has(accent.from) and clear_of_frame.has(accent.to)
}
