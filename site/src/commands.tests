import test_tabs { css, role, wait }
import ./player { full_nib, is_bare, open_game, start_first_folio }

with test_tabs

test "a pause stops the clock, the nib and the drying, until the nib is taken up" {
  set_time_limit(120s)
  var player = start_first_folio()
  player.take_up_pen()
  player.trace_to(160)
  player.tab.press("p")
  paused = (player.figures(), player.ink_sum())
  player.point_at(player.beside(180))
  wait(3s)
  expect player.advice() == "Paused. Take up the nib to go on."
  expect (player.figures(), player.ink_sum()) == paused
  expect player.color_beside(100).b == 226
  player.take_up_pen()
  wait(1s)
  expect player.figures()[0] == "3.0 s"
}

test "asking for help pauses the race" {
  set_time_limit(120s)
  player = start_first_folio()
  player.take_up_pen()
  player.tab.press("?")
  expect player.tab.is_visible(role(:dialog, "How to play"))
  wait(1s)
  player.tab.click("Close")
  expect player.figures()[0] == "0.0 s" and player.advice().starts_with("Paused")
}

test "the help says which touches of wet ink smear" {
  set_time_limit(120s)
  tab = open_game()
  tab.click("How to play")
  rule = css(".help p", showing: "Wet ink.")
  expect tab.has_text(rule, "Going back along a wet stem is safe, but cutting across it smears.")
}

test "the help opens at its start on a phone, and explains the hand" {
  set_time_limit(120s)
  tab = open_game()
  tab.resize(320, 640)
  tab.click("How to play")
  expect tab.bounding_box(css(".help p", showing: "Steer.")).y > 0.0 and tab.is_focused("Close")
  for words in ["true", "pale edge", "kink", "Fair", "under 50", "faults"] {
    expect tab.has_text(css(".help p", showing: "Hand."), words)
  }
}

test "starting over wipes the page, and leaving it half written records nothing" {
  set_time_limit(120s)
  var player = start_first_folio()
  player.take_up_pen()
  player.trace_to(160)
  player.tab.press("backspace")
  wait(100ms)
  expect player.figures() == ["0.0 s", "level", "0", "–"]
  expect player.ink_sum() == full_nib
  expect is_bare(player.color_beside(100))
  player.tab.click("All pages")
  expect player.tab.texts(css(".folios li"))[0] == "I dip the quill"
}

test "Backspace on the list does nothing" {
  set_time_limit(120s)
  tab = open_game()
  list = tab.screen()
  tab.press("backspace")
  wait(200ms)
  expect tab.screen() == list and tab.is_visible("Take up the pen")
}

test "muting is remembered" {
  set_time_limit(120s)
  tab = start_first_folio().tab
  tab.click("Mute")
  tab.reload()
  tab.click("Take up the pen")
  expect tab.is_visible("Unmute")
  tab.press("m")
  expect tab.is_visible("Mute")
}
