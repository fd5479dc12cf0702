// Own words open plainly in the browser, and everything else keeps its flourishes.
import test_tabs { BrowserTab, TestColor, css, wait }
import ./course { Course }
import ./folios { folios, own_folio }
import ./guide { Guide }
import ./manuscript { flourished_page }
import ./paint/sheet { sheet_of }
import ./picture { Picture }
import ./player {
  Player, begin, color_on_guide, fresh_dry_ink, full_nib, is_ink, open_game, saved_picture, see,
  thickest, verdict,
}
import ./scribe { trial_angle }
import ./vector { Vector }

with test_tabs

fn is_gold(color: TestColor) -> Bool { color.r > 170 and 120 < color.g < 190 and color.b < 100 }

fn middle_of(guide: Guide, accent: Int) -> Vector {
  guide.accents[accent].from.toward(guide.accents[accent].to, 0.5)
}

// The nib is taken up where the player's course starts, and lays ink along its first 96 steps.
fn expect_start(edit player: Player) {
  expect player.ink_sum() == full_nib
  player.at = 0
  player.take_up_pen()
  player.trace_to(96)
  wait(4s)
  expect player.ink_sum() != full_nib
  expect is_ink(player.color_of(thickest(player.course.trial.dabs[..70])))
}

test "hello begins at its h, and has no ink above its letters on the sheet or in the picture" {
  set_time_limit(5m)
  tab = open_game()
  var player = begin(tab, own_folio(["hello"]))
  guide = copy player.course.guide

  // The line is 838 wide, and the h begins 56 in.
  expect guide.point_at(0).distance_to(Vector { x: -418.2, y: -4.0 }) < 0.001
  expect player.ink_sum() == full_nib
  player.write_page_at_angles(trial_angle)
  expect player.figures()[1] == "15.1 s"
  wait(4s)

  // The letters are 232 high, and the red frame is 90 above them.
  sheet = sheet_of(guide)
  expect sheet.top.is_near(-462.0, 0.5)
  saved = Picture(saved_picture(tab), sheet)
  for x in -410..410 by 10 {
    for y in -310..=-250 by 10 {
      expect not is_ink(saved.color_of(Vector { x: F64(x), y: F64(y) }))
    }

    expect not is_ink(color_on_guide(tab, guide, Vector { x: F64(x), y: -280.0 }))
  }

  for dab in player.course.trial.dabs.filter(it => it.stroke.step % 50 == 0) {
    if dab.stroke.width() < 18.0 { continue }
    expect is_ink(saved.color_of(dab.stroke.to))
    expect is_ink(color_on_guide(tab, guide, dab.stroke.to))
  }
}

test "a link's three lines are raced plainly, with their gold in its place" {
  set_time_limit(15m)
  tab = open_game("/?words=happy-birthday-anna")
  var player = Player(tab, own_folio(["happy", "birthday", "anna"]))
  player.write_page_at_angles(trial_angle)
  expect player.figures()[1..] == ["51.7 s", "0", "0"]

  // The i is 204 into a line that's 1,316 wide, and the t is 410 in.
  saved = Picture(saved_picture(tab), sheet_of(player.course.guide))
  expect is_gold(saved.color_of(Vector { x: -423.8, y: 254.0 }))
  expect is_gold(saved.color_of(Vector { x: -200.0, y: 294.5 }))
}

test "the shortest page shows whole on a small phone, with its dot" {
  set_time_limit(5m)
  tab = open_game()
  var player = begin(tab, own_folio(["i"]))
  player.write_page_at_angles(trial_angle)
  tab.resize(320, 640)
  wait(3s)
  guide = player.course.guide
  expect is_gold(color_on_guide(tab, guide, middle_of(guide, 0)))
  box = tab.bounding_box(css("canvas"))
  expect box.y == 0.0 and box.height <= 640.0 and not tab.overflows_horizontally(css("html"))

  // There's vellum just inside each corner of the sheet, and nothing just outside it.
  for (margin, opacity) in [(-20.0, 255), (20.0, 0)] {
    edge = sheet_of(guide).grown(margin)
    for corner in [Vector { x: edge.left, y: edge.top }, Vector { x: edge.right, y: edge.bottom }] {
      expect color_on_guide(tab, guide, corner).a == opacity
    }
  }
}

test "own words that are started over begin in the same way" {
  set_time_limit(5m)
  var player = begin(open_game(), own_folio(["old hat"]))
  expect_start(edit player)
  player.tab.click("Start over")
  wait(2s)
  expect_start(edit player)
}

test "page I has its flourish, and the same words of one's own don't, before it or after" {
  set_time_limit(5m)
  tab = open_game()
  for folio in [own_folio(folios[0].lines), folios[0], own_folio(folios[0].lines)] {
    var player = begin(tab, folio)
    expect_start(edit player)
    tab.click("All pages")
  }

  // The writing beside the list is as far as the big flourish's loop.
  wait(4s)
  title = Course(folios[5])
  crown = thickest(title.trial.dabs[..300])
  expect color_on_guide(tab, title.guide, crown) == fresh_dry_ink
}

test "own words that were kept with flourishes keep them, and are written again without" {
  set_time_limit(5m)
  lines: List<Text> = ["dip the", "quill"]
  (page, guide) = (flourished_page(lines), Guide(lines, :flourished))
  tab = open_game()
  tab.resize(1500, 900)
  tab.store_file("page/", page.packed())
  tab.reload()
  see(tab, "dip the quill")
  wait(3s)
  expect tab.texts(css(".figures dd")) == ["27.5 s", "40.3 s", "0", "0"]
  expect verdict(tab) == "Hand 100: 100% true, 0 kinks, 0 smears"

  // The gold is still over its letters, and the sheet still has room for the big flourish.
  saved = Picture(saved_picture(tab), sheet_of(guide))
  crown = thickest(page.dabs[..300])
  expect is_ink(color_on_guide(tab, guide, crown)) and is_ink(saved.color_of(crown))
  for dot in [middle_of(guide, 0), middle_of(guide, 2)] {
    expect is_gold(color_on_guide(tab, guide, dot)) and is_gold(saved.color_of(dot))
  }

  tab.resize(1500, 480)
  match each("button", "key", "list") {
    "button" => tab.click("Write it again")
    "key" => tab.press("backspace")
    else => {
      tab.click("All pages")
      tab.click(css(".folio", showing: "own words"))
    }
  }

  var player = Player(tab, own_folio(lines))
  expect_start(edit player)
  expect tab.stored_file("page/")?.body == page.packed()
}
