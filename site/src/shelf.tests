import test_tabs { BrowserTab, becomes_true, css, in_row, open_blank_tab, role, wait }
import ./course { Course }
import ./folios { Folio, own_folio }
import ./manuscript { unmarked_file, written }
import ./scribe { trial_angle }
import ./player {
  Player, begin, color_on_sheet, fresh_dry_ink, mark_shown, open_game, saved_picture, see,
  stored_records, thickest,
}

with test_tabs

const warning = "This browser couldn't keep the page. Save it before you leave."
const longest_words = own_folio(["gggggggggggg", "gggggggggggg", "gggggggggggg"])

// As if they'd been finished on an earlier visit.
fn shelve(tab: BrowserTab, finished: [Folio]) {
  for folio in finished {
    tab.store_file("page/{folio.numeral}", written(folio).packed())
  }

  tab.reload()
}

fn offered(tab: BrowserTab) -> List<Text> { tab.texts(css(".folios li:has(.kept) i")) }

fn finish(tab: BrowserTab, folio: Folio) {
  var player = begin(tab, folio)
  player.write_page_as_advised()
  expect tab.is_visible("The page is written")
}

// Its figures, ink sum and buttons, and then the seals that were won.
fn results(tab: BrowserTab) -> List<Text> { tab.texts(css(".results, .earned b")) }

test "a finished page is kept as it was, until it's finished again" {
  set_time_limit(20m)
  tab = open_game()
  expect not tab.is_visible("See your page")

  // The first loop is taken without waiting.
  var player = begin(tab, folios[0])
  player.take_up_pen()
  player.trace_to(330)
  wait(2s)
  player.write_page_as_advised()
  (faster, smeared, picture) = (player.figures(), results(tab), saved_picture(tab))
  first_mark = mark_shown(tab)
  expect faster[2] == "1" and not tab.is_visible(warning)
  tab.press("backspace")
  tab.reload()
  expect offered(tab) == ["dip the quill"]
  see(tab, "dip the quill")
  expect results(tab) == smeared and tab.is_visible(role(:img, "Spotless, not won"))
  expect saved_picture(tab) == picture

  // The last flourish would still be blue, two seconds after a finish.
  wait(2s)
  flourish = thickest(player.course.trial.dabs[player.course.length() - 40..])
  expect color_on_sheet(tab, player.course, flourish).b <= 50

  tab.click("All pages")
  player = begin(tab, folios[0])
  player.take_up_pen()
  player.trace_to(160)
  tab.click("All pages")
  see(tab, "dip the quill")
  expect results(tab) == smeared and saved_picture(tab) == picture

  tab.click("Write it again")
  wait(2s)
  player.at = 0
  player.take_up_pen()
  wait(6s)
  player.write_page_as_advised()
  best_mark = max(first_mark, mark_shown(tab))
  (slower, spotless, records) = (player.figures(), results(tab), stored_records(tab))
  expect slower[0] > faster[0] and slower[2] == "0"
  tab.click("All pages")
  expect tab.texts(css(".folio"))[0] == "I dip the quill {faster[0]} Hand {best_mark}"
  see(tab, "dip the quill")
  wait(1s)
  expect results(tab) == spotless and stored_records(tab) == records
}

test "two tabs keep each other's pages, and own words have one place" {
  set_time_limit(20m)
  (first, second) = (open_game(), open_game())
  second.hide()
  finish(first, folios[0])
  first.click("All pages")
  records = stored_records(first)
  first.hide()
  second.show()
  finish(second, own_folio(["o i"]))
  for tab in [first, second] {
    tab.reload()
    expect offered(tab) == ["dip the quill", "o i"]
  }

  second.visit("/?words=hello")
  var player = Player(second, own_folio(["hello"]))
  player.write_page_as_advised()
  first.show()
  expect offered(first) == ["dip the quill", "hello"]
  see(first, "hello")
  expect results(first) == results(second)
  first.click("Copy a link for a friend")
  expect first.copied()?.ends_with("/?words=hello") == true
  expect stored_records(first) == records
}

fn see_all_seven(tab: BrowserTab) {
  for folio in folios + [longest_words] {
    see(tab, folio.title())
    tab.click("Show the faults")
    wait(100ms)
    tab.click("All pages")
  }
}

// slow/longest_words.sh runs this.
pub fn finish_longest_words(tab: BrowserTab) {
  shelve(tab, folios)

  // The window has to be this low for so long a line to fit.
  tab.resize(810, 280)
  finish(tab, longest_words)
  expect not tab.is_visible(warning)
  tab.reload()
  see_all_seven(tab)
}

test "the longest words open beside all six pages" {
  set_time_limit(5m)
  tab = open_game()
  shelve(tab, folios + [longest_words])
  see_all_seven(tab)

  // These pages were never raced here, so looking at them would be the only way to a record.
  expect stored_records(tab) == [none, none]
}

type FullShelf {}

FullShelf is Shelf {
  fn put(self, _key: Str, _contents: [u8]) -> Shelf.put { :refused }
}

test "with no room for a page, the finish warns and the records are saved"
    with Shelf = FullShelf {} {
  set_time_limit(10m)
  tab = open_game()
  shelve(tab, folios[..1])
  finish(tab, folios[1])
  expect tab.is_visible(warning)
  expect saved_picture(tab).size > 200_000
  (time, seals) = (tab.texts(css(".figures dd"))[0], tab.count(css(".earned")))
  mark = mark_shown(tab)
  tab.reload()
  expect tab.texts(css(".folios li"))[1] == "II oh my hand {time} Hand {mark}"
  expect seals > 0 and tab.count(css(".seal.won")) == seals
  see(tab, "dip the quill")
}

test "a full browser still has the page that a finish would have replaced" {
  set_time_limit(5m)
  tab = open_game()
  shelve(tab, [own_folio(["o"])])
  tab.set_storage_full(true)
  finish(tab, own_folio(["i"]))
  expect tab.is_visible(warning)
  tab.click("All pages")
  expect offered(tab) == ["o"]
  see(tab, "o")
  expect not tab.is_visible(warning)
  tab.reload()
  expect offered(tab) == ["o"] and tab.browser_messages() == []
}

test "a damaged page is absent until it's finished again, and spoils nothing else" {
  set_time_limit(10m)
  tab = open_game()
  records = `{"best":{"I":{"time":41250,"seals":["thrifty"]},"II":{"time":9000,"seals":[]}}}`
  tab.store(:local, "records", records)
  shelve(tab, folios[..2])
  var damaged = written(folios[0]).packed()
  damaged[damaged.size / 2] ^= 1
  for contents in [List<u8>(), "a blot".bytes, written(folios[1]).packed(), damaged] {
    tab.store_file("page/I", contents)
    tab.reload()
    expect tab.texts(css(".folios li"))[..2]
      == ["I dip the quill 41.2 s", "II oh my hand 9.0 s See your page"]
    see(tab, "oh my hand")
    expect tab.stored_file("page/I")?.body == contents
  }

  tab.click("All pages")
  finish(tab, folios[0])
  tab.click("All pages")
  expect offered(tab) == ["dip the quill", "oh my hand"]
}

test "a kept page VI at once takes the place of the trial pen's, which has the same words" {
  set_time_limit(120s)
  tab = open_game()
  shelve(tab, folios[5..])
  wait(12s)

  // The trial pen dips at every step, so only a player's ink grows pale.
  course = Course(folios[5])
  thick = written(folios[5]).dabs.filter(dab => dab.stroke.width() > 20.0)
  palest = thick.min_by(dab => dab.load)?.stroke.from else panic("it has thick strokes")
  expect color_on_sheet(tab, course, palest) == fresh_dry_ink
  see(tab, "before the nib runs dry")
  wait(200ms)
  expect color_on_sheet(tab, course, palest).r > 60
}

test "seven kept pages fit a small phone, and the last opens in view" {
  set_time_limit(120s)
  tab = open_blank_tab()
  tab.add_touch_screen()
  tab.resize(320, 640)
  tab.set_frame_rate(10)
  tab.visit("/")
  widest = own_folio(["mmmmmmmmmmmm"])
  shelve(tab, folios + [widest])
  expect offered(tab).size == 7
  expect not tab.overflows_horizontally(css("html, .panel, .folios button"))
  expect tab.bounding_boxes(css(".kept")).all(box => box.height >= 32.0)
  see(tab, widest.title())
  expect tab.bounding_box(css("canvas")).y == 0.0
}

test "what was stored before there were marks stays, and gains a mark only by being written" {
  set_time_limit(10m)
  tab = open_game()
  records = `{"best":{"I":{"time":19020,"seals":["swift","spotless","thrifty"]}}}`
  tab.store(:local, "records", records)
  tab.store_file("page/I", unmarked_file())
  tab.reload()
  expect tab.texts(css(".folio"))[0] == "I dip the quill 19.0 s"
    and tab.count(css(".seal.won")) == 3
  expect tab.name_of(css(".folios li:first-child .seal:not(.won)")) == "Fair, not won"

  see(tab, "dip the quill")
  expect tab.texts(css(".verdict")) == ["Not marked"]
  expect tab.texts(css(".figures dd")) == ["19.0 s", "53.2 s", "0", "0"]
  expect tab.is_visible("9.2 in the nib + 10.8 on the page = 20 drops")
  expect tab.texts(css(".earned b")) == ["Swift", "Spotless", "Thrifty"]
  tab.click("All pages")

  var player = begin(tab, folios[0])
  player.write_page_at_angles(trial_angle)
  mark = mark_shown(tab)
  tab.reload()
  expect tab.texts(css(".folio"))[0] == "I dip the quill 19.0 s Hand {mark}"
  expect tab.count(css(".seal.won")) == 4 and tab.stored(:local, "records") == records

  // A tab that's still running the old game finishes page II.
  tab.store(:local, "records", records.replace(`}}}`, `},"II":{"time":9000,"seals":[]}}}`))
  expect tab.texts(css(".folio"))[..2]
    == ["I dip the quill 19.0 s Hand {mark}", "II oh my hand 9.0 s"]
}

test "on a phone that's held sideways, a page opens with its mark in view" {
  set_time_limit(120s)
  tab = open_game()
  tab.resize(844, 340)
  shelve(tab, folios[..1])
  see(tab, "dip the quill")
  expect tab.is_focused("Next: oh my hand") and tab.bounding_box(css(".results h1")).y >= 0.0
}
