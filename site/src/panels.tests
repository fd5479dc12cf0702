import test_tabs { BrowserTab, css, role }
import ./player {
  begin, color_on_sheet, full_nib, is_ink, mark_shown, open_game, see, start_first_folio, verdict,
}
import ./scribe { hairline_angle, trial_angle }

with test_tabs

test "a finished page is scored, remembered and followed by the next" {
  set_time_limit(10m)
  var player = start_first_folio()
  (tab, course) = (player.tab, copy player.course)

  // Meanwhile another tab finishes a page, and this one hasn't yet heard.
  tab.store(:local, "marked-records", `{"best":{"III":{"time":9000,"seals":[]}}}`, is_heard: false)
  player.write_page_as_advised()
  [time, trial, smears, ran_dry] = player.figures() else panic("there are four figures")
  expect (smears, ran_dry) == ("0", "0")
  expect trial == "{(F64(course.trial.total_time() / 100) / 10.0).to_fixed(1)} s"
  expect "22.0 s" < time < trial
  expect tab.texts(css(".earned b")) == ["Swift", "Spotless", "Thrifty"]
  mark = mark_shown(tab)
  for gate in course.gates {
    expect is_ink(color_on_sheet(tab, course, course.guide.point_at(gate.at)))
  }

  tab.click("Next: oh my hand")
  expect tab.is_visible(role(:img, "A page that reads: oh my hand"))
  expect player.ink_sum() == full_nib
  tab.reload()
  expect tab.texts(css(".folios li"))[..3] == [
    "I dip the quill {time} Hand {mark} See your page",
    "II oh my hand",
    "III the ink is thin 9.0 s",
  ]
  expect tab.count(css(".seal.won")) == 3
}

test "the list shows what's been won, and the pen is taken up at the first unwritten page" {
  set_time_limit(120s)
  tab = open_game()
  saved = `{"best":{"I":{"time":41250,"seals":["thrifty"]},"III":{"time":9000,"seals":[]}}}`
  tab.store(:local, "records", saved)
  expect tab.texts(css(".folios li"))[..3]
    == ["I dip the quill 41.2 s", "II oh my hand", "III the ink is thin 9.0 s"]
  expect tab.name_of(css(".seal.won")) == "Thrifty, won"
  tab.click("Take up the pen")
  expect tab.is_visible(role(:img, "A page that reads: oh my hand"))
}

test "with a record on every page, the pen is taken up at the last" {
  set_time_limit(120s)
  tab = open_game()
  bests = folios.map(folio => "\"{folio.numeral}\":" + `{"time":9000,"seals":[]}`)
  tab.store(:local, "marked-records", `{"best":{` + bests.join(",") + `}}`)
  tab.click("Take up the pen")
  expect tab.is_visible("Start over")
  expect tab.is_visible(role(:img, "A page that reads: before the nib runs dry"))
}

test "records that can't be read don't stop the game" {
  set_time_limit(120s)
  tab = open_game()
  tab.store(:local, each("records", "marked-records"), "a blot")
  tab.reload()
  tab.click(css(".folios button", showing: "festina lente"))
  expect tab.is_visible(role(:img, "A page that reads: festina lente"))
}

const under_fifty = "A hand under 50 sets no time and wins no Swift."

// Returns the time that the finish shows.
fn finish_hairline_page(tab: BrowserTab) -> Text {
  var player = begin(tab, folios[0])
  player.write_page_at_angles(hairline_angle)
  expect mark_shown(tab) < 50 and tab.is_visible(under_fifty)
  expect tab.texts(css(".earned b")) == ["Spotless", "Thrifty"]

  // They're left showing, and have to be hidden again at the next finish.
  tab.click("Show the faults")
  player.figures()[0]
}

test "a hairline page sets no time, and a fair one wins every seal" {
  set_time_limit(20m)
  tab = open_game()
  first_row = css(".folios li:first-child")
  quicker = finish_hairline_page(tab)
  poor = mark_shown(tab)
  tab.click("All pages")
  expect tab.texts(first_row) == ["I dip the quill Hand {poor} See your page"]
  tab.click("Take up the pen")
  expect tab.is_visible(role(:img, "A page that reads: oh my hand"))
  tab.click("All pages")

  var player = begin(tab, folios[0])
  player.write_page_at_angles(trial_angle)
  (time, mark, parts) = (player.figures()[0], mark_shown(tab), verdict(tab))
  expect mark >= 95 and parts.ends_with(" 0 kinks, 0 smears") and time > quicker
  expect tab.texts(css(".earned b")) == ["Swift", "Spotless", "Thrifty", "Fair"]
  expect not tab.is_visible(under_fifty)
  tab.reload()
  expect tab.texts(first_row) == ["I dip the quill {time} Hand {mark} See your page"]
  see(tab, "dip the quill")
  expect verdict(tab) == parts
  tab.click("All pages")

  expect finish_hairline_page(tab) < time
  tab.click("All pages")
  expect tab.texts(first_row) == ["I dip the quill {time} Hand {mark} See your page"]
  expect tab.count(css(".seal.won")) == 4
  see(tab, "dip the quill")
  expect tab.is_visible(under_fifty)
}
