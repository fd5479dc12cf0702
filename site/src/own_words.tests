import test_tabs { becomes_true, css, role, wait }
import ./paint/sheet { sheet_of }
import ./picture { Picture }
import ./player {
  Player, color_on_sheet, fresh_dry_ink, is_bare, is_ink, open_game, stored_records, thickest,
}

with test_tabs

test "the form says what's wrong with the words, or how they'll be set" {
  set_time_limit(120s)
  tab = open_game()
  (field, note) = ("What shall the page say?", css("dialog p"))
  tab.click("Your own words")
  expect tab.is_disabled("Rule the page")
  tab.type(field, "incomprehensible")
  tab.press("enter")
  expect tab.texts(note) == ["A word can have up to 12 letters."]
  tab.type(field, "dear Иван")
  expect tab.texts(note) == ["The scribe knows only the letters a to z, with or without accents."]
  tab.type(field, "Happy birthday, Zoë?")
  expect tab.texts(note) == ["It will read: happy / birthday zoe"]
  tab.click("Rule the page")
  expect tab.is_visible(role(:img, "A page that reads: happy birthday zoe"))
  tab.click("All pages")
  expect tab.count(role(:dialog)) == 0
}

test "the form refuses too many words, and forgets them when it's canceled" {
  set_time_limit(120s)
  tab = open_game()
  (field, note) = ("What shall the page say?", css("dialog p"))
  tab.click("Your own words")
  expect tab.texts(note) == ["Type a few words, in the letters a to z."]
  tab.type(field, "calligrapher calligrapher calligrapher a")
  expect tab.texts(note) == ["That won't fit on 3 lines of 12 letters."]
  expect tab.is_disabled("Rule the page")
  tab.click("Cancel")
  expect tab.count(role(:dialog)) == 0 and tab.is_visible("Take up the pen")
  tab.click("Your own words")
  expect tab.value(field) == ""
}

test "words with a number are refused, whether they're typed or in a link" {
  set_time_limit(120s)
  tab = open_game()
  (field, note) = ("What shall the page say?", css("dialog p"))
  tab.click("Your own words")
  for words in ["Happy 40th", "2027", "x²", "½ cup", "٣ cats", "calligraphers 2"] {
    tab.type(field, words)
    expect tab.texts(note) == ["The scribe writes no numbers. Spell them out."]
    expect tab.is_disabled("Rule the page")
  }

  tab.type(field, "dear Иван 3")
  expect tab.texts(note) == ["The scribe knows only the letters a to z, with or without accents."]
  tab.type(field, "Happy fortieth")
  expect tab.texts(note) == ["It will read: happy / fortieth"]
  tab.type(field, "Henry Ⅷ")
  expect tab.texts(note) == ["It will read: henry viii"]

  tab.visit("/?words=happy-40th")
  expect tab.is_visible("The words in that link can't be written.")
  expect tab.is_visible("Take up the pen")
}

test "boxed and circled letters are written, a boxed ten is refused, and pictures part words" {
  set_time_limit(120s)
  tab = open_game()
  tab.click("Your own words")
  for (words, note) in [
    ("🅐nna", "It will read: anna"),
    ("🅰️nna", "It will read: anna"),
    ("l🅾️ve", "It will read: love"),
    ("🔟 years", "The scribe writes no numbers. Spell them out."),
    ("💯 anna", "It will read: anna"),
    ("🆗 anna", "It will read: anna"),
    ("🇬🇧 anna", "It will read: anna"),
    ("🇦 🇳 🇳 🇦", "It will read: a n n a"),
    ("🇦🇳🇳🇦", "Type a few words, in the letters a to z."),
    ("1️⃣ anna", "The scribe writes no numbers. Spell them out."),
    ("anna ❤️", "It will read: anna"),
    ("anna™", "It will read: annatm"),
    ("🅰🅰🅰🅰🅰🅰🅰🅰🅰🅰🅰🅰🅰", "A word can have up to 12 letters."),
  ] {
    tab.type("What shall the page say?", words)
    expect tab.texts(css("dialog p")) == [note]
  }

  tab.visit("/?words=🅷🅴🅻🅻🅾-anna")
  expect tab.is_visible(role(:img, "A page that reads: hello anna"))
  tab.visit("/?words=🔟-years")
  expect tab.is_visible("The words in that link can't be written.")
}

test "a link opens its page, which can be written, saved and sent on, and leaves no record" {
  set_time_limit(5m)
  tab = open_game("/?words=L-i")
  var player = Player(tab, own_folio(["l i"]))

  // The first loop is taken before its hairline has dried.
  player.take_up_pen()
  player.trace_to(169, pace: 100ms)
  wait(2s)
  player.write_as_advised(player.course.length())
  expect player.figures()[2..] == ["1", "0"]
  expect tab.is_visible(role(:img, "Spotless, not won"))
    and tab.is_visible(role(:img, "Thrifty, won"))

  tab.click("Copy a link for a friend")
  expect tab.copied()?.ends_with("/?words=l-i") == true
  expect stored_records(tab) == [none, none]

  tab.click("Save the page")
  expect becomes_true(10s, () => tab.downloads().size == 1)
  picture = tab.downloads()[0]
  expect picture.name == "l-i.png" and picture.body[1..4] == "PNG".bytes
  expect picture.body.be32(16) == 2400 and picture.body.size > 200_000

  // It's the player's own page. The trial pen kept to the guide, where the skid threw this one off.
  saved = Picture(picture.body, sheet_of(player.course.guide))
  expect saved.color_of(player.beside(100)) == fresh_dry_ink
  expect is_bare(saved.color_of(player.beside(167)))
  expect is_ink(saved.color_of(player.beside(167, distance: -28.0)))

  // The thickest part of the last flourish is still blue on the screen, and dry in the picture.
  flourish = thickest(player.course.trial.dabs[player.course.length() - 40..])
  expect color_on_sheet(tab, player.course, flourish).b > 140
  expect saved.color_of(flourish).b <= 50

  expect tab.address() == "/?words=L-i"
  tab.click("All pages")
  expect tab.address() == "/"
}

test "a link lets go once the player has left its page" {
  set_time_limit(120s)
  tab = open_game("/?words=hello")
  tab.press("backspace")
  tab.reload()
  expect tab.is_visible(role(:img, "A page that reads: hello"))
  tab.click("All pages")
  expect tab.address() == "/"
  tab.click("Take up the pen")
  tab.reload()
  expect tab.is_visible("Take up the pen")
}

test "the list's address has no words, and has lost nothing else or added to the history" {
  set_time_limit(120s)
  (link, rest) = each(
    ("/?words=hello", "/"),
    ("/?from=ann&words=hello&to=bo#top", "/?from=ann&to=bo#top"),
    ("/?words=hello&w%6Frds=again", "/"),
    ("/?words=happy-40th", "/"),
    ("/?words=", "/"),
  )
  tab = open_game("/?earlier")
  tab.visit(link)
  if tab.is_visible("All pages") {
    tab.click("Start over")
    expect tab.address() == link
    tab.click("All pages")
  }

  expect tab.is_visible("Take up the pen") and tab.address() == rest
  tab.back()
  expect tab.address() == "/?earlier"
}

test "a link with no words that can be written leads to the list" {
  set_time_limit(120s)
  tab = open_game("/?words=123")
  expect tab.is_visible("The words in that link can't be written.")
  expect tab.is_visible("Take up the pen")
}
