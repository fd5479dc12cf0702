expect verse_of("  Café au LAIT, s'il vous plaît!") == ["cafe au lait", "sil vous", "plait"]
expect verse_of("Anne-Marie Weiß") == ["anne marie", "weiss"]
expect verse_of("Søren Łódź Işık Æsop Þórður") == ["soren lodz", "isik aesop", "thordur"]
expect verse_of("𝐇ello") == ["hello"]
expect verse_of("ink–well,nib") == ["ink well nib"]
expect verse_of("it´s it’s itʼs") == ["its its its"]
expect verse_of("dear Иван") fails Problem.unknown_letter
expect verse_of("dear Иван 3") fails Problem.unknown_letter
expect verse_of("3 dear Иван") fails Problem.number
expect verse_of("one ㎡") fails Problem.number
expect verse_of("2027 ?") fails Problem.number
expect verse_of("calligrapher calligrapher calligrapher a 1") fails Problem.number
expect verse_of("… ?") fails Problem.no_letters
expect verse_of("calligraphers") fails Problem.long_word
expect verse_of("calligrapher calligrapher calligrapher a") fails Problem.too_many_words

test "a link gives a friend the same lines" (typed: Text) {
  lines = verse_of(typed) catch _ { return }
  expect verse_of(lines.join(" ").replace(" ", "-")) == lines
}

fn characters_where(is_wanted: fn(Char) -> Bool) -> List<Char> {
  List.filled_by(0x2_0000, code => code).filter_map(code => Char.of(code)).filter(is_wanted)
}

// Unicode calls these letters: lone accents and apostrophes, such as the ʻ in Hawaiʻi, and then
// Arabic's lone vowel marks.
fn is_accent(char: Char) -> Bool {
  Int(char) is 0x2b9..=0x2d1 | 0x2ec | 0x2ee | 0x374 | 0xff9e | 0xff9f | 0x10781 | 0x10782
    or Int(char) is 0xfc5e..=0xfc63 | 0xfcf2..=0xfcf4 | 0xfe70..=0xfe7f
}

test "every letter is either written or refused, and never left out" {
  for letter in characters_where(it => unicode.is_letter(it) and not is_accent(it)) {
    lines = verse_of("a{letter}") catch _ { continue }
    expect lines != ["a"]
  }
}

test "every number is refused, unless it's a Roman numeral that can be written in letters" {
  for number in characters_where(it => unicode.category(it).label.starts_with("N")) {
    lines = verse_of("a{number}") catch _ { continue }
    expect number is 'Ⅰ'..='ⅿ' and lines != ["a"]
  }
}

test "punctuation parts two words, unless it's an apostrophe or the dot in col·lecció" {
  for mark in characters_where(it => unicode.category(it).label.starts_with("P")) {
    is_inside_word = mark is '\'' | '‘' | '’' | '＇' | '·' | '\u{387}'
    expect verse_of("a{mark}b") == [if is_inside_word { "ab" } else { "a b" }]
  }
}

// These are from Unicode's chart, and don't go by its categories. The last are halves of flags.
const enclosed_alphabets: List<Text> = [
  "ⒶⒷⒸⒹⒺⒻⒼⒽⒾⒿⓀⓁⓂⓃⓄⓅⓆⓇⓈⓉⓊⓋⓌⓍⓎⓏ",
  "ⓐⓑⓒⓓⓔⓕⓖⓗⓘⓙⓚⓛⓜⓝⓞⓟⓠⓡⓢⓣⓤⓥⓦⓧⓨⓩ",
  "🄰🄱🄲🄳🄴🄵🄶🄷🄸🄹🄺🄻🄼🄽🄾🄿🅀🅁🅂🅃🅄🅅🅆🅇🅈🅉",
  "🅐🅑🅒🅓🅔🅕🅖🅗🅘🅙🅚🅛🅜🅝🅞🅟🅠🅡🅢🅣🅤🅥🅦🅧🅨🅩",
  "🅰🅱🅲🅳🅴🅵🅶🅷🅸🅹🅺🅻🅼🅽🅾🅿🆀🆁🆂🆃🆄🆅🆆🆇🆈🆉",
  "🇦🇧🇨🇩🇪🇫🇬🇭🇮🇯🇰🇱🇲🇳🇴🇵🇶🇷🇸🇹🇺🇻🇼🇽🇾🇿",
]

fn enclosed_letters() -> Map<Char, Char> {
  var letters = Map.of([('🄫', 'c'), ('🄬', 'r'), ('🆊', 'p'), ('🆥', 'd')], pair => pair)
  for alphabet in enclosed_alphabets {
    var letter: u8 = 'a'
    for enclosed in alphabet.chars {
      letters[enclosed] = Char(letter)
      letter += 1
    }
  }

  letters
}

test "every letter in a circle or a box is written, anywhere in a word, and as an emoji too" {
  for enclosed, letter in enclosed_letters() {
    expect verse_of("{enclosed}x{enclosed}\u{fe0f}x{enclosed}") == ["{letter}x{letter}x{letter}"]
  }
}

test "every other symbol that isn't spelled in letters or numbers parts two words, as a flag does" {
  letters = enclosed_letters()
  for symbol in characters_where(it => unicode.category(it).label == "So") {
    if letters.has(symbol) or symbol == '🔟' or unicode.nfkd("{symbol}") != "{symbol}" { continue }
    expect verse_of("a{symbol}b") == ["a b"]
  }

  expect verse_of("a🇬🇧b🇫🇷🇮🇹c🇩🇪🇩") == ["a b c d"]
  expect verse_of("a🔟b") fails Problem.number
}
