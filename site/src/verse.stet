// Turns whatever someone types into lines that the alphabet can write.
import unicode

pub const most_lines = 3
pub const longest_line = 12

pub type Problem = no_letters | unknown_letter | number | long_word | too_many_words

spec fn is_plain(text: Str) -> Bool {
  every byte in text.bytes { byte is 'a'..='z' | ' ' }
}

// It's opaque to keep the prover out of Unicode's tables.
spec fn is_any_digit(char: Char) -> Bool {
  opaque
  unicode.category(char) == :decimal_number
}

spec fn has_digit(text: Str) -> Bool {
  any char in text.chars { is_any_digit(char) }
}

pub fn verse_of(typed: Str) -> List<Text> {
  claim if succeeds { 1 <= result.size <= most_lines }
  claim if succeeds {
    every line in result { line.size <= longest_line }
  }

  // The guide can't lay out an empty line, or a character that the alphabet lacks.
  claim if succeeds {
    every line in result { line.size >= 1 and line[0] != ' ' and is_plain(line) }
  }

  // No digit of any script is passed over.
  claim if succeeds { not has_digit(typed) }

  letters = plain_letters(typed)
  var lines = List<Text>()
  for word in letters.words() {
    if word.size > longest_line { fail Problem.long_word }
    if lines.last() is some(line) and line.size + 1 + word.size <= longest_line {
      lines[lines.size - 1].add(" {word}")
    } else {
      lines.push(word)
    }
  }

  if lines.is_empty() { fail Problem.no_letters }
  if lines.size > most_lines { fail Problem.too_many_words }
  lines
}

// The first character that can't be written gives the reason.
fn plain_letters(typed: Str) -> Text {
  claim if succeeds { is_plain(result) }
  claim if succeeds { not has_digit(typed) }

  var letters = "", half_flag = ""
  for char in typed.chars {
    invariant has_digit(typed) == has_digit(_rest)

    if unicode.category(char) is :decimal_number | :other_number { fail Problem.number }

    // One of these shows as a letter in a box, and two make a flag.
    if char is not '🇦'..='🇿' {
      letters.add(replace(edit half_flag, ""))
      letters.add(plain_form(char))
    } else if half_flag.is_empty() {
      half_flag = plain_form(char)
    } else {
      half_flag = ""
      letters.push(' ')
    }
  }

  letters + half_flag
}

// Letters lose their case and their accents. Spaces, punctuation and symbols part words, except for
// the marks that go inside one. A character may come apart as letters, as Ⅷ does, or have a number
// in it, as ㎡ does.
fn plain_form(typed: Char) -> Text {
  claim if succeeds { is_plain(result) }

  // Some keyboards give ´ for an apostrophe, and it would come apart as a space and an accent.
  if typed == '´' { return "" }
  var letters = ""
  for char in unicode.fold_full(unicode.nfkd(unboxed(typed))).chars {
    match char {
      'a'..='z' => letters.push_char(char)
      '\'' | '‘' | '’' | '`' | '·' => {}
      _ if char.is_space() or unicode.is_punctuation_or_symbol(char) => letters.push(' ')
      _ if unicode.category(char) is :decimal_number | :letter_number | :other_number =>
        fail Problem.number
      // Unicode calls these letters, but they're lone accents and apostrophes.
      '\u{2b9}'..='\u{2ee}' => {}
      _ if unicode.is_letter(char) =>
        letters.add(spelling_of(char) else fail Problem.unknown_letter)
      else => {}
    }
  }

  letters
}

// Unicode takes the box or the circle off Ⓐ and 🄰, but calls these symbols.
fn unboxed(char: Char) -> Text {
  for first in ['🅐', '🅰', '🇦'] {
    place = Int(char) - Int(first)
    if 0 <= place < 26 { return "{Char(u8(place) + 'a')}" }
  }

  match char {
    '🆊' => "p"
    '🆥' => "d"
    '🔟' => "10"
    else => "{char}"
  }
}

// These aren't a plain letter with an accent, as far as Unicode is concerned.
table spelling_of(letter: Char) -> Str? {
  'æ'        => "ae"
  'ð' or 'đ' => "d"
  'ħ'        => "h"
  'ı'        => "i"
  'ł'        => "l"
  'ø'        => "o"
  'œ'        => "oe"
  'þ'        => "th"
  else       => none
}

expect verse_of("  Café au LAIT, s'il vous plaît!") == ["cafe au lait", "sil vous", "plait"]
expect verse_of("Anne-Marie Weiß") == ["anne marie", "weiss"]
expect verse_of("Søren Łódź Işık Æsop Þórður") == ["soren lodz", "isik aesop", "thordur"]
expect verse_of("𝐇ello") == ["hello"]
expect verse_of("ink–well,nib") == ["ink well nib"]
expect verse_of("it´s it’s itʼs") == ["its its its"]
expect verse_of("dear Иван") fails Problem.unknown_letter
expect verse_of("dear Иван 3") fails Problem.unknown_letter
expect verse_of("3 dear Иван") fails Problem.number
expect verse_of("one ㎡") fails Problem.number
expect verse_of("2027 ?") fails Problem.number
expect verse_of("calligrapher calligrapher calligrapher a 1") fails Problem.number
expect verse_of("… ?") fails Problem.no_letters
expect verse_of("calligraphers") fails Problem.long_word
expect verse_of("calligrapher calligrapher calligrapher a") fails Problem.too_many_words

test "a link gives a friend the same lines" (typed: Text) {
  lines = verse_of(typed) catch _ { return }
  expect verse_of(lines.join(" ").replace(" ", "-")) == lines
}

fn characters_where(is_wanted: fn(Char) -> Bool) -> List<Char> {
  List.filled_by(0x2_0000, code => code).filter_map(code => Char.of(code)).filter(is_wanted)
}

// Unicode calls these letters: lone accents and apostrophes, such as the ʻ in Hawaiʻi, and then
// Arabic's lone vowel marks.
fn is_accent(char: Char) -> Bool {
  Int(char) is 0x2b9..=0x2d1 | 0x2ec | 0x2ee | 0x374 | 0xff9e | 0xff9f | 0x10781 | 0x10782
    or Int(char) is 0xfc5e..=0xfc63 | 0xfcf2..=0xfcf4 | 0xfe70..=0xfe7f
}

test "every letter is either written or refused, and never left out" {
  for letter in characters_where(it => unicode.is_letter(it) and not is_accent(it)) {
    lines = verse_of("a{letter}") catch _ { continue }
    expect lines != ["a"]
  }
}

test "every number is refused, unless it's a Roman numeral that can be written in letters" {
  for number in characters_where(it => unicode.category(it).label.starts_with("N")) {
    lines = verse_of("a{number}") catch _ { continue }
    expect number is 'Ⅰ'..='ⅿ' and lines != ["a"]
  }
}

test "punctuation parts two words, unless it's an apostrophe or the dot in col·lecció" {
  for mark in characters_where(it => unicode.category(it).label.starts_with("P")) {
    is_inside_word = mark is '\'' | '‘' | '’' | '＇' | '·' | '\u{387}'
    expect verse_of("a{mark}b") == [if is_inside_word { "ab" } else { "a b" }]
  }
}

// These are from Unicode's chart, and don't go by its categories. The last are halves of flags.
const enclosed_alphabets: List<Text> = [
  "ⒶⒷⒸⒹⒺⒻⒼⒽⒾⒿⓀⓁⓂⓃⓄⓅⓆⓇⓈⓉⓊⓋⓌⓍⓎⓏ",
  "ⓐⓑⓒⓓⓔⓕⓖⓗⓘⓙⓚⓛⓜⓝⓞⓟⓠⓡⓢⓣⓤⓥⓦⓧⓨⓩ",
  "🄰🄱🄲🄳🄴🄵🄶🄷🄸🄹🄺🄻🄼🄽🄾🄿🅀🅁🅂🅃🅄🅅🅆🅇🅈🅉",
  "🅐🅑🅒🅓🅔🅕🅖🅗🅘🅙🅚🅛🅜🅝🅞🅟🅠🅡🅢🅣🅤🅥🅦🅧🅨🅩",
  "🅰🅱🅲🅳🅴🅵🅶🅷🅸🅹🅺🅻🅼🅽🅾🅿🆀🆁🆂🆃🆄🆅🆆🆇🆈🆉",
  "🇦🇧🇨🇩🇪🇫🇬🇭🇮🇯🇰🇱🇲🇳🇴🇵🇶🇷🇸🇹🇺🇻🇼🇽🇾🇿",
]

fn enclosed_letters() -> Map<Char, Char> {
  var letters = Map.of([('🄫', 'c'), ('🄬', 'r'), ('🆊', 'p'), ('🆥', 'd')], pair => pair)
  for alphabet in enclosed_alphabets {
    var letter: u8 = 'a'
    for enclosed in alphabet.chars {
      letters[enclosed] = Char(letter)
      letter += 1
    }
  }

  letters
}

test "every letter in a circle or a box is written, anywhere in a word, and as an emoji too" {
  for enclosed, letter in enclosed_letters() {
    expect verse_of("{enclosed}x{enclosed}\u{fe0f}x{enclosed}") == ["{letter}x{letter}x{letter}"]
  }
}

test "every other symbol that isn't spelled in letters or numbers parts two words, as a flag does" {
  letters = enclosed_letters()
  for symbol in characters_where(it => unicode.category(it).label == "So") {
    if letters.has(symbol) or symbol == '🔟' or unicode.nfkd("{symbol}") != "{symbol}" { continue }
    expect verse_of("a{symbol}b") == ["a b"]
  }

  expect verse_of("a🇬🇧b🇫🇷🇮🇹c🇩🇪🇩") == ["a b c d"]
  expect verse_of("a🔟b") fails Problem.number
}
