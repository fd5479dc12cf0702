// Turns whatever someone types into lines that the alphabet can write.
import unicode

pub const most_lines = 3
pub const longest_line = 12

pub type Problem = no_letters | long_word | too_many_words

spec fn is_plain(text: Str) -> Bool {
  every byte in text.bytes { byte is 'a'..='z' | ' ' }
}

pub fn verse_of(typed: Str) -> List<Text> {
  claim if succeeds { 1 <= result.size <= most_lines }
  claim if succeeds {
    every line in result { line.size <= longest_line }
  }

  // The guide can't lay out an empty line, or a character that the alphabet lacks.
  claim if succeeds {
    every line in result { line.size >= 1 and line[0] != ' ' and is_plain(line) }
  }

  letters = plain_letters(typed)
  var lines = List<Text>()
  for word in letters.words() {
    if word.size > longest_line { fail Problem.long_word }
    if lines.last() is some(line) and line.size + 1 + word.size <= longest_line {
      lines[lines.size - 1].add(" {word}")
    } else {
      lines.push(word)
    }
  }

  if lines.is_empty() { fail Problem.no_letters }
  if lines.size > most_lines { fail Problem.too_many_words }
  lines
}

// Letters lose their case and their accents. Spaces and hyphens part words, and the rest is
// dropped.
fn plain_letters(typed: Str) -> Text {
  claim is_plain(result)

  var letters = ""
  for char in unicode.nfkd(unicode.fold_full(typed)).chars {
    if char is 'a'..='z' { letters.push_char(char) }
    if char.is_space() or char == '-' { letters.push(' ') }
  }

  letters
}

expect verse_of("  Café au LAIT, s'il vous plaît!") == ["cafe au lait", "sil vous", "plait"]
expect verse_of("Anne-Marie Weiß") == ["anne marie", "weiss"]
expect verse_of("Søren Łódź Işık Æsop Þórður") == ["soren lodz", "isik aesop", "thordur"]
expect verse_of("𝐇ello") == ["hello"]
expect verse_of("ink–well,nib") == ["ink well nib"]
expect verse_of("it´s it’s itʼs") == ["its its its"]
expect verse_of("2027 ?") fails Problem.no_letters
expect verse_of("calligraphers") fails Problem.long_word
expect verse_of("calligrapher calligrapher calligrapher a") fails Problem.too_many_words

test "a link gives a friend the same lines" (typed: Text) {
  lines = verse_of(typed) catch _ { return }
  expect verse_of(lines.join(" ").replace(" ", "-")) == lines
}

fn characters_where(is_wanted: fn(Char) -> Bool) -> List<Char> {
  List.filled_by(0x2_0000, code => code).filter_map(code => Char.of(code)).filter(is_wanted)
}

// A modifier letter, such as the ʻ in Hawaiʻi, is more like an accent.
test "every letter is either written or refused, and never left out" {
  for letter in characters_where(
    it => unicode.is_letter(it) and unicode.category(it) != :modifier_letter
  ) {
    lines = verse_of("a{letter}") catch _ { continue }
    expect lines != ["a"]
  }
}

test "punctuation parts two words, unless it's an apostrophe or the dot in col·lecció" {
  for mark in characters_where(it => unicode.category(it).label.starts_with("P")) {
    is_inside_word = mark is '\'' | '‘' | '’' | '＇' | '·' | '\u{387}'
    expect verse_of("a{mark}b") == [if is_inside_word { "ab" } else { "a b" }]
  }
}
