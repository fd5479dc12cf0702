// Turns whatever someone types into lines that the alphabet can write.
import unicode

pub const most_lines = 3
pub const longest_line = 12

pub type Problem = no_letters | unknown_letter | number | long_word | too_many_words

spec fn is_plain(text: Str) -> Bool {
  every byte in text.bytes { byte is 'a'..='z' | ' ' }
}

// It's opaque to keep the prover out of Unicode's tables.
spec fn is_any_digit(char: Char) -> Bool {
  opaque
  unicode.category(char) == :decimal_number
}

spec fn has_digit(text: Str) -> Bool {
  any char in text.chars { is_any_digit(char) }
}

pub fn verse_of(typed: Str) -> List<Text> {
  claim if succeeds { 1 <= result.size <= most_lines }
  claim if succeeds {
    every line in result { line.size <= longest_line }
  }

  // The guide can't lay out an empty line, or a character that the alphabet lacks.
  claim if succeeds {
    every line in result { line.size >= 1 and line[0] != ' ' and is_plain(line) }
  }

  // No digit of any script is passed over.
  claim if succeeds { not has_digit(typed) }

  letters = plain_letters(typed)
  var lines = List<Text>()
  for word in letters.words() {
    if word.size > longest_line { fail Problem.long_word }
    if lines.last() is some(line) and line.size + 1 + word.size <= longest_line {
      lines[lines.size - 1].add(" {word}")
    } else {
      lines.push(word)
    }
  }

  if lines.is_empty() { fail Problem.no_letters }
  if lines.size > most_lines { fail Problem.too_many_words }
  lines
}

// The first character that can't be written gives the reason.
fn plain_letters(typed: Str) -> Text {
  claim if succeeds { is_plain(result) }
  claim if succeeds { not has_digit(typed) }

  var letters = ""
  for char in without_flags(typed) { letters.add(plain_form(char)) }

  letters
}

// Two of the letters 🇦 to 🇿 in a row show as a flag, which becomes a space as any picture does. One
// that's left over shows as a letter in a box, and stays.
fn without_flags(typed: Str) -> List<Char> {
  claim if has_digit(typed) {
    any char in result { is_any_digit(char) }
  }

  var chars = List<Char>()
  for char in typed.chars {
    invariant if has_digit(typed) {
      has_digit(_rest) or any kept in chars { is_any_digit(kept) }
    }

    if is_half_flag(char) and chars.last() is some(last) and is_half_flag(last) {
      chars[chars.size - 1] = ' '
    } else {
      chars.push(char)
    }
  }

  chars
}

fn is_half_flag(char: Char) -> Bool {
  claim not (result and is_any_digit(char))

  char is '🇦'..='🇿'
}

// Letters lose their case and their accents. Spaces, punctuation and symbols part words, except for
// the marks that go inside one.
fn plain_form(typed: Char) -> Text {
  claim if succeeds { is_plain(result) and not is_any_digit(typed) }

  if typed is 'a'..='z' | ' ' { return "{typed}" }

  // Some keyboards give ´ for an apostrophe, and it would come apart as a space and an accent.
  if typed == '´' { return "" }
  parts = unicode.fold_full(unicode.nfkd("{unboxed(typed)}"))
  if is_number(typed, parts) { fail Problem.number }

  var letters = ""
  for char in parts.chars {
    match char {
      'a'..='z' => letters.push_char(char)
      '\'' | '‘' | '’' | '`' | '·' => {}
      _ if char.is_space() or unicode.is_punctuation_or_symbol(char) => letters.push(' ')
      // Unicode calls these letters, but they're lone accents and apostrophes.
      '\u{2b9}'..='\u{2ee}' => {}
      _ if unicode.is_letter(char) =>
        letters.add(spelling_of(char) else fail Problem.unknown_letter)
      else => {}
    }
  }

  letters
}

// Whether a character is a number, or has one among the `parts` that it comes apart into, as ㎡
// does. Ⅷ comes apart into letters, and doesn't count. 🔟 does, though Unicode calls it a symbol.
fn is_number(char: Char, parts: Str) -> Bool {
  if char == '🔟' or unicode.category(char) is :decimal_number | :other_number { return true }
  for part in parts.chars {
    if unicode.category(part) is :decimal_number | :letter_number | :other_number { return true }
  }

  false
}

// Takes the letter out of a dark circle or box, half a flag, 🆊 or 🆥, which Unicode won't take apart
// as it does Ⓐ. Any other character is left as it is.
fn unboxed(char: Char) -> Char {
  for first in ['🅐', '🅰', '🇦'] {
    place = Int(char) - Int(first)
    if 0 <= place < 26 { return Char(u8(place) + 'a') }
  }

  match char {
    '🆊' => 'p'
    '🆥' => 'd'
    else => char
  }
}

// These aren't a plain letter with an accent, as far as Unicode is concerned.
table spelling_of(letter: Char) -> Str? {
  'æ'        => "ae"
  'ð' or 'đ' => "d"
  'ħ'        => "h"
  'ı'        => "i"
  'ł'        => "l"
  'ø'        => "o"
  'œ'        => "oe"
  'þ'        => "th"
  else       => none
}
