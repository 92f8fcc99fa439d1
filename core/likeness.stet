// Says which words are the same to a reader, and which read alike.

import unicode
import ./utf8
import ./wording { is_invisible }

// Two words have the same key if a reader would call them the same word: they differ only in case,
// in invisible characters or in how an accent is encoded.
pub fn key_of(word: Str) -> Text {
  if word.bytes.is_ascii() { return word.lower_ascii() }
  key = if word.chars.any(is_invisible) {
    unicode.name_key(Text.from_chars(word.char_list().filter(char => not is_invisible(char))))
  } else {
    unicode.name_key(word)
  }

  // Turkish pairs ı with I and i with İ, which name_key leaves apart. So all four are one letter.
  if not key.contains("ı") and not key.contains("\u{307}") { return key }
  with_plain_i(key)
}

// Writes i for ı, and drops the dot that İ adds to it, whatever other accents it has.
fn with_plain_i(key: Str) -> Text {
  var is_on_i = false
  plain = unicode.nfd(key).replace("ı", "i").char_list().filter(char => {
    if unicode.category(char) is not :nonspacing_mark { is_on_i = char == 'i' }
    not (is_on_i and char == '\u{307}')
  })

  unicode.nfc(Text.from_chars(plain))
}

pub fn letter_key(char: Char) -> Text { key_of("{char}") }

// A word with other accents isn't a new word. The keys still count, since a word of marks has no
// bare letters, and since ᾳ is αι as well as α with a mark.
pub fn read_alike(a: Str, b: Str) -> Bool {
  claim result == are_alike(a, b)

  are_letters_of(bare_letters(a), b) or key_of(a) == key_of(b)
}

pub fn are_letters_of(letters: Str, word: Str) -> Bool {
  not letters.is_empty() and letters == bare_letters(word)
}

// Returns the word in lower case, without its marks, strokes or invisible characters.
pub fn bare_letters(word: Str) -> Text {
  claim result.bytes == bare_of(word)

  var letters = ""
  letters.reserve(word.size)
  for char in word.chars {
    invariant letters.bytes + bare_of(_rest) == bare_of(word)

    if look_up(char) is some(letter) {
      letters.push_char(letter)
    } else {
      letters.add(stripped(char))
    }
  }

  letters
}

pub fn is_same_bare_letter(a: Char, b: Char) -> Bool {
  if look_up(a) is some(first) and look_up(b) is some(second) { return first == second }
  stripped(a) == stripped(b)
}

// Does what `stripped` does for the common letters, fast enough for prose.
fn look_up(char: Char) -> Char? {
  if char is '\u{4e00}'..='\u{9fff}' { return char }  // These are Chinese characters.
  try stripped_letters.get(Int(char))
}

// This goes as far as kana, and has none for a character that doesn't leave just one letter.
const stripped_letters: List<Char?> = List.filled_by(0x3100, code => {
  char = Char.of(u32(code)) else panic("surrogates come later")
  if stripped(char).char_list() is [letter] { some(letter) } else { none }
})

fn stripped(char: Char) -> Text {
  var codes = List<Int>(), letters = ""
  unicode.push_nfd_codes(edit codes, char)
  for code in codes {
    part = Char.of(u32(code)) else panic("NFD has only characters")
    if is_mark(part) or is_invisible(part) { continue }
    if unicode.category(part) is :other_letter {
      letters.push_char(part)  // It has no case, and folding is slow.
    } else {
      for letter in unicode.fold_full("{part}").chars { letters.push_char(plain_letter(letter)) }
    }
  }

  letters
}

pub fn is_mark(char: Char) -> Bool {
  unicode.category(char) is :nonspacing_mark | :spacing_mark | :enclosing_mark
}

// Unicode doesn't take these apart.
table plain_letter(letter: Char) -> Char {
  'ø'  => 'o'
  'ł'  => 'l'
  'đ'  => 'd'
  'ı'  => 'i'
  else => letter
}

// This is `read_alike`, for texts that the code may never compare.
pub spec fn are_alike(a: Str, b: Str) -> Bool {
  bare_of(a).size > 0 and bare_of(a) == bare_of(b) or key_of(a) == key_of(b)
}

// A word's bare letters are those of each character in turn.
pub spec fn bare_of(word: [u8]) -> [u8] {
  opaque
  utf8_chars(word).flat_map(code => bare_code(code))
}

pub spec fn bare_code(code: Int) -> [u8] {
  opaque
  char = utf8.char_of(code) else return []
  if look_up(char) is some(letter) { "{letter}".bytes } else { stripped(char).bytes }
}
