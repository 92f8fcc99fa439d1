// Says which characters carry a text's wording, and what a substitute for one has to preserve.

import unicode

// Two characters with the same shape can stand in for each other without moving an offset or a
// terminal's column, and without changing a capital or a script.
pub data Shape {
  bytes: Int,
  columns: Int,
  script: unicode.Script,
  used_in: unicode.Script?,    // This tells Arabic vowel marks from accents, as `script` doesn't.
  category: unicode.Category,  // This tells letters, marks and digits apart.
  is_upper: Bool,              // The category doesn't give the case of Ⅳ, ⓐ or ª.
  is_lower: Bool,
}

pub fn shape_of(char: Char) -> Shape {
  claim result.bytes == char.utf8_size()

  Shape {
    bytes: char.utf8_size(),
    columns: unicode.char_width(char),
    script: unicode.script(char),
    used_in: used_in(char),
    category: unicode.category(char),
    is_upper: unicode.is_upper(char),
    is_lower: unicode.is_lower(char),
  }
}

// Unicode gives a mark or a sign to no script if several use it, as Arabic and Syriac do their
// vowel marks. This returns the first of those, or none for any other character.
fn used_in(char: Char) -> unicode.Script? {
  // The accents and modifiers that come before Greek are for any script.
  if char < '\u{370}' or unicode.script(char) is not :common | :inherited { return none }
  first_users.get(char)
}

const first_users: Map<Char, unicode.Script> = find_first_users()

fn find_first_users() -> Map<Char, unicode.Script> {
  var users = Map<Char, unicode.Script>()
  for script in unicode.Script.all {
    if script is :common | :inherited | :unknown { continue }
    ranges = unicode.property_ranges("scx={script.label}") else panic("every script has ranges")
    for range in ranges.chunks(2) {
      for code in range[0]..=range[1] {
        char = Char.of(u32(code)) else panic("a script has only characters")
        if unicode.script(char) != script and not users.has(char) { users[char] = script }
      }
    }
  }

  users
}

// Wording has to be replaced or reported. Everything else is layout, and stays as it is.
pub fn is_wording(char: Char) -> Bool {
  if char < '\u{80}' { return char is 'a'..='z' | 'A'..='Z' | '0'..='9' }
  if is_invisible(char) { return false }

  match unicode.category(char) {
    :uppercase_letter | :lowercase_letter | :titlecase_letter => true
    :modifier_letter | :other_letter | :nonspacing_mark | :spacing_mark => true
    :decimal_number | :letter_number | :other_number => true
    // Nothing says what these mean, so they may be letters.
    :private_use | :unassigned => true
    :other_symbol => is_letter_in_disguise(char)
    else => false
  }
}

// Unicode counts these as symbols, but they spell words. Text that's copied from a PDF often has a
// radical in place of the Chinese character that looks the same.
fn is_letter_in_disguise(symbol: Char) -> Bool {
  unicode.is_upper(symbol)
    or unicode.is_lower(symbol)
    or unicode.script(symbol) is :braille | :han
    or symbol is '⒜'..='⒵' | '🄐'..='🄬' | '\u{1ccd6}'..='\u{1ccef}'  // Enclosed or outlined Latin
    or symbol is '㆖'..='㆟' | '㈀'..='㋾'  // Raised or enclosed Chinese, Japanese and Korean
}

// An invisible character isn't wording, but a reader sees no gap where it stands.
pub fn is_part_of_word(char: Char) -> Bool { is_wording(char) or is_invisible(char) }

// These include the soft hyphen, the joiners and the selector that follows some emoji.
fn is_invisible(char: Char) -> Bool { char >= '\u{80}' and unicode.is_default_ignorable(char) }

// Two words have the same key if a reader would call them the same word: they differ only in case,
// in invisible characters or in how an accent is encoded.
pub fn key_of(word: Str) -> Text {
  if word.bytes.is_ascii() { return word.lower_ascii() }
  key = if word.chars.any(is_invisible) {
    unicode.name_key(Text.from_chars(word.char_list().filter(char => not is_invisible(char))))
  } else {
    unicode.name_key(word)
  }

  // Turkish pairs ı with I and i with İ, which name_key leaves apart. So all four are one letter.
  if not key.contains("ı") and not key.contains("\u{307}") { return key }
  with_plain_i(key)
}

// Writes i for ı, and drops the dot that İ adds to it, whatever other accents it has.
fn with_plain_i(key: Str) -> Text {
  var is_on_i = false
  plain = unicode.nfd(key).replace("ı", "i").char_list().filter(char => {
    if unicode.category(char) is not :nonspacing_mark { is_on_i = char == 'i' }
    not (is_on_i and char == '\u{307}')
  })

  unicode.nfc(Text.from_chars(plain))
}

pub fn letter_key(char: Char) -> Text { key_of("{char}") }

// A word with other accents isn't a new word. The keys still count, since a word of marks has no
// bare letters, and since ᾳ is αι as well as α with a mark.
pub fn read_alike(a: Str, b: Str) -> Bool {
  claim result == are_alike(a, b)

  are_letters_of(bare_letters(a), b) or key_of(a) == key_of(b)
}

pub fn are_letters_of(letters: Str, word: Str) -> Bool {
  not letters.is_empty() and letters == bare_letters(word)
}

// Returns the word in lower case, without its marks, strokes or invisible characters.
pub fn bare_letters(word: Str) -> Text {
  claim result.bytes == bare_of(word)

  var letters = ""
  letters.reserve(word.size)
  for char in word.chars {
    invariant letters.bytes + bare_of(_rest) == bare_of(word)

    if look_up(char) is some(letter) {
      letters.push_char(letter)
    } else {
      letters.add(stripped(char))
    }
  }

  letters
}

pub fn is_same_bare_letter(a: Char, b: Char) -> Bool {
  if look_up(a) is some(first) and look_up(b) is some(second) { return first == second }
  stripped(a) == stripped(b)
}

// Does what `stripped` does for the common letters, fast enough for prose.
fn look_up(char: Char) -> Char? {
  if char is '\u{4e00}'..='\u{9fff}' { return char }  // These are Chinese characters.
  try stripped_letters.get(Int(char))
}

// This goes as far as kana, and has none for a character that doesn't leave just one letter.
const stripped_letters: List<Char?> = List.filled_by(0x3100, code => {
  char = Char.of(u32(code)) else panic("surrogates come later")
  if stripped(char).char_list() is [letter] { some(letter) } else { none }
})

fn stripped(char: Char) -> Text {
  var codes = List<Int>(), letters = ""
  unicode.push_nfd_codes(edit codes, char)
  for code in codes {
    part = Char.of(u32(code)) else panic("NFD has only characters")
    if is_mark(part) or is_invisible(part) { continue }
    if unicode.category(part) is :other_letter {
      letters.push_char(part)  // It has no case, and folding is slow.
    } else {
      for letter in unicode.fold_full("{part}").chars { letters.push_char(plain_letter(letter)) }
    }
  }

  letters
}

pub fn is_mark(char: Char) -> Bool {
  unicode.category(char) is :nonspacing_mark | :spacing_mark | :enclosing_mark
}

// Unicode doesn't take these apart.
table plain_letter(letter: Char) -> Char {
  'ø'  => 'o'
  'ł'  => 'l'
  'đ'  => 'd'
  'ı'  => 'i'
  else => letter
}

// Returns the character that starts at an offset.
pub fn decode(text: Str, at: Int) -> Char {
  require at < text.size, text.is_boundary(at)
  claim char_at(text, at) == result
  claim text.is_boundary(at + result.utf8_size())
  claim every inside in at + 1..at + result.utf8_size() { not text.is_boundary(inside) }

  var rest = text[at..]
  rest.next_char() else panic("the rest isn't empty")
}

// This is none unless a character starts at that offset.
pub spec fn char_at(text: [u8], at: Int) -> Char? {
  if 0 <= at < text.size and utf8_whole(text, at) { char_of(utf8_point(text, at)) } else { none }
}

pub spec fn char_of(code: Int) -> Char? {
  if 0 <= code < 0x11_0000 { Char.of(u32(code)) } else { none }
}

// This is `read_alike`, for texts that the code may never compare.
pub spec fn are_alike(a: Str, b: Str) -> Bool {
  bare_of(a).size > 0 and bare_of(a) == bare_of(b) or key_of(a) == key_of(b)
}

// A word's bare letters are those of each character in turn.
pub spec fn bare_of(word: [u8]) -> [u8] {
  opaque
  utf8_chars(word).flat_map(code => bare_code(code))
}

pub spec fn bare_code(code: Int) -> [u8] {
  opaque
  char = char_of(code) else return []
  if look_up(char) is some(letter) { "{letter}".bytes } else { stripped(char).bytes }
}

pub proof fn same_bare(a: [u8], b: [u8]) {
  require utf8_chars(a).size == utf8_chars(b).size
  require every i, code in utf8_chars(a) { bare_code(code) == bare_code(utf8_chars(b)[i]) }
  claim bare_of(a) == bare_of(b)
}

// Returns the shape of each character of a text.
pub spec fn shapes(text: [u8]) -> [Shape?] { utf8_chars(text).map(code => shape_of_code(code)) }

pub spec fn shape_of_code(code: Int) -> Shape? {
  if 0 <= code < 0x11_0000 and Char.of(u32(code)) is some(char) { shape_of(char) } else { none }
}

// The text has one character for each of these, with its shape.
pub spec fn has_shapes_of(text: [u8], chars: [Char]) -> Bool {
  utf8_chars(text).size == chars.size
    and every i in 0..chars.size { shape_of_code(utf8_chars(text)[i]) == shape_of(chars[i]) }
}

// Texts with the same shapes have their characters at the same offsets.
pub proof fn same_offsets(a: [u8], b: [u8]) {
  require is_utf8(a), is_utf8(b), shapes(a) == shapes(b)
  decreases a.size
  claim a.size == b.size
  claim every at in 0..a.size { a.is_boundary(at) == b.is_boundary(at) }

  if a.size > 0 { utf8_rest(a) }
  if a.size > 0 and b.size > 0 {
    prove shapes(a)[0] == shapes(b)[0]
    width = utf8_width(a[0])
    same_offsets(a[width..], b[width..])
  }
}

pub proof fn shapes_join(a: [u8], b: [u8]) {
  require is_utf8(a)
  claim shapes(a + b) == shapes(a) + shapes(b)
}

// Filler that matches a text up to `start` still does once it's given a piece that matches the next
// part.
pub proof fn shapes_extend(text: Str, start: Int, end: Int, filler: Str, piece: Str) {
  require start <= end, text.is_boundary(start), text.is_boundary(end)
  require shapes(filler) == shapes(text[..start]), shapes(piece) == shapes(text[start..end])
  claim shapes(filler.bytes + piece.bytes) == shapes(text[..end])
  claim piece.size == end - start

  same_offsets(piece, text[start..end])
  shapes_join(text[..start], text[start..end])
}

pub proof fn starts_at_boundary(text: [u8], at: Int) {
  require is_utf8(text), 0 <= at < text.size
  claim (char_at(text, at) is not none) == text.is_boundary(at)
}

// Returns how many characters come before an offset.
pub spec fn index_at(text: [u8], at: Int) -> Int {
  decreases text.size

  if at <= 0 or text.size == 0 or utf8_width(text[0]) > text.size { return 0 }
  1 + index_at(text[utf8_width(text[0])..], at - utf8_width(text[0]))
}

pub proof fn finds_by_index(text: [u8], at: Int) {
  require is_utf8(text), 0 <= at < text.size, text.is_boundary(at)
  decreases text.size
  claim 0 <= index_at(text, at) < utf8_chars(text).size
  claim char_at(text, at) == char_of(utf8_chars(text)[index_at(text, at)])

  width = utf8_width(text[0])
  if at > 0 { finds_by_index(text[width..], at - width) }
}

pub proof fn same_indexes(a: [u8], b: [u8], at: Int) {
  require is_utf8(a), is_utf8(b), shapes(a) == shapes(b)
  decreases a.size
  claim index_at(a, at) == index_at(b, at)

  same_offsets(a, b)
  if a.size > 0 {
    utf8_rest(a)
    utf8_rest(b)
    width = utf8_width(a[0])
    same_indexes(a[width..], b[width..], at - width)
  }
}
