// Says what a character's substitute has to preserve.

import unicode
import ./utf8

// Two characters with the same shape can stand in for each other without moving an offset or a
// terminal's column, and without changing a capital or a script.
pub data Shape {
  bytes: Int,
  columns: Int,
  script: unicode.Script,
  used_in: unicode.Script?,    // This tells Arabic vowel marks from accents, as `script` doesn't.
  category: unicode.Category,  // This tells letters, marks and digits apart.
  is_upper: Bool,              // The category doesn't give the case of Ⅳ, ⓐ or ª.
  is_lower: Bool,
}

pub fn shape_of(char: Char) -> Shape {
  claim result.bytes == char.utf8_size()

  Shape {
    bytes: char.utf8_size(),
    columns: unicode.char_width(char),
    script: unicode.script(char),
    used_in: used_in(char),
    category: unicode.category(char),
    is_upper: unicode.is_upper(char),
    is_lower: unicode.is_lower(char),
  }
}

// Unicode gives a mark or a sign to no script if several use it, as Arabic and Syriac do their
// vowel marks. This returns the first of those, or none for any other character.
fn used_in(char: Char) -> unicode.Script? {
  // The accents and modifiers that come before Greek are for any script.
  if char < '\u{370}' or unicode.script(char) is not :common | :inherited { return none }
  first_users.get(char)
}

const first_users: Map<Char, unicode.Script> = find_first_users()

fn find_first_users() -> Map<Char, unicode.Script> {
  var users = Map<Char, unicode.Script>()
  for script in unicode.Script.all {
    if script is :common | :inherited | :unknown { continue }
    ranges = unicode.property_ranges("scx={script.label}") else panic("every script has ranges")
    for range in ranges.chunks(2) {
      for code in range[0]..=range[1] {
        char = Char.of(u32(code)) else panic("a script has only characters")
        if unicode.script(char) != script and not users.has(char) { users[char] = script }
      }
    }
  }

  users
}

// Returns the shape of each character of a text.
pub spec fn shapes_of(text: [u8]) -> [Shape?] { utf8_chars(text).map(code => shape_of_code(code)) }

pub spec fn shape_of_code(code: Int) -> Shape? {
  if 0 <= code < 0x11_0000 and Char.of(u32(code)) is some(char) { shape_of(char) } else { none }
}

// The text has one character for each of these, with its shape.
pub spec fn has_shapes_of(text: [u8], chars: [Char]) -> Bool {
  utf8_chars(text).size == chars.size
    and every i in 0..chars.size { shape_of_code(utf8_chars(text)[i]) == shape_of(chars[i]) }
}

// Texts with the same shapes have their characters at the same offsets.
pub proof fn same_offsets(a: [u8], b: [u8]) {
  require is_utf8(a), is_utf8(b), shapes_of(a) == shapes_of(b)
  decreases a.size
  claim a.size == b.size
  claim every at in 0..a.size { a.is_boundary(at) == b.is_boundary(at) }

  if a.size > 0 { utf8_rest(a) }
  if a.size > 0 and b.size > 0 {
    prove shapes_of(a)[0] == shapes_of(b)[0]
    width = utf8_width(a[0])
    same_offsets(a[width..], b[width..])
  }
}

pub proof fn shapes_join(a: [u8], b: [u8]) {
  require is_utf8(a)
  claim shapes_of(a + b) == shapes_of(a) + shapes_of(b)
}

// Filler that matches a text up to `start` still does once it's given a piece that matches the next
// part.
pub proof fn shapes_extend(text: Str, start: Int, end: Int, filler: Str, piece: Str) {
  require start <= end, text.is_boundary(start), text.is_boundary(end)
  require shapes_of(filler) == shapes_of(text[..start]),
    shapes_of(piece) == shapes_of(text[start..end])
  claim shapes_of(filler.bytes + piece.bytes) == shapes_of(text[..end])
  claim piece.size == end - start

  same_offsets(piece, text[start..end])
  shapes_join(text[..start], text[start..end])
}

pub proof fn same_indexes(a: [u8], b: [u8], at: Int) {
  require is_utf8(a), is_utf8(b), shapes_of(a) == shapes_of(b)
  decreases a.size
  claim utf8.index_at(a, at) == utf8.index_at(b, at)

  same_offsets(a, b)
  if a.size > 0 {
    utf8_rest(a)
    utf8_rest(b)
    width = utf8_width(a[0])
    same_indexes(a[width..], b[width..], at - width)
  }
}
