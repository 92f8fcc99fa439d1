// Relates a text's characters to its byte offsets, mostly for the proofs.

// Returns the character that starts at an offset.
pub fn decode(text: Str, at: Int) -> Char {
  require at < text.size, text.is_boundary(at)
  claim char_at(text, at) == result
  claim text.is_boundary(at + result.utf8_size())
  claim every inside in at + 1..at + result.utf8_size() { not text.is_boundary(inside) }

  var rest = text[at..]
  rest.next_char() else panic("the rest isn't empty")
}

// This is none unless a character starts at that offset.
pub spec fn char_at(text: [u8], at: Int) -> Char? {
  if 0 <= at < text.size and utf8_whole(text, at) { char_of(utf8_point(text, at)) } else { none }
}

pub spec fn char_of(code: Int) -> Char? {
  if 0 <= code < 0x11_0000 { Char.of(u32(code)) } else { none }
}

pub proof fn starts_at_boundary(text: [u8], at: Int) {
  require is_utf8(text), 0 <= at < text.size
  claim (char_at(text, at) is not none) == text.is_boundary(at)
}

// Returns how many characters come before an offset.
pub spec fn index_at(text: [u8], at: Int) -> Int {
  decreases text.size

  if at <= 0 or text.size == 0 or utf8_width(text[0]) > text.size { return 0 }
  1 + index_at(text[utf8_width(text[0])..], at - utf8_width(text[0]))
}

pub proof fn finds_by_index(text: [u8], at: Int) {
  require is_utf8(text), 0 <= at < text.size, text.is_boundary(at)
  decreases text.size
  claim 0 <= index_at(text, at) < utf8_chars(text).size
  claim char_at(text, at) == char_of(utf8_chars(text)[index_at(text, at)])

  width = utf8_width(text[0])
  if at > 0 { finds_by_index(text[width..], at - width) }
}
