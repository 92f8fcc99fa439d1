// Reads and writes character references, such as `&eacute;` and `&#233;`.

import html
import ./pieces { Syntax }
import ./rooms { Room }

// `size` counts the bytes that it's written with, and `text` is the one or two characters that it
// stands for.
pub data Reference { size: Int, text: Text }

// Returns the reference that a browser would decode at the start of `source`.
pub fn at_start(source: [u8], syntax: Syntax) -> Reference? {
  if source.first() != '&' or syntax is not :text | :value | :raw(:title | :textarea) {
    return none
  }

  (text, size) = try html.parse_reference(source[1..], in_attribute: syntax is :value)
  Reference { size: 1 + size, text }
}

// Says whether a character is written as a hex reference with no semicolon, such as `&#x26`.
pub fn is_open_hex(written: [u8]) -> Bool {
  written.first_items("&#x".size).equals_no_case_ascii("&#x") and not written.ends_with(";")
}

const delimiters = "&#;".size

// This many digits are enough for any character.
const most_digits = "{0x10_ffff}".size

pub fn Reference.room(self) -> Room {
  digits = @size - delimiters
  if @text.char_count() > 1 { return :below(0) }
  if digits >= most_digits { :open } else { :below(10.pow(digits)) }
}

// Returns a decimal reference to the character, as long as this one.
pub fn Reference.rewritten(self, char: Char) -> Text {
  require @room().has(char)

  "&#{Int(char).zero_pad(@size - delimiters)};"
}
