// Says which characters carry a text's wording.

import unicode

// Wording has to be replaced or reported. Everything else is layout, and stays as it is.
pub fn is_wording(char: Char) -> Bool {
  if char < '\u{80}' { return char is 'a'..='z' | 'A'..='Z' | '0'..='9' }
  if is_invisible(char) { return false }

  match unicode.category(char) {
    :uppercase_letter | :lowercase_letter | :titlecase_letter => true
    :modifier_letter | :other_letter | :nonspacing_mark | :spacing_mark => true
    :decimal_number | :letter_number | :other_number => true
    // Nothing says what these mean, so they may be letters.
    :private_use | :unassigned => true
    :other_symbol => is_letter_in_disguise(char)
    else => false
  }
}

// Unicode counts these as symbols, but they spell words. Text that's copied from a PDF often has a
// radical in place of the Chinese character that looks the same.
fn is_letter_in_disguise(symbol: Char) -> Bool {
  unicode.is_upper(symbol)
    or unicode.is_lower(symbol)
    or unicode.script(symbol) is :braille | :han
    or symbol is '⒜'..='⒵' | '🄐'..='🄬' | '\u{1ccd6}'..='\u{1ccef}'  // Enclosed or outlined Latin
    or symbol is '㆖'..='㆟' | '㈀'..='㋾'  // Raised or enclosed Chinese, Japanese and Korean
}

// An invisible character isn't wording, but a reader sees no gap where it stands.
pub fn is_part_of_word(char: Char) -> Bool { is_wording(char) or is_invisible(char) }

// These include the soft hyphen, the joiners and the selector that follows some emoji.
pub fn is_invisible(char: Char) -> Bool { char >= '\u{80}' and unicode.is_default_ignorable(char) }
