// Keeps filler from spelling markup together with a `&` or a `<` that comes just before it.

import ./pieces { Piece, Syntax }
import ./references

// No name that a browser looks for is this long.
const reach = 40

// Nor is any longer than this if it counts whatever follows it, as `&middot` and `<!doctype` do.
const longest_prefix = "doctype".size

// What can stand between an opener and a word, and still make markup with them.
const links =
  ascii_set_where(byte => byte is 'a'..='z' | 'A'..='Z' | '0'..='9' | '#' | '/' | '!' | '[')

// `window` is the page as it stands, from the opener on. Only a word's head can be part of a name,
// which is the ASCII that it's written with at first.
pub type Opener { window: List<u8>, head_start: Int, head_size: Int, syntax: Syntax }

// Returns the opener of the word that's between these offsets, if it has one.
pub fn find(page: [u8], start: Int, end: Int, pieces: [Piece]) -> Opener? {
  before = page[..start].last_items(reach)
  distance = before.size - try before.find_last_where(byte => not links.has(byte))
  if page[start - distance] is not '&' | '<' { return none }

  word = page[start..end].first_items(reach)
  Opener {
    window: page[start - distance..].first_items(distance + reach),
    head_start: distance,
    head_size: word.find_where(byte => not links.has(byte)) else word.size,
    syntax: pieces[pieces.partition_point(piece => piece.span.end <= start)].syntax,
  }
}

// The rest of the page counts as it stands, since a later word may have to be left.
pub fn Opener.allows(self, filler: [u8]) -> Bool {
  after = @window[@head_start + @head_size..]
  @is_harmless(concat([@window[..@head_start], filler[..@head_size], after]))
}

// Returns how many of a word's characters can rule it out, whatever the others are.
pub fn Opener.prefix_size(self) -> Int { min(@head_size, longest_prefix) }

// This is false if every filler that starts with the prefix is ruled out.
pub fn Opener.allows_prefix(self, prefix: [u8]) -> Bool {
  if prefix.size == @head_size { return @allows(prefix) }

  // More ASCII follows. A q stands for it, since it's no hex digit and ends none of those names.
  @is_harmless(concat([@window[..@head_start], prefix, "q"]))
}

fn Opener.is_harmless(self, written: [u8]) -> Bool {
  if written[0] == '&' {
    references.at_start(written, @syntax) == references.at_start(@window, @syntax)
  } else {
    not @syntax.is_steered_at(written, 0) or @syntax.is_steered_at(@window, 0)
  }
}
