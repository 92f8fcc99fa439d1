// Finds the words of a text. A word is a run of digits, or a run of other wording in one script, so
// "3rd" and "A型" have two words each. The edge of a protected span ends a word too.

import unicode
import ./characters
import ./spans { Span }

// Returns the words that lie outside the protected spans, in order.
pub fn find(text: Str, protected: [Span]) -> List<Span> {
  claim fails == protected.any(span => not span.fits(text))
  claim if succeeds {
    spans.are_in_order(result, text) and spans.are_clear_of(result, protected)
  }

  var words = List<Span>()
  gaps = spans.gaps(text, protected)
  for i, gap in gaps {
    invariant every word in words { i > 0 and word.end <= gaps[i - 1].end }

    var rest = text[gap.start..gap.end]
    while not rest.is_empty() {
      invariant spans.are_in_order(words, text) and spans.are_clear_of(words, protected)
      invariant every word in words { word.end <= gap.end - rest.size }

      start = gap.end - rest.size
      first = rest.next_char() else break
      if not characters.is_wording(first) { continue }

      rest = unicode.split_prefix_where(rest, char => is_in_same_word(first, char)).1
      words.push(Span { start, end: gap.end - rest.size })
    }
  }

  words
}

// What a reader would take for the rest of a word, because it touches it: protected letters, the
// digits of "3rd", or the letters on the other side of a soft hyphen.
pub data Neighbors { before: Str = "", after: Str = "" }

pub fn Neighbors.is_empty(self) -> Bool { @before.is_empty() and @after.is_empty() }

// `earlier` is the filler so far, and `later` is the text up to the next word or the end. Of
// several words that touch, only the last has neighbors, since only then is the whole of it known.
// That also keeps a long run, such as a hex dump, from being read again for each of its words.
pub fn neighbors(earlier: Str, later: Str, is_last_word: Bool) -> Neighbors {
  (after, rest) = unicode.split_prefix_where(later, characters.is_part_of_word)
  if rest.is_empty() and not is_last_word { return Neighbors {} }
  Neighbors { before: unicode.split_suffix_where(earlier, characters.is_part_of_word).1, after }
}

fn is_in_same_word(first: Char, char: Char) -> Bool {
  if not characters.is_wording(char) { return false }
  if unicode.is_digit(first) { return unicode.is_digit(char) }
  if unicode.is_digit(char) { return false }

  // Accents, and signs such as the Japanese ー, belong to whichever script they follow.
  script = unicode.script(char)
  script == unicode.script(first) or script is :inherited | :common
}
