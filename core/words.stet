// Finds the words of a text. A word is a run of digits, or a run of letters or of signs in one
// script, so "3rd", "A型" and "Li¹" have two words each. The edge of a protected span ends a word
// too.

import unicode
import ./spans { Span, covers }
import ./utf8 { char_at }
import ./wording

// Returns the words that lie outside the protected spans, in order.
pub fn find(text: Str, protected: [Span]) -> List<Span> {
  claim fails == protected.any(span => not span.fits(text))
  claim if succeeds {
    spans.are_in_order(result, text) and spans.are_clear_of(result, protected)
  }

  // No wording is missed, and nothing else is taken for a word.
  claim if succeeds {
    every at in 0..text.size {
      if is_open_wording(text, protected, at) { covers(result, at) }
    }
  }

  claim if succeeds {
    every word in result { is_whole_word(word, text, protected) }
  }

  var words = List<Span>()
  gaps = spans.gaps(text, protected)
  for i, gap in gaps {
    invariant every word in words { i > 0 and word.end <= gaps[i - 1].end }
    invariant every done in gaps[..i] {
      every byte in done.start..done.end {
        if is_wording_at(text, byte) { covers(words, byte) }
      }
    }

    var at = gap.start
    while at < gap.end {
      invariant gap.start <= at <= gap.end and text.is_boundary(at)
      invariant spans.are_in_order(words, text) and spans.are_clear_of(words, protected)
      invariant every word in words { word.end <= at }
      invariant every word in words { is_whole_word(word, text, protected) }

      invariant every byte in gap.start..at {
        if is_wording_at(text, byte) { covers(words, byte) }
      }

      first = utf8.decode(text, at)
      if wording.is_wording(first) {
        end = end_of_word(text, first, at + first.utf8_size(), gap.end)
        words.push(Span { start: at, end })
        at = end
      } else {
        at += first.utf8_size()
      }
    }
  }

  words
}

// Returns where the word that began with `first` ends, looking between two offsets.
fn end_of_word(text: Str, first: Char, start: Int, limit: Int) -> Int {
  require start <= limit, text.is_boundary(start), text.is_boundary(limit)
  claim start <= result <= limit and text.is_boundary(result)
  claim every at in start..result {
    if text.is_boundary(at) { continues(first, text, at) }
  }

  claim result == limit or not continues(first, text, result)

  var at = start
  while at < limit {
    char = utf8.decode(text, at)
    if not is_in_same_word(first, char) { break }
    at += char.utf8_size()
  }

  at
}

// What a reader would take for the rest of a word, because it touches it: protected letters, the
// digits of "3rd", or the letters on the other side of a soft hyphen.
pub data Neighbors { before: Str = "", after: Str = "" }

pub fn Neighbors.is_empty(self) -> Bool { @before.is_empty() and @after.is_empty() }

// `earlier` is the filler so far, and `later` is the text up to the next word or the end. Of
// several words that touch, only the last has neighbors, since only then is the whole of it known.
// That also keeps a long run, such as a hex dump, from being read again for each of its words.
pub fn neighbors(earlier: Str, later: Str, is_last_word: Bool) -> Neighbors {
  (after, rest) = unicode.split_prefix_where(later, wording.is_part_of_word)
  if rest.is_empty() and not is_last_word { return Neighbors {} }
  Neighbors { before: unicode.split_suffix_where(earlier, wording.is_part_of_word).1, after }
}

fn is_in_same_word(first: Char, char: Char) -> Bool {
  if not wording.is_wording(char) { return false }
  if unicode.is_digit(first) { return unicode.is_digit(char) }
  if unicode.is_digit(char) or is_sign(char) != is_sign(first) { return false }

  // Accents, and modifiers such as the Japanese ー, belong to whichever script they follow.
  script = unicode.script(char)
  script == unicode.script(first)
    or script is :inherited | :common
      and unicode.category(char) is :nonspacing_mark | :spacing_mark | :modifier_letter
}

// A sign such as ¹, ᵃ, Ⅱ or ㋐ stands beside a word, so changing it doesn't change that word.
fn is_sign(char: Char) -> Bool {
  if char < '\u{80}' { return false }

  match unicode.category(char) {
    :letter_number | :other_number => true
    :modifier_letter | :other_letter => unicode.is_lower(char)  // It's raised or lowered.
    :other_symbol => unicode.script(char) is not :han           // A radical stands for a letter.
    else => false
  }
}

pub spec fn is_wording_at(text: [u8], at: Int) -> Bool {
  char_at(text, at) is some(char) and wording.is_wording(char)
}

// A character of wording starts at this offset, and no span protects it.
pub spec fn is_open_wording(text: [u8], protected: [Span], at: Int) -> Bool {
  is_wording_at(text, at) and not covers(protected, at)
}

// The spans hold all of the wording that isn't protected, and each is one whole word.
pub spec fn are_the_words(found: [Span], text: Str, protected: [Span]) -> Bool {
  (every at in 0..text.size {
    if is_open_wording(text, protected, at) { covers(found, at) }
  }) and every word in found { is_whole_word(word, text, protected) }
}

// The span starts with wording, and takes all that continues it, up to a protected span.
pub spec fn is_whole_word(word: Span, text: [u8], protected: [Span]) -> Bool {
  char_at(text, word.start) is some(first)
    and wording.is_wording(first)
    and (every at in word.start + 1..word.end {
      if text.is_boundary(at) { continues(first, text, at) }
    })
    and (covers(protected, word.end) or not continues(first, text, word.end))
}

spec fn continues(first: Char, text: [u8], at: Int) -> Bool {
  char_at(text, at) is some(char) and is_in_same_word(first, char)
}
