// Replaces real text with pronounceable nonsense that keeps its lengths, capitals, punctuation and
// markup, so that layouts and bug reports can be shared without the wording.

pub module

import ./alphabets { Alphabet }
import ./core/blocklist { Blocklist }
import ./core/characters { key_of, shapes }
import ./core/memory { Memory }
import ./core/palette { Palette }
import ./core/replacer { Replacer }
import ./core/rewriting { is_left, only_changes }
import ./core/spans
import ./core/words

// A range of bytes, which includes `start` and stops before `end`.
pub type Span = spans.Span

// A protected span is backwards, reaches outside the text or cuts a character in two.
pub type BadSpan = spans.BadSpan

pub data Options {
  // No word is replaced by one of these, whatever its capitals. They only match whole words.
  blocked: List<Text> = [],

  // Gives each repeat of a word or a number the same filler, in that repeat's own capitals. This
  // shows a reader which words are the same, and so makes the common ones easier to guess.
  match_repeats: Bool = false,

  // How far a word's width may be from the real one's. If no such word turns up, the closest is
  // used. A larger tolerance gives away less about the real word.
  width_tolerance_percent: Size = 2,
}

pub type Reason =
  | no_letter  // No other letter in the alphabets has this character's shape.
  | no_word    // Every word that could replace this character's word is ruled out.

// A character of the real wording that couldn't be replaced. `offset` counts bytes.
pub data Leftover { offset: Int, char: Char, reason: Reason }

// The text still has each of the leftovers, so look at them before you share it.
pub data Filled { text: Text, leftovers: List<Leftover> }

pub data Incomplete { leftovers: List<Leftover> } where not leftovers.is_empty()

// This leaves out the characters themselves, since they're what the caller wants to hide.
Incomplete is Shown {
  fn text(self) -> Text {
    count = @leftovers.size.with_noun("character", "characters")
    "no substitute for {count}, starting at byte {@leftovers[0].offset}"
  }
}

// Replaces every word outside the protected spans, or fails with the characters that it can't
// replace. The same arguments always give the same text. Keep the seed to yourself, since it helps
// a reader to guess short words.
pub fn fill(
  text: Str,
  seed: Int,
  alphabets: [Alphabet],
  protected: [Span] = [],
  options: Options = Options {},
) -> Text fails BadSpan | Incomplete {
  claim if succeeds {
    looks_like(result, text) and keeps_spans(result, text, protected)
  }

  claim if succeeds and words.find(text, protected) returns found {
    are_the_words(found, text, protected)
      and only_changes(result, text, found)
      and every word in found { is_hidden(word, result, text, options.blocked) }
  }

  Filled { text: filled, leftovers } = fill_partly(text, seed, alphabets, protected, options)
  if not leftovers.is_empty() { fail Incomplete { leftovers } }
  filled
}

// Does what `fill` does, but leaves the characters that it can't replace, and lists them in order.
pub fn fill_partly(
  text: Str,
  seed: Int,
  alphabets: [Alphabet],
  protected: [Span] = [],
  options: Options = Options {},
) -> Filled fails BadSpan {
  claim fails == protected.any(span => not span.fits(text))
  claim if succeeds {
    looks_like(result.text, text) and keeps_spans(result.text, text, protected)
  }

  claim if succeeds and words.find(text, protected) returns found {
    are_the_words(found, text, protected)
      and only_changes(result.text, text, found)
      and every word in found {
        is_reported(word, text, result.leftovers)
          or is_hidden(word, result.text, text, options.blocked)
      }
  }

  var replacer = Replacer {
    seed,
    palette: Palette(alphabets),
    blocklist: Blocklist(options.blocked),
    width_tolerance_percent: options.width_tolerance_percent,
    memory: if options.match_repeats { Memory() } else { none },
  }

  found = words.find(text, protected)
  filled = rewriting.rewrite(text, found, edit replacer)
  leftovers = leftovers_in(filled, text, found, replacer)
  Filled { text: filled, leftovers }
}

// Returns a span for each place where one of `parts` appears in the text, such as a tag or an
// escape that has to stay.
pub fn spans_of(text: Str, parts: [Str]) -> List<Span> { spans.occurrences(text, parts) }

// This looks at the filled text itself, so a word is reported whatever the reason that it was left.
fn leftovers_in(filled: [u8], text: Str, found: [Span], replacer: Replacer) -> List<Leftover> {
  proved require spans.are_in_order(found, text), filled.size == text.size
  claim every word in found {
    if is_left(word, filled, text) { is_reported(word, text, result) }
  }

  var leftovers = List<Leftover>()
  for i, word in found {
    invariant every done in found[..i] {
      if is_left(done, filled, text) { is_reported(done, text, leftovers) }
    }

    is_whole_word_left = filled[word.start..word.end] == text.bytes[word.start..word.end]
    var offset = word.start
    while offset < word.end {
      invariant word.start <= offset <= word.end and text.is_boundary(offset)
      invariant every done in found[..i] {
        if is_left(done, filled, text) { is_reported(done, text, leftovers) }
      }

      invariant if is_whole_word_left {
        is_reported(Span { start: word.start, end: offset }, text, leftovers)
      }

      char = characters.decode(text, offset)
      if not replacer.has_substitute(char) {
        leftovers.push(Leftover { offset, char, reason: :no_letter })
      } else if is_whole_word_left {
        leftovers.push(Leftover { offset, char, reason: :no_word })
      }

      offset += char.utf8_size()
    }
  }

  leftovers
}

// The claims above are written in these terms.

// Each character is at the same offset, with the same size, columns, script, case and kind.
spec fn looks_like(filled: Str, text: Str) -> Bool {
  filled.size == text.size
    and (every at in 0..text.size { filled.is_boundary(at) == text.is_boundary(at) })
    and shapes(filled) == shapes(text)
}

spec fn keeps_spans(filled: [u8], text: [u8], protected: [Span]) -> Bool {
  every span in protected {
    every at in span.start..span.end { filled.get(at) == text.get(at) }
  }
}

// The spans hold all of the wording that isn't protected, and each is one whole word.
spec fn are_the_words(found: [Span], text: Str, protected: [Span]) -> Bool {
  (every at in 0..text.size {
    if words.is_open_wording(text, protected, at) { spans.covers(found, at) }
  }) and every word in found { words.is_whole_word(word, text, protected) }
}

// The word has become one that's neither itself nor blocked.
spec fn is_hidden(word: Span, filled: Str, text: Str, blocked: [Text]) -> Bool {
  filled.slice(word.start, word.end) is some(filler)
    and text.slice(word.start, word.end) is some(real)
    and key_of(filler) != key_of(real)
    and every entry in blocked { key_of(filler) != key_of(entry) }
}

// Each of the word's characters is among the leftovers.
spec fn is_reported(word: Span, text: Str, leftovers: [Leftover]) -> Bool {
  every at in word.start..word.end {
    if text.is_boundary(at) {
      any leftover in leftovers { leftover.offset == at }
    }
  }
}
