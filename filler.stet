// Replaces real text with pronounceable nonsense that keeps its lengths, capitals, punctuation and
// markup, so that layouts and bug reports can be shared without the wording.

pub module

import ./alphabets { Alphabet }
import ./core/blocklist { Blocklist }
import ./core/characters { key_of, shapes }
import ./core/memory { Memory }
import ./core/palette { Palette }
import ./core/replacer { Replacer }
import ./core/spans
import ./core/words

// A range of bytes, which includes `start` and stops before `end`.
pub type Span = spans.Span

// A protected span is backwards, reaches outside the text or cuts a character in two.
pub type BadSpan = spans.BadSpan

pub data Options {
  // No word is replaced by one of these, whatever its capitals. They only match whole words.
  blocked: List<Text> = [],

  // Gives each repeat of a word or a number the same filler, in that repeat's own capitals. This
  // shows a reader which words are the same, and so makes the common ones easier to guess.
  match_repeats: Bool = false,

  // How far a word's width may be from the real one's. If no such word turns up, the closest is
  // used. A larger tolerance gives away less about the real word.
  width_tolerance_percent: Size = 2,
}

pub type Reason =
  | no_letter  // No other letter in the alphabets has this character's shape.
  | no_word    // Every word that could replace this character's word is ruled out.

// A character of the real wording that couldn't be replaced. `offset` counts bytes.
pub data Leftover { offset: Int, char: Char, reason: Reason }

// The text still has each of the leftovers, so look at them before you share it.
pub data Filled { text: Text, leftovers: List<Leftover> }

pub data Incomplete { leftovers: List<Leftover> } where not leftovers.is_empty()

// This leaves out the characters themselves, since they're what the caller wants to hide.
Incomplete is Shown {
  fn text(self) -> Text {
    count = @leftovers.size.with_noun("character", "characters")
    "no substitute for {count}, starting at byte {@leftovers[0].offset}"
  }
}

// Replaces every word outside the protected spans, or fails with the characters that it can't
// replace. The same arguments always give the same text. Keep the seed to yourself, since it helps
// a reader to guess short words.
pub fn fill(
  text: Str,
  seed: Int,
  alphabets: [Alphabet],
  protected: [Span] = [],
  options: Options = Options {},
) -> Text fails BadSpan | Incomplete {
  claim if succeeds {
    looks_like(result, text) and keeps_spans(result, text, protected)
  }

  claim if succeeds and words.find(text, protected) returns found {
    only_changes(result, text, found)
      and every word in found { is_hidden(word, result, text, options.blocked) }
  }

  Filled { text: filled, leftovers } = fill_partly(text, seed, alphabets, protected, options)
  if not leftovers.is_empty() { fail Incomplete { leftovers } }
  filled
}

// Does what `fill` does, but leaves the characters that it can't replace, and lists them in order.
pub fn fill_partly(
  text: Str,
  seed: Int,
  alphabets: [Alphabet],
  protected: [Span] = [],
  options: Options = Options {},
) -> Filled fails BadSpan {
  claim fails == protected.any(span => not span.fits(text))
  claim if succeeds {
    looks_like(result.text, text) and keeps_spans(result.text, text, protected)
  }

  claim if succeeds and words.find(text, protected) returns found {
    only_changes(result.text, text, found) and every word in found {
      is_reported(word, text, result.leftovers)
        or is_hidden(word, result.text, text, options.blocked)
    }
  }

  var replacer = Replacer {
    seed,
    palette: Palette(alphabets),
    blocklist: Blocklist(options.blocked),
    width_tolerance_percent: options.width_tolerance_percent,
    memory: if options.match_repeats { Memory() } else { none },
  }

  found = words.find(text, protected)
  var out = "", leftovers = List<Leftover>()
  for i, span in found {
    invariant out.size == if i == 0 { 0 } else { found[i - 1].end }
    invariant text.is_boundary(out.size) and shapes(out) == shapes(text[..out.size])
    invariant only_changes(out, text, found)
    invariant every entry in options.blocked { replacer.blocklist.keys.has(key_of(entry)) }
    invariant every word in found[..i] {
      is_reported(word, text, leftovers) or is_hidden(word, out, text, options.blocked)
    }

    proof characters.shapes_extend(text, out.size, span.start, out, text[out.size..span.start])
    out.add(text[out.size..span.start])
    word = text[span.start..span.end]
    next = found.get(i + 1)
    neighbors = words.neighbors(out, text[span.end..(next?.start else text.size)], next is none)
    replacement = replacer.replace(word, span.start, neighbors)
    leftovers.append(leftovers_in(word, span.start, replacer, replacement is not none))
    filler = replacement else word
    proof characters.shapes_extend(text, span.start, span.end, out, filler)
    out.add(filler)
  }

  proof characters.shapes_extend(text, out.size, text.size, out, text[out.size..])
  out.add(text[out.size..])
  proof characters.same_offsets(out, text)
  Filled { text: out, leftovers }
}

// Returns a span for each place where one of `parts` appears in the text, such as a tag or an
// escape that has to stay.
pub fn spans_of(text: Str, parts: [Str]) -> List<Span> { spans.occurrences(text, parts) }

fn leftovers_in(word: Str, start: Int, replacer: Replacer, is_replaced: Bool) -> List<Leftover> {
  claim if not is_replaced {
    every at in 0..word.size {
      if word.is_boundary(at) {
        any leftover in result { leftover.offset == start + at }
      }
    }
  }

  var leftovers = List<Leftover>(), rest = word
  while not rest.is_empty() {
    offset = start + word.size - rest.size
    char = rest.next_char() else break
    if not replacer.has_substitute(char) {
      leftovers.push(Leftover { offset, char, reason: :no_letter })
    } else if not is_replaced {
      leftovers.push(Leftover { offset, char, reason: :no_word })
    }
  }

  leftovers
}

// The claims above are written in these terms.

// Each character is at the same offset, with the same size, columns, script, case and kind.
spec fn looks_like(filled: Str, text: Str) -> Bool {
  filled.size == text.size
    and (every at in 0..text.size { filled.is_boundary(at) == text.is_boundary(at) })
    and shapes(filled) == shapes(text)
}

spec fn keeps_spans(filled: [u8], text: [u8], protected: [Span]) -> Bool {
  every span in protected {
    every at in span.start..span.end { filled.get(at) == text.get(at) }
  }
}

spec fn only_changes(filled: [u8], text: [u8], found: [Span]) -> Bool {
  every at in 0..filled.size {
    filled.get(at) == text.get(at) or any word in found { word.start <= at < word.end }
  }
}

// The word has become one that's neither itself nor blocked.
spec fn is_hidden(word: Span, filled: Str, text: Str, blocked: [Text]) -> Bool {
  filled.slice(word.start, word.end) is some(filler)
    and text.slice(word.start, word.end) is some(real)
    and key_of(filler) != key_of(real)
    and every entry in blocked { key_of(filler) != key_of(entry) }
}

// Each of the word's characters is among the leftovers.
spec fn is_reported(word: Span, text: Str, leftovers: [Leftover]) -> Bool {
  every at in word.start..word.end {
    if text.is_boundary(at) {
      any leftover in leftovers { leftover.offset == at }
    }
  }
}
