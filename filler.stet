// Replaces real text with pronounceable nonsense that keeps its lengths, capitals, punctuation and
// markup, so that layouts and bug reports can be shared without the wording.

pub module

part core/leftovers, core/pages

import unicode
import ./alphabets { Alphabet }
import ./core/blocklist { Blocklist }
import ./core/capitals
import ./core/fields
import ./core/inventor { Inventor, Occurrence, has_no_filler }
import ./core/likeness { are_alike }
import ./core/openers
import ./core/palette { Palette, finds_every_substitute, has_another_like, letters_of }
import ./core/pieces { Piece }
import ./core/reading { Glyph, Reading, Word }
import ./core/references
import ./core/repeats { Repeats }
import ./core/replacer { Replacer }
import ./core/rewriting { is_left, only_changes }
import ./core/rooms { Palettes, Room }
import ./core/shapes { shapes_of }
import ./core/sites { Site }
import ./core/spans
import ./core/stamps
import ./core/survey { Survey }
import ./core/utf8 { char_at }
import ./core/words { Neighbors, are_the_words, is_open_wording }

// A range of bytes, which includes `start` and stops before `end`.
pub type Span = spans.Span

// A protected span is backwards, reaches outside the text or cuts a character in two.
pub type BadSpan = spans.BadSpan

pub data Options {
  // No word is replaced by one of these, whatever its capitals and accents. They only match whole
  // words.
  blocked: List<Text> = [],

  // Gives each repeat of a word or a number the same filler, in that repeat's own capitals. This
  // shows a reader which words are the same, and so makes the common ones easier to guess.
  match_repeats: Bool = false,

  // How far a word's width may be from the real one's. If no such word turns up, the closest is
  // used. A larger tolerance gives away less about the real word.
  width_tolerance_percent: Size = 2,

  // Turns each date such as 2024-02-29, and each time such as 10:30 or 10:30:59, into another real
  // one, and so too the offset of 2024-02-29T10:30+0100. The T and the Z of 2024-02-29T10:30Z stay.
  // The order of dates and their gaps aren't kept.
  valid_dates: Bool = false,
}

pub type Reason =
  | no_letter  // No other letter in the alphabets has this character's shape.
  | no_word    // Every word that could replace this character's word is ruled out.

// A character of the real wording that couldn't be replaced. `offset` counts bytes.
pub data Leftover { offset: Int, char: Char, reason: Reason }

// The text still has each of the leftovers, so look at them before you share it.
pub data Filled { text: Text, leftovers: List<Leftover> }

// `kept` has the values and the style sheets that were taken for layout, and the names and doctypes
// that aren't well known, in order. They can carry wording, so read them before you share the text.
pub data FilledPage { text: Text, leftovers: List<Leftover>, kept: List<Span> }

pub data Incomplete { leftovers: List<Leftover> } where not leftovers.is_empty()

// This leaves out the characters themselves, since they're what the caller wants to hide.
Incomplete is Shown {
  fn text(self) -> Text {
    count = @leftovers.size.with_noun("character", "characters")
    "no substitute for {count}, starting at byte {@leftovers[0].offset}"
  }
}

// Replaces every word outside the protected spans, or fails with the characters that it can't
// replace. The same arguments always give the same text. Keep the seed to yourself, since it helps
// a reader to guess short words.
pub fn fill(
  text: Str,
  seed: Int,
  alphabets: [Alphabet],
  protected: [Span] = [],
  options: Options = Options {},
) -> Text fails BadSpan | Incomplete uses nothing {
  claim if succeeds {
    looks_like(result, text) and keeps_spans(result, text, protected)
  }

  claim if succeeds and Survey(text, protected, options.valid_dates) returns survey {
    are_the_words(survey.words, text, protected + survey.separators)
      and only_changes(result, text, survey.words)
      and every word in survey.words { is_hidden(word, result, text, options.blocked) }
  }

  claim if succeeds and Survey(text, protected, options.valid_dates) returns survey {
    every at in 0..text.size {
      if is_open_wording(text, protected + survey.separators, at)
          and char_at(text, at) is some(char) {
        has_substitute(char, alphabets)
      }
    }
  }

  claim if succeeds and options.valid_dates {
    every stamp in stamps.find(text) { stamps.is_real(stamp, result) }
  }

  // It only refuses a text for a bad span or for real leftovers, and then it lists them all.
  claim (fails BadSpan) == protected.any(span => not span.fits(text))
  claim if fill_partly(text, seed, alphabets, protected, options) returns partly {
    if partly.leftovers.is_empty() {
      succeeds and result == partly.text
    } else {
      fails Incomplete { leftovers: listed } and listed == partly.leftovers
    }
  }

  Filled { text: filled, leftovers } = fill_partly(text, seed, alphabets, protected, options)
  if not leftovers.is_empty() { fail Incomplete { leftovers } }
  filled
}

// Does what `fill` does, but leaves the characters that it can't replace, and lists them in order.
pub fn fill_partly(
  text: Str,
  seed: Int,
  alphabets: [Alphabet],
  protected: [Span] = [],
  options: Options = Options {},
) -> Filled fails BadSpan uses nothing {
  claim fails == protected.any(span => not span.fits(text))
  claim if succeeds {
    looks_like(result.text, text) and keeps_spans(result.text, text, protected)
  }

  claim if succeeds and Survey(text, protected, options.valid_dates) returns survey {
    are_the_words(survey.words, text, protected + survey.separators)
      and only_changes(result.text, text, survey.words)
  }

  claim if succeeds and options.valid_dates {
    every stamp in stamps.find(text) { stamps.is_real(stamp, result.text) }
  }

  // A word is either hidden or left as it was, and then each of its characters is reported.
  claim if succeeds and Survey(text, protected, options.valid_dates) returns survey {
    every word in survey.words {
      is_hidden(word, result.text, text, options.blocked)
        or is_left(word, result.text, text) and every at in word.start..word.end {
          if text.is_boundary(at) { is_reported(at, result.leftovers) }
        }
    }
  }

  // Wording with no substitute is reported, even if the rest of its word was replaced.
  claim if succeeds and Survey(text, protected, options.valid_dates) returns survey {
    every at in 0..text.size {
      if is_open_wording(text, protected + survey.separators, at)
          and char_at(text, at) is some(char)
          and not has_substitute(char, alphabets) {
        is_reported(at, result.leftovers)
      }
    }
  }

  // Each leftover is open wording that's still in the text, and has the right reason.
  claim if succeeds and Survey(text, protected, options.valid_dates) returns survey {
    are_in_order(result.leftovers) and every leftover in result.leftovers {
      is_open_wording(text, protected + survey.separators, leftover.offset)
        and char_at(text, leftover.offset) == leftover.char
        and char_at(result.text, leftover.offset) == leftover.char
        and (leftover.reason is :no_word) == has_substitute(leftover.char, alphabets)
    }
  }

  claim if succeeds and Survey(text, protected, options.valid_dates) returns survey {
    every leftover in result.leftovers {
      if leftover.reason is :no_word {
        any word in survey.words {
          word.start <= leftover.offset < word.end and is_left(word, result.text, text)
        }
      }
    }
  }

  // A word that has a substitute for some character is only left if there's no other way. In a
  // date, a time or an offset, that's only tested.
  claim if succeeds
      and Survey(text, protected, options.valid_dates) returns survey
      and Palette(alphabets) returns palette
      and Blocklist(options.blocked) returns blocklist {
    every word in survey.words {
      if is_left(word, result.text, text)
          and not spans.covers(stamps.spans_of(survey.stamps), word.start)
          and text.slice(word.start, word.end) is some(real)
          and palette.can_change(real) {
        any neighbors: Neighbors { has_no_filler(real, neighbors, palette, blocklist) }
      }
    }
  }

  survey = Survey(text, protected, options.valid_dates)
  palettes = Palettes(alphabets)
  var replacer = replacer_for(survey, seed, alphabets, palettes, options)
  found = survey.words
  filled = rewriting.rewrite(survey, edit replacer)
  survey.check_stamps(filled)
  leftovers = leftovers_in(filled, text, found, palettes.open)
  prove every word in found {
    is_left(word, filled, text) or is_hidden(word, filled, text, options.blocked)
  }

  prove every char: Char {
    palettes.open.is_stuck(char) == not has_substitute(char, alphabets)
  } by {
    finds_every_substitute(palettes.open, letters_of(alphabets), char)
  }

  prove every at in 0..text.size { (char_at(text, at) is not none) == text.is_boundary(at) } by {
    utf8.starts_at_boundary(text, at)
  }

  prove every leftover in leftovers { char_at(filled, leftover.offset) == leftover.char } by {
    if found.first_where(word => is_due(leftover, word, filled, text, palettes.open))
        is some(word) {
      rewriting.leftover_stays(
        word,
        filled,
        text,
        stamps.spans_of(survey.stamps),
        palettes.open,
        replacer.inventor.blocklist,
        leftover.offset,
      )
    }
  }

  // Without this, the claim about each leftover takes a long search.
  prove every leftover in leftovers {
    is_open_wording(text, protected + survey.separators, leftover.offset)
  }

  Filled { text: filled, leftovers }
}

// The attributes whose values stay in a page, unless the caller gives another list.
pub const layout_attributes: List<Text> = [
  "class", "id", "for", "style", "type", "rel", "role", "lang", "dir", "charset", "media", "hidden",
  "width", "height", "size", "span", "colspan", "rowspan", "start", "align", "valign", "border",
  "cellpadding", "cellspacing", "bgcolor", "color", "face", "xmlns", "viewBox", "d", "points",
  "fill", "stroke", "transform",
]

// Does what `fill` does to the wording of a web page, and leaves its markup, its style sheets and
// the values of the `layout` attributes. Offsets count the page's own bytes.
pub fn fill_html(
  page: Str,
  seed: Int,
  alphabets: [Alphabet],
  protected: [Span] = [],
  options: Options = Options {},
  layout: [Text] = layout_attributes,
) -> Text fails BadSpan | Incomplete uses nothing {
  claim (fails BadSpan) == protected.any(span => not span.fits(page))
  claim fails BadSpan
    or last fill_html_partly(page, seed, alphabets, protected, options, layout) returned partly
      and if partly.leftovers.is_empty() {
        succeeds and result == partly.text
      } else {
        fails Incomplete { leftovers: listed } and listed == partly.leftovers
      }

  FilledPage { text, leftovers, .. } =
    fill_html_partly(page, seed, alphabets, protected, options, layout)
  if not leftovers.is_empty() { fail Incomplete { leftovers } }
  text
}

// Does what `fill_html` does, but lists the characters that it can't replace, and what it kept.
pub fn fill_html_partly(
  page: Str,
  seed: Int,
  alphabets: [Alphabet],
  protected: [Span] = [],
  options: Options = Options {},
  layout: [Text] = layout_attributes,
) -> FilledPage fails BadSpan uses nothing {
  claim fails == protected.any(span => not span.fits(page))
  claim if succeeds { result.text.size == page.size }

  parts = pieces.find(page, layout)
  content = Reading(page, parts, protected)
  survey = content.survey(options.valid_dates)
  found = content.words(survey)

  palettes = Palettes(alphabets, content.rooms())
  var replacer = replacer_for(survey, seed, alphabets, palettes, options, content.fixed_digits)
  filled = rewrite_page(page, content, survey, found, palettes, edit replacer)
  text = with_same_pieces(filled, page, parts, layout)
  leftovers = leftovers_in_page(text, page, content, found, palettes)
  kept = parts.filter(piece => piece.role is :kept).map(piece => piece.span)
  FilledPage { text, leftovers, kept }
}

fn replacer_for(
  survey: Survey,
  seed: Int,
  alphabets: [Alphabet],
  palettes: Palettes,
  options: Options,
  fixed_digits: Set<Int> = Set(),
) -> Replacer {
  inventor = Inventor {
    seed,
    palette: palettes.open,
    blocklist: Blocklist(options.blocked),
    width_tolerance_percent: options.width_tolerance_percent,
  }

  if not options.match_repeats { return Replacer { inventor, repeats: none } }

  repeats = Repeats {
    limits: fields.repeat_limits(survey, inventor.blocklist, fixed_digits),
    capitals: capitals.find(survey, alphabets, palettes),
  }

  Replacer { inventor, repeats }
}

// Returns a span for each place where one of `parts` appears in the text, such as a tag or an
// escape that has to stay.
pub fn spans_of(text: Str, parts: [Str]) -> List<Span> { spans.occurrences(text, parts) }

// The claims above are written in these terms.

// Each character is at the same offset, with the same size, columns, script, case and kind.
spec fn looks_like(filled: Str, text: Str) -> Bool {
  filled.size == text.size
    and (every at in 0..text.size { filled.is_boundary(at) == text.is_boundary(at) })
    and shapes_of(filled) == shapes_of(text)
}

// The code defines a shape, so this says in Unicode's own terms what it has to preserve.
claim every a: Char, b: Char {
  if shapes.shape_of(a) == shapes.shape_of(b) {
    a.utf8_size() == b.utf8_size()
      and unicode.char_width(a) == unicode.char_width(b)
      and unicode.script(a) == unicode.script(b)
      and unicode.category(a) == unicode.category(b)
      and unicode.is_upper(a) == unicode.is_upper(b)
      and unicode.is_lower(a) == unicode.is_lower(b)
  }
}

spec fn keeps_spans(filled: [u8], text: [u8], protected: [Span]) -> Bool {
  every span in protected {
    every at in span.start..span.end { filled.get(at) == text.get(at) }
  }
}

// The word has become one that's neither itself nor blocked, whatever accents either has.
spec fn is_hidden(word: Span, filled: Str, text: Str, blocked: [Text]) -> Bool {
  filled.slice(word.start, word.end) is some(filler)
    and text.slice(word.start, word.end) is some(real)
    and not are_alike(filler, real)
    and every entry in blocked { not are_alike(filler, entry) }
}

spec fn is_reported(at: Int, leftovers: [Leftover]) -> Bool {
  any leftover in leftovers { leftover.offset == at }
}

// No character is listed twice, either.
spec fn are_in_order(leftovers: [Leftover]) -> Bool {
  every i in 1..leftovers.size { leftovers[i - 1].offset < leftovers[i].offset }
}

// It's a digit, or some alphabet has a different letter with its shape.
spec fn has_substitute(char: Char, alphabets: [Alphabet]) -> Bool {
  unicode.is_digit(char) or has_another_like(letters_of(alphabets), char)
}
