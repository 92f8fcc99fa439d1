// Writes a text out again, with filler in place of its words.

import ./blocklist { Blocklist }
import ./fields
import ./inventor { Occurrence, has_no_filler, hides }
import ./palette { Palette, stuck_stays_put }
import ./replacer { Replacer }
import ./shapes { shapes_of }
import ./spans { Span }
import ./stamps
import ./survey { Survey }
import ./utf8 { char_at }
import ./words { Neighbors }

// A word that can't be replaced stays as it is.
pub fn rewrite(survey: Survey, edit replacer: Replacer) -> Text {
  proved require spans.are_in_order(survey.words, survey.text), replacer.is_sound()
  spec stamp_spans = stamps.spans_of(survey.stamps)
  spec palette = (old replacer).inventor.palette
  spec blocklist = (old replacer).inventor.blocklist

  claim shapes_of(result) == shapes_of(survey.text) and result.size == survey.text.size
  claim every at in 0..result.size { result.is_boundary(at) == survey.text.is_boundary(at) }
  claim only_changes(result, survey.text, survey.words)
  claim every word in survey.words {
    is_settled(word, result, survey.text, stamp_spans, palette, blocklist)
  }

  claim replacer.inventor.is_like(old replacer.inventor)

  Survey { text, words: found, .. } = survey
  var out = ""
  for i, span in found {
    invariant out.size == if i == 0 { 0 } else { found[i - 1].end }

    // What's been written so far matches the text, apart from the spelling of its words.
    invariant text.is_boundary(out.size) and shapes_of(out) == shapes_of(text[..out.size])
    invariant every word in found[..i] {
      is_settled(word, out, text, stamp_spans, palette, blocklist)
    }

    proof shapes.shapes_extend(text, out.size, span.start, out, text[out.size..span.start])
    out.add(text[out.size..span.start])
    word = text[span.start..span.end]
    neighbors = survey.neighbors(i, out)
    choices = fields.choices(survey, span, out, replacer.inventor.blocklist)
    filler = replacer.replace(Occurrence { word, offset: span.start, neighbors }, choices) else word
    proof shapes.shapes_extend(text, span.start, span.end, out, filler)
    out.add(filler)
    prove out.slice(span.start, span.end) == filler
    prove is_settled(span, out, text, stamp_spans, palette, blocklist)
  }

  spec before = out
  proof shapes.shapes_extend(text, out.size, text.size, out, text[out.size..])
  out.add(text[out.size..])
  proof shapes.same_offsets(out, text)
  prove every done in found { is_settled(done, out, text, stamp_spans, palette, blocklist) } by {
    stays_settled(done, before, out, text, stamp_spans, palette, blocklist)
  }

  out
}

pub spec fn only_changes(filled: [u8], text: [u8], found: [Span]) -> Bool {
  every at in 0..filled.size {
    filled.get(at) == text.get(at) or any word in found { word.start <= at < word.end }
  }
}

pub spec fn is_left(word: Span, filled: [u8], text: [u8]) -> Bool {
  filled.slice(word.start, word.end) == text.slice(word.start, word.end)
}

// The word became one that's neither itself nor blocked, or was left. If it's outside the dates and
// times, it had to be.
pub spec fn is_settled(
  word: Span,
  filled: Str,
  text: Str,
  stamp_spans: [Span],
  palette: Palette,
  blocklist: Blocklist,
) -> Bool {
  opaque
  filled.slice(word.start, word.end) is some(filler)
    and text.slice(word.start, word.end) is some(real)
    and shapes_of(filler) == shapes_of(real)
    and palette.keeps_stuck(filler, real)
    and (if filler == real {
      not palette.can_change(real)
        or spans.covers(stamp_spans, word.start)
        or any neighbors: Neighbors { has_no_filler(real, neighbors, palette, blocklist) }
    } else {
      hides(filler, real, blocklist)
    })
}

proof fn stays_settled(
  word: Span,
  before: Str,
  after: Str,
  text: Str,
  stamp_spans: [Span],
  palette: Palette,
  blocklist: Blocklist,
) {
  require is_settled(word, before, text, stamp_spans, palette, blocklist),
    before.bytes.is_prefix_of(after)
  require after.is_boundary(before.size)
  claim is_settled(word, after, text, stamp_spans, palette, blocklist)
}

// A character stays at its offset if it has no substitute, or if its word was left.
pub proof fn leftover_stays(
  word: Span,
  filled: Str,
  text: Str,
  stamp_spans: [Span],
  palette: Palette,
  blocklist: Blocklist,
  at: Int,
) {
  require is_settled(word, filled, text, stamp_spans, palette, blocklist),
    word.start <= at < word.end
  claim if char_at(text, at) is some(char)
      and (palette.is_stuck(char) or is_left(word, filled, text)) {
    char_at(filled, at) == char
  }

  stuck_stays_put(
    palette,
    filled[word.start..word.end],
    text[word.start..word.end],
    at - word.start,
  )
}
