// Ranges of a text, and the parts of it that a list of them leaves open.

// A range of bytes, which includes `start` and stops before `end`.
pub data Span { start: Int, end: Int }

// A span that's backwards, reaches outside the text or cuts a character was measured in another
// text or in other units, so it wouldn't protect what the caller meant it to.
pub data BadSpan { span: Span }

BadSpan is Shown {
  fn text(self) -> Text {
    "bytes {@span.start}..{@span.end} aren't a range of whole characters in the text"
  }
}

pub fn Span.size(self) -> Int { @end - @start }

pub fn Span.fits(self, text: Str) -> Bool {
  @start <= @end and text.is_boundary(@start) and text.is_boundary(@end)
}

// Returns a span for each place where one of `parts` appears in the text. A caller may list a tag
// as often as it appears, so each part is only looked for once.
pub fn occurrences(text: Str, parts: [Str]) -> List<Span> {
  var found = List<Span>(), seen = Set<Text>()
  for part in parts {
    if part.is_empty() or not seen.add(part) { continue }
    var at = 0
    while at < text.size {
      decreases text.size - at

      start = at + (text.bytes[at..].find_bytes(part) else break)
      found.push(Span { start, end: start + part.size })
      at = start + 1  // The next one may overlap this one.
    }
  }

  found
}

// Returns the parts of the text that no span covers, in order. The spans may be in any order, and
// may overlap or be empty.
pub fn gaps(text: Str, spans: [Span]) -> List<Span> {
  claim fails == spans.any(span => not span.fits(text))
  claim if succeeds { are_in_order(result, text) and are_clear_of(result, spans) }
  claim if succeeds {
    every at in 0..text.size { covers(result, at) or covers(spans, at) }
  }

  claim if succeeds {
    every gap in result { gap.end == text.size or covers(spans, gap.end) }
  }

  if spans.first_where(span => not span.fits(text)) is some(span) { fail BadSpan { span } }

  var found = List<Span>(), at = 0
  sorted = spans.sorted_by(span => span.start)
  for i, span in sorted {
    invariant text.is_boundary(at) and are_in_order(found, text)
    invariant every gap in found { gap.end <= at }
    invariant every done in sorted[..i] { done.start == done.end or done.end <= at }
    invariant every byte in 0..at { covers(found, byte) or covers(spans, byte) }

    if span.start == span.end { continue }
    if at < span.start { found.push(Span { start: at, end: span.start }) }
    at = max(at, span.end)
  }

  if at < text.size { found.push(Span { start: at, end: text.size }) }
  found
}

pub spec fn covers(spans: [Span], at: Int) -> Bool {
  any span in spans { span.start <= at < span.end }
}

// Each part is some whole characters of the text, and ends before the next one starts.
pub spec fn are_in_order(parts: [Span], text: Str) -> Bool {
  (every part in parts { part.start < part.end and part.fits(text) }) and every i in 0..parts.size {
    every j in 0..i { parts[j].end <= parts[i].start }
  }
}

// No part shares a byte with any of the spans.
pub spec fn are_clear_of(parts: [Span], spans: [Span]) -> Bool {
  every part in parts {
    every span in spans {
      span.start == span.end or span.end <= part.start or part.end <= span.start
    }
  }
}
