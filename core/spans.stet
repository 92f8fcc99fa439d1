// Ranges of a text, and the parts of it that a list of them leaves open.

// A range of bytes, which includes `start` and stops before `end`.
pub data Span { start: Int, end: Int }

// A span that's backwards, reaches outside the text or cuts a character was measured in another
// text or in other units, so it wouldn't protect what the caller meant it to.
pub data BadSpan { span: Span }

BadSpan is Shown {
  fn text(self) -> Text {
    "bytes {@span.start}..{@span.end} aren't a range of whole characters in the text"
  }
}

pub fn Span.fits(self, text: Str) -> Bool {
  @start <= @end and text.is_boundary(@start) and text.is_boundary(@end)
}

// Returns a span for each place where one of `parts` appears in the text.
pub fn occurrences(text: Str, parts: [Str]) -> List<Span> {
  var found = List<Span>()
  for part in parts {
    if part.is_empty() { continue }
    var at = 0
    while at < text.size {
      decreases text.size - at

      start = at + (text.bytes[at..].find_bytes(part) else break)
      found.push(Span { start, end: start + part.size })
      at = start + 1  // The next one may overlap this one.
    }
  }

  found
}

// Returns the parts of the text that no span covers, in order. The spans may be in any order, and
// may overlap or be empty.
pub fn gaps(text: Str, spans: [Span]) -> List<Span> {
  if spans.first_where(span => not span.fits(text)) is some(span) { fail BadSpan { span } }

  var found = List<Span>(), at = 0
  for span in spans.sorted_by(span => span.start) {
    if span.start == span.end { continue }
    if at < span.start { found.push(Span { start: at, end: span.start }) }
    at = max(at, span.end)
  }

  if at < text.size { found.push(Span { start: at, end: text.size }) }
  found
}
