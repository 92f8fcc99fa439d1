fn span(start: Int, end: Int) -> Span { Span { start, end } }

expect gaps("", []) == []
expect gaps("abcdef", []) == [span(0, 6)]
expect gaps("abcdef", [span(0, 6)]) == []
expect gaps("abcdef", [span(3, 3)]) == [span(0, 6)]

expect gaps("abcdefgh", [span(6, 7), span(1, 5), span(2, 3)])
  == [span(0, 1), span(5, 6), span(7, 8)]

test "a span that doesn't fit the text is refused" {
  bad = each(span(-1, 1), span(0, 5), span(1, 0), span(0, 2), span(2, 2), span(0, Int.max_value()))
  expect gaps("aéb", [span(0, 1), bad]) fails BadSpan { span: refused } and refused == bad
}

type Offset = Int where 0 <= it <= 12

test "each byte is in one gap, unless it's in a span" (pairs: List<(Offset, Offset)>) {
  spans = pairs.map(((a, b)) => span(min(a, b), max(a, b)))
  open = gaps("twelve bytes", spans)
  for at in 0..12 {
    is_covered = spans.any(span => span.start <= at < span.end)
    expect open.count(gap => gap.start <= at < gap.end) == if is_covered { 0 } else { 1 }
  }
}

expect occurrences("<b>é</b><b>", ["<b>", "</b>"]) == [span(0, 3), span(9, 12), span(5, 9)]
expect occurrences("ééé", ["éé"]) == [span(0, 4), span(2, 6)]
expect occurrences("abc", ["", "x"]) == []
expect occurrences("<p>a<p>", ["<p>", "<p>"]) == [span(0, 3), span(4, 7)]

table Bit | char: Char {
  a       | 'a'
  b       | 'b'
  e_acute | 'é'
}

fn spelled(bits: [Bit]) -> Text { Text.from_chars(bits.map(bit => bit.char)) }

test "a part has a span wherever it appears, and nowhere else" (
  bits: List<Bit>,
  first: Bit,
  second: Bit?,
) {
  text = spelled(bits)
  parts: List<Text> = [
    "{first.char}",
    if second is some(bit) { spelled([first, bit]) } else { "aba" },
  ]
  var expected = List<Span>()
  for part in parts {
    for at in 0..text.size {
      if text.bytes[at..].starts_with(part) { expected.push(span(at, at + part.size)) }
    }
  }

  expect occurrences(text, [parts[0], parts[1]]) == expected
}

test "no place has two spans, however the parts repeat" (
  bits: List<Bit>,
  parts: List<(Bit, Bit?)>,
) {
  texts = parts.map(((first, second)) => {
    if second is some(bit) { spelled([first, bit]) } else { spelled([first]) }
  })

  found = occurrences(spelled(bits), texts.map(text => text[..]))
  expect Set.of(found).size == found.size
  expect texts.all(text => occurrences(spelled(bits), [text]).all(span => found.has(span)))
}
