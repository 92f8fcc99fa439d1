// Writes a page out again, with filler in place of its words.

part of filler

// The words are taken in the page's order, so that a repeat follows the one that it matches.
fn rewrite_page(page: Str, reading: Reading, found: [Word], edit replacer: Replacer) -> Text {
  proved require replacer.is_sound()

  var out = copy page.bytes, shown = copy reading.text.bytes
  for word in found {
    real = reading.text[word.start..word.end]
    offset = reading.sources[word.start]
    filler = replacer.replace(real, offset, word.neighbors_in(shown)) else continue
    overwrite(edit shown, word.start, filler)
    overwrite(edit out, offset, filler)
  }

  out.into_text() else panic("filler replaces whole characters")
}

fn overwrite(edit bytes: [u8], start: Int, part: [u8]) {
  for i, byte in part { bytes[start + i] = byte }
}

fn leftovers_in_page(
  filled: [u8],
  page: Str,
  reading: Reading,
  found: [Word],
  palette: Palette,
) -> List<Leftover> {
  var leftovers = List<Leftover>()
  for word in found {
    start = reading.sources[word.start]
    end = start + word.end - word.start
    leftovers.append(leftovers_in_word(filled, page, Span { start, end }, palette))
  }

  leftovers
}
