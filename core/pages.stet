// Writes a page out again, with filler in place of its words.

part of filler

// The words are taken in the page's order, so that a repeat follows the one that it matches.
fn rewrite_page(
  page: Str,
  reading: Reading,
  survey: Survey,
  found: [Word],
  palettes: Palettes,
  edit replacer: Replacer,
) -> Text {
  proved require replacer.is_sound()
  claim result.size == page.size

  var out = copy page.bytes, shown = copy reading.text.bytes
  for word in found {
    glyphs = reading.glyphs(word)
    if not glyphs.any(glyph => glyph.can_change(palettes)) { continue }

    rooms = rooms_for(glyphs, out, palettes) else continue
    opener = openers.find(out, glyphs[0].start, glyphs[glyphs.size - 1].end(), reading.pieces)
    occurrence = Occurrence {
      word: reading.text[word.start..word.end],
      offset: glyphs[0].start,
      neighbors: word.neighbors_in(shown),
      site: Site { rooms, palettes, opener },
    }

    span = Span { start: word.start, end: word.end }
    choices = fields.choices(survey, span, shown, replacer.inventor.blocklist, reading.fixed_digits)
    filler = replacer.replace(occurrence, choices) else continue

    overwrite(edit shown, word.start, filler)
    for i, char in filler.char_list() {
      if glyphs[i].can_change(palettes) {
        overwrite(edit out, glyphs[i].start, glyphs[i].rewritten(char))
      }
    }
  }

  survey.check_stamps(shown)
  for piece in reading.pieces { keep_end(edit out, page, piece) }
  out.into_text() else panic("filler replaces whole characters")
}

// A script can have a `<script>` and a `</script>` of its own inside `<!-- -->`. Filling both does
// no harm, but if one is protected or left, filling the other moves the script's end. Then this
// puts all such names back.
fn keep_end(edit out: [u8], page: Str, piece: Piece) {
  :raw(element) = piece.syntax else return
  Span { start, end } = piece.span
  if piece.role is :kept or element.end_of_text(out, start) == end { return }

  for at in start..end {
    if page[at] == '<' and piece.syntax.is_steered_at(page, at) {
      name_start = at + if page[at + 1] == '/' { "</".size } else { "<".size }
      overwrite(edit out, name_start, page[name_start..name_start + element.name.size])
    }
  }
}

// Returns the filled page, with the values that steer a browser put back if filling them has
// changed what it finds.
fn with_same_pieces(take filled: Text, page: Str, parts: [Piece], layout: [Text]) -> Text {
  claim result.size == (old filled).size

  if not parts.any(piece => piece.steers) or pieces.find(filled, layout) == parts { return filled }

  var out = filled.into_bytes()
  for Piece { span, steers, .. } in parts {
    if steers { overwrite(edit out, span.start, page[span.start..span.end]) }
  }

  out.into_text() else panic("a value is whole characters")
}

fn overwrite(edit bytes: [u8], start: Int, part: [u8]) {
  for i, byte in part { bytes[start + i] = byte }
}

// Returns none if the alphabets have letters for some place, and every one would lengthen a
// reference. `out` is the page with its filler so far.
fn rooms_for(glyphs: [Glyph], out: [u8], palettes: Palettes) -> List<Room>? {
  var rooms = List<Room>()
  for i, glyph in glyphs {
    follows_hex = references.is_open_hex(out[glyph.previous..glyph.start])
      and (i == 0 or not glyphs[i - 1].can_change(palettes))
    if not palettes.open.has_substitute(glyph.char) {
      rooms.push(:open)  // It stays however it's written, so its repeats can still match.
    } else if not glyph.can_change(palettes) {
      rooms.push(:fixed)
    } else if follows_hex and out[glyph.start].is_letter() {
      if not palettes.have_letter_like(glyph.char, :past_f) { return none }
      rooms.push(:past_f)
    } else {
      rooms.push(glyph.room())
    }
  }

  rooms
}

// This looks at the filled page itself, so a word is reported whatever the reason that it was left.
fn leftovers_in_page(
  filled: [u8],
  page: [u8],
  reading: Reading,
  found: [Word],
  palettes: Palettes,
) -> List<Leftover> {
  var leftovers = List<Leftover>()
  for word in found {
    glyphs = reading.glyphs(word)
    (start, end) = (glyphs[0].start, glyphs[glyphs.size - 1].end())
    is_whole_word_left = filled[start..end] == page[start..end]
    for glyph in glyphs {
      // A reference that stands for two characters is only reported once.
      if leftovers.last()?.offset == glyph.start { continue }
      if not glyph.can_change(palettes) {
        leftovers.push(Leftover { offset: glyph.start, char: glyph.char, reason: :no_letter })
      } else if is_whole_word_left {
        leftovers.push(Leftover { offset: glyph.start, char: glyph.char, reason: :no_word })
      }
    }
  }

  leftovers
}
