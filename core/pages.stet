// Writes a page out again, with filler in place of its words.

part of filler

// The words are taken in the page's order, so that a repeat follows the one that it matches.
fn rewrite_page(
  page: Str,
  reading: Reading,
  found: [Word],
  palettes: Palettes,
  edit replacer: Replacer,
) -> Text {
  proved require replacer.is_sound()

  var out = copy page.bytes, shown = copy reading.text.bytes
  for word in found {
    glyphs = reading.glyphs(word)
    if glyphs.all(glyph => is_stuck(glyph, replacer.palette, palettes)) { continue }

    rooms = rooms_for(glyphs, replacer.palette, palettes)
    real = reading.text[word.start..word.end]
    site = Site { rooms, palettes }
    filler = replacer.replace(real, glyphs[0].start, word.neighbors_in(shown), site) else continue

    overwrite(edit shown, word.start, filler)
    for i, char in filler.char_list() {
      if not is_stuck(glyphs[i], replacer.palette, palettes) {
        overwrite(edit out, glyphs[i].start, glyphs[i].rewritten(char))
      }
    }
  }

  out.into_text() else panic("filler replaces whole characters")
}

fn overwrite(edit bytes: [u8], start: Int, part: [u8]) {
  for i, byte in part { bytes[start + i] = byte }
}

// The character has no substitute that can be written in its place.
fn is_stuck(glyph: Glyph, palette: Palette, palettes: Palettes) -> Bool {
  room = glyph.room()
  not palette.has_substitute(glyph.char)
    or room is not :open and not palettes.have_substitute(glyph.char, room)
}

fn rooms_for(glyphs: [Glyph], palette: Palette, palettes: Palettes) -> List<Room> {
  if glyphs.all(glyph => glyph.reference is none) { return [] }
  glyphs.map(glyph => {
    // One that the alphabets lack stays however it's written, so its repeats can still match.
    if not palette.has_substitute(glyph.char) { return :open }
    if is_stuck(glyph, palette, palettes) { :fixed } else { glyph.room() }
  })
}

// This looks at the filled page itself, so a word is reported whatever the reason that it was left.
fn leftovers_in_page(
  filled: [u8],
  page: [u8],
  reading: Reading,
  found: [Word],
  palette: Palette,
  palettes: Palettes,
) -> List<Leftover> {
  var leftovers = List<Leftover>()
  for word in found {
    glyphs = reading.glyphs(word)
    (start, end) = (glyphs[0].start, glyphs[glyphs.size - 1].end())
    is_whole_word_left = filled[start..end] == page[start..end]
    for glyph in glyphs {
      // A reference that stands for two characters is only reported once.
      if leftovers.last()?.offset == glyph.start { continue }
      if is_stuck(glyph, palette, palettes) {
        leftovers.push(Leftover { offset: glyph.start, char: glyph.char, reason: :no_letter })
      } else if is_whole_word_left {
        leftovers.push(Leftover { offset: glyph.start, char: glyph.char, reason: :no_word })
      }
    }
  }

  leftovers
}
