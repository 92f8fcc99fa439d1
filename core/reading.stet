// A page's wording as one plain text, so that the rules for words apply to it as they are.

import ./pieces { Piece }
import ./references { Reference }
import ./rooms { Palettes, Room }
import ./spans { Span }
import ./survey { Survey }
import ./utf8
import ./wording
import ./words { Neighbors }

// This stands for an inline tag or a comment. Like any invisible character, it ends a word, and
// lets it touch the next.
const joiner = "\u{2060}"

// This stands for any other markup. A space would join a date and a time into a timestamp.
const divider = "\n"

// The running text comes first, and the asides follow. For each byte of the text, `sources` has
// the offset in the page where its character is written. `references` goes by those offsets too.
pub data Reading {
  pieces: [Piece],
  text: Text = "",
  sources: List<Int> = [],
  references: Map<Int, Reference> = Map(),
  protected: List<Span> = [],

  // The offsets in the text of the digits whose reference has no room for another.
  fixed_digits: Set<Int> = Set(),
}

pub fn Reading.new(page: Str, pieces: [Piece], protected: [Span]) -> Reading fails spans.BadSpan {
  claim fails == protected.any(span => not span.fits(page))

  var is_protected = List.filled(page.size, true)
  for gap in spans.gaps(page, protected) {
    for at in gap.start..gap.end { is_protected[at] = false }
  }

  var reading = Reading { pieces }
  for piece in pieces {
    if piece.role is :text | :more_text { reading.add_piece(page, piece, is_protected) }
  }

  for piece in pieces {
    if piece.role is :aside { reading.add_piece(page, piece, is_protected) }
  }

  reading
}

fn Reading.add_piece(edit self, page: Str, piece: Piece, is_protected: [Bool]) {
  var at = piece.span.start
  @add(if piece.role is :more_text { joiner } else { divider }, at)
  while at < piece.span.end {
    if references.at_start(page[at..piece.span.end], piece.syntax) is some(reference) {
      if is_fixed_digit(reference) { @fixed_digits.add(@text.size) }
      @add(reference.text, at, is_protected[at..at + reference.size].has(true))
      @references[at] = reference
      at += reference.size
      continue
    }

    end = at + utf8.decode(page, at).utf8_size()
    is_dropped = page[at] == 0 and piece.syntax is :text
    @add(if is_dropped { joiner } else { page[at..end] }, at, is_protected[at..end].has(true))
    at = end
  }
}

fn is_fixed_digit(reference: Reference) -> Bool {
  first = reference.text[0]
  first.is_digit() and not reference.room().has(Char(first))
}

fn Reading.add(edit self, shown: Str, source: Int, is_protected: Bool = false) {
  start = @text.size
  @text.add(shown)
  @sources.grow_by(shown.size, source)
  if is_protected { @protected.push(Span { start, end: @text.size }) }
}

// `start` and `end` are offsets in the reading. What touches the word starts at `touch_start`, and
// stops before `touch_end`.
pub data Word { start: Int, end: Int, touch_start: Int, touch_end: Int }

pub fn Reading.survey(self, valid_dates: Bool) -> Survey {
  Survey(@text, @protected, valid_dates) catch _ { panic("its spans are whole characters") }
}

// Returns the survey's words, in the order that the page has them.
pub fn Reading.words(self, survey: Survey) -> List<Word> {
  var all = List<Word>()
  for i, span in survey.words {
    Neighbors { before, after } = survey.neighbors(i, @text[..span.start])
    all.push(Word {
      start: span.start,
      end: span.end,
      touch_start: span.start - before.size,
      touch_end: span.end + after.size,
    })
  }

  all.sort_by_int(word => @sources[word.start])
  all
}

// `shown` is the reading's text, with the filler so far.
pub fn Word.neighbors_in(self, shown: [u8]) -> Neighbors {
  Neighbors {
    before: shown[@touch_start..@start].utf8() else panic("filler keeps the offsets"),
    after: shown[@end..@touch_end].utf8() else panic("filler keeps the offsets"),
  }
}

// A character of a word, and how the page writes it. It's written at the offset `start`, and the
// character before it at `previous`.
pub data Glyph { char: Char, previous: Int, start: Int, reference: read Reference? }

pub fn Reading.glyphs(self, word: Word) -> List<Glyph> {
  var glyphs = List<Glyph>(), at = word.start
  for char in @text[word.start..word.end].chars {
    start = @sources[at]
    glyphs.push(Glyph {
      char,
      previous: @sources[at - 1],
      start,
      reference: @references.get(start),
    })

    at += char.utf8_size()
  }

  glyphs
}

pub fn Glyph.end(self) -> Int { @start + (@reference?.size else @char.utf8_size()) }

pub fn Glyph.room(self) -> Room { @reference?.room() else :open }

// Says whether the character has a substitute that can be written in its place.
pub fn Glyph.can_change(self, palettes: Palettes) -> Bool {
  palettes.have_substitute(@char, @room())
}

// Returns what's written in this one's place, for a substitute.
pub fn Glyph.rewritten(self, char: Char) -> Text { @reference?.rewritten(char) else "{char}" }

// Returns the rooms that the page's wording may ask for.
pub fn Reading.rooms(self) -> List<Room> {
  var rooms = Set.of([Room.past_f])
  for _, reference in @references {
    if reference.text.chars.any(wording.is_wording) { rooms.add(reference.room()) }
  }

  rooms.keys()
}
