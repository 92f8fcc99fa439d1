// What a word's place in a page asks of its filler. A word of a plain text has no site.

import ./openers { Opener }
import ./rooms { Palettes, Room }

// `rooms` has one for each of the word's characters.
pub data Site { rooms: [Room], palettes: read Palettes, opener: read Opener? }

// Returns the indexes of the characters that have substitutes, but none that fit.
pub fn Site.fixed_places(self) -> List<Int> {
  var places = List<Int>()
  for i, room in @rooms {
    if room is :fixed { places.push(i) }
  }

  places
}

pub fn Site.keeps_markup(self, filler: Str) -> Bool { @opener?.allows(filler) else true }

// Says whether filler that was made for a repeat of the word can be written here.
pub fn Site.fits(self, filler: Str, word: Str) -> Bool {
  if not @keeps_markup(filler) { return false }
  originals = word.char_list()
  for i, char in filler.char_list() {
    fits = if @rooms[i] is :fixed { char == originals[i] } else { @rooms[i].has(char) }
    if not fits { return false }
  }

  true
}
