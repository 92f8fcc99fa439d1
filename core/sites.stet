// What a word's place in a page, a date or a time asks of its filler, and what its repeats do. Any
// other word has an empty site.

import ./limits { Limit }
import ./openers { Opener }
import ./palette { Palette, Pool }
import ./rooms { Palettes, Room }
import ./shapes { shape_of }

const no_palettes = Palettes([])

// `rooms` has one for each of the word's characters, or is empty if they're all open. So has
// `recased`, which says where a repeat has another case, so that a `paired` letter is needed.
pub data Site {
  rooms: [Room] = [],
  palettes: read Palettes = no_palettes,
  opener: read Opener? = none,
  limits: [Limit] = [],
  recased: [Bool] = [],
  paired: read Palettes = no_palettes,
}

pub fn Site.is_empty(self) -> Bool {
  @rooms.is_empty() and @opener is none and @limits.is_empty() and @recased.is_empty()
}

pub fn Site.room(self, index: Int) -> Room {
  if @rooms.is_empty() { :open } else { @rooms[index] }
}

// Returns the letters that can stand in for the word's character at this index.
pub fn Site.pool_for(self, index: Int, char: Char, palette: Palette) -> read Pool? {
  claim if result is some(pool) { pool.is_of(shape_of(char)) and not palette.lacks(char) }

  pool = try palette.pool_for(char)
  room = @room(index)
  if room is :fixed { return none }
  if @recased.get(index) == true and @paired.in_room(room).letters_like(char) is some(fewer) {
    return fewer
  }

  if room is :open { pool } else { @palettes.in_room(room).pool_for(char) }
}

// A fixed character stays as it is, so its width doesn't have to be matched.
pub fn Site.replaceable_width(self, word: [Char], palette: Palette) -> Int {
  palette.replaceable_width(word) - palette.replaceable_width(@fixed_places().map(i => word[i]))
}

// Returns the indexes of the characters that have substitutes, but none that fit.
pub fn Site.fixed_places(self) -> List<Int> {
  var places = List<Int>()
  for i, room in @rooms {
    if room is :fixed { places.push(i) }
  }

  places
}

pub fn Site.keeps_markup(self, filler: Str) -> Bool { @opener?.allows(filler) else true }

// The first test shows the proofs that a word with no limits is refused nothing.
pub fn Site.keeps_limits(self, filler: Str) -> Bool {
  @limits.is_empty() or @limits.all(limit => limit.allows(filler))
}

pub fn Site.is_padded(self) -> Bool {
  not @limits.is_empty() and @limits.all(limit => limit.is_padded())
}

// Says whether filler that was made for a repeat of the word can be written here.
pub fn Site.fits(self, filler: Str, word: Str) -> Bool {
  if not @keeps_markup(filler) or not @keeps_limits(filler) { return false }
  if @rooms.is_empty() { return true }
  originals = word.char_list()
  for i, char in filler.char_list() {
    fits = if @rooms[i] is :fixed { char == originals[i] } else { @rooms[i].has(char) }
    if not fits { return false }
  }

  true
}
