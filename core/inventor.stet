// Makes new filler for one word, with no regard to its repeats.

import random
import unicode
import ./blocklist { Blocklist }
import ./digits
import ./likeness { are_alike, bare_of, key_of }
import ./nonsense
import ./palette { Palette }
import ./searches { Ban, Searches }
import ./shapes { shapes_of }
import ./sites { Site }
import ./words { Neighbors }

// A word at one place in the text.
pub data Occurrence { word: Str, offset: Int, neighbors: Neighbors, site: Site = Site {} }

pub data Inventor {
  seed: Int,
  palette: read Palette,
  blocklist: Blocklist,
  width_tolerance_percent: Size,
  searches: Searches = Searches(),
}

// What's remembered was found with this blocklist.
pub spec fn Inventor.is_sound(self) -> Bool { @searches.suit(@blocklist) }

// They only differ in what they remember.
pub spec fn Inventor.is_like(self, other: Inventor) -> Bool {
  identical(self, Inventor { ..other, searches: @searches })
}

pub fn Inventor.invent(edit self, occurrence: Occurrence) -> Text? {
  proved require @is_sound()
  claim @is_sound() and @is_like(old self)
  claim if result is some(filler) {
    shapes_of(filler) == shapes_of(occurrence.word)
      and @palette.keeps_stuck(filler, occurrence.word)
      and @blocklist.allows(occurrence.word, filler, occurrence.neighbors)
  }

  claim if result is none and occurrence.site.is_empty() and @palette.can_change(occurrence.word) {
    has_no_filler(occurrence.word, occurrence.neighbors, @palette, @blocklist)
  }

  Occurrence { word, offset, neighbors, site } = occurrence
  chars = word.char_list()
  if not chars.any(char => @palette.has_substitute(char)) { return none }

  // Each word draws from its own stream, so rewording one doesn't change the filler of the others.
  // The stream mustn't depend on the spelling, or a reader could test guesses against the filler.
  var rng = random.stream(@seed, offset)
  ban = Ban { blocklist: @blocklist, neighbors, word }
  if chars.all(unicode.is_digit) {
    digits.scramble(
      chars,
      site,
      ban,
      edit @searches,
      edit rng,
      candidate => site.keeps_limits(candidate)
        and @blocklist.allows(word, candidate, neighbors)
        and site.keeps_markup(candidate),
    )
  } else {
    nonsense.invent(
      chars,
      @palette,
      site,
      @width_tolerance_percent,
      ban,
      edit @searches,
      edit rng,
      candidate => @blocklist.allows(word, candidate, neighbors) and site.keeps_markup(candidate),
    )
  }
}

// The filler reads like neither the word nor a blocked one.
pub spec fn hides(filler: Str, word: Str, blocklist: Blocklist) -> Bool {
  opaque
  not are_alike(filler, word)
    and not blocklist.keys.has(key_of(filler))
    and not blocklist.lists(bare_of(filler))
}

// Everything that can be spelled in the word's shape reads like it, or is blocked alone or with
// these neighbors.
pub spec fn has_no_filler(
  word: Str,
  neighbors: Neighbors,
  palette: Palette,
  blocklist: Blocklist,
) -> Bool {
  opaque
  chars = word.char_list()
  every other: Text {
    if can_spell(other, chars, palette) and blocklist.allows(word, other, neighbors) returns _ {
      are_alike(other, word) or blocklist.has(other) or blocklist.has_beside(other, neighbors)
    }
  }
}

spec fn can_spell(spelling: [u8], word: [Char], palette: Palette) -> Bool {
  if word.all(unicode.is_digit) {
    digits.can_spell(spelling, word)
  } else {
    palette.can_spell(spelling, word)
  }
}
