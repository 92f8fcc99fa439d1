// Decides what each word becomes.

import random
import unicode
import ./blocklist { Blocklist }
import ./characters { key_of }
import ./digits
import ./nonsense
import ./palette { Palette }
import ./words { Neighbors }

pub data Replacer {
  seed: Int,
  palette: Palette,
  blocklist: Blocklist,
  width_tolerance_percent: Size,
}

// Returns a word of the same shape, or none if there's no other word that it may be replaced by.
pub fn Replacer.replace(self, word: Str, offset: Int, neighbors: Neighbors) -> Text? {
  // Each word draws from its own stream, so rewording one doesn't change the filler of the others.
  // The stream mustn't depend on the spelling, or a reader could test guesses against the filler.
  var rng = random.stream(@seed, offset)
  chars = word.char_list()
  if chars.all(unicode.is_digit) {
    digits.scramble(chars, edit rng, candidate => @allows(word, candidate, neighbors))
  } else {
    nonsense.invent(
      chars,
      @palette,
      @width_tolerance_percent,
      edit rng,
      candidate => @allows(word, candidate, neighbors),
    )
  }
}

pub fn Replacer.has_substitute(self, char: Char) -> Bool {
  unicode.is_digit(char) or @palette.pool_for(char) is not none
}

fn Replacer.allows(self, word: Str, candidate: Str, neighbors: Neighbors) -> Bool {
  if key_of(candidate) == key_of(word) or @blocklist.has(candidate) { return false }
  neighbors.is_empty() or not @blocklist.has("{neighbors.before}{candidate}{neighbors.after}")
}
