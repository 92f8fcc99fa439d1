// Decides what each word becomes.

import random
import ./characters { key_of }
import ./nonsense
import ./palette { Palette }

pub data Replacer { seed: Int, palette: Palette }

// Returns a word of the same shape, or none if there's no other word that it may be replaced by.
pub fn Replacer.replace(self, word: Str, offset: Int) -> Text? {
  // Each word draws from its own stream, so rewording one doesn't change the filler of the others.
  // The stream mustn't depend on the spelling, or a reader could test guesses against the filler.
  var rng = random.stream(@seed, offset)
  key = key_of(word)
  nonsense.invent(word.char_list(), @palette, edit rng, candidate => key_of(candidate) != key)
}

pub fn Replacer.has_substitute(self, char: Char) -> Bool { @palette.pool_for(char) is not none }
