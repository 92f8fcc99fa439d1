// Remembers what each word became, so that its repeats can match.

import unicode
import ./palette { Palette }
import ./shapes { shape_of, shapes_of }

// Words can only share filler if their characters have the same sizes. So neither "Straße" nor
// "STRAẞE" takes the entry that two other forms of the word need to share.
pub data Folded { word: Text, sizes: List<Int> }

pub fn Folded.new(word: Str) -> Folded {
  Folded { word: unicode.fold_simple(word), sizes: word.char_list().map(char => char.utf8_size()) }
}

// Both maps keep the first filler that they were given.
pub type Memory { by_spelling: Map<Text, Text>, by_folded: Map<Folded, Text> }
  claim every word, filler in @by_spelling { shapes_of(filler) == shapes_of(word) }

pub spec fn Memory.suits(self, palette: Palette) -> Bool {
  every word, filler in @by_spelling { palette.keeps_stuck(filler, word) }
}

pub fn Memory.new() -> Memory { Memory { by_spelling: Map(), by_folded: Map() } }

pub fn Memory.remember(edit self, word: Str, filler: Str) {
  proved require shapes_of(filler) == shapes_of(word)

  if @by_spelling.has(word) { return }
  @by_spelling[word] = filler

  folded = Folded(word)
  if not @by_folded.has(folded) { @by_folded[folded] = filler }
}

// Returns the filler of an earlier word that's the same apart from its capitals, with this word's
// capitals.
pub fn Memory.recall(self, word: Str, palette: Palette) -> Text? {
  claim if result is some(filler) { shapes_of(filler) == shapes_of(word) }
  claim if @suits(palette) and result is some(filler) { palette.keeps_stuck(filler, word) }

  if @by_spelling.get(word) is some(filler) { return filler }

  earlier = (try @by_folded.get(Folded(word))).char_list()
  originals = word.char_list()

  var chars = List<Char>()
  for i, original in originals {
    invariant chars.size == i and every j in 0..i { shape_of(chars[j]) == shape_of(originals[j]) }
    invariant every j in 0..i {
      if palette.lacks(originals[j]) { chars[j] == originals[j] }
    }

    chars.push(try recased(earlier[i], original, palette))
  }

  Text.from_chars(chars)
}

// Returns the form of `letter` that can stand in for `original`, if the alphabets have one.
fn recased(letter: Char, original: Char, palette: Palette) -> Char? {
  if palette.pool_for(original) is none { return original }

  // The earlier word kept this letter for want of a substitute. Copying it here would give away a
  // letter that does have one, and so isn't reported.
  if unicode.fold_char(letter) == unicode.fold_char(original) and palette.pool_for(letter) is none {
    return none
  }

  form = if unicode.is_upper(original) {
    unicode.upper_char(letter)
  } else {
    unicode.lower_char(letter)
  }

  if palette.has(form) and shape_of(form) == shape_of(original) { form } else { none }
}
