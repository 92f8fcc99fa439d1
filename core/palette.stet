// Sorts the caller's alphabets by shape, so that a character's substitutes take one lookup.

import unicode
import ../alphabets { Alphabet, Letter }
import ./likeness { letter_key }
import ./shapes { Shape, shape_of }
import ./utf8 { char_at, char_of }
import ./wording { is_wording }

// The letters of one shape. A syllable is among both the vowels and the consonants.
pub data Pool {
  all: List<Letter> = [],
  vowels: List<Letter> = [],
  consonants: List<Letter> = [],
  total_width: Int = 0,
}

pub spec fn Pool.is_of(self, shape: Shape) -> Bool {
  (every letter in @all { shape_of(letter.char) == shape })
    and (every letter in @vowels { shape_of(letter.char) == shape })
    and every letter in @consonants { shape_of(letter.char) == shape }
}

spec fn Pool.has_distinct_letters(self) -> Bool {
  @all.size > 0 and every i in 1..@all.size { letter_key(@all[i].char) != letter_key(@all[0].char) }
}

pub type Palette { pools: Map<Shape, Pool>, widths: Map<Char, u32> }
  claim every shape, pool in @pools { pool.is_of(shape) }
  claim every _, pool in @pools { pool.has_distinct_letters() }

// If a letter is listed twice, the first entry counts.
pub fn Palette.new(alphabets: [Alphabet]) -> Palette {
  claim result.is_made_of(letters_of(alphabets))

  var pools = Map<Shape, Pool>(), widths = Map<Char, u32>(), seen = Set<(Shape, Text)>()
  letters = alphabets.flat_map(alphabet => alphabet.letters)
  for i, letter in letters {
    invariant every shape, pool in pools { pool.is_of(shape) and pool.has_distinct_letters() }
    invariant every shape, pool in pools {
      every kept in pool.all {
        letters.has(kept) and is_wording(kept.char) and seen.has((shape, letter_key(kept.char)))
      }
    }

    invariant every (shape, key) in seen {
      pools.get(shape) is some(pool) and any kept in pool.all { letter_key(kept.char) == key }
    }

    invariant every done in letters[..i] {
      if is_wording(done.char) { letter_key(done.char) returns _ }
    }

    invariant every done in letters[..i] {
      if is_wording(done.char) { seen.has((shape_of(done.char), letter_key(done.char))) }
    }

    if not is_wording(letter.char) { continue }
    if not widths.has(letter.char) { widths[letter.char] = letter.width }

    // Two forms of one letter, such as σ and ς, would spell the same words.
    shape = shape_of(letter.char)
    if not seen.add((shape, letter_key(letter.char))) { continue }

    edit pool = pools.get_or_insert(shape, Pool {})
    pool.all.push(letter)
    pool.total_width += letter.width
    if letter.sound is :vowel | :syllable { pool.vowels.push(letter) }
    if letter.sound is :consonant | :syllable { pool.consonants.push(letter) }
  }

  Palette { pools, widths }
}

pub fn Palette.has(self, char: Char) -> Bool { @widths.has(char) }

// Returns the letters that have this character's shape, or none if no other letter has it. The
// character needn't be in an alphabet itself.
pub fn Palette.pool_for(self, char: Char) -> read Pool? {
  claim if result is some(pool) { pool.is_of(shape_of(char)) }
  claim (result is none) == @lacks(char)

  pool = try @pools.get(shape_of(char))
  if pool.all is [only] and letter_key(only.char) == letter_key(char) { return none }
  pool
}

// Returns the letters that have this character's shape, even if that's only itself.
pub fn Palette.letters_like(self, char: Char) -> read Pool? {
  claim if result is some(pool) { pool.is_of(shape_of(char)) }

  @pools.get(shape_of(char))
}

// A digit needs no alphabet.
pub fn Palette.has_substitute(self, char: Char) -> Bool {
  unicode.is_digit(char) or @pool_for(char) is not none
}

// Adds up the widths of the characters that have substitutes, since the others stay as they are.
// One that's in no alphabet is taken to be as wide as the average letter of its shape.
pub fn Palette.replaceable_width(self, word: [Char]) -> Int {
  var total = 0
  for char in word {
    pool = @pool_for(char) else continue
    total += if @widths.get(char) is some(width) {
      Int(width)
    } else {
      pool.total_width / pool.all.size
    }
  }

  total
}

pub spec fn letters_of(alphabets: [Alphabet]) -> [Letter] {
  alphabets.flat_map(alphabet => alphabet.letters)
}

// The pools have only these letters, and they have each of them in one of its forms.
pub spec fn Palette.is_made_of(self, letters: [Letter]) -> Bool {
  opaque
  (every _, pool in @pools {
    every kept in pool.all { letters.has(kept) and is_wording(kept.char) }
  })
    and every letter in letters {
      if is_wording(letter.char) {
        letter_key(letter.char) returns _
          and @pools.get(shape_of(letter.char)) is some(pool)
          and any kept in pool.all { letter_key(kept.char) == letter_key(letter.char) }
      }
    }
}

// The palette has no other letter with this character's shape.
pub spec fn Palette.lacks(self, char: Char) -> Bool {
  opaque
  pool = @pools.get(shape_of(char)) else return true
  pool.all is [only] and is_same_letter(only.char, char)
}

// The character has no substitute.
pub spec fn Palette.is_stuck(self, char: Char) -> Bool {
  not unicode.is_digit(char) and @lacks(char)
}

// Each of the word's characters that has no substitute is in the same place in the filler.
pub spec fn Palette.keeps_stuck(self, filler: [u8], word: [u8]) -> Bool {
  opaque
  every i, code in utf8_chars(word) {
    if char_of(code) is some(char) and @is_stuck(char) { utf8_chars(filler).get(i) == code }
  }
}

pub spec fn Palette.keeps_stuck_chars(self, filler: [u8], word: [Char]) -> Bool {
  every i, char in word {
    if @is_stuck(char) { utf8_chars(filler).get(i) == Int(char) }
  }
}

// Each character of the spelling is from the pool of the word's, or is the word's own if it has no
// pool.
pub spec fn Palette.can_spell(self, spelling: [u8], word: [Char]) -> Bool {
  opaque
  utf8_chars(spelling).size == word.size
    and every i, char in word { @offers(char, utf8_chars(spelling)[i]) }
}

pub spec fn Palette.offers(self, char: Char, code: Int) -> Bool {
  if @lacks(char) { return Int(char) == code }
  @pools.get(shape_of(char)) is some(pool) and any letter in pool.all { Int(letter.char) == code }
}

// Some character of the word has a substitute.
pub spec fn Palette.can_change(self, word: [u8]) -> Bool {
  any code in utf8_chars(word) { char_of(code) is some(char) and not @is_stuck(char) }
}

pub spec fn has_another_like(letters: [Letter], char: Char) -> Bool {
  opaque
  any letter in letters { is_another_like(letter.char, char) }
}

// It's a different letter, with the same shape.
spec fn is_another_like(other: Char, char: Char) -> Bool {
  is_wording(other) and shape_of(other) == shape_of(char) and not is_same_letter(other, char)
}

// A proof can't tell that letter_key returns for a character that the code never gave it.
spec fn is_same_letter(a: Char, b: Char) -> Bool {
  letter_key(a) returns _ and letter_key(b) returns _ and letter_key(a) == letter_key(b)
}

pub proof fn finds_every_substitute(palette: Palette, letters: [Letter], char: Char) {
  require palette.is_made_of(letters)
  claim palette.lacks(char) == not has_another_like(letters, char)

  if palette.pools.get(shape_of(char)) is some(pool) {
    prove pool.is_of(shape_of(char)) and pool.has_distinct_letters()
    prove letters.has(pool.all[0]) and is_wording(pool.all[0].char)
    if pool.all.size > 1 {
      prove letters.has(pool.all[1]) and is_wording(pool.all[1].char)
      prove is_another_like(pool.all[0].char, char) or is_another_like(pool.all[1].char, char)
      prove has_another_like(letters, char)
    } else if is_same_letter(pool.all[0].char, char) {
      prove every letter in letters { not is_another_like(letter.char, char) }
    } else {
      prove is_another_like(pool.all[0].char, char)
      prove has_another_like(letters, char)
    }
  } else {
    prove every letter in letters { not is_another_like(letter.char, char) }
  }
}

pub proof fn stuck_stays_put(palette: Palette, filler: [u8], word: [u8], at: Int) {
  require is_utf8(filler), is_utf8(word), shapes.shapes_of(filler) == shapes.shapes_of(word)
  require palette.keeps_stuck(filler, word), 0 <= at < word.size
  claim if char_at(word, at) is some(char) and palette.is_stuck(char) {
    char_at(filler, at) == char
  }

  if word.is_boundary(at) {
    shapes.same_offsets(filler, word)
    shapes.same_indexes(filler, word, at)
    utf8.finds_by_index(word, at)
    utf8.finds_by_index(filler, at)
  }
}
