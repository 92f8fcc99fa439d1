// Sorts the caller's alphabets by shape, so that a character's substitutes take one lookup.

import ../alphabets { Alphabet, Letter }
import ./characters { Shape, key_of, shape_of }

// The letters of one shape. A syllable is among both the vowels and the consonants.
pub data Pool {
  all: List<Letter> = [],
  vowels: List<Letter> = [],
  consonants: List<Letter> = [],
  total_width: Int = 0,
}

pub spec fn Pool.is_of(self, shape: Shape) -> Bool {
  (every letter in @all { shape_of(letter.char) == shape })
    and (every letter in @vowels { shape_of(letter.char) == shape })
    and every letter in @consonants { shape_of(letter.char) == shape }
}

pub type Palette { pools: Map<Shape, Pool>, widths: Map<Char, u32> }
  claim every shape, pool in @pools { pool.is_of(shape) }

// If a letter is listed twice, the first entry counts.
pub fn Palette.new(alphabets: [Alphabet]) -> Palette {
  var pools = Map<Shape, Pool>(), widths = Map<Char, u32>(), seen = Set<(Shape, Text)>()
  for alphabet in alphabets {
    for letter in alphabet.letters {
      if not characters.is_wording(letter.char) { continue }
      if not widths.has(letter.char) { widths[letter.char] = letter.width }

      // Two forms of one letter, such as σ and ς, would spell the same words.
      shape = shape_of(letter.char)
      if not seen.add((shape, key_of("{letter.char}"))) { continue }

      edit pool = pools.get_or_insert(shape, Pool {})
      pool.all.push(letter)
      pool.total_width += letter.width
      if letter.sound is :vowel | :syllable { pool.vowels.push(letter) }
      if letter.sound is :consonant | :syllable { pool.consonants.push(letter) }
    }
  }

  Palette { pools, widths }
}

pub fn Palette.has(self, char: Char) -> Bool { @widths.has(char) }

// Returns the letters that have this character's shape, or none if no other letter has it. The
// character needn't be in an alphabet itself.
pub fn Palette.pool_for(self, char: Char) -> read Pool? {
  claim if result is some(pool) { pool.is_of(shape_of(char)) }

  pool = try @pools.get(shape_of(char))
  if pool.all is [only] and key_of("{only.char}") == key_of("{char}") { return none }
  pool
}

// Adds up the widths of the characters that have substitutes, since the others stay as they are.
// One that's in no alphabet is taken to be as wide as the average letter of its shape.
pub fn Palette.replaceable_width(self, word: [Char]) -> Int {
  var total = 0
  for char in word {
    pool = @pool_for(char) else continue
    total += if @widths.get(char) is some(width) {
      Int(width)
    } else {
      pool.total_width / pool.all.size
    }
  }

  total
}
