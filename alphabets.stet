// The letters that filler is built from, with their widths and sounds.

pub module

// Nonsense words alternate vowels and consonants.
pub type Sound =
  | vowel
  | consonant
  | syllable  // This can stand anywhere, as a kana or a Chinese character can.
  | awkward   // This is only used as a last resort. It's listed so that its width is known.

// A width can be in any unit, as long as all the alphabets of one call use the same one.
pub data Letter { char: Char, width: u32, sound: Sound }

// Capitals and small letters are separate letters, so an alphabet has to list both.
pub data Alphabet { letters: List<Letter> }

// Makes an alphabet from the letters of each sound, which `width_of` measures.
pub fn Alphabet.new(
  width_of: fn(Char) -> u32,
  vowels: Str = "",
  consonants: Str = "",
  syllables: Str = "",
  awkward: Str = "",
) -> Alphabet {
  var letters = List<Letter>()
  for (chars, sound) in [
    (vowels, Sound.vowel),
    (consonants, Sound.consonant),
    (syllables, Sound.syllable),
    (awkward, Sound.awkward),
  ] {
    for char in chars.chars { letters.push(Letter { char, width: width_of(char), sound }) }
  }

  Alphabet { letters }
}

// Returns the same letters with the widths that they have in another font.
pub fn Alphabet.measured_by(self, width_of: fn(Char) -> u32) -> Alphabet {
  Alphabet { letters: @letters.map(letter => Letter { ..letter, width: width_of(letter.char) }) }
}
