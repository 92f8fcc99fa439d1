// Looks ahead to a word's repeats in other capitals, so that its first filler can be written in
// those too. Not every letter can: the capital of ı is a byte shorter, and ß has no plain one.

import unicode
import ../alphabets { Alphabet }
import ./memory { Folded }
import ./palette { Palette, Pool }
import ./rooms { Palettes, Room }
import ./survey { Survey }

pub type Capitals {
  // For a word that has such repeats, this says which of its characters they have in another case.
  recased: Map<Text, List<Bool>>,

  // These have just the letters that can be written in either case.
  paired: Palettes,
}

// Returns none if no word is repeated in other capitals.
pub fn find(survey: Survey, alphabets: [Alphabet], palettes: Palettes) -> Capitals? {
  var recased = Map<Text, List<Bool>>()
  for _, spellings in spellings_by_word(survey) {
    if spellings.size == 1 { continue }
    places = recased_places(spellings, palettes.open)
    for spelling in spellings { recased[spelling] = places }
  }

  if recased.is_empty() { return none }
  paired = Alphabet {
    letters: alphabets
      .flat_map(alphabet => alphabet.letters)
      .filter(letter => is_paired(letter.char, palettes.open)),
  }

  Capitals { recased, paired: Palettes([paired], palettes.narrowed.keys()) }
}

// What one word's repeats ask of its first filler.
pub type Recasing { places: [Bool], paired: read Palettes }

pub fn Capitals.recasing_of(self, word: Str) -> Recasing? {
  Recasing { places: try @recased.get(word), paired: @paired }
}

// Returns the letters that can stand for the character at this index in both cases, if a repeat
// has it in another case and there are any.
pub fn Recasing.pool_for(self, index: Int, char: Char, room: Room) -> read Pool? {
  if not @places[index] { return none }
  @paired.in_room(room).letters_like(char)
}

fn spellings_by_word(survey: Survey) -> Map<Folded, List<Text>> {
  var by_word = Map<Folded, List<Text>>(), seen = Set<Text>()
  for word in survey.words {
    spelling = survey.text[word.start..word.end]
    if seen.add(spelling) { by_word.get_or_insert(Folded(spelling), []).push(spelling) }
  }

  by_word
}

// A character that has no substitute stays, so its case asks nothing of the filler.
fn recased_places(spellings: [Text], palette: Palette) -> List<Bool> {
  rows = spellings.map(spelling => spelling.char_list())
  List.filled_by(rows[0].size, i => {
    chars = rows.map(row => row[i]).filter(char => palette.has_substitute(char))
    chars.any(unicode.is_upper) and not chars.all(unicode.is_upper)
  })
}

fn is_paired(char: Char, palette: Palette) -> Bool {
  other = if unicode.is_upper(char) { unicode.lower_char(char) } else { unicode.upper_char(char) }
  unicode.is_upper(other) != unicode.is_upper(char)
    and other.utf8_size() == char.utf8_size()
    and palette.has(other)
}
