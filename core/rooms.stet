// Narrows the alphabets to the letters that can be written at one place in a page.

import unicode
import ../alphabets { Alphabet }
import ./palette { Palette, letters_of }

// Which characters may stand at one place in a word.
pub type Room =
  | open        // Any may.
  | below(Int)  // A reference only has the digits for the codes below this.
  | past_f      // Any other letter would lengthen the hex reference before it.
  | fixed       // No substitute fits, so the character stays.

pub fn Room.has(self, char: Char) -> Bool {
  match self {
    :open => true
    :below(limit) => Int(char) < limit
    :past_f => char is 'g'..='z' | 'G'..='Z'
    :fixed => false
  }
}

// The letters that each room has. A plain text only needs those of the open room, which are all.
pub data Palettes { open: Palette, narrowed: Map<Room, Palette> }

pub fn Palettes.new(alphabets: [Alphabet], rooms: [Room] = []) -> Palettes {
  claim result.open.is_made_of(letters_of(alphabets))
  claim if Palette(alphabets) returns whole { identical(result.open, whole) }

  var narrowed = Map<Room, Palette>()
  for room in rooms {
    if room is :open { continue }
    narrowed[room] = Palette(alphabets.map(alphabet => Alphabet {
      letters: alphabet.letters.filter(letter => room.has(letter.char)),
    }))
  }

  Palettes { open: Palette(alphabets), narrowed }
}

pub fn Palettes.in_room(self, room: Room) -> read Palette {
  if room is :open { @open } else { @narrowed[room] }
}

// A room never has just some of a set of ten digits, since no set straddles a power of ten.
pub fn Palettes.have_substitute(self, char: Char, room: Room) -> Bool {
  if unicode.is_digit(char) { return room.has(char) }
  @in_room(room).pool_for(char) is not none
}

// That letter may be the character itself.
pub fn Palettes.have_letter_like(self, char: Char, room: Room) -> Bool {
  @in_room(room).has(char) or @have_substitute(char, room)
}
