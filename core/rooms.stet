// Narrows the alphabets to the letters that can be written at one place in a page.

import unicode
import ../alphabets { Alphabet }
import ./palette { Palette }

// Which characters may stand at one place in a word.
pub type Room =
  | open        // Any may.
  | below(Int)  // A reference only has the digits for the codes below this.
  | past_f      // Any other letter would lengthen the hex reference before it.
  | fixed       // No substitute fits, so the character stays.

pub fn Room.has(self, char: Char) -> Bool {
  match self {
    :open => true
    :below(limit) => Int(char) < limit
    :past_f => char is 'g'..='z' | 'G'..='Z'
    :fixed => false
  }
}

// For each room, the letters that it has.
pub data Palettes { by_room: Map<Room, Palette> = Map() }

pub fn Palettes.new(alphabets: [Alphabet], rooms: Set<Room>) -> Palettes {
  var by_room = Map<Room, Palette>()
  for room in rooms {
    by_room[room] = Palette(alphabets.map(alphabet => Alphabet {
      letters: alphabet.letters.filter(letter => room.has(letter.char)),
    }))
  }

  Palettes { by_room }
}

// A room never has just some of a set of ten digits, since no set straddles a power of ten.
pub fn Palettes.have_substitute(self, char: Char, room: Room) -> Bool {
  if unicode.is_digit(char) { return room.has(char) }
  @by_room[room].pool_for(char) is not none
}

// That letter may be the character itself.
pub fn Palettes.have_letter_like(self, char: Char, room: Room) -> Bool {
  @by_room[room].has(char) or @have_substitute(char, room)
}
