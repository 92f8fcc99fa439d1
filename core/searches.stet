// Remembers where each search through the blocklist ended. A caller who blocks a text's own words
// may block every number of some length, and each of those would otherwise try all of the others.

import ./blocklist { Blocklist }
import ./characters { has_shapes_of }
import ./slots { Slot }

// The characters that could stand at each place in a word.
type Choices = List<List<Char>>

// For each row that's been searched, its first spelling that isn't blocked, if it has one.
pub type Searches { first_free: Map<Choices, Text?> }

pub fn Searches.new() -> Searches { Searches { first_free: Map() } }

// What's remembered was found with this blocklist.
pub spec fn Searches.suit(self, blocklist: Blocklist) -> Bool {
  every choices, free in @first_free { is_outcome(free, choices, blocklist) }
}

// Returns the first spelling that's accepted, where `accepts` refuses at least what's blocked.
pub fn Searches.first_accepted(
  edit self,
  row: [Slot],
  blocklist: Blocklist,
  accepts: fn(Str) -> Bool,
) -> Text? {
  proved require @suit(blocklist)
  claim @suit(blocklist)
  claim if result is some(found) { accepts(found) and slots.keeps_fixed(found, row) }
  claim if slots.keep_shapes(row) and result is some(found) {
    has_shapes_of(found, slots.originals(row))
  }

  claim if result is none {
    every other: Text {
      if slots.can_spell(row, other) { blocklist.has(other) or not accepts(other) }
    }
  }

  choices = choices_in(row)
  if not @first_free.has(choices) {
    @first_free[choices] = slots.first_accepted(row, spelling => not blocklist.has(spelling))
  }

  // This one is only refused if it's the real word, or is blocked beside what the word touches.
  free = try @first_free[choices]
  if accepts(free) { free } else { slots.first_accepted(row, accepts) }
}

fn choices_in(row: [Slot]) -> Choices {
  claim every other: Text {
    is_spelled_from(result, other) == slots.can_spell(row, other)
  }

  row.map(slot => {
    if slot.choices.is_empty() { [slot.original] } else { slot.choices.map(letter => letter.char) }
  })
}

spec fn is_spelled_from(choices: Choices, spelling: [u8]) -> Bool {
  utf8_chars(spelling).size == choices.size and every i, chars in choices {
    any char in chars { Int(char) == utf8_chars(spelling)[i] }
  }
}

spec fn is_outcome(free: Text?, choices: Choices, blocklist: Blocklist) -> Bool {
  if free is some(spelling) { return is_spelled_from(choices, spelling) }
  every other: Text {
    if is_spelled_from(choices, other) { blocklist.has(other) }
  }
}
