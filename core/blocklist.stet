// The words that filler mustn't contain.

import unicode
import ./characters { is_part_of_word, is_wording, key_of }

pub type Blocklist { pub readonly keys: Set<Text> }

// Filler is made a word at a time, so an entry such as "x-ray" or "two words" is kept out by
// blocking its longest word.
pub fn Blocklist.new(entries: [Text]) -> Blocklist {
  claim every entry in entries { result.keys.has(key_of(entry)) }

  var keys = Set<Text>()
  for entry in entries {
    keys.add(key_of(entry))  // So the claim doesn't depend on how an entry is split.
    parts = unicode.split_where(entry, char => not is_part_of_word(char))
    longest = parts.max_by(part => part.char_list().count(is_wording)) else continue
    keys.add(key_of(longest))
  }

  Blocklist { keys }
}

pub fn Blocklist.has(self, word: Str) -> Bool { not @keys.is_empty() and @keys.has(key_of(word)) }
