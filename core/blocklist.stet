// The words that filler mustn't contain.

import unicode
import ./characters { is_part_of_word, is_wording, key_of, read_alike }
import ./words { Neighbors }

pub type Blocklist { pub readonly keys: Set<Text> }

// Filler is made a word at a time, so an entry such as "x-ray" or "two words" is kept out by
// blocking its longest word.
pub fn Blocklist.new(entries: [Text]) -> Blocklist {
  claim every entry in entries { result.keys.has(key_of(entry)) }
  claim if entries.is_empty() { result.keys.is_empty() }

  var keys = Set<Text>()
  for entry in entries {
    keys.add(key_of(entry))  // So the claim doesn't depend on how an entry is split.
    parts = unicode.split_where(entry, char => not is_part_of_word(char))
    longest = parts.max_by(part => part.char_list().count(is_wording)) else continue
    keys.add(key_of(longest))
  }

  Blocklist { keys }
}

pub fn Blocklist.has(self, word: Str) -> Bool { not @keys.is_empty() and @keys.has(key_of(word)) }

pub fn Blocklist.has_beside(self, word: Str, neighbors: Neighbors) -> Bool {
  not neighbors.is_empty() and @has("{neighbors.before}{word}{neighbors.after}")
}

// Says whether a candidate may stand in for a word. One that reads like it never may.
pub fn Blocklist.allows(self, word: Str, candidate: Str, neighbors: Neighbors) -> Bool {
  not read_alike(candidate, word) and not @has(candidate) and not @has_beside(candidate, neighbors)
}
