// The words that filler mustn't contain.

import unicode
import ./likeness { bare_letters, bare_of, key_of, read_alike }
import ./wording { is_part_of_word, is_wording }
import ./words { Neighbors }

// A word is blocked if it reads like an entry, so it has that entry's key or its bare letters.
pub type Blocklist { pub readonly keys: Set<Text>, pub readonly letters: Set<Text> }

// Filler is made a word at a time, so an entry such as "x-ray" or "two words" is kept out by
// blocking its longest word.
pub fn Blocklist.new(entries: [Text]) -> Blocklist {
  claim every entry in entries {
    result.keys.has(key_of(entry))
      and any listed in result.letters { listed.bytes == bare_of(entry) }
  }

  claim if entries.is_empty() { result.is_empty() }

  var keys = Set<Text>(), letters = Set<Text>()
  for entry in entries {
    // The whole entry is added too, so that the claim doesn't depend on how it's split.
    keys.add(key_of(entry))
    letters.add(bare_letters(entry))

    parts = unicode.split_where(entry, char => not is_part_of_word(char))
    if parts.size == 1 { continue }
    longest = parts.max_by(part => part.char_list().count(is_wording)) else continue
    keys.add(key_of(longest))
    letters.add(bare_letters(longest))
  }

  Blocklist { keys, letters }
}

pub fn Blocklist.is_empty(self) -> Bool { @keys.is_empty() and @letters.is_empty() }

pub fn Blocklist.has(self, word: Str) -> Bool {
  not @is_empty() and (@has_letters(bare_letters(word)) or @keys.has(key_of(word)))
}

pub fn Blocklist.has_letters(self, letters: Str) -> Bool {
  claim result == @lists(letters)

  not letters.is_empty() and @letters.has(letters)
}

pub fn Blocklist.has_beside(self, word: Str, neighbors: Neighbors) -> Bool {
  if neighbors.is_empty() or @is_empty() { return false }
  @has_letters_beside(bare_letters(word), neighbors)
    or @keys.has(key_of("{neighbors.before}{word}{neighbors.after}"))
}

pub fn Blocklist.has_letters_beside(self, letters: Str, neighbors: Neighbors) -> Bool {
  claim result == @lists_beside(letters, neighbors)

  not neighbors.is_empty()
    and @has_letters("{bare_letters(neighbors.before)}{letters}{bare_letters(neighbors.after)}")
}

// Says whether a candidate may stand in for a word. One that reads like it never may.
pub fn Blocklist.allows(self, word: Str, candidate: Str, neighbors: Neighbors) -> Bool {
  not read_alike(candidate, word) and not @has(candidate) and not @has_beside(candidate, neighbors)
}

pub spec fn Blocklist.lists(self, letters: [u8]) -> Bool {
  letters.size > 0 and any listed in @letters { listed.bytes == letters }
}

pub spec fn Blocklist.lists_beside(self, letters: [u8], neighbors: Neighbors) -> Bool {
  not neighbors.is_empty()
    and @lists(bare_of(neighbors.before) + letters + bare_of(neighbors.after))
}
