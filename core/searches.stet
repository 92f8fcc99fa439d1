// Finds a word's filler when its random drafts have all been refused.
//
// A search is given the rules in two forms. `accepts` has all of them, and always decides. But it
// can only be asked about one spelling at a time, and a word may have billions that are refused. A
// `Ban` has just the rules about bare letters, as data. So a search can skip all that read like a
// banned spelling, and can remember its answer for the next word. The first spelling that a ban
// leaves is a *guess*.
//
// `Searches.find` takes these steps, and returns the first spelling that's accepted. If a step has
// no guess, every spelling is banned, and it gives up.
// 1. It guesses from the blocklist alone. Every word with the same choices shares this guess.
// 2. It guesses with the word's neighbors too. Words with the same neighbors share this one.
// 3. It guesses with the real word too, which isn't worth remembering.
// 4. It tries each spelling after that guess, and at last all of them.
//
// If the word has an opener, steps 3 and 4 are taken for each prefix that the opener allows.

import ./blocklist { Blocklist }
import ./likeness { are_letters_of, bare_letters, bare_of }
import ./openers { Opener }
import ./shapes { has_shapes_of }
import ./slots { Slot }
import ./words { Neighbors }

// The bare letters that a word mustn't have: its own, and those that are blocked, alone or with
// what it touches.
pub data Ban { blocklist: read Blocklist, neighbors: Neighbors = Neighbors {}, word: Str? = none }

pub spec fn Ban.covers(self, spelling: [u8]) -> Bool {
  letters = bare_of(spelling)
  @word is some(word) and letters.size > 0 and letters == bare_of(word)
    or @blocklist.lists(letters)
    or @blocklist.lists_beside(letters, @neighbors)
}

// Returns the spelling's bare letters, if they're banned. A Bool wouldn't show a proof that the
// call returned.
fn Ban.banned_letters(self, spelling: Str) -> Text? {
  claim if result is not none { @covers(spelling) }

  letters = bare_letters(spelling)
  is_banned = @word is some(word) and are_letters_of(letters, word)
    or @blocklist.has_letters(letters)
    or @blocklist.has_letters_beside(letters, @neighbors)
  if is_banned { letters } else { none }
}

// The characters that could stand at each place in a word.
type Choices = List<List<Char>>

data Search { choices: Choices, before: Text, after: Text }

// Each search's outcome is its guess, if it has one.
pub type Searches { outcomes: Map<Search, Text?> }

pub fn Searches.new() -> Searches { Searches { outcomes: Map() } }

// What's remembered was found with this blocklist.
pub spec fn Searches.suit(self, blocklist: Blocklist) -> Bool {
  every search, outcome in @outcomes { is_outcome(outcome, search, blocklist) }
}

// Returns the first spelling that's accepted, where `accepts` refuses at least what's banned.
pub fn Searches.find(
  edit self,
  row: [Slot],
  ban: Ban,
  opener: Opener?,
  accepts: fn(Str) -> Bool,
) -> Text? {
  proved require @suit(ban.blocklist)
  claim @suit(ban.blocklist)
  claim if result is some(found) { accepts(found) and slots.keeps_fixed(found, row) }
  claim if slots.keep_shapes(row) and result is some(found) {
    has_shapes_of(found, slots.originals(row))
  }

  claim if result is none and opener is none {
    every other: Text {
      if slots.can_spell(row, other) { ban.covers(other) or not accepts(other) }
    }
  }

  alone = try @shared_guess(row, Ban { blocklist: ban.blocklist })
  if accepts(alone) { return alone }

  beside = try @shared_guess(row, Ban { ..ban, word: none })
  if accepts(beside) { return beside }

  if opener is some(markup) { return find_afresh_by_prefix(row, 0, markup, ban, accepts) }
  find_afresh(row, ban, accepts)
}

// A caller who blocks a text's own words may block every number of some length, and without this
// memory each of those would try all of the others.
fn Searches.shared_guess(edit self, row: [Slot], ban: Ban) -> Text? {
  proved require @suit(ban.blocklist), ban.word is none
  claim @suit(ban.blocklist)
  claim if result is some(found) { slots.can_spell(row, found) }
  claim if result is none {
    every other: Text {
      if slots.can_spell(row, other) { ban.covers(other) }
    }
  }

  search = Search {
    choices: choices_in(row),
    before: ban.neighbors.before,
    after: ban.neighbors.after,
  }

  if not @outcomes.has(search) { @outcomes[search] = guess(row, ban) }

  @outcomes[search]
}

fn guess(row: [Slot], ban: Ban) -> Text? {
  claim if result is some(found) { slots.can_spell(row, found) }
  claim if result is none {
    every other: Text {
      if slots.can_spell(row, other) { ban.covers(other) }
    }
  }

  slots.try_bare_spellings(row, spelling => ban.banned_letters(spelling) is none)
}

// Takes steps 3 and 4.
fn find_afresh(row: [Slot], ban: Ban, accepts: fn(Str) -> Bool) -> Text? {
  // This is only refused for more than its bare letters: for its marks, for a date, or for markup.
  unlike = try guess(row, ban)
  if accepts(unlike) { return unlike }

  // The earlier spellings are banned, and may be very many, so they're only tried before giving up.
  slots.try_spellings_after(row, unlike, accepts) else slots.try_every_spelling(row, accepts)
}

// An opener can rule out every spelling with some prefix, and a long word has too many of those to
// try. So this settles the first slots one at a time.
// allow(deep-input): it goes no deeper than the longest prefix, which has seven letters.
fn find_afresh_by_prefix(
  row: [Slot],
  settled: Int,
  opener: Opener,
  ban: Ban,
  accepts: fn(Str) -> Bool,
) -> Text? {
  decreases row.size - settled
  claim if result is some(found) { accepts(found) and slots.can_spell(row, found) }

  if not opener.allows_prefix(slots.spell(row[..settled], List.filled(settled, 0))) { return none }
  if settled == opener.prefix_size() { return find_afresh(row, ban, accepts) }

  var fewer = copy row
  choices = row[settled].choices
  for i in 0..max(choices.size, 1) {
    fewer[settled].choices = choices[i..].first_items(1)
    if find_afresh_by_prefix(fewer, settled + 1, opener, ban, accepts) is some(found) {
      return found
    }
  }

  none
}

fn choices_in(row: [Slot]) -> Choices {
  claim every other: Text {
    is_spelled_from(result, other) == slots.can_spell(row, other)
  }

  row.map(slot => if slot.choices.is_empty() {
    [slot.original]
  } else {
    slot.choices.map(letter => letter.char)
  })
}

spec fn is_spelled_from(choices: Choices, spelling: [u8]) -> Bool {
  utf8_chars(spelling).size == choices.size and every i, chars in choices {
    any char in chars { Int(char) == utf8_chars(spelling)[i] }
  }
}

spec fn is_outcome(outcome: Text?, search: Search, blocklist: Blocklist) -> Bool {
  if outcome is some(spelling) { return is_spelled_from(search.choices, spelling) }
  ban = Ban { blocklist, neighbors: Neighbors { before: search.before, after: search.after } }
  every other: Text {
    if is_spelled_from(search.choices, other) { ban.covers(other) }
  }
}
