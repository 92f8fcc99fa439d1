// Remembers where each search through the blocklist ended. A caller who blocks a text's own words
// may block every number of some length, and each of those would otherwise try all of the others.

import ./blocklist { Blocklist }
import ./likeness { are_letters_of, bare_letters, bare_of }
import ./limits { Limit }
import ./openers { Opener }
import ./rooms { Room }
import ./shapes { has_shapes_of }
import ./sites { Site }
import ./slots { Slot }
import ./words { Neighbors }

// The bare letters that a word mustn't have: its own, and those that are blocked, alone or with
// what it touches. In a page, the word's opener may rule out more.
pub data Ban {
  blocklist: read Blocklist,
  neighbors: Neighbors = Neighbors {},
  word: Str? = none,
  opener: read Opener? = none,
}

pub spec fn Ban.covers(self, spelling: [u8]) -> Bool {
  letters = bare_of(spelling)
  @word is some(word) and letters.size > 0 and letters == bare_of(word)
    or @blocklist.lists(letters)
    or @blocklist.lists_beside(letters, @neighbors)
}

// Returns the spelling's bare letters, if they're banned. A Bool wouldn't show a proof that the
// call returned.
fn Ban.find(self, spelling: Str) -> Text? {
  claim if result is not none { @covers(spelling) }

  letters = bare_letters(spelling)
  is_banned = @word is some(word) and are_letters_of(letters, word)
    or @blocklist.has_letters(letters)
    or @blocklist.has_letters_beside(letters, @neighbors)
  if is_banned { letters } else { none }
}

// The characters that could stand at each place in a word.
type Choices = List<List<Char>>

data Search { choices: Choices, before: Text, after: Text }

// A number that has no filler within its limits, with all that ruled the others out. A log repeats
// its year on every line, and the outcomes don't help if what's free is outside the limits.
data DeadEnd {
  word: Text?,
  before: Text,
  after: Text,
  rooms: List<Room>,
  opener: Opener?,
  limits: List<Limit>,
}

fn DeadEnd.new(ban: Ban, site: Site) -> DeadEnd {
  DeadEnd {
    word: ban.word,
    before: ban.neighbors.before,
    after: ban.neighbors.after,
    rooms: site.rooms,
    opener: site.opener,
    limits: site.limits,
  }
}

// Each search's outcome is the first spelling that isn't banned, if there is one.
pub type Searches { outcomes: Map<Search, Text?>, dead_ends: Set<DeadEnd> }

pub fn Searches.new() -> Searches { Searches { outcomes: Map(), dead_ends: Set() } }

pub fn Searches.is_dead_end(self, ban: Ban, site: Site) -> Bool {
  not site.limits.is_empty() and not @dead_ends.is_empty() and @dead_ends.has(DeadEnd(ban, site))
}

pub fn Searches.add_dead_end(edit self, ban: Ban, site: Site) {
  if not site.limits.is_empty() { @dead_ends.add(DeadEnd(ban, site)) }
}

// What's remembered was found with this blocklist.
pub spec fn Searches.suit(self, blocklist: Blocklist) -> Bool {
  every search, outcome in @outcomes { is_outcome(outcome, search, blocklist) }
}

// Returns the first spelling that's accepted, where `accepts` refuses at least what's banned.
pub fn Searches.first_accepted(
  edit self,
  row: [Slot],
  ban: Ban,
  accepts: fn(Str) -> Bool,
) -> Text? {
  proved require @suit(ban.blocklist)
  claim @suit(ban.blocklist)
  claim if result is some(found) { accepts(found) and slots.keeps_fixed(found, row) }
  claim if slots.keep_shapes(row) and result is some(found) {
    has_shapes_of(found, slots.originals(row))
  }

  claim if result is none and ban.opener is none {
    every other: Text {
      if slots.can_spell(row, other) { ban.covers(other) or not accepts(other) }
    }
  }

  // A search without the neighbors comes first, since far more words can share it.
  alone = try @first_free(row, Ban { blocklist: ban.blocklist })
  if accepts(alone) { return alone }

  // This is only refused if it reads like the real word, or makes markup.
  beside = try @first_free(row, Ban { ..ban, word: none })
  if accepts(beside) { return beside }

  if ban.opener is some(opener) { return first_by_prefix(row, 0, opener, ban, accepts) }
  first_unlike(row, ban, accepts)
}

// An opener can rule out every spelling with some prefix, and a long word has too many of those to
// try. So this settles the first slots one at a time.
// allow(deep-input): it goes no deeper than the longest prefix, which has seven letters.
fn first_by_prefix(
  row: [Slot],
  settled: Int,
  opener: Opener,
  ban: Ban,
  accepts: fn(Str) -> Bool,
) -> Text? {
  decreases row.size - settled
  claim if result is some(found) { accepts(found) and slots.can_spell(row, found) }

  if not opener.allows_prefix(slots.spell(row[..settled], List.filled(settled, 0))) { return none }
  if settled == opener.prefix_size() { return first_unlike(row, ban, accepts) }

  var fewer = copy row
  choices = row[settled].choices
  for i in 0..max(choices.size, 1) {
    fewer[settled].choices = choices[i..].first_items(1)
    if first_by_prefix(fewer, settled + 1, opener, ban, accepts) is some(found) { return found }
  }

  none
}

fn first_unlike(row: [Slot], ban: Ban, accepts: fn(Str) -> Bool) -> Text? {
  // This is only refused for its marks, as when the word has nothing else, or for a whole name.
  unlike = try first_unbanned(row, ban)
  if accepts(unlike) { return unlike }

  // The earlier spellings are banned, and may be very many, so they're only tried before giving up.
  slots.try_spellings_after(row, unlike, accepts) else slots.try_every_spelling(row, accepts)
}

fn first_unbanned(row: [Slot], ban: Ban) -> Text? {
  claim if result is some(found) { slots.can_spell(row, found) }
  claim if result is none {
    every other: Text {
      if slots.can_spell(row, other) { ban.covers(other) }
    }
  }

  slots.try_bare_spellings(row, spelling => ban.find(spelling) is none)
}

fn Searches.first_free(edit self, row: [Slot], ban: Ban) -> Text? {
  proved require @suit(ban.blocklist), ban.word is none
  claim @suit(ban.blocklist)
  claim if result is some(found) { slots.can_spell(row, found) }
  claim if result is none {
    every other: Text {
      if slots.can_spell(row, other) { ban.covers(other) }
    }
  }

  search = Search {
    choices: choices_in(row),
    before: ban.neighbors.before,
    after: ban.neighbors.after,
  }

  if not @outcomes.has(search) { @outcomes[search] = first_unbanned(row, ban) }

  @outcomes[search]
}

fn choices_in(row: [Slot]) -> Choices {
  claim every other: Text {
    is_spelled_from(result, other) == slots.can_spell(row, other)
  }

  row.map(slot => if slot.choices.is_empty() {
    [slot.original]
  } else {
    slot.choices.map(letter => letter.char)
  })
}

spec fn is_spelled_from(choices: Choices, spelling: [u8]) -> Bool {
  utf8_chars(spelling).size == choices.size and every i, chars in choices {
    any char in chars { Int(char) == utf8_chars(spelling)[i] }
  }
}

spec fn is_outcome(outcome: Text?, search: Search, blocklist: Blocklist) -> Bool {
  if outcome is some(spelling) { return is_spelled_from(search.choices, spelling) }
  ban = Ban { blocklist, neighbors: Neighbors { before: search.before, after: search.after } }
  every other: Text {
    if is_spelled_from(search.choices, other) { ban.covers(other) }
  }
}
