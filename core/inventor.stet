// Makes new filler for one occurrence of a word.

import random { Rng }
import unicode
import ./blocklist { Blocklist }
import ./capitals { Recasing }
import ./digits
import ./likeness { are_alike, bare_of, key_of }
import ./limits { Limit }
import ./nonsense { Supply }
import ./openers { Opener }
import ./palette { Palette }
import ./rooms { Room }
import ./searches { Ban, Searches }
import ./shapes { shapes_of }
import ./sites { Site }
import ./words { Neighbors }

// A word at one place in the text.
pub data Occurrence { word: Str, offset: Int, neighbors: Neighbors, site: Site? = none }

fn Occurrence.allows(self, filler: Str, blocklist: Blocklist) -> Bool {
  blocklist.allows(@word, filler, @neighbors) and (@site?.keeps_markup(filler) else true)
}

// What's asked of a filler, besides what its occurrence allows.
pub type Demand =
  | nothing
  | within([Limit])      // It's a number, and has to keep some dates or times real.
  | recasable(Recasing)  // It's a word, and has to be written in other capitals too.

// Returns the limits that the filler has to keep to.
pub fn Demand.limits(self) -> [Limit] {
  if self is :within(all) { all } else { [] }
}

// A number that has no filler within its limits, with all that ruled the others out.
data DeadEnd {
  number: Text,
  before: Text,
  after: Text,
  rooms: List<Room>?,
  opener: Opener?,
  limits: List<Limit>,
}

fn DeadEnd.new(occurrence: Occurrence, limits: [Limit]) -> DeadEnd {
  Occurrence { word, neighbors, site, .. } = occurrence
  DeadEnd {
    number: word,
    before: neighbors.before,
    after: neighbors.after,
    rooms: site?.rooms,
    opener: site?.opener,
    limits,
  }
}

pub data Inventor {
  seed: Int,
  palette: read Palette,
  blocklist: Blocklist,
  width_tolerance_percent: Size,
  searches: Searches = Searches(),
  dead_ends: Set<DeadEnd> = Set(),
}

// What's remembered was found with this blocklist.
pub spec fn Inventor.is_sound(self) -> Bool { @searches.suit(@blocklist) }

// They only differ in what they remember.
pub spec fn Inventor.is_like(self, other: Inventor) -> Bool {
  identical(self, Inventor { ..other, searches: @searches, dead_ends: @dead_ends })
}

pub fn Inventor.invent(edit self, occurrence: Occurrence, demand: Demand) -> Text? {
  proved require @is_sound()
  claim @is_sound() and @is_like(old self)
  claim if result is some(filler) {
    shapes_of(filler) == shapes_of(occurrence.word)
      and @palette.keeps_stuck(filler, occurrence.word)
      and @blocklist.allows(occurrence.word, filler, occurrence.neighbors)
  }

  claim if result is none
      and occurrence.site is none
      and demand is :nothing
      and @palette.can_change(occurrence.word) {
    has_no_filler(occurrence.word, occurrence.neighbors, @palette, @blocklist)
  }

  Occurrence { word, offset, neighbors, site } = occurrence
  chars = word.char_list()
  if not chars.any(char => @palette.has_substitute(char)) { return none }

  // Each word draws from its own stream, so rewording one doesn't change the filler of the others.
  // The stream mustn't depend on the spelling, or a reader could test guesses against the filler.
  var rng = random.stream(@seed, offset)
  ban = Ban { blocklist: @blocklist, neighbors, word }
  if not chars.all(unicode.is_digit) {
    recasing: Recasing? = if demand is :recasable(asked) { asked } else { none }
    return nonsense.invent(
      chars,
      Supply { palette: @palette, site, recasing },
      @width_tolerance_percent,
      ban,
      edit @searches,
      edit rng,
      filler => occurrence.allows(filler, @blocklist),
    )
  }

  if demand is :within(limits) { return @scramble_within(occurrence, chars, limits, edit rng) }
  digits.scramble(
    chars,
    site,
    limits: none,
    ban,
    edit @searches,
    edit rng,
    filler => occurrence.allows(filler, @blocklist),
  )
}

// A log repeats its year on every line. A ban knows nothing of limits, so if all the numbers that
// it leaves are outside them, each line would try every one of those again.
fn Inventor.scramble_within(
  edit self,
  occurrence: Occurrence,
  number: [Char],
  limits: [Limit],
  edit rng: Rng,
) -> Text? {
  proved require @is_sound()

  if not @dead_ends.is_empty() and @dead_ends.has(DeadEnd(occurrence, limits)) { return none }

  found = digits.scramble(
    number,
    occurrence.site,
    limits,
    Ban { blocklist: @blocklist, neighbors: occurrence.neighbors, word: occurrence.word },
    edit @searches,
    edit rng,
    filler => limits.all(limit => limit.allows(filler)) and occurrence.allows(filler, @blocklist),
  )

  if found is none { @dead_ends.add(DeadEnd(occurrence, limits)) }
  found
}

// This holds for all filler, whether it's new or recalled.
pub spec fn Inventor.may_use(self, filler: Str, word: Str) -> Bool {
  shapes_of(filler) == shapes_of(word)
    and @palette.keeps_stuck(filler, word)
    and filler != word
    and hides(filler, word, @blocklist)
}

// The filler reads like neither the word nor a blocked one.
pub spec fn hides(filler: Str, word: Str, blocklist: Blocklist) -> Bool {
  opaque
  not are_alike(filler, word)
    and not blocklist.keys.has(key_of(filler))
    and not blocklist.lists(bare_of(filler))
}

// Everything that can be spelled in the word's shape reads like it, or is blocked alone or with
// these neighbors.
pub spec fn has_no_filler(
  word: Str,
  neighbors: Neighbors,
  palette: Palette,
  blocklist: Blocklist,
) -> Bool {
  opaque
  chars = word.char_list()
  every other: Text {
    if can_spell(other, chars, palette) and blocklist.allows(word, other, neighbors) returns _ {
      are_alike(other, word) or blocklist.has(other) or blocklist.has_beside(other, neighbors)
    }
  }
}

spec fn can_spell(spelling: [u8], word: [Char], palette: Palette) -> Bool {
  if word.all(unicode.is_digit) {
    digits.can_spell(spelling, word)
  } else {
    palette.can_spell(spelling, word)
  }
}
