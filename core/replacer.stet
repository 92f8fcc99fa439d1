// Decides what each word becomes.

import random
import unicode
import ./blocklist { Blocklist }
import ./capitals { Capitals }
import ./digits
import ./likeness { are_alike, bare_of, key_of }
import ./limits { Limit }
import ./memory { Memory }
import ./nonsense
import ./palette { Palette }
import ./searches { Ban, Searches }
import ./shapes { shapes_of }
import ./sites { Site }
import ./words { Neighbors }

pub data Replacer {
  seed: Int,
  palette: read Palette,
  blocklist: Blocklist,
  width_tolerance_percent: Size,
  memory: Memory?,  // This is none unless repeated words have to match.
  searches: Searches = Searches(),

  // Filler that keeps a fixed character would give it away in a repeat where it isn't reported. So
  // it's remembered apart, by the places of those characters.
  fixed_memories: Map<List<Int>, Memory> = Map(),

  // A number's first filler has to suit the dates and times that it's repeated in.
  repeat_limits: Map<Text, Set<Limit>> = Map(),

  // A word's has to suit the capitals that it's repeated in.
  capitals: Capitals = Capitals {},
}

// What's remembered was made with this palette and this blocklist.
pub spec fn Replacer.is_sound(self) -> Bool {
  @searches.suit(@blocklist)
    and (if @memory is some(remembered) { remembered.suits(@palette) })
    and every _, remembered in @fixed_memories { remembered.suits(@palette) }
}

// Returns a word of the same shape, or none if there's no other word that it may be replaced by. A
// word of a date or a time has `choices`, and keeps to the first of them that it can.
pub fn Replacer.replace(
  edit self,
  word: Str,
  offset: Int,
  neighbors: Neighbors,
  choices: [Limit],
  site: Site = Site {},
) -> Text? {
  proved require @is_sound()
  claim @is_sound()
  claim if result is some(filler) { shapes_of(filler) == shapes_of(word) }
  claim if result is some(filler) { @palette.keeps_stuck(filler, word) }
  claim if result is some(filler) { filler != word and hides(filler, word, @blocklist) }
  claim if result is none and choices.is_empty() and site.is_empty() and @palette.can_change(word) {
    has_no_filler(word, neighbors, @palette, @blocklist)
  }

  claim identical(self, Replacer {
    ..old self,
    memory: @memory,
    searches: @searches,
    fixed_memories: @fixed_memories,
  })

  if choices.is_empty() { return @replace_at(word, offset, neighbors, site) }
  for limit in choices {
    filler = @replace_at(word, offset, neighbors, Site { ..site, limits: [limit] })
    if filler is not none { return filler }
  }

  none
}

fn Replacer.replace_at(
  edit self,
  word: Str,
  offset: Int,
  neighbors: Neighbors,
  site: Site,
) -> Text? {
  proved require @is_sound()
  claim @is_sound()
  claim if result is some(filler) { shapes_of(filler) == shapes_of(word) }
  claim if result is some(filler) { @palette.keeps_stuck(filler, word) }
  claim if result is some(filler) { filler != word and hides(filler, word, @blocklist) }
  claim if result is none and site.is_empty() and @palette.can_change(word) {
    has_no_filler(word, neighbors, @palette, @blocklist)
  }

  claim identical(self, Replacer {
    ..old self,
    memory: @memory,
    searches: @searches,
    fixed_memories: @fixed_memories,
  })

  // Earlier filler can spell a blocked word with new neighbors, or not fit a new site, and then it
  // gives way. What stands in for it isn't remembered, so that later repeats still match the first.
  recalled = @recall(word, site)
  if recalled is some(earlier)
      and (@blocklist.has_beside(earlier, neighbors) or not site.fits(earlier, word)) {
    return @invent(word, offset, neighbors, site)
  }

  filler = try (recalled else @invent_first(word, offset, neighbors, site))
  if edit @memory is some(remembered) {
    fixed = site.fixed_places()
    if fixed.is_empty() {
      remembered.remember(word, filler)
    } else {
      @fixed_memories.get_or_insert(fixed, Memory()).remember(word, filler)
    }
  }

  filler
}

fn Replacer.recall(self, word: Str, site: Site) -> Text? {
  remembered = try @memory
  apart = @fixed_memories.get(site.fixed_places())?.recall(word, @palette)
  filler = try (apart else remembered.recall(word, @palette))
  if @blocklist.allows(word, filler, Neighbors {}) { filler } else { none }
}

fn Replacer.invent_first(
  edit self,
  word: Str,
  offset: Int,
  neighbors: Neighbors,
  site: Site,
) -> Text? {
  proved require @searches.suit(@blocklist)

  if @repeat_limits.get(word) is some(others) {
    all = others.keys() + site.limits
    filler = @invent(word, offset, neighbors, Site { ..site, limits: all })
    if filler is not none { return filler }
  }

  if @capitals.recased.get(word) is some(places) {
    recased = copy places
    filler = @invent(word, offset, neighbors, Site { ..site, recased })
    if filler is not none { return filler }
  }

  @invent(word, offset, neighbors, site)
}

fn Replacer.invent(edit self, word: Str, offset: Int, neighbors: Neighbors, site: Site) -> Text? {
  proved require @searches.suit(@blocklist)
  claim @searches.suit(@blocklist)
  claim identical(self, Replacer { ..old self, searches: @searches })
  claim if result is some(filler) {
    shapes_of(filler) == shapes_of(word) and @palette.keeps_stuck(filler, word)
  }

  claim if result is some(filler) { @blocklist.allows(word, filler, neighbors) }
  claim if result is none and site.is_empty() and @palette.can_change(word) {
    has_no_filler(word, neighbors, @palette, @blocklist)
  }

  chars = word.char_list()
  if not chars.any(char => @palette.has_substitute(char)) { return none }

  // Each word draws from its own stream, so rewording one doesn't change the filler of the others.
  // The stream mustn't depend on the spelling, or a reader could test guesses against the filler.
  var rng = random.stream(@seed, offset)
  ban = Ban { blocklist: @blocklist, neighbors, word }
  if chars.all(unicode.is_digit) {
    digits.scramble(
      chars,
      site,
      ban,
      edit @searches,
      edit rng,
      candidate => site.keeps_limits(candidate)
        and @blocklist.allows(word, candidate, neighbors)
        and site.keeps_markup(candidate),
    )
  } else {
    nonsense.invent(
      chars,
      @palette,
      Site { ..site, paired: @capitals.paired },
      @width_tolerance_percent,
      ban,
      edit @searches,
      edit rng,
      candidate => @blocklist.allows(word, candidate, neighbors) and site.keeps_markup(candidate),
    )
  }
}

// The filler reads like neither the word nor a blocked one.
pub spec fn hides(filler: Str, word: Str, blocklist: Blocklist) -> Bool {
  opaque
  not are_alike(filler, word)
    and not blocklist.keys.has(key_of(filler))
    and not blocklist.lists(bare_of(filler))
}

// Everything that can be spelled in the word's shape reads like it, or is blocked alone or with
// these neighbors.
pub spec fn has_no_filler(
  word: Str,
  neighbors: Neighbors,
  palette: Palette,
  blocklist: Blocklist,
) -> Bool {
  opaque
  chars = word.char_list()
  every other: Text {
    if can_spell(other, chars, palette) and blocklist.allows(word, other, neighbors) returns _ {
      are_alike(other, word) or blocklist.has(other) or blocklist.has_beside(other, neighbors)
    }
  }
}

spec fn can_spell(spelling: [u8], word: [Char], palette: Palette) -> Bool {
  if word.all(unicode.is_digit) {
    digits.can_spell(spelling, word)
  } else {
    palette.can_spell(spelling, word)
  }
}
