// Invents a pronounceable word with the shape of a real one.

import random { Rng }
import ./capitals { Recasing }
import ./palette { Palette, Pool }
import ./rooms { Room }
import ./searches { Ban, Searches }
import ./shapes { has_shapes_of, shape_of }
import ./sites { Site }
import ./slots { Slot }
import ./widths { Target }

// After this many random words, a search takes over, so the number doesn't limit what's found.
const drafts = 12

// More would match extreme widths better, at the cost of time on words that can't be matched.
const redraws_per_letter = 12

type Rhythm = vowel_first | consonant_first | any_letters

// The letters that a word may be spelled with. A page and the word's repeats may each narrow them.
pub data Supply { palette: read Palette, site: Site? = none, recasing: Recasing? = none }

pub spec fn Supply.is_whole(self) -> Bool { @site is none and @recasing is none }

// Returns the letters that can stand in for the word's character at this index.
fn Supply.pool_for(self, index: Int, char: Char) -> read Pool? {
  claim if result is some(pool) { pool.is_of(shape_of(char)) and not @palette.lacks(char) }

  pool = try @palette.pool_for(char)
  room: Room = if @site is some(site) { site.rooms[index] } else { :open }
  if room is :fixed { return none }
  if @recasing?.pool_for(index, char, room) is some(paired) { return paired }
  if @site is some(site) and room is not :open { return site.palettes.in_room(room).pool_for(char) }
  pool
}

// A fixed character stays as it is, so its width doesn't have to be matched.
fn Supply.replaceable_width(self, word: [Char]) -> Int {
  width = @palette.replaceable_width(word)
  site = @site else return width
  width - @palette.replaceable_width(site.fixed_places().map(i => word[i]))
}

// Returns the first random word that's accepted and is close enough in width, or else the closest.
// Returns none only if every word that the supply can spell in this shape is banned or refused.
pub fn invent(
  word: [Char],
  supply: Supply,
  tolerance_percent: Size,
  ban: Ban,
  edit searches: Searches,
  edit rng: Rng,
  accepts: fn(Str) -> Bool,
) -> Text? {
  proved require searches.suit(ban.blocklist)
  claim searches.suit(ban.blocklist)
  claim if result is some(found) { accepts(found) and has_shapes_of(found, word) }
  claim if result is some(found) { supply.palette.keeps_stuck_chars(found, word) }
  claim if result is none and supply.is_whole() {
    every other: Text {
      if supply.palette.can_spell(other, word) { ban.covers(other) or not accepts(other) }
    }
  }

  target = Target { width: supply.replaceable_width(word), tolerance_percent }
  var best: Text? = none, best_distance = Int.max_value()
  for _ in 0..drafts {
    starts_with_vowel = word.size == 1 or rng.below(4) == 0
    row = slots_for(word, supply, if starts_with_vowel { :vowel_first } else { :consonant_first })
    var picks = slots.random_picks(row, edit rng)
    width = widths.approach(target, row, edit picks, redraws_per_letter * word.size, edit rng)
    if target.distance(width) >= best_distance { continue }

    draft = slots.spell(row, picks)
    if not accepts(draft) { continue }
    if target.is_met_by(width) { return draft }
    best = draft
    best_distance = target.distance(width)
  }

  if best is not none { return best }

  // A word that's hard to say is better than leaving the real one.
  opener = supply.site?.opener
  searches.find(slots_for(word, supply, :vowel_first), ban, opener, accepts)
    else searches.find(slots_for(word, supply, :consonant_first), ban, opener, accepts)
    else searches.find(slots_for(word, supply, :any_letters), ban, opener, accepts)
}

// Alternates vowels and consonants, as far as the letters of each shape allow.
fn slots_for(word: [Char], supply: Supply, rhythm: Rhythm) -> List<Slot> {
  claim slots.keep_shapes(result) and slots.originals(result) == word
  claim every slot in result {
    if supply.palette.lacks(slot.original) { slot.choices.is_empty() }
  }

  claim if rhythm is :any_letters and supply.is_whole() {
    every other: Text {
      if supply.palette.can_spell(other, word) { slots.can_spell(result, other) }
    }
  }

  var row = List<Slot>(), wants_vowel = rhythm is :vowel_first
  row.reserve(word.size)
  for i, original in word {
    invariant if rhythm is :any_letters and supply.is_whole() {
      every slot in row {
        every code: Int {
          if supply.palette.offers(slot.original, code) { slot.offers(code) }
        }
      }
    }

    pool = supply.pool_for(i, original) else {
      row.push(Slot { original, choices: [] })
      continue
    }

    wanted = if wants_vowel { pool.vowels[..] } else { pool.consonants[..] }
    other = if wants_vowel { pool.consonants[..] } else { pool.vowels[..] }
    if rhythm is :any_letters or (wanted.is_empty() and other.is_empty()) {
      row.push(Slot { original, choices: pool.all })
    } else if wanted.is_empty() {
      row.push(Slot { original, choices: other })
    } else {
      row.push(Slot { original, choices: wanted })
      wants_vowel = not wants_vowel
    }
  }

  row
}
