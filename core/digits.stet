// Scrambles a number. This needs no alphabet, since Unicode knows the ten digits of each script.

import random { Rng }
import unicode
import ../alphabets { Letter }
import ./limits { Limit }
import ./searches { Ban, Searches }
import ./shapes { has_shapes_of, shape_of }
import ./sites { Site }
import ./slots { Slot }

// After this many random numbers, a search takes over, so this doesn't limit what's found.
const drafts = 12

// A month refuses nine numbers in ten, and the search would always find the same one.
const limited_drafts = 100

// For each digit, its set from 0 to 9. Widths are left out on purpose: most fonts give
// every digit the same one, and in the others, matching it would give the number away.
type DigitSets { by_digit: Map<Char, List<Letter>> }
  where every digit, set in by_digit {
    every other in set { shape_of(other.char) == shape_of(digit) }
  }

const digit_sets: DigitSets = find_digit_sets()

// Returns none only if every number of this length is banned or refused, or doesn't fit the site.
// A number in a date or a time has `limits`, which `accepts` has to enforce.
pub fn scramble(
  number: [Char],
  site: Site?,
  limits: [Limit]?,
  ban: Ban,
  edit searches: Searches,
  edit rng: Rng,
  accepts: fn(Str) -> Bool,
) -> Text? {
  proved require searches.suit(ban.blocklist)
  claim searches.suit(ban.blocklist)
  claim if result is some(found) { accepts(found) and has_shapes_of(found, number) }
  claim if result is none and site is none {
    every other: Text {
      if can_spell(other, number) { ban.covers(other) or not accepts(other) }
    }
  }

  is_padded = limits is some(given) and given.all(limit => limit.is_padded())
  row = slots_for(number, site, may_gain_zero: is_padded)
  tries = if limits is none { drafts } else { limited_drafts }
  for _ in 0..tries {
    draft = slots.spell(row, slots.random_picks(row, edit rng))
    if accepts(draft) { return draft }
  }

  searches.find(row, ban, site?.opener, accepts)
    else searches.find(slots_for(number, site, may_gain_zero: true), ban, site?.opener, accepts)
}

// A new leading zero would look wrong, and would be lost if a program parsed the number.
fn slots_for(number: [Char], site: Site?, may_gain_zero: Bool) -> List<Slot> {
  claim slots.keep_shapes(result) and slots.originals(result) == number
  claim if may_gain_zero and site is none {
    every other: Text {
      if can_spell(other, number) { slots.can_spell(result, other) }
    }
  }

  var row = List<Slot>()
  for i, original in number {
    // Without this, the proof is a long search through Unicode's digits.
    invariant if may_gain_zero and site is none {
      every slot in row {
        every code: Int {
          if is_in_set_of(slot.original, code) { slot.offers(code) }
        }
      }
    }

    set = digit_sets.by_digit.get(original) else panic("a number has only digits")
    lowest = if i == 0 and original != set[0].char and not may_gain_zero { 1 } else { 0 }
    is_fixed = site is some(place) and place.rooms[i] is :fixed
    row.push(Slot { original, choices: if is_fixed { [] } else { set[lowest..] } })
  }

  row
}

// Unicode promises that decimal digits come in runs of ten, in order.
fn find_digit_sets() -> DigitSets {
  ranges = unicode.category_ranges("Nd") else panic("Nd is a category")
  var sets = Map<Char, List<Letter>>()
  for range in ranges.chunks(2) {
    for zero in range[0]..range[1] by 10 {
      digits = List.filled_by(10, value => {
        char = Char.of(u32(zero + value)) else panic("a digit is a character")
        Letter { char, width: 0, sound: :syllable }
      })

      for digit in digits { sets[digit.char] = digits }
    }
  }

  DigitSets { by_digit: sets }
}

// Each digit of the spelling is from the same set of ten as the number's.
pub spec fn can_spell(spelling: [u8], number: [Char]) -> Bool {
  opaque
  utf8_chars(spelling).size == number.size
    and every i, digit in number { is_in_set_of(digit, utf8_chars(spelling)[i]) }
}

spec fn is_in_set_of(digit: Char, code: Int) -> Bool {
  opaque
  digit_sets.by_digit.get(digit) is some(set) and any other in set { Int(other.char) == code }
}
