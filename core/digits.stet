// Scrambles a number. This needs no alphabet, since Unicode knows the ten digits of each script.

import random { Rng }
import unicode
import ../alphabets { Letter }
import ./slots { Slot }

// After this many random numbers, a search takes over, so this doesn't limit what's found.
const drafts = 12

// Each set of digits from 0 to 9, by its zero. Widths are left out on purpose: most fonts give
// every digit the same one, and in the others, matching it would give the number away.
const digit_sets: Map<Int, List<Letter>> = find_digit_sets()

// Returns none only if `accepts` refuses every number of this length.
pub fn scramble(number: [Char], edit rng: Rng, accepts: fn(Str) -> Bool) -> Text? {
  row = slots_for(number, may_gain_zero: false)
  for _ in 0..drafts {
    draft = slots.spell(row, slots.random_picks(row, edit rng))
    if accepts(draft) { return draft }
  }

  slots.first_accepted(row, accepts)
    else slots.first_accepted(slots_for(number, may_gain_zero: true), accepts)
}

// A new leading zero would look wrong, and would be lost if a program parsed the number.
fn slots_for(number: [Char], may_gain_zero: Bool) -> List<Slot> {
  var row = List<Slot>()
  for i, original in number {
    value = unicode.digit_value(original) else panic("a number has only digits")
    set = digit_sets.get(Int(original) - value) else panic("every digit is in a set")
    lowest = if i == 0 and value > 0 and not may_gain_zero { 1 } else { 0 }
    row.push(Slot { original, choices: set[lowest..] })
  }

  row
}

// Unicode promises that decimal digits come in runs of ten, in order.
fn find_digit_sets() -> Map<Int, List<Letter>> {
  ranges = unicode.category_ranges("Nd") else panic("Nd is a category")
  var sets = Map<Int, List<Letter>>()
  for range in ranges.chunks(2) {
    for zero in range[0]..range[1] by 10 {
      sets[zero] = List.filled_by(10, value => {
        char = Char.of(u32(zero + value)) else panic("a digit is a character")
        Letter { char, width: 0, sound: :syllable }
      })
    }
  }

  sets
}
