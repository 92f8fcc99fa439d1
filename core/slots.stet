// A word as a row of slots, each with the letters that could fill it. A list of picks, with one
// index for each slot, names one way to fill them all.

import random { Rng }
import ../alphabets { Letter }
import ./characters { has_shapes_of, shape_of }

// A slot with no choices keeps its original character.
pub data Slot { original: Char, choices: [Letter] }

pub fn random_picks(slots: [Slot], edit rng: Rng) -> List<Int> {
  slots.map(slot => if slot.choices.is_empty() { 0 } else { rng.below(slot.choices.size) })
}

pub fn spell(slots: [Slot], picks: [Int]) -> Text {
  claim if keep_shapes(slots) { has_shapes_of(result, originals(slots)) }
  claim keeps_fixed(result, slots)

  Text.from_chars(List.filled_by(slots.size, i => slots[i].char(picks[i])))
}

pub fn is_original(slots: [Slot], picks: [Int]) -> Bool {
  every i, slot in slots { slot.char(picks[i]) == slot.original }
}

fn Slot.char(self, pick: Int) -> Char {
  if @choices.is_empty() { @original } else { @choices[pick].char }
}

// Tries every spelling in turn. However long the word is, that takes just one try more than there
// are refused words.
pub fn first_accepted(slots: [Slot], accepts: fn(Str) -> Bool) -> Text? {
  claim if result is some(found) { accepts(found) and keeps_fixed(found, slots) }
  claim if keep_shapes(slots) and result is some(found) { has_shapes_of(found, originals(slots)) }

  var picks = List.filled(slots.size, 0)
  loop {
    spelling = spell(slots, picks)
    if accepts(spelling) { return spelling }
    if not advance(slots, edit picks) { return none }
  }
}

// Moves on to the next picks, as an odometer does. Returns false if these were the last.
fn advance(slots: [Slot], edit picks: [Int]) -> Bool {
  for i, slot in slots {
    picks[i] += 1
    if picks[i] < slot.choices.size { return true }
    picks[i] = 0
  }

  false
}

pub spec fn originals(slots: [Slot]) -> [Char] { slots.map(slot => slot.original) }

// However the slots are filled, each character has the shape of the one that it replaces.
pub spec fn keep_shapes(slots: [Slot]) -> Bool {
  every slot in slots {
    every letter in slot.choices { shape_of(letter.char) == shape_of(slot.original) }
  }
}

// The spelling has the original character wherever a slot has no choices.
pub spec fn keeps_fixed(spelling: [u8], slots: [Slot]) -> Bool {
  every i, slot in slots {
    if slot.choices.is_empty() { utf8_chars(spelling).get(i) == Int(slot.original) }
  }
}
