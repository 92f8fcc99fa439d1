// A word as a row of slots, each with the letters that could fill it. A list of picks, with one
// index for each slot, names one way to fill them all. The two parts go through those ways.

part odometer, bare_spellings

import random { Rng }
import ../alphabets { Letter }
import ./likeness { bare_code, bare_letters, bare_of }
import ./shapes { has_shapes_of, shape_of }

// A slot with no choices keeps its original character.
pub data Slot { original: Char, choices: [Letter] }

pub fn random_picks(slots: [Slot], edit rng: Rng) -> List<Int> {
  slots.map(slot => if slot.choices.is_empty() { 0 } else { rng.below(slot.choices.size) })
}

pub fn spell(slots: [Slot], picks: [Int]) -> Text {
  claim if keep_shapes(slots) { has_shapes_of(result, originals(slots)) }
  claim keeps_fixed(result, slots)
  claim spells(slots, picks, result)

  Text.from_chars(List.filled_by(slots.size, i => slots[i].char(picks[i])))
}

// Returns the first slot that makes the spelling read differently from the original word.
pub fn find_new(slots: [Slot], picks: [Int]) -> Int? {
  is_only_marks = slots.all(slot => likeness.is_mark(slot.original))
  for i, slot in slots {
    char = slot.char(picks[i])
    if char == slot.original { continue }
    if is_only_marks or not likeness.is_same_bare_letter(char, slot.original) { return i }
  }

  none
}

fn Slot.char(self, pick: Int) -> Char {
  if @choices.is_empty() { @original } else { @choices[pick].char }
}

pub spec fn originals(slots: [Slot]) -> [Char] { slots.map(slot => slot.original) }

// However the slots are filled, each character has the shape of the one that it replaces.
pub spec fn keep_shapes(slots: [Slot]) -> Bool {
  every slot in slots {
    every letter in slot.choices { shape_of(letter.char) == shape_of(slot.original) }
  }
}

// The spelling has the original character wherever a slot has no choices.
pub spec fn keeps_fixed(spelling: [u8], slots: [Slot]) -> Bool {
  every i, slot in slots {
    if slot.choices.is_empty() { utf8_chars(spelling).get(i) == Int(slot.original) }
  }
}

// Each character of the spelling is one of its slot's choices, or the original if there are none.
pub spec fn can_spell(slots: [Slot], spelling: [u8]) -> Bool {
  utf8_chars(spelling).size == slots.size
    and every i, slot in slots { slot.offers(utf8_chars(spelling)[i]) }
}

pub spec fn Slot.offers(self, code: Int) -> Bool {
  if @choices.is_empty() {
    Int(@original) == code
  } else {
    any letter in @choices { Int(letter.char) == code }
  }
}
