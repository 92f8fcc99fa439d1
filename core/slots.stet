// A word as a row of slots, each with the letters that could fill it. A list of picks, with one
// index for each slot, names one way to fill them all.

part odometer

import random { Rng }
import ../alphabets { Letter }
import ./characters { bare_letters, has_shapes_of, shape_of }

// A slot with no choices keeps its original character.
pub data Slot { original: Char, choices: [Letter] }

pub fn random_picks(slots: [Slot], edit rng: Rng) -> List<Int> {
  slots.map(slot => if slot.choices.is_empty() { 0 } else { rng.below(slot.choices.size) })
}

pub fn spell(slots: [Slot], picks: [Int]) -> Text {
  claim if keep_shapes(slots) { has_shapes_of(result, originals(slots)) }
  claim keeps_fixed(result, slots)
  claim spells(slots, picks, result)

  Text.from_chars(List.filled_by(slots.size, i => slots[i].char(picks[i])))
}

// Returns the first slot that makes the spelling read differently from the original word.
pub fn find_new(slots: [Slot], picks: [Int]) -> Int? {
  is_only_marks = slots.all(slot => characters.is_mark(slot.original))
  for i, slot in slots {
    char = slot.char(picks[i])
    if char == slot.original { continue }
    if is_only_marks or not characters.is_same_bare_letter(char, slot.original) { return i }
  }

  none
}

fn Slot.char(self, pick: Int) -> Char {
  if @choices.is_empty() { @original } else { @choices[pick].char }
}

// Tries every spelling in turn. However long the word is, that takes just one try more than there
// are refused words.
pub fn first_accepted(slots: [Slot], accepts: fn(Str) -> Bool) -> Text? {
  claim if result is some(found) { accepts(found) and can_spell(slots, found) }
  claim if result is none {
    every other: Text {
      if can_spell(slots, other) { not accepts(other) }
    }
  }

  var picks = List.filled(slots.size, 0)
  loop {
    // Every spelling that comes before this one has been refused.
    invariant every other: Text {
      if can_spell(slots, other) and is_before(picks_of(slots, other), picks) { not accepts(other) }
    }

    spelling = spell(slots, picks)
    if accepts(spelling) { return spelling }

    spec tried = picks
    prove every other: Text {
      if can_spell(slots, other) and picks_of(slots, other) == picks { other == spelling }
    } by {
      spells_back(slots, other, spelling)
    }

    has_more = advance(slots, edit picks)
    prove every other: Text {
      if can_spell(slots, other) and (not has_more or is_before(picks_of(slots, other), picks)) {
        picks_of(slots, other) == tried or is_before(picks_of(slots, other), tried)
      }
    } by {
      skips_nothing(slots, picks_of(slots, other), tried, picks, has_more)
    }

    if not has_more { return none }
  }
}

// Returns the first spelling whose bare letters are accepted. Of a slot's choices that only differ
// in their accents, it tries just the first.
pub fn first_by_letters(slots: [Slot], accepts: fn(Str) -> Bool) -> Text? {
  choices = slots.map(slot => one_of_each_letter(slot.choices))
  fewer = List.filled_by(slots.size, i => Slot { original: slots[i].original, choices: choices[i] })
  first_accepted(fewer, spelling => accepts(bare_letters(spelling)))
}

fn one_of_each_letter(choices: [Letter]) -> List<Letter> {
  var seen = Set<Text>()
  choices.filter(letter => seen.add(bare_letters("{letter.char}")))
}

// Moves on to the next picks, as an odometer does. Returns false if these were the last.
fn advance(slots: [Slot], edit picks: [Int]) -> Bool {
  proved require are_picks(slots, picks)
  claim are_picks(slots, picks)
  claim if result {
    any i in 0..slots.size { carries_to(slots, old picks, picks, i) }
  } else {
    are_last(slots, old picks, slots.size)
  }

  for i, slot in slots {
    picks[i] += 1
    if picks[i] < slot.choices.size { return true }
    picks[i] = 0
  }

  false
}

pub spec fn originals(slots: [Slot]) -> [Char] { slots.map(slot => slot.original) }

// However the slots are filled, each character has the shape of the one that it replaces.
pub spec fn keep_shapes(slots: [Slot]) -> Bool {
  every slot in slots {
    every letter in slot.choices { shape_of(letter.char) == shape_of(slot.original) }
  }
}

// The spelling has the original character wherever a slot has no choices.
pub spec fn keeps_fixed(spelling: [u8], slots: [Slot]) -> Bool {
  every i, slot in slots {
    if slot.choices.is_empty() { utf8_chars(spelling).get(i) == Int(slot.original) }
  }
}

// Each character of the spelling is one of its slot's choices, or the original if there are none.
pub spec fn can_spell(slots: [Slot], spelling: [u8]) -> Bool {
  utf8_chars(spelling).size == slots.size
    and every i, slot in slots { slot.offers(utf8_chars(spelling)[i]) }
}

pub spec fn Slot.offers(self, code: Int) -> Bool {
  if @choices.is_empty() {
    Int(@original) == code
  } else {
    any letter in @choices { Int(letter.char) == code }
  }
}
