// A word as a row of slots, each with the letters that could fill it. A list of picks, with one
// index for each slot, names one way to fill them all.

part odometer

import random { Rng }
import ../alphabets { Letter }
import ./likeness { bare_code, bare_letters, bare_of }
import ./shapes { has_shapes_of, shape_of }

// A slot with no choices keeps its original character.
pub data Slot { original: Char, choices: [Letter] }

pub fn random_picks(slots: [Slot], edit rng: Rng) -> List<Int> {
  slots.map(slot => if slot.choices.is_empty() { 0 } else { rng.below(slot.choices.size) })
}

pub fn spell(slots: [Slot], picks: [Int]) -> Text {
  claim if keep_shapes(slots) { has_shapes_of(result, originals(slots)) }
  claim keeps_fixed(result, slots)
  claim spells(slots, picks, result)

  Text.from_chars(List.filled_by(slots.size, i => slots[i].char(picks[i])))
}

// Returns the first slot that makes the spelling read differently from the original word.
pub fn find_new(slots: [Slot], picks: [Int]) -> Int? {
  is_only_marks = slots.all(slot => likeness.is_mark(slot.original))
  for i, slot in slots {
    char = slot.char(picks[i])
    if char == slot.original { continue }
    if is_only_marks or not likeness.is_same_bare_letter(char, slot.original) { return i }
  }

  none
}

fn Slot.char(self, pick: Int) -> Char {
  if @choices.is_empty() { @original } else { @choices[pick].char }
}

// Tries every spelling in turn. However long the word is, that takes just one try more than there
// are refused words.
pub fn first_accepted(slots: [Slot], accepts: fn(Str) -> Bool) -> Text? {
  claim if result is some(found) { accepts(found) and can_spell(slots, found) }
  claim if result is none {
    every other: Text {
      if can_spell(slots, other) { not accepts(other) }
    }
  }

  var picks = List.filled(slots.size, 0)
  loop {
    // Every spelling that comes before this one has been refused.
    invariant every others: [Int] {
      if are_picks(slots, others) and is_before(others, picks) {
        any tried: Text { spells(slots, others, tried) and not accepts(tried) }
      }
    }

    spelling = spell(slots, picks)
    if accepts(spelling) { return spelling }

    spec last = picks
    has_more = advance(slots, edit picks)
    prove every others: [Int] {
      if are_picks(slots, others) and (not has_more or is_before(others, picks)) {
        others == last or is_before(others, last)
      }
    } by {
      skips_nothing(slots, others, last, picks, has_more)
    }

    if not has_more {
      prove every other: Text {
        if can_spell(slots, other) { not accepts(other) }
      } by {
        prove every tried: Text {
          if can_spell(slots, other) and spells(slots, picks_of(slots, other), tried) {
            other == tried
          }
        } by {
          spells_back(slots, other, tried)
        }
      }

      return none
    }
  }
}

// Tries the spellings that come after this one, in the same order.
pub fn next_accepted(slots: [Slot], start: Str, accepts: fn(Str) -> Bool) -> Text? {
  claim if result is some(found) { accepts(found) and can_spell(slots, found) }

  chars = start.char_list()
  var picks = List.filled_by(
    slots.size,
    i => slots[i].choices.find_where(letter => letter.char == chars[i]) else 0,
  )
  while advance(slots, edit picks) {
    spelling = spell(slots, picks)
    if accepts(spelling) { return spelling }
  }

  none
}

// Does what `first_accepted` does, where `accepts` only goes by a spelling's bare letters. A word
// of n letters may have 2ⁿ spellings that read alike, as éè does with èé, and ßš with šß. So this
// varies one slot after another, and only goes on from the first spelling that reads each way.
pub fn first_by_letters(slots: [Slot], accepts: fn(Str) -> Bool) -> Text? {
  claim if result is some(found) { can_spell(slots, found) }
  claim if result is none {
    every other: Text {
      if can_spell(slots, other) {
        any tried: Text { bare_of(tried) == bare_of(other) and not accepts(tried) }
      }
    }
  }

  first = spell(slots, List.filled(slots.size, 0))
  if accepts(first) { return first }

  var refused: List<Text> = [first], seen = Set.of([bare_letters(first)])
  for i, slot in slots {
    invariant are_varied(refused, seen, slots, first, i)
      and every tried in refused { not accepts(tried) }
    invariant every other: Text {
      if can_spell(slots, other) { has_start(refused, bare_start(other, i), i) }
    }

    spec before = refused
    earlier = refused.size
    letters = one_of_each_letter(slot.choices)
    for k, letter in letters {
      invariant are_varied(refused, seen, slots, first, i + 1)
        and every tried in refused { not accepts(tried) }
      invariant refused.size >= earlier and refused[..earlier] == before
      invariant every done in letters[..k] {
        done.char == slot.char(0) or are_continued(before, refused, done.char, i)
      }

      if letter.char == slot.char(0) { continue }
      for j in 0..earlier {
        invariant are_varied(refused, seen, slots, first, i + 1)
          and every tried in refused { not accepts(tried) }
        invariant refused.size >= earlier and refused[..earlier] == before
        invariant every done in letters[..k] {
          done.char == slot.char(0) or are_continued(before, refused, done.char, i)
        }

        invariant are_continued(before[..j], refused, letter.char, i)

        spelling = with_char(refused[j], i, letter.char)
        proof same_start(spelling, refused[j], i)
        prove every tried in refused {
          if bare_of(tried) == bare_of(spelling) {
            bare_start(tried, i + 1) == bare_start(spelling, i + 1)
          }
        } by {
          differ_at_start(tried, spelling, i + 1)
        }

        if not seen.add(bare_letters(spelling)) { continue }
        if accepts(spelling) { return spelling }
        refused.push(spelling)
      }
    }
  }

  prove every other: Text { bare_start(other, utf8_chars(other).size) == bare_of(other) } by {
    starts_with_all(other)
  }

  none
}

fn with_char(spelling: Str, index: Int, char: Char) -> Text {
  claim utf8_chars(result).size == utf8_chars(spelling).size
  claim every i, code in utf8_chars(spelling) {
    utf8_chars(result)[i] == if i == index { Int(char) } else { code }
  }

  var chars = spelling.char_list()
  chars[index] = char
  Text.from_chars(chars)
}

fn one_of_each_letter(choices: [Letter]) -> List<Letter> {
  claim every kept in result { choices.has(kept) }
  claim every letter in choices {
    any kept in result { bare_code(Int(kept.char)) == bare_code(Int(letter.char)) }
  }

  var letters = List<Letter>(), seen = Set<Text>()
  for i, letter in choices {
    invariant every bare in seen {
      any kept in letters { bare_code(Int(kept.char)) == bare.bytes }
    }

    invariant every done in choices[..i] {
      any kept in letters { bare_code(Int(kept.char)) == bare_code(Int(done.char)) }
    }

    bare = bare_letters("{letter.char}")
    prove utf8_chars("{letter.char}") == [Int(letter.char)]
    if seen.add(bare) { letters.push(letter) }
  }

  letters
}

// Moves on to the next picks, as an odometer does. Returns false if these were the last.
fn advance(slots: [Slot], edit picks: [Int]) -> Bool {
  proved require are_picks(slots, picks)
  claim are_picks(slots, picks)
  claim if result {
    any i in 0..slots.size { carries_to(slots, old picks, picks, i) }
  } else {
    are_last(slots, old picks, slots.size)
  }

  for i, slot in slots {
    picks[i] += 1
    if picks[i] < slot.choices.size { return true }
    picks[i] = 0
  }

  false
}

pub spec fn originals(slots: [Slot]) -> [Char] { slots.map(slot => slot.original) }

// However the slots are filled, each character has the shape of the one that it replaces.
pub spec fn keep_shapes(slots: [Slot]) -> Bool {
  every slot in slots {
    every letter in slot.choices { shape_of(letter.char) == shape_of(slot.original) }
  }
}

// The spelling has the original character wherever a slot has no choices.
pub spec fn keeps_fixed(spelling: [u8], slots: [Slot]) -> Bool {
  every i, slot in slots {
    if slot.choices.is_empty() { utf8_chars(spelling).get(i) == Int(slot.original) }
  }
}

// Each character of the spelling is one of its slot's choices, or the original if there are none.
pub spec fn can_spell(slots: [Slot], spelling: [u8]) -> Bool {
  utf8_chars(spelling).size == slots.size
    and every i, slot in slots { slot.offers(utf8_chars(spelling)[i]) }
}

pub spec fn Slot.offers(self, code: Int) -> Bool {
  if @choices.is_empty() {
    Int(@original) == code
  } else {
    any letter in @choices { Int(letter.char) == code }
  }
}
