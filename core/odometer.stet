// Goes through a row's spellings by counting through its picks, as an odometer does.

part of slots

// Returns the first spelling that's accepted. However long the word is, that takes just one try
// more than there are refused words.
pub fn try_every_spelling(slots: [Slot], accepts: fn(Str) -> Bool) -> Text? {
  claim if result is some(found) { accepts(found) and can_spell(slots, found) }
  claim if result is none {
    every other: Text {
      if can_spell(slots, other) { not accepts(other) }
    }
  }

  var picks = List.filled(slots.size, 0)
  loop {
    // Every spelling that comes before this one has been refused.
    invariant every others: [Int] {
      if are_picks(slots, others) and is_before(others, picks) {
        any tried: Text { spells(slots, others, tried) and not accepts(tried) }
      }
    }

    spelling = spell(slots, picks)
    if accepts(spelling) { return spelling }

    spec last = picks
    has_more = advance(slots, edit picks)
    prove every others: [Int] {
      if are_picks(slots, others) and (not has_more or is_before(others, picks)) {
        others == last or is_before(others, last)
      }
    } by {
      skips_nothing(slots, others, last, picks, has_more)
    }

    if not has_more {
      prove every other: Text {
        if can_spell(slots, other) { not accepts(other) }
      } by {
        prove every tried: Text {
          if can_spell(slots, other) and spells(slots, picks_of(slots, other), tried) {
            other == tried
          }
        } by {
          spells_back(slots, other, tried)
        }
      }

      return none
    }
  }
}

// Tries the spellings that come after this one, in the same order.
pub fn try_spellings_after(slots: [Slot], start: Str, accepts: fn(Str) -> Bool) -> Text? {
  claim if result is some(found) { accepts(found) and can_spell(slots, found) }

  chars = start.char_list()
  var picks = List.filled_by(
    slots.size,
    i => slots[i].choices.find_where(letter => letter.char == chars[i]) else 0,
  )
  while advance(slots, edit picks) {
    spelling = spell(slots, picks)
    if accepts(spelling) { return spelling }
  }

  none
}

// Moves on to the next picks, as an odometer does. Returns false if these were the last.
fn advance(slots: [Slot], edit picks: [Int]) -> Bool {
  proved require are_picks(slots, picks)
  claim are_picks(slots, picks)
  claim if result {
    any i in 0..slots.size { carries_to(slots, old picks, picks, i) }
  } else {
    are_last(slots, old picks, slots.size)
  }

  for i, slot in slots {
    picks[i] += 1
    if picks[i] < slot.choices.size { return true }
    picks[i] = 0
  }

  false
}

// The rest proves that counting reaches every spelling.

spec fn are_picks(slots: [Slot], picks: [Int]) -> Bool {
  picks.size == slots.size and every i, slot in slots { 0 <= picks[i] <= slot.last_pick() }
}

spec fn Slot.last_pick(self) -> Int { max(@choices.size - 1, 0) }

spec fn spells(slots: [Slot], picks: [Int], spelling: [u8]) -> Bool {
  utf8_chars(spelling).size == slots.size and every i, slot in slots {
    picks.get(i) is some(pick)
      and utf8_chars(spelling)[i] == Int(slot.choices.get(pick)?.char else slot.original)
  }
}

spec fn Slot.pick_of(self, code: Int) -> Int {
  @choices.find_where(letter => Int(letter.char) == code) else 0
}

spec fn picks_of(slots: [Slot], spelling: [u8]) -> [Int] {
  opaque

  claim are_picks(slots, result)

  range_list(0, slots.size).map(i => slots[i].pick_of(utf8_chars(spelling).get(i) else 0))
}

// The last pick is the most significant.
spec fn is_before(a: [Int], b: [Int]) -> Bool {
  opaque
  a.size == b.size and any i in 0..a.size { a[i] < b[i] and agree_from(a, b, i + 1) }
}

spec fn agree_from(a: [Int], b: [Int], start: Int) -> Bool {
  every i in start..a.size { a.get(i) == b.get(i) }
}

// The first `count` picks can't go any higher.
spec fn are_last(slots: [Slot], picks: [Int], count: Int) -> Bool {
  every i, slot in slots {
    if i < count { picks.get(i) == slot.last_pick() }
  }
}

// The picks before `at` went back to zero, and the one there went up.
spec fn carries_to(slots: [Slot], from: [Int], to: [Int], at: Int) -> Bool {
  from.size == to.size and are_last(slots, from, at) and every i, pick in to {
    pick == if i < at { 0 } else if i == at { from[i] + 1 } else { from[i] }
  }
}

proof fn spells_back(slots: [Slot], other: [u8], spelling: [u8]) {
  require is_utf8(other), is_utf8(spelling)
  require can_spell(slots, other), spells(slots, picks_of(slots, other), spelling)
  claim other == spelling

  utf8_back(other, spelling)
}

proof fn is_at_most(slots: [Slot], other: [Int], picks: [Int], count: Int) {
  require are_picks(slots, other), are_picks(slots, picks), 0 <= count <= slots.size
  require are_last(slots, picks, count), agree_from(other, picks, count)
  decreases count
  claim other == picks or is_before(other, picks)

  if count > 0 and other[count - 1] == picks[count - 1] {
    is_at_most(slots, other, picks, count - 1)
  }
}

proof fn skips_nothing(slots: [Slot], other: [Int], from: [Int], to: [Int], has_more: Bool) {
  require are_picks(slots, other), are_picks(slots, from)
  require if has_more {
    is_before(other, to) and any i in 0..slots.size { carries_to(slots, from, to, i) }
  } else {
    are_last(slots, from, slots.size)
  }

  claim other == from or is_before(other, from)

  if not has_more { is_at_most(slots, other, from, slots.size) }
}
