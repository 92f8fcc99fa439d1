// Proves that counting through the picks, as an odometer does, reaches every spelling, and that
// skipping a letter's other accents still reaches every way to read one.

part of slots

spec fn are_picks(slots: [Slot], picks: [Int]) -> Bool {
  picks.size == slots.size and every i, slot in slots { 0 <= picks[i] <= slot.last_pick() }
}

spec fn Slot.last_pick(self) -> Int { max(@choices.size - 1, 0) }

spec fn spells(slots: [Slot], picks: [Int], spelling: [u8]) -> Bool {
  utf8_chars(spelling).size == slots.size and every i, slot in slots {
    picks.get(i) is some(pick)
      and utf8_chars(spelling)[i] == Int(slot.choices.get(pick)?.char else slot.original)
  }
}

spec fn Slot.pick_of(self, code: Int) -> Int {
  @choices.find_where(letter => Int(letter.char) == code) else 0
}

spec fn picks_of(slots: [Slot], spelling: [u8]) -> [Int] {
  opaque

  claim are_picks(slots, result)

  range_list(0, slots.size).map(i => slots[i].pick_of(utf8_chars(spelling).get(i) else 0))
}

// The last pick is the most significant.
spec fn is_before(a: [Int], b: [Int]) -> Bool {
  opaque
  a.size == b.size and any i in 0..a.size { a[i] < b[i] and agree_from(a, b, i + 1) }
}

spec fn agree_from(a: [Int], b: [Int], start: Int) -> Bool {
  every i in start..a.size { a.get(i) == b.get(i) }
}

// The first `count` picks can't go any higher.
spec fn are_last(slots: [Slot], picks: [Int], count: Int) -> Bool {
  every i, slot in slots {
    if i < count { picks.get(i) == slot.last_pick() }
  }
}

// The picks before `at` went back to zero, and the one there went up.
spec fn carries_to(slots: [Slot], from: [Int], to: [Int], at: Int) -> Bool {
  from.size == to.size and are_last(slots, from, at) and every i, pick in to {
    pick == if i < at { 0 } else if i == at { from[i] + 1 } else { from[i] }
  }
}

proof fn spells_back(slots: [Slot], other: [u8], spelling: [u8]) {
  require is_utf8(other), is_utf8(spelling)
  require can_spell(slots, other), spells(slots, picks_of(slots, other), spelling)
  claim other == spelling

  utf8_back(other, spelling)
}

proof fn is_at_most(slots: [Slot], other: [Int], picks: [Int], count: Int) {
  require are_picks(slots, other), are_picks(slots, picks), 0 <= count <= slots.size
  require are_last(slots, picks, count), agree_from(other, picks, count)
  decreases count
  claim other == picks or is_before(other, picks)

  if count > 0 and other[count - 1] == picks[count - 1] {
    is_at_most(slots, other, picks, count - 1)
  }
}

proof fn skips_nothing(slots: [Slot], other: [Int], from: [Int], to: [Int], has_more: Bool) {
  require are_picks(slots, other), are_picks(slots, from)
  require if has_more {
    is_before(other, to) and any i in 0..slots.size { carries_to(slots, from, to, i) }
  } else {
    are_last(slots, from, slots.size)
  }

  claim other == from or is_before(other, from)

  if not has_more { is_at_most(slots, other, from, slots.size) }
}

// Each of the fewer slots still has every bare letter that it had.
spec fn has_every_letter(fewer: [Slot], slots: [Slot]) -> Bool {
  fewer.size == slots.size and every i, slot in slots {
    fewer[i].original == slot.original
      and fewer[i].choices.is_empty() == slot.choices.is_empty()
      and every letter in slot.choices {
        any kept in fewer[i].choices { bare_code(Int(kept.char)) == bare_code(Int(letter.char)) }
      }
  }
}

spec fn Slot.pick_like(self, code: Int) -> Int {
  @choices.find_where(letter => bare_code(Int(letter.char)) == bare_code(code)) else 0
}

// Returns picks that have the spelling's bare letters.
spec fn picks_like(slots: [Slot], spelling: [u8]) -> [Int] {
  opaque

  claim are_picks(slots, result)

  range_list(0, slots.size).map(i => slots[i].pick_like(utf8_chars(spelling).get(i) else 0))
}

proof fn spells_alike(fewer: [Slot], slots: [Slot], other: [u8], spelling: [u8]) {
  require has_every_letter(fewer, slots), can_spell(slots, other)
  require spells(fewer, picks_like(fewer, other), spelling)
  claim bare_of(spelling) == bare_of(other)

  characters.same_bare(spelling, other)
}
