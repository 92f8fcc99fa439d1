// Proves that counting through the picks, as an odometer does, reaches every spelling, and that
// skipping the spellings that read alike still reaches every way to read one.

part of slots

spec fn are_picks(slots: [Slot], picks: [Int]) -> Bool {
  picks.size == slots.size and every i, slot in slots { 0 <= picks[i] <= slot.last_pick() }
}

spec fn Slot.last_pick(self) -> Int { max(@choices.size - 1, 0) }

spec fn spells(slots: [Slot], picks: [Int], spelling: [u8]) -> Bool {
  utf8_chars(spelling).size == slots.size and every i, slot in slots {
    picks.get(i) is some(pick)
      and utf8_chars(spelling)[i] == Int(slot.choices.get(pick)?.char else slot.original)
  }
}

spec fn Slot.pick_of(self, code: Int) -> Int {
  @choices.find_where(letter => Int(letter.char) == code) else 0
}

spec fn picks_of(slots: [Slot], spelling: [u8]) -> [Int] {
  opaque

  claim are_picks(slots, result)

  range_list(0, slots.size).map(i => slots[i].pick_of(utf8_chars(spelling).get(i) else 0))
}

// The last pick is the most significant.
spec fn is_before(a: [Int], b: [Int]) -> Bool {
  opaque
  a.size == b.size and any i in 0..a.size { a[i] < b[i] and agree_from(a, b, i + 1) }
}

spec fn agree_from(a: [Int], b: [Int], start: Int) -> Bool {
  every i in start..a.size { a.get(i) == b.get(i) }
}

// The first `count` picks can't go any higher.
spec fn are_last(slots: [Slot], picks: [Int], count: Int) -> Bool {
  every i, slot in slots {
    if i < count { picks.get(i) == slot.last_pick() }
  }
}

// The picks before `at` went back to zero, and the one there went up.
spec fn carries_to(slots: [Slot], from: [Int], to: [Int], at: Int) -> Bool {
  from.size == to.size and are_last(slots, from, at) and every i, pick in to {
    pick == if i < at { 0 } else if i == at { from[i] + 1 } else { from[i] }
  }
}

proof fn spells_back(slots: [Slot], other: [u8], spelling: [u8]) {
  require is_utf8(other), is_utf8(spelling)
  require can_spell(slots, other), spells(slots, picks_of(slots, other), spelling)
  claim other == spelling

  utf8_back(other, spelling)
}

proof fn is_at_most(slots: [Slot], other: [Int], picks: [Int], count: Int) {
  require are_picks(slots, other), are_picks(slots, picks), 0 <= count <= slots.size
  require are_last(slots, picks, count), agree_from(other, picks, count)
  decreases count
  claim other == picks or is_before(other, picks)

  if count > 0 and other[count - 1] == picks[count - 1] {
    is_at_most(slots, other, picks, count - 1)
  }
}

proof fn skips_nothing(slots: [Slot], other: [Int], from: [Int], to: [Int], has_more: Bool) {
  require are_picks(slots, other), are_picks(slots, from)
  require if has_more {
    is_before(other, to) and any i in 0..slots.size { carries_to(slots, from, to, i) }
  } else {
    are_last(slots, from, slots.size)
  }

  claim other == from or is_before(other, from)

  if not has_more { is_at_most(slots, other, from, slots.size) }
}

// Returns the bare letters of a spelling's first characters.
spec fn bare_start(spelling: [u8], count: Int) -> [u8] {
  decreases count

  if count <= 0 or count > utf8_chars(spelling).size { return [] }
  bare_start(spelling, count - 1) + bare_code(utf8_chars(spelling)[count - 1])
}

spec fn has_start(spellings: [Text], letters: [u8], count: Int) -> Bool {
  any spelling in spellings { bare_start(spelling, count) == letters }
}

// The spellings only differ from the first in `count` slots, and `seen` has just their letters.
spec fn are_varied(
  spellings: [Text],
  seen: Set<Text>,
  slots: [Slot],
  first: [u8],
  count: Int,
) -> Bool {
  (every spelling in spellings {
    can_spell(slots, spelling) and agree_from(utf8_chars(spelling), utf8_chars(first), count)
  })
    and every letters in seen {
      any spelling in spellings { bare_of(spelling) == letters.bytes }
    }
}

// Each of the earlier spellings has been tried with this character at the index.
spec fn are_continued(earlier: [Text], tried: [Text], char: Char, index: Int) -> Bool {
  every spelling in earlier {
    has_start(tried, bare_start(spelling, index) + bare_code(Int(char)), index + 1)
  }
}

proof fn same_start(a: [u8], b: [u8], count: Int) {
  require utf8_chars(a).size == utf8_chars(b).size, 0 <= count <= utf8_chars(a).size
  require every i in 0..count { utf8_chars(a)[i] == utf8_chars(b)[i] }
  decreases count
  claim bare_start(a, count) == bare_start(b, count)

  if count > 0 { same_start(a, b, count - 1) }
}

// If two spellings read alike and end alike, their starts read alike.
proof fn differ_at_start(a: [u8], b: [u8], count: Int) {
  require utf8_chars(a).size == utf8_chars(b).size, 0 <= count <= utf8_chars(a).size
  require agree_from(utf8_chars(a), utf8_chars(b), count), bare_of(a) == bare_of(b)
  decreases utf8_chars(a).size - count
  claim bare_start(a, count) == bare_start(b, count)

  if count < utf8_chars(a).size { differ_at_start(a, b, count + 1) } else { starts_with_all(a) }
}

proof fn starts_with_all(spelling: [u8]) {
  claim bare_start(spelling, utf8_chars(spelling).size) == bare_of(spelling)

  starts_in_turn(spelling, utf8_chars(spelling).size)
}

proof fn starts_in_turn(spelling: [u8], count: Int) {
  require 0 <= count <= utf8_chars(spelling).size
  decreases count
  claim bare_start(spelling, count)
    == utf8_chars(spelling)[..count].flat_map(code => bare_code(code))

  if count > 0 { starts_in_turn(spelling, count - 1) }
}
