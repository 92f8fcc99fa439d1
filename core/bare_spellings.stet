// Goes through a row's spellings, and skips each that has the bare letters of an earlier one.

part of slots

// Does what `try_every_spelling` does, where `accepts` only goes by a spelling's bare letters. A
// word of n letters may have 2ⁿ spellings that read alike, as éè does with èé, and ßš with šß. So
// this varies one slot after another, and only goes on from the first spelling that reads each way.
pub fn try_bare_spellings(slots: [Slot], accepts: fn(Str) -> Bool) -> Text? {
  claim if result is some(found) { can_spell(slots, found) }
  claim if result is none {
    every other: Text {
      if can_spell(slots, other) {
        any tried: Text { bare_of(tried) == bare_of(other) and not accepts(tried) }
      }
    }
  }

  first = spell(slots, List.filled(slots.size, 0))
  if accepts(first) { return first }

  var refused: List<Text> = [first], seen = Set.of([bare_letters(first)])
  for i, slot in slots {
    invariant are_varied(refused, seen, slots, first, i)
      and every tried in refused { not accepts(tried) }
    invariant every other: Text {
      if can_spell(slots, other) { has_start(refused, bare_start(other, i), i) }
    }

    spec before = refused
    earlier = refused.size
    letters = one_of_each_letter(slot.choices)
    for k, letter in letters {
      invariant are_varied(refused, seen, slots, first, i + 1)
        and every tried in refused { not accepts(tried) }
      invariant refused.size >= earlier and refused[..earlier] == before
      invariant every done in letters[..k] {
        done.char == slot.char(0) or are_continued(before, refused, done.char, i)
      }

      if letter.char == slot.char(0) { continue }
      for j in 0..earlier {
        invariant are_varied(refused, seen, slots, first, i + 1)
          and every tried in refused { not accepts(tried) }
        invariant refused.size >= earlier and refused[..earlier] == before
        invariant every done in letters[..k] {
          done.char == slot.char(0) or are_continued(before, refused, done.char, i)
        }

        invariant are_continued(before[..j], refused, letter.char, i)

        spelling = with_char(refused[j], i, letter.char)
        proof same_start(spelling, refused[j], i)
        prove every tried in refused {
          if bare_of(tried) == bare_of(spelling) {
            bare_start(tried, i + 1) == bare_start(spelling, i + 1)
          }
        } by {
          differ_at_start(tried, spelling, i + 1)
        }

        if not seen.add(bare_letters(spelling)) { continue }
        if accepts(spelling) { return spelling }
        refused.push(spelling)
      }
    }
  }

  prove every other: Text { bare_start(other, utf8_chars(other).size) == bare_of(other) } by {
    starts_with_all(other)
  }

  none
}

fn with_char(spelling: Str, index: Int, char: Char) -> Text {
  claim utf8_chars(result).size == utf8_chars(spelling).size
  claim every i, code in utf8_chars(spelling) {
    utf8_chars(result)[i] == if i == index { Int(char) } else { code }
  }

  var chars = spelling.char_list()
  chars[index] = char
  Text.from_chars(chars)
}

fn one_of_each_letter(choices: [Letter]) -> List<Letter> {
  claim every kept in result { choices.has(kept) }
  claim every letter in choices {
    any kept in result { bare_code(Int(kept.char)) == bare_code(Int(letter.char)) }
  }

  var letters = List<Letter>(), seen = Set<Text>()
  for i, letter in choices {
    invariant every bare in seen {
      any kept in letters { bare_code(Int(kept.char)) == bare.bytes }
    }

    invariant every done in choices[..i] {
      any kept in letters { bare_code(Int(kept.char)) == bare_code(Int(done.char)) }
    }

    bare = bare_letters("{letter.char}")
    prove utf8_chars("{letter.char}") == [Int(letter.char)]
    if seen.add(bare) { letters.push(letter) }
  }

  letters
}

// The rest proves that it still reaches every way to read the row.

// Returns the bare letters of a spelling's first characters.
spec fn bare_start(spelling: [u8], count: Int) -> [u8] {
  decreases count

  if count <= 0 or count > utf8_chars(spelling).size { return [] }
  bare_start(spelling, count - 1) + bare_code(utf8_chars(spelling)[count - 1])
}

spec fn has_start(spellings: [Text], letters: [u8], count: Int) -> Bool {
  any spelling in spellings { bare_start(spelling, count) == letters }
}

// The spellings only differ from the first in `count` slots, and `seen` has just their letters.
spec fn are_varied(
  spellings: [Text],
  seen: Set<Text>,
  slots: [Slot],
  first: [u8],
  count: Int,
) -> Bool {
  (every spelling in spellings {
    can_spell(slots, spelling) and agree_from(utf8_chars(spelling), utf8_chars(first), count)
  })
    and every letters in seen {
      any spelling in spellings { bare_of(spelling) == letters.bytes }
    }
}

// Each of the earlier spellings has been tried with this character at the index.
spec fn are_continued(earlier: [Text], tried: [Text], char: Char, index: Int) -> Bool {
  every spelling in earlier {
    has_start(tried, bare_start(spelling, index) + bare_code(Int(char)), index + 1)
  }
}

proof fn same_start(a: [u8], b: [u8], count: Int) {
  require utf8_chars(a).size == utf8_chars(b).size, 0 <= count <= utf8_chars(a).size
  require every i in 0..count { utf8_chars(a)[i] == utf8_chars(b)[i] }
  decreases count
  claim bare_start(a, count) == bare_start(b, count)

  if count > 0 { same_start(a, b, count - 1) }
}

// If two spellings read alike and end alike, their starts read alike.
proof fn differ_at_start(a: [u8], b: [u8], count: Int) {
  require utf8_chars(a).size == utf8_chars(b).size, 0 <= count <= utf8_chars(a).size
  require agree_from(utf8_chars(a), utf8_chars(b), count), bare_of(a) == bare_of(b)
  decreases utf8_chars(a).size - count
  claim bare_start(a, count) == bare_start(b, count)

  if count < utf8_chars(a).size { differ_at_start(a, b, count + 1) } else { starts_with_all(a) }
}

proof fn starts_with_all(spelling: [u8]) {
  claim bare_start(spelling, utf8_chars(spelling).size) == bare_of(spelling)

  starts_in_turn(spelling, utf8_chars(spelling).size)
}

proof fn starts_in_turn(spelling: [u8], count: Int) {
  require 0 <= count <= utf8_chars(spelling).size
  decreases count
  claim bare_start(spelling, count)
    == utf8_chars(spelling)[..count].flat_map(code => bare_code(code))

  if count > 0 { starts_in_turn(spelling, count - 1) }
}
