// Tries short calls where a careless search would take minutes, or never end. The scripts in test/
// try large inputs.

import ../../alphabets { Alphabet }
import ../../filler { Leftover, Options, Span, fill, fill_partly, spans_of }

test "a table whose own numbers are all blocked doesn't take minutes" {
  ids = List.filled_by(90_000, n => "{n + 10_000}")
  filled = fill(ids.first_items(5_000).join(","), 1, [], [], Options { blocked: ids })
  expect filled.split(',').all(id => id.starts_with("0"))
}

test "ids that are all blocked with their protected prefix don't take minutes" {
  ids = List.filled_by(10_000, n => "ID{n.zero_pad(4)}")
  text = ids[1..].join(" ")
  filled = fill(text, 1, [], spans_of(text, ["ID"]), Options { blocked: ids[1..] })
  expect filled.words().all(id => id == "ID0000")
}

test "a long word that could only change its accents is left without trying them all" {
  word = each("é".repeat(100), "か\u{301}".repeat(50))
  letters = Alphabet(_ => 1, vowels: "éè", awkward: "\u{300}\u{301}")
  filled = fill_partly(word, 1, [letters])
  expect filled.text == word and filled.leftovers.size == 100
}

test "a long word whose other letters are blocked is left without trying every accent" {
  letters = Alphabet(_ => 1, vowels: "ao", awkward: "\u{300}\u{301}")
  marks = "\u{301}".repeat(100)
  expect fill_partly("a{marks}", 1, [letters], [], Options { blocked: ["o"] }).text == "a{marks}"

  // These marks are a word of their own, and would spell a blocked one with the protected letter.
  filled =
    fill_partly("o{marks}", 1, [letters], [Span { start: 0, end: 1 }], Options { blocked: ["o"] })
  expect filled.leftovers.size == 100
}

test "a long word whose spellings all read as blocked runs of s is left at once" {
  word = "ä".repeat(40)
  options = Options { blocked: List.filled_by(41, i => "s".repeat(40 + i)) }
  filled = fill_partly(word, 1, [Alphabet(_ => 1, consonants: "ßš")], [], options)
  expect filled.text == word
    and filled.leftovers
      == List.filled_by(40, i => Leftover { offset: 2 * i, char: 'ä', reason: :no_word })
}

test "a long word gets its filler at once, where ᾳ is blocked as αι" {
  start = "α".repeat(60)
  letters = Alphabet(_ => 1, vowels: "αάἠ", awkward: "ᾳ")
  options = Options { blocked: ["{start}η", "{start}αι"] }
  expect fill("ο".repeat(60) + "ἐ", 1, [letters], [], options) == "ά{start[2..]}ᾳ"
}
