// Tries matching repeats on plain texts.

import unicode
import ../../alphabets { Alphabet }
import ../../filler { Options, fill, fill_partly, spans_of }
import ../helpers/common { european, seeds, tiny }

const matching = Options { match_repeats: true }

test "repeated words and numbers match when that's asked for" (seed: Int) {
  filled = fill("Secret 1984 plan secret SECRET 1984 Secret", seed, european, [], matching)
  [first, number, _, lower, upper, number_again, first_again] = filled.words().list() else {
    panic("the text has seven words")
  }

  expect first_again == first and number_again == number
  expect lower == first.lower_ascii() and upper == first.upper_ascii()
}

test "otherwise each repeat gets filler of its own" {
  filled = fill("confidential ".repeat(50), 1, european)
  expect Set.of(filled.words().map(word => "{word}")).size == 50
}

test "a word matches its repeat that has a footnote sign" (seed: Int) {
  filled = fill_partly("Kingfisher¹ Kingfisher", seed, european, [], matching).text
  expect filled.first_bytes(10) == filled.last_bytes(10)
}

test "a repeat differs only where it would spell a blocked word" (seed: Int) {
  text = "x hxt bxt x"
  options = Options { ..matching, blocked: ["hot", "bat"] }
  filled = fill(text, seed, [tiny], spans_of(text, ["h", "b", "t"]), options)
  expect filled is "a hat bot a" | "o hat bot o"
}

test "a repeat that gave way to the blocklist doesn't change the ones after it" (seed: Int) {
  text = "x hXt bXt X"
  options = Options { ..matching, blocked: ["hot", "bat"] }
  filled = fill(text, seed, [tiny], spans_of(text, ["h", "b", "t"]), options)
  expect filled is "a hAt bOt A" | "o hAt bOt O"
}

test "a repeat doesn't inherit the letters that were left in its other capitals" {
  no_capitals = Alphabet(_ => 1, vowels: "aeiou", consonants: "bcdklmnrst")
  var kept = 0
  for seed in 0..100 {
    filled = fill_partly("SECREt secret", seed, [no_capitals], [], matching)
    expect filled.leftovers.map(leftover => leftover.offset) == [0, 1, 2, 3, 4]
    if filled.text[7..].starts_with("secre") { kept += 1 }
  }

  expect kept == 0
}

test "repeats match each other after a form of the word that they can't match" (seed: Int) {
  text = each("Straße STRASSE strasse", "café CAFE\u{301} cafe\u{301}")
  [_, upper, lower] = fill(text, seed, european, [], matching).words().list() else {
    panic("the text has three words")
  }

  expect unicode.lower(upper) == lower
}

test "repeats match each other after a heading with a capital ẞ" (seed: Int) {
  [_, title, lower] = fill("GROẞE Große große", seed, european, [], matching).words().list() else {
    panic("the text has three words")
  }

  expect unicode.lower(title) == lower
}

const turkish = Alphabet(
  _ => 100,
  vowels: "aeıioöuüAEIİOÖUÜ",
  consonants: "bcçdfgğhjklmnprsştvyzBCÇDFGĞHJKLMNPRSŞTVYZ",
)

fn capitals(text: Str) -> List<Bool> { text.char_list().map(unicode.is_upper) }

test "Turkish repeats match in other capitals" {
  set_time_limit(120s)
  text = each("Ürün ürün", "göz GÖZ", "GÖZ göz")
  for seed in 0..seeds {
    filled = fill(text, seed, [turkish], [], matching)
    words = filled.words().list()
    expect unicode.lower(words[0]) == unicode.lower(words[1]) and capitals(filled) == capitals(text)
  }
}

test "ı is still used where no repeat has it in another case" {
  fakes = List.filled_by(100, seed => fill("Göz göz", seed, [turkish], [], matching))
  expect fakes.any(fake => fake.count("ı") == 2)
}
