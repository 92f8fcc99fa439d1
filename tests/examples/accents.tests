// A word with other accents isn't a new word. These try that on short words, which have the least
// room to change.

import ../../alphabets { Alphabet }
import ../../filler { Incomplete, Leftover, Options, Span, fill, fill_partly }
import ../helpers/common { european, seeds }

// Says whether a word of two letters is `first` followed by one of `seconds`.
fn is_spelled(word: Str, first: Char, seconds: Str) -> Bool {
  word.char_list() is [a, b] and a == first and seconds.contains("{b}")
}

// These are the forms that the Latin alphabet has in two bytes.
const any_i = "íìîïīıįĩ"
const any_o = "óòôöøō"
const any_u = "úùûüū"

test "a short name doesn't just change its accent" {
  set_time_limit(120s)
  for seed in 0..seeds {
    words = fill("Dear Ms Lì and Mr Wú", seed, european).words().list()
    expect not is_spelled(words[2], 'L', any_i) and not is_spelled(words[5], 'W', any_u)
  }
}

test "nor does a word with a Greek accent, a stroke or an accent that follows its letter" {
  set_time_limit(120s)
  for seed in 0..seeds {
    expect fill("ή", seed, european) is not "η" | "ή"
    expect not is_spelled(fill("Mø", seed, european), 'M', any_o)
    expect not fill("Wu\u{301}", seed, european).starts_with("Wu")
  }
}

test "one letter of a word may still keep its accent, or only change it" {
  letters = Alphabet(_ => 1, vowels: "éè", consonants: "BD")
  expect Set.of(List.filled_by(seeds, seed => fill("Bé", seed, [letters]))) == Set.of(["Dé", "Dè"])
}

test "a word that could only change its accent is left and reported" {
  letters = Alphabet(_ => 1, vowels: "éè")
  leftovers = [Leftover { offset: 0, char: 'é', reason: :no_word }]
  for seed in 0..seeds {
    expect fill("é", seed, [letters]) fails Incomplete { leftovers: found } and found == leftovers

    filled = fill_partly("é", seed, [letters])
    expect filled.text == "é" and filled.leftovers == leftovers
  }
}

test "repeats of a short name match, and don't just change its accent" {
  set_time_limit(120s)
  for seed in 0..seeds {
    filled = fill("Lì, Wú, Lì", seed, european, [], Options { match_repeats: true })
    words = filled.split_text(", ").list()
    expect words[0] == words[2] and not is_spelled(words[0], 'L', any_i)
  }
}

test "words with different accents aren't repeats" {
  filled = fill("répète rèpéte", 1, european, [], Options { match_repeats: true })
  expect filled.words().first() != filled.words().last()
}

test "a word that's only a mark becomes another mark" (seed: Int) {
  expect fill("\u{301}", seed, [Alphabet(_ => 0, awkward: "\u{301}\u{300}")]) == "\u{300}"
}

table width_of(char: Char) -> u32 {
  'á'  => 90
  'ó'  => 60
  'ê'  => 31
  else => 30
}

test "a word whose best fits all read like it gets the closest of the others" {
  letters = Alphabet(width_of, vowels: "áóéèê")
  for seed in 0..200 { expect fill("é", seed, [letters]) == "ó" }
}

test "a blocked word doesn't get through with an accent" {
  set_time_limit(120s)
  for seed in 0..seeds {
    filled = fill("Hà", seed, european, [], Options { blocked: ["Vu", "Du", "Do"] })
    expect not is_spelled(filled, 'V', any_u) and not is_spelled(filled, 'D', any_u + any_o)
  }
}

const few = Alphabet(_ => 1, vowels: "éó", consonants: "BD")

test "the accent may be in the filler or in the entry" {
  options = Options { blocked: [each("do", "DÔ", "do\u{302}", "Đø")] }
  fillers = List.filled_by(seeds, seed => fill("Bé", seed, [few], [], options))
  expect Set.of(fillers) == Set.of(["Bó", "Dé"])
}

test "a word is left and reported when every other reads like a blocked one" {
  for seed in 0..seeds {
    filled = fill_partly("Bé", seed, [few], [], Options { blocked: ["do", "bo", "de"] })
    expect filled.text == "Bé"
      and filled.leftovers == [
        Leftover { offset: 0, char: 'B', reason: :no_word },
        Leftover { offset: 1, char: 'é', reason: :no_word },
      ]
  }
}

test "words that touch don't spell a blocked word with other accents" (seed: Int) {
  ends = [Span { start: 0, end: 2 }, Span { start: 4, end: 7 }]
  expect fill("ñát\u{301}", seed, [few], ends, Options { blocked: ["not"] }) == "ñét\u{301}"
}
