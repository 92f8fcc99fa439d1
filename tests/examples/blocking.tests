// Tries the blocklist on plain texts. accents.tests tries blocked words with other accents.

import ../../alphabets { Alphabet }
import ../../filler { Filled, Leftover, Options, Span, fill, fill_partly }
import ../helpers/common { tiny }

fn fill_blocking(text: Str, seed: Int, blocked: List<Text>, protected: [Span] = []) -> Filled {
  fill_partly(text, seed, [tiny], protected, Options { blocked })
}

test "the one word that isn't blocked is found" (seed: Int) {
  blocked: List<Text> = ["aao", "AOA", "aoo", "Oaa", "ooa", "ooo"]
  expect fill_blocking("Aaa aAA", seed, blocked) == Filled { text: "Oao oAO", leftovers: [] }
  expect fill_blocking("9", seed, List.filled_by(8, n => "{n}")).text == "8"
}

test "a word is left and reported when every other is blocked" (seed: Int) {
  expect fill_blocking("a, o", seed, ["o"])
    == Filled { text: "a, a", leftovers: [Leftover { offset: 0, char: 'a', reason: :no_word }] }
}

test "filler doesn't spell a blocked word with the letters or digits that it touches" (seed: Int) {
  ends = [Span { start: 0, end: 1 }, Span { start: 2, end: 3 }]
  expect fill_blocking("hxt", seed, ["hot"], ends).text == "hat"
  expect fill_blocking("a\u{ad}x", seed, ["oo"]).text == "o\u{ad}a"
  expect fill_blocking("9x", seed, List.filled_by(10, n => "{n}a")).text[1..] == "o"
}

test "a footnote sign doesn't hide a blocked word" {
  for seed in 0..50 { expect fill_blocking("x²", seed, ["o"]).text == "a²" }
}

test "a blocked word with a dotless ı is blocked in capitals too" (seed: Int) {
  letters = Alphabet(_ => 1, vowels: "AI")
  expect fill("X", seed, [letters], [], Options { blocked: ["ı"] }) == "A"
}

test "a dotless ı with an accent is blocked as its capital is" (seed: Int) {
  letters = Alphabet(_ => 1, vowels: "ıö", awkward: "\u{301}")
  expect fill("é\u{300}", seed, [letters], [], Options { blocked: ["Í"] }) == "ö\u{301}"
}
