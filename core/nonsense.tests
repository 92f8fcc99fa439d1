import ../alphabets { Alphabet }
import ./blocklist { Blocklist }

// With one letter for each sound, a word shows its rhythm.
const plain = Palette([Alphabet(_ => 1, vowels: "aA", consonants: "bBñ", awkward: "q\u{301}")])

fn invented(word: Str, seed: Int, accepts: fn(Str) -> Bool) -> Text? {
  var rng = random.new(seed), searches = Searches()
  invent(
    word.char_list(),
    Supply { palette: plain },
    0,
    Ban { blocklist: Blocklist([]) },
    edit searches,
    edit rng,
    accepts,
  )
}

test "vowels and consonants alternate" (seed: Int) {
  expect (try invented("Strength", seed, _ => true)) is "Babababa" | "Abababab"
}

test "a word of one letter is a vowel" (seed: Int) { expect invented("x", seed, _ => true) == "a" }

test "a shape that only has consonants is followed by a vowel" (seed: Int) {
  expect invented("éxx", seed, _ => true) == "ñab"
}

test "an accent doesn't break the rhythm" (seed: Int) {
  expect (try invented("e\u{300}xx", seed, _ => true)) is "a\u{301}ba" | "b\u{301}ab"
}

test "a character with no substitute stays" (seed: Int) {
  expect (try invented("xẞx", seed, _ => true)) is "aẞb" | "bẞa"
}

test "an awkward word is used only when no other is accepted" (seed: Int) {
  expect invented("xxx", seed, word => word is "aba" | "qqq") == "aba"
  expect invented("xxx", seed, word => word == "qqq") == "qqq"
  expect invented("xxx", seed, _ => false) is none
}
