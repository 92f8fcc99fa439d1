import ../alphabets { Alphabet }

const letters = Palette([Alphabet(_ => 1, vowels: "aoAOıéöI", consonants: "bdB")])

fn recalled(first: Str, filler: Str, word: Str) -> Text? {
  // The package's callers of `remember` prove this.
  require filler.char_list().map(shape_of) == first.char_list().map(shape_of)

  var memory = Memory()
  memory.remember(first, filler)
  memory.recall(word, letters)
}

expect recalled("the", "bob", "the") == "bob"
expect recalled("The", "Bob", "tHE") == "bOB"
expect recalled("the", "bob", "she") is none

test "filler isn't recalled if its other case is missing, or has another shape" {
  expect recalled("the", "dob", "The") is none
  expect recalled("é", "ö", "e\u{301}") is none

  // The capital of ı has one byte fewer.
  var memory = Memory()
  memory.remember("é", "ı")
  expect memory.recall("É", Palette([Alphabet(_ => 1, vowels: "ıéIÉÖ")])) is none
}

test "a character with no substitute stays in recalled filler, since it's reported as left" {
  expect recalled("sé", "bö", "SÉ") == "BÉ"
}
