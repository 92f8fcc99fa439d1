import ../alphabets { Alphabet }

test "the search tries each spelling once, and leaves a slot with no choices alone" {
  letters = Alphabet(_ => 1, vowels: "ao").letters
  slots = [
    Slot { original: 'x', choices: letters },
    Slot { original: 'é', choices: [] },
    Slot { original: 'y', choices: letters },
  ]

  var tried = List<Text>()
  found = try_every_spelling(slots, spelling => {
    tried.push(spelling)
    false
  })

  expect found is none and tried == ["aéa", "oéa", "aéo", "oéo"]
  expect try_every_spelling(slots, spelling => spelling.ends_with("o")) == "aéo"
}

test "a search by letters tries each letter under one accent" {
  letters = Alphabet(_ => 1, vowels: "éèøêó").letters
  marks = Alphabet(_ => 1, awkward: "\u{300}\u{301}").letters
  slots = [Slot { original: 'á', choices: letters }, Slot { original: '\u{301}', choices: marks }]

  var tried = List<Text>()
  found = try_bare_spellings(slots, spelling => {
    tried.push(spelling)
    false
  })

  expect found is none and tried == ["é\u{300}", "ø\u{300}"]
  expect try_bare_spellings(slots, spelling => bare_letters(spelling) == "o") == "ø\u{300}"
}

// Some of these read as several letters or as none, so that many spellings read alike.
const ambiguous = Alphabet(_ => 1, syllables: "ßšsſﬅﬆtﬀﬃﬁfíi\u{301}\u{323}").letters

type Start = Int where 0 <= it < 15
type Count = Int where 0 <= it <= 3
type Runs = List<(Start, Count)> where it.size <= 6

// A search then takes no more tries than there are refused words, however long they are.
test "a search by letters tries each way to read the slots just once, in the full search's order" (
  runs: Runs,
) {
  slots = runs.map(((start, count)) => Slot {
    original: 'x',
    choices: ambiguous[start..].first_items(count),
  })

  var tried = List<Text>(), firsts = Map<Text, Text>()
  _ = try_bare_spellings(slots, spelling => {
    tried.push(spelling)
    false
  })

  _ = try_every_spelling(slots, spelling => {
    _ = firsts.get_or_insert(bare_letters(spelling), spelling)
    false
  })

  expect tried == firsts.values()
}
