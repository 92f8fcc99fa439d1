fn spelled(letters: [Letter]) -> Text { Text.from_chars(letters.map(letter => letter.char)) }

test "a character's pool has the letters of its shape, from every alphabet" {
  palette = Palette([
    Alphabet(_ => 1, vowels: "aAé", consonants: "bBж", awkward: "q"),
    Alphabet(_ => 1, vowels: "oa", syllables: "かな"),
  ])

  small = try palette.pool_for('z')
  expect spelled(small.all) == "abqo"
  expect spelled(small.vowels) == "ao" and spelled(small.consonants) == "b"
  expect spelled((try palette.pool_for('Z')).all) == "AB"

  kana = try palette.pool_for('の')
  expect spelled(kana.vowels) == "かな" and spelled(kana.consonants) == "かな"
}

test "a character has no pool unless a different letter has its shape" {
  palette = Palette([Alphabet(_ => 1, vowels: "é", consonants: "σς", awkward: "!?")])
  expect palette.pool_for(each('a', 'é', 'É', 'σ', 'ς', '!')) is none
  expect palette.pool_for(each('ñ', 'λ')) is not none
}

test "a word's width counts its listed letters, and an average for the others that can change" {
  palette = Palette([
    Alphabet(char => if char == 'a' { 10 } else { 30 }, vowels: "ao"),
    Alphabet(_ => 99, vowels: "a"),
  ])

  expect palette.replaceable_width(['a', 'o', 'o']) == 70
  expect palette.replaceable_width(['a', 'z', 'ж']) == 30
}
