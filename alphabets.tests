test "an alphabet gives each letter its sound and its width" {
  alphabet = Alphabet(char => if char == 'm' { 9 } else { 5 }, vowels: "a", consonants: "m")
  expect alphabet.letters == [
    Letter { char: 'a', width: 5, sound: :vowel },
    Letter { char: 'm', width: 9, sound: :consonant },
  ]

  expect alphabet.measured_by(_ => 1) == Alphabet(_ => 1, vowels: "a", consonants: "m")
}
