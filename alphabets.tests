import unicode

test "an alphabet gives each letter its sound and its width" {
  alphabet = Alphabet(char => if char == 'm' { 9 } else { 5 }, vowels: "a", consonants: "m")
  expect alphabet.letters == [
    Letter { char: 'a', width: 5, sound: :vowel },
    Letter { char: 'm', width: 9, sound: :consonant },
  ]

  expect alphabet.measured_by(_ => 1) == Alphabet(_ => 1, vowels: "a", consonants: "m")
}

// Otherwise a repeat in other capitals couldn't match.
test "each vowel and consonant of a ready-made alphabet is there in both cases, at one size" {
  letters = each(latin, cyrillic, greek).letters.filter(letter => letter.sound is not :awkward)
  for letter in letters {
    for form in [unicode.upper_char(letter.char), unicode.lower_char(letter.char)] {
      expect form.utf8_size() == letter.char.utf8_size()
      expect letters.any(other => other.char == form and other.sound == letter.sound)
    }
  }
}
