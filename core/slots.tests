import ../alphabets { Alphabet }

test "the search tries each spelling once, and leaves a slot with no choices alone" {
  letters = Alphabet(_ => 1, vowels: "ao").letters
  slots = [
    Slot { original: 'x', choices: letters },
    Slot { original: 'é', choices: [] },
    Slot { original: 'y', choices: letters },
  ]

  var tried = List<Text>()
  found = first_accepted(slots, spelling => {
    tried.push(spelling)
    false
  })

  expect found is none and tried == ["aéa", "oéa", "aéo", "oéo"]
  expect first_accepted(slots, spelling => spelling.ends_with("o")) == "aéo"
}
