fn words_in(text: Str, protected: [Span] = []) -> List<Text> {
  find(text, protected).map(word => "{text[word.start..word.end]}")
}

expect words_in("") == [] and words_in(" … !") == []
expect words_in("Don't stop, Zoë.") == ["Don", "t", "stop", "Zoë"]
expect words_in("3rd of 1,200") == ["3", "rd", "of", "1", "200"]
expect words_in("7٣ ٣7") == ["7٣", "٣7"]
expect words_in("cafe\u{301}s किताब") == ["cafe\u{301}s", "किताब"]
expect words_in("A型のコーヒー") == ["A", "型", "の", "コーヒー"]

test "the edge of a protected span ends a word" {
  expect words_in(`one\ntwo`, [Span { start: 3, end: 5 }]) == ["one", "two"]
  expect words_in("whole", [Span { start: 2, end: 2 }]) == ["whole"]
}

test "the words hold all of the wording, and nothing else" (text: Text) {
  expect words_in(text).join("").char_list() == text.char_list().filter(wording.is_wording)
}

// Says whether a reader sees a character as standing beside a word, and not as one of its letters.
fn stands_apart(char: Char) -> Bool {
  category = unicode.category(char)
  plain = unicode.nfkc("{char}").char_list()
  is_raised = (category is :modifier_letter or char is 'ª' | 'º')
    and plain.all(letter => unicode.category(letter) is :lowercase_letter | :uppercase_letter)
  is_radical = category is :other_symbol and unicode.script(char) is :han
  is_raised or category.label[0] is 'N' | 'S' and not is_radical
}

// Otherwise a word would count as changed, or as not blocked, because of what stands beside it.
test "no number, symbol or raised letter in Unicode is part of a word of letters" {
  set_time_limit(120s)
  var letters = Map<unicode.Script, Char>(), signs = List<Char>()
  for code in 0..0x11_0000 {
    char = Char.of(u32(code)) else continue
    if unicode.category(char) is :unassigned | :private_use { continue }
    if stands_apart(char) {
      signs.push(char)
    } else if unicode.category(char) is :lowercase_letter | :other_letter {
      letters[unicode.script(char)] = char
    }
  }

  for sign in signs {
    for letter in ['a', letters.get(unicode.script(sign)) else 'a'] {
      found = words_in("{letter}{sign}{letter}")
      expect found.first() == "{letter}" and found.last() == "{letter}"
    }
  }
}

test "only a mark or a modifier joins a word from outside its script" {
  for code in 0..0x3_0000 {
    char = Char.of(u32(code)) else continue
    if unicode.script(char) is :latin or words_in("a{char}").first() == "a" { continue }
    expect unicode.category(char) is :nonspacing_mark | :spacing_mark | :modifier_letter
  }
}
