fn words_in(text: Str, protected: [Span] = []) -> List<Text> {
  find(text, protected).map(word => "{text[word.start..word.end]}")
}

expect words_in("") == [] and words_in(" … !") == []
expect words_in("Don't stop, Zoë.") == ["Don", "t", "stop", "Zoë"]
expect words_in("3rd of 1,200") == ["3", "rd", "of", "1", "200"]
expect words_in("7٣ ٣7") == ["7٣", "٣7"]
expect words_in("cafe\u{301}s किताब") == ["cafe\u{301}s", "किताब"]
expect words_in("A型のコーヒー") == ["A", "型", "の", "コーヒー"]

test "the edge of a protected span ends a word" {
  expect words_in(`one\ntwo`, [Span { start: 3, end: 5 }]) == ["one", "two"]
  expect words_in("whole", [Span { start: 2, end: 2 }]) == ["whole"]
}

test "the words hold all of the wording, and nothing else" (text: Text) {
  expect words_in(text).join("").char_list() == text.char_list().filter(characters.is_wording)
}
