test "a word is blocked however it's capitalized or encoded" {
  blocklist = Blocklist(["Darn", "café"])
  expect blocklist.has(each("darn", "DARN", "da\u{ad}rn", "Cafe\u{301}"))
  expect not blocklist.has(each("darned", "dar", "cafe"))
}

test "an entry with spaces or punctuation blocks its longest word" {
  blocklist = Blocklist([" darn\r", "x-ray", "go to heck", "b00", "", "?!"])
  expect blocklist.has(each("darn", "ray", "heck", "b00"))
  expect not blocklist.has(each("x", "go", "b"))
}

test "invisible characters don't make a word the longest" {
  expect Blocklist(["\u{ad}-o"]).has("o")
  expect Blocklist(["❤\u{fe0f}\u{200d}🔥 ox"]).has("ox")
}
