test "a word is blocked whatever its capitals, accents or encoding" {
  blocklist = Blocklist(["Darn", "café"])
  expect blocklist.has(each("darn", "DARN", "da\u{ad}rn", "Cafe\u{301}", "cafe", "Đärn"))
  expect not blocklist.has(each("darned", "dar", "cafes"))
}

test "an entry with spaces or punctuation blocks its longest word" {
  blocklist = Blocklist([" darn\r", "x-ray", "go to heck", "b00", "", "?!"])
  expect blocklist.has(each("darn", "ray", "heck", "b00"))
  expect not blocklist.has(each("x", "go", "b"))
}

test "invisible characters don't make a word the longest" {
  expect Blocklist(["\u{ad}-o"]).has("o")
  expect Blocklist(["❤\u{fe0f}\u{200d}🔥 ox"]).has("ox")
}

test "the longest word of an entry is blocked with any accents" {
  expect Blocklist(["à côté"]).has(each("cote", "CÖTE"))
}

test "an entry of marks only blocks those marks" {
  blocklist = Blocklist(["\u{301}"])
  expect blocklist.has("\u{301}") and not blocklist.has(each("\u{300}", "é"))
}

test "an iota subscript counts both as a mark and as an iota" {
  expect Blocklist(["ᾳ"]).has(each("α", "ΑΙ")) and Blocklist(["ΑΙ"]).has("ᾳ")
}
