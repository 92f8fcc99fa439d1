import unicode

expect key_of("Word") == key_of("wORD")
expect key_of("CAFÉ") == key_of("cafe\u{301}")
expect key_of("ΟΔΟΣ") == key_of("οδος")
expect key_of("Wo\u{ad}rd") == key_of("word")
expect key_of("café") != key_of("cafe")
expect key_of("Straße") == key_of("STRASSE")
expect key_of("ışık") == key_of("IŞIK") and key_of("İpek") == key_of("ipek")

test "a character has the same key in each of its cases and encodings" {
  for code in 0..0x3_0000 {
    char = Char.of(u32(code)) else continue
    word = "{char}"
    for form in [
      unicode.upper(word),
      unicode.lower(word),
      "{unicode.title_char(char)}",
      "{unicode.lower_char(char)}",
      unicode.nfd(word),
    ] {
      if form != word { expect key_of(form) == key_of(word) }
    }
  }
}

test "i, I, ı and İ are one letter under any accent, however that's encoded" {
  for code in 0x300..0x370 {
    accent = try Char.of(u32(code))
    for letter in "iIıİ".chars {
      word = "s{letter}{accent}k"
      for form in [word, unicode.nfc(word), unicode.nfd(word), unicode.upper(word)] {
        expect key_of(form) == key_of("si{accent}k")
      }
    }
  }
}

expect key_of("ż") != key_of("z") and key_of("ıż") != key_of("iz")
expect key_of("ı\u{301}") != key_of("i")

test read_alike {
  "Lì", "LÎ"                         => true
  "Wu\u{301}", "wü"                  => true
  "ή", "η"                           => true
  "Łø\u{ad}Đ", "lod"                 => true
  "ǿ", "o"                           => true
  "ışık", "isik"                     => true
  "йё", "ие"                         => true
  "が", "か"                         => true
  "किताब", "कतब"                     => true
  "a\u{20dd}", "a"                   => true
  "ᾳ", "α"                           => true
  "ᾳ", "ΑΙ"                          => true
  "\u{301}\u{323}", "\u{323}\u{301}" => true
  "\u{301}", "\u{300}"               => false
  "\u{345}", "ί"                     => false
  "Lì", "Là"                         => false
  "한", "하"                         => false
  "ª", "a"                           => false
  "ħ", "h"                           => false
}

// The claims rely on bare_letters, so this compares it with the rule as NOTES.md has it.
test "a character's bare letters are its key, once its marks and strokes are off" {
  set_time_limit(120s)
  for code in 0..0x11_0000 {
    char = Char.of(u32(code)) else continue
    if unicode.category(char) is :unassigned | :private_use { continue }

    word = "x{char}x"
    parts = unicode.nfd(word).char_list().filter(part => unicode.category(part).label[0] != 'M')
    key = unicode.nfd(key_of(Text.from_chars(parts)))
    expect bare_letters(word) == key.replace("ø", "o").replace("ł", "l").replace("đ", "d")
  }
}
