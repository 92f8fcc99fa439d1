test "letters, marks and numbers of any script are wording" {
  for char in "aZ7éЖ中あकि\u{301}٣²Ⅷⓐ⠓\u{e000}".chars { expect is_wording(char) }
}

test "spaces, punctuation, symbols, emoji and invisible characters aren't wording" {
  for char in " \n\t_<&—。€©™℃─🈵🙂❤\u{fe0f}\u{20e3}\u{200d}\u{ad}".chars {
    expect not is_wording(char)
  }
}

test "radicals, and letters in circles or brackets, are wording" {
  for char in "⼀⼈⻑㋐㉮㊊⒜🄐".chars { expect is_wording(char) }
}

// The claims rely on is_wording, so this compares it with other facts that Unicode gives.
test "all of Unicode is sorted into wording and layout" {
  set_time_limit(120s)
  for code in 0..0x11_0000 {
    char = Char.of(u32(code)) else continue
    category = unicode.category(char).label
    if unicode.is_default_ignorable(char) {
      expect not is_wording(char)
    } else if category[0] is 'L' | 'N' or category is "Mn" | "Mc" | "Co" | "Cn" {
      expect is_wording(char)
    } else if category != "So" {
      expect not is_wording(char)
    } else if char is not '🈀'..='🉑' {  // These signs are emoji, or are used as emoji are.
      plain = unicode.nfkc("{char}").char_list().filter(part => part is not '(' | ')')
      if plain is [only] and unicode.is_letter(only) { expect is_wording(char) }
    }
  }
}

test "a shape tells apart case, script, size in bytes and size on a terminal" {
  expect shape_of('a') == shape_of('w') and shape_of('é') == shape_of('ñ')
  expect shape_of('a') != shape_of('A')
  expect shape_of('ж') != shape_of('λ')
  expect shape_of('e') != shape_of('é')
  expect shape_of('カ') != shape_of('ｶ')
}

expect key_of("Word") == key_of("wORD")
expect key_of("CAFÉ") == key_of("cafe\u{301}")
expect key_of("ΟΔΟΣ") == key_of("οδος")
expect key_of("Wo\u{ad}rd") == key_of("word")
expect key_of("café") != key_of("cafe")
expect key_of("Straße") == key_of("STRASSE")
expect key_of("ışık") == key_of("IŞIK") and key_of("İpek") == key_of("ipek")

test "a character has the same key in each of its cases and encodings" {
  for code in 0..0x3_0000 {
    char = Char.of(u32(code)) else continue
    word = "{char}"
    for form in [
      unicode.upper(word),
      unicode.lower(word),
      "{unicode.title_char(char)}",
      "{unicode.lower_char(char)}",
      unicode.nfd(word),
    ] {
      if form != word { expect key_of(form) == key_of(word) }
    }
  }
}

// Returns the scripts that Unicode says each character of no one script is written in.
fn users_of_shared() -> Map<Char, Set<unicode.Script>> {
  var users = Map<Char, Set<unicode.Script>>()
  for script in unicode.Script.all {
    if script is :common | :inherited | :unknown { continue }
    ranges = unicode.property_ranges("scx={script.label}") else panic("{script} is a script")
    for range in ranges.chunks(2) {
      for code in range[0]..=range[1] {
        char = Char.of(u32(code)) else continue
        if unicode.script(char) != script { users.get_or_insert(char, Set()).add(script) }
      }
    }
  }

  users
}

// The accents and modifiers below U+0370 are for general use, though some are best known in one
// script.
test "a mark or sign that only some scripts use is only like one that's used in one of them" {
  set_time_limit(120s)
  users = users_of_shared()
  var groups = Map<Shape, List<Char>>()
  for code in 0..0x2_0000 {
    char = Char.of(u32(code)) else continue
    if is_wording(char) and unicode.script(char) is :common | :inherited {
      groups.get_or_insert(shape_of(char), []).push(char)
    }
  }

  for _, chars in groups {
    for char in chars {
      if char < '\u{370}' { continue }
      scripts = users.get(char) else continue
      expect chars.all(other => users.get(other) is some(others) and others.has_any(scripts))
    }
  }
}

test "i, I, ı and İ are one letter under any accent, however that's encoded" {
  for code in 0x300..0x370 {
    accent = try Char.of(u32(code))
    for letter in "iIıİ".chars {
      word = "s{letter}{accent}k"
      for form in [word, unicode.nfc(word), unicode.nfd(word), unicode.upper(word)] {
        expect key_of(form) == key_of("si{accent}k")
      }
    }
  }
}

expect key_of("ż") != key_of("z") and key_of("ıż") != key_of("iz")
expect key_of("ı\u{301}") != key_of("i")

test read_alike {
  "Lì", "LÎ"                         => true
  "Wu\u{301}", "wü"                  => true
  "ή", "η"                           => true
  "Łø\u{ad}Đ", "lod"                 => true
  "ǿ", "o"                           => true
  "ışık", "isik"                     => true
  "йё", "ие"                         => true
  "が", "か"                         => true
  "किताब", "कतब"                     => true
  "a\u{20dd}", "a"                   => true
  "ᾳ", "α"                           => true
  "ᾳ", "ΑΙ"                          => true
  "\u{301}\u{323}", "\u{323}\u{301}" => true
  "\u{301}", "\u{300}"               => false
  "\u{345}", "ί"                     => false
  "Lì", "Là"                         => false
  "한", "하"                         => false
  "ª", "a"                           => false
  "ħ", "h"                           => false
}

// The claims rely on bare_letters, so this compares it with the rule as NOTES.md has it.
test "a character's bare letters are its key, once its marks and strokes are off" {
  set_time_limit(120s)
  for code in 0..0x11_0000 {
    char = Char.of(u32(code)) else continue
    if unicode.category(char) is :unassigned | :private_use { continue }

    word = "x{char}x"
    parts = unicode.nfd(word).char_list().filter(part => unicode.category(part).label[0] != 'M')
    key = unicode.nfd(key_of(Text.from_chars(parts)))
    expect bare_letters(word) == key.replace("ø", "o").replace("ł", "l").replace("đ", "d")
  }
}
