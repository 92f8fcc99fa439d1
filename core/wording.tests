import unicode

test "letters, marks and numbers of any script are wording" {
  for char in "aZ7éЖ中あकि\u{301}٣²Ⅷⓐ⠓\u{e000}".chars { expect is_wording(char) }
}

test "spaces, punctuation, symbols, emoji and invisible characters aren't wording" {
  for char in " \n\t_<&—。€©™℃─🈵🙂❤\u{fe0f}\u{20e3}\u{200d}\u{ad}".chars {
    expect not is_wording(char)
  }
}

test "radicals, and letters in circles or brackets, are wording" {
  for char in "⼀⼈⻑㋐㉮㊊⒜🄐".chars { expect is_wording(char) }
}

// The claims rely on is_wording, so this compares it with other facts that Unicode gives.
test "all of Unicode is sorted into wording and layout" {
  set_time_limit(120s)
  for code in 0..0x11_0000 {
    char = Char.of(u32(code)) else continue
    category = unicode.category(char).label
    if unicode.is_default_ignorable(char) {
      expect not is_wording(char)
    } else if category[0] is 'L' | 'N' or category is "Mn" | "Mc" | "Co" | "Cn" {
      expect is_wording(char)
    } else if category != "So" {
      expect not is_wording(char)
    } else if char is not '🈀'..='🉑' {  // These signs are emoji, or are used as emoji are.
      plain = unicode.nfkc("{char}").char_list().filter(part => part is not '(' | ')')
      if plain is [only] and unicode.is_letter(only) { expect is_wording(char) }
    }
  }
}
