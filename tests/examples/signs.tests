// Tries signs such as ² and Ⓐ, and marks that only some scripts use.

import ../../alphabets { Alphabet }
import ../../filler { Filled, Incomplete, Leftover, fill, fill_partly }
import ../helpers/common { european, seeds }

test "an address keeps its ordinals, powers and fractions as signs of the same width" {
  set_time_limit(120s)
  for seed in 0..seeds {
    chars = fill("1º andar, 2ª porta, 80 m², ½ kg", seed, european).char_list()
    expect chars[1] == 'ª' and chars[11] == 'º'
    expect chars[24] is '¹' | '³' and chars[27] is '¼' | '¾'
  }
}

test "a sign that no alphabet has another like is reported" {
  set_time_limit(120s)
  for seed in 0..seeds {
    expect fill("5 µm", seed, european) fails Incomplete { leftovers }
      and leftovers == [Leftover { offset: 2, char: 'µ', reason: :no_letter }]
  }

  expect fill("ℹ\u{fe0f}", 1, european) fails Incomplete { .. }
}

test "a circled sign that's used as an emoji stays, and a circled letter is reported" {
  leftovers = [Leftover { offset: 10, char: '㊙', reason: :no_letter }]
  for seed in 0..seeds {
    expect fill_partly("🉐 🉑 ㊙", seed, european) == Filled { text: "🉐 🉑 ㊙", leftovers }
  }
}

test "a word doesn't stay as it is because its footnote sign changed" {
  signs = Alphabet(_ => 40, awkward: "¹²³ᵃᵇᶜⅠⅡⅢ")
  text = each("Li¹", "Liᵃ", "LiⅡ")
  for seed in 0..50 {
    expect not fill(text, seed, [alphabets.latin, signs]).starts_with("Li")
  }
}

test "small Roman numerals and circled letters stay small, and capital ones stay capitals" {
  signs = Alphabet(_ => 1, syllables: "ⅠⅡⅰⅱⒶⒷⓐⓑ")
  for seed in 0..20 { expect fill("Ⅰ ⅰ Ⓐ ⓐ", seed, [signs]) == "Ⅱ ⅱ Ⓑ ⓑ" }
}

const arabic = Alphabet(_ => 1, syllables: "بتجدرسكلمن")

test "an Arabic vowel mark is reported, and not replaced by a Latin accent" (seed: Int) {
  filled = fill_partly("كَتب", seed, [alphabets.latin, arabic])
  expect filled.leftovers == [Leftover { offset: 2, char: '\u{64e}', reason: :no_letter }]
}

test "with both listed, accents stay accents and Arabic vowel marks stay Arabic" {
  marks = Alphabet(_ => 0, awkward: "\u{64e}\u{64f}\u{650}")
  for seed in 0..20 {
    chars = fill("ne\u{301} كَتب", seed, [alphabets.latin, arabic, marks]).char_list()
    expect chars[2] is '\u{300}'..='\u{308}' and chars[5] is '\u{64e}'..='\u{650}'
  }
}
