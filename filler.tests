// Tries the first rules for a plain text. tests/examples has a file for each other topic, and
// tests/generated tries the same rules on generated input.

import ./tests/helpers/common { european }

const small = Alphabet(_ => 1, vowels: "aeiouAEIOUéöÉÖ", consonants: "bdklmBDKLMñçÑÇ")

// Writes a for a small letter and A for a capital, or é and É for those of two bytes.
fn outline(text: Str) -> Text {
  Text.from_chars(text.char_list().map(char => match char {
    'a'..='z' => 'a'
    'A'..='Z' => 'A'
    'ß'..='ÿ' => 'é'
    'À'..='Þ' => 'É'
    else => char
  }))
}

test "words change, and capitals, accents, punctuation and emoji stay put" (seed: Int) {
  filled = fill("Émile's\tCAFÉ — naïve, McCoy? ❤\u{fe0f}\r\n", seed, [small])
  expect outline(filled) == "Éaaaa'a\tAAAÉ — aaéaa, AaAaa? ❤\u{fe0f}\r\n"
  expect not filled.contains("CAFÉ") and not filled.contains("McCoy")
}

expect fill("", 1, [small]) == ""
expect fill("🇸🇪 \u{e0068}\u{e0069}", 1, [small]) == "🇸🇪 \u{e0068}\u{e0069}"
expect fill(" … ", 1, []) == " … "

test "the seed decides the filler" {
  text = "A sentence that is long enough"
  expect fill(text, 1, [small]) == fill(text, 1, [small])
  expect fill(text, 1, [small]) != fill(text, 2, [small])
}

test "rewording one word leaves the filler of the others alone" (seed: Int) {
  expect fill("first same", seed, [small])[5..] == fill("other same", seed, [small])[5..]
}

test "protected spans are unchanged" (seed: Int) {
  text = "<p>Tom &amp; Jerry</p>"
  filled = fill(text, seed, [small], spans_of(text, ["<p>", "</p>", "&amp;"]))
  expect filled[..3] == "<p>" and filled[6..13] == " &amp; " and filled[18..] == "</p>"
  expect filled[3..6] != "Tom" and filled[13..18] != "Jerry"
}

test "a span that cuts a character is refused" {
  expect fill("é", 1, [small], [Span { start: 0, end: 1 }]) fails BadSpan { .. }
}

test "a word isn't replaced by itself, even when there's only one other" (seed: Int) {
  expect fill("a o a o", seed, [Alphabet(_ => 1, vowels: "ao")]) == "o a o a"
  expect fill("a b", seed, [Alphabet(_ => 1, vowels: "a", consonants: "b")]) == "b a"
}

test "characters with no substitute are reported" {
  leftovers = [
    Leftover { offset: 3, char: 'д', reason: :no_letter },
    Leftover { offset: 5, char: 'а', reason: :no_letter },
    Leftover { offset: 9, char: 'ệ', reason: :no_letter },
  ]

  expect fill("Hi да vệ", 1, [small]) fails Incomplete { leftovers: found } and found == leftovers

  filled = fill_partly("Hi да vệ", 1, [small])
  expect outline(filled.text) == "Aa да aệ" and filled.leftovers == leftovers
  expect "{Incomplete { leftovers }}" == "no substitute for 3 characters, starting at byte 3"
}

test "a protected character needs no substitute" {
  expect fill("да", 1, [], [Span { start: 0, end: 4 }]) == "да"
}

test "digits are scrambled in their own script, with no alphabet" (seed: Int) {
  filled = fill("$1,200.50 ٣٤", seed, [])
  expect filled[0] == '$' and filled[2] == ',' and filled[6] == '.'
  expect [filled[1..2], filled[3..6], filled[7..9]].all(number => number.to_u64() is not none)
  expect filled[1..2] != "1" and filled[3..6] != "200" and filled[7..9] != "50"
  expect filled[10..].char_list().all(char => char is '٠'..='٩') and filled[10..] != "٣٤"
}

test "the ready-made alphabets cover their languages" {
  text = each(
    "Zwölf Boxkämpfer jagen Viktor quer über den großen Sylter Deich.",
    "Zażółć gęślą jaźń. İstanbul'da ışık. Cafe\u{301}.",
    "Tiếng Việt rất đẹp. TIẾNG VIỆT.",
    "Съешь же ещё этих мягких французских булок. Їжак і ґанок.",
    "Ξεσκεπάζω την ψυχοφθόρα βδελυγμία. ΟΔΟΣ, οδός.",
  )

  expect fill(text, 1, european).size == text.size
}

test "the Latin alphabet covers all the wording of Latin-1 and Latin Extended-A, except µ" {
  chars = List.filled_by(0x180, code => Char.of(u32(code)) else panic("it's a character"))
  filled = fill_partly(chars.map(char => "{char}").join(" "), 1, [alphabets.latin])
  expect filled.leftovers.map(leftover => leftover.char) == ['µ']
}
