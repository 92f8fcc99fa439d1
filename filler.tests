import ./tests/helpers/common { european, seeds }

const small = Alphabet(_ => 1, vowels: "aeiouAEIOUéöÉÖ", consonants: "bdklmBDKLMñçÑÇ")

// Writes a for a small letter and A for a capital, or é and É for those of two bytes.
fn outline(text: Str) -> Text {
  Text.from_chars(text.char_list().map(char => match char {
    'a'..='z' => 'a'
    'A'..='Z' => 'A'
    'ß'..='ÿ' => 'é'
    'À'..='Þ' => 'É'
    else => char
  }))
}

test "words change, and capitals, accents, punctuation and emoji stay put" (seed: Int) {
  filled = fill("Émile's\tCAFÉ — naïve, McCoy? ❤\u{fe0f}\r\n", seed, [small])
  expect outline(filled) == "Éaaaa'a\tAAAÉ — aaéaa, AaAaa? ❤\u{fe0f}\r\n"
  expect not filled.contains("CAFÉ") and not filled.contains("McCoy")
}

expect fill("", 1, [small]) == ""
expect fill("🇸🇪 \u{e0068}\u{e0069}", 1, [small]) == "🇸🇪 \u{e0068}\u{e0069}"
expect fill(" … ", 1, []) == " … "

test "the seed decides the filler" {
  text = "A sentence that is long enough"
  expect fill(text, 1, [small]) == fill(text, 1, [small])
  expect fill(text, 1, [small]) != fill(text, 2, [small])
}

test "rewording one word leaves the filler of the others alone" (seed: Int) {
  expect fill("first same", seed, [small])[5..] == fill("other same", seed, [small])[5..]
}

test "protected spans are unchanged" (seed: Int) {
  text = "<p>Tom &amp; Jerry</p>"
  filled = fill(text, seed, [small], spans_of(text, ["<p>", "</p>", "&amp;"]))
  expect filled[..3] == "<p>" and filled[6..13] == " &amp; " and filled[18..] == "</p>"
  expect filled[3..6] != "Tom" and filled[13..18] != "Jerry"
}

test "a span that cuts a character is refused" {
  expect fill("é", 1, [small], [Span { start: 0, end: 1 }]) fails BadSpan { .. }
}

test "a word isn't replaced by itself, even when there's only one other" (seed: Int) {
  expect fill("a o a o", seed, [Alphabet(_ => 1, vowels: "ao")]) == "o a o a"
  expect fill("a b", seed, [Alphabet(_ => 1, vowels: "a", consonants: "b")]) == "b a"
}

test "characters with no substitute are reported" {
  leftovers = [
    Leftover { offset: 3, char: 'д', reason: :no_letter },
    Leftover { offset: 5, char: 'а', reason: :no_letter },
    Leftover { offset: 9, char: 'ệ', reason: :no_letter },
  ]

  expect fill("Hi да vệ", 1, [small]) fails Incomplete { leftovers: found } and found == leftovers

  filled = fill_partly("Hi да vệ", 1, [small])
  expect outline(filled.text) == "Aa да aệ" and filled.leftovers == leftovers
  expect "{Incomplete { leftovers }}" == "no substitute for 3 characters, starting at byte 3"
}

test "a protected character needs no substitute" {
  expect fill("да", 1, [], [Span { start: 0, end: 4 }]) == "да"
}

test "digits are scrambled in their own script, with no alphabet" (seed: Int) {
  filled = fill("$1,200.50 ٣٤", seed, [])
  expect filled[0] == '$' and filled[2] == ',' and filled[6] == '.'
  expect [filled[1..2], filled[3..6], filled[7..9]].all(number => number.to_u64() is not none)
  expect filled[1..2] != "1" and filled[3..6] != "200" and filled[7..9] != "50"
  expect filled[10..].char_list().all(char => char is '٠'..='٩') and filled[10..] != "٣٤"
}

const tiny = Alphabet(_ => 1, vowels: "aoAO")

fn fill_blocking(text: Str, seed: Int, blocked: List<Text>, protected: [Span] = []) -> Filled {
  fill_partly(text, seed, [tiny], protected, Options { blocked })
}

test "the one word that isn't blocked is found" (seed: Int) {
  blocked: List<Text> = ["aao", "AOA", "aoo", "Oaa", "ooa", "ooo"]
  expect fill_blocking("Aaa aAA", seed, blocked) == Filled { text: "Oao oAO", leftovers: [] }
  expect fill_blocking("9", seed, List.filled_by(8, n => "{n}")).text == "8"
}

test "a word is left and reported when every other is blocked" (seed: Int) {
  expect fill_blocking("a, o", seed, ["o"])
    == Filled { text: "a, a", leftovers: [Leftover { offset: 0, char: 'a', reason: :no_word }] }
}

test "filler doesn't spell a blocked word with the letters or digits that it touches" (seed: Int) {
  ends = [Span { start: 0, end: 1 }, Span { start: 2, end: 3 }]
  expect fill_blocking("hxt", seed, ["hot"], ends).text == "hat"
  expect fill_blocking("a\u{ad}x", seed, ["oo"]).text == "o\u{ad}a"
  expect fill_blocking("9x", seed, List.filled_by(10, n => "{n}a")).text[1..] == "o"
}

test "the ready-made alphabets cover their languages" {
  text = each(
    "Zwölf Boxkämpfer jagen Viktor quer über den großen Sylter Deich.",
    "Zażółć gęślą jaźń. İstanbul'da ışık. Cafe\u{301}.",
    "Tiếng Việt rất đẹp. TIẾNG VIỆT.",
    "Съешь же ещё этих мягких французских булок. Їжак і ґанок.",
    "Ξεσκεπάζω την ψυχοφθόρα βδελυγμία. ΟΔΟΣ, οδός.",
  )

  expect fill(text, 1, european).size == text.size
}

test "the Latin alphabet covers all the wording of Latin-1 and Latin Extended-A, except µ" {
  chars = List.filled_by(0x180, code => Char.of(u32(code)) else panic("it's a character"))
  filled = fill_partly(chars.map(char => "{char}").join(" "), 1, [alphabets.latin])
  expect filled.leftovers.map(leftover => leftover.char) == ['µ']
}

test "an address keeps its ordinals, powers and fractions as signs of the same width" {
  set_time_limit(120s)
  for seed in 0..seeds {
    chars = fill("1º andar, 2ª porta, 80 m², ½ kg", seed, european).char_list()
    expect chars[1] == 'ª' and chars[11] == 'º'
    expect chars[24] is '¹' | '³' and chars[27] is '¼' | '¾'
  }
}

test "other signs are still reported" {
  set_time_limit(120s)
  for seed in 0..seeds {
    expect fill("5 µm", seed, european) fails Incomplete { leftovers }
      and leftovers == [Leftover { offset: 2, char: 'µ', reason: :no_letter }]
  }

  expect fill("ℹ\u{fe0f}", 1, european) fails Incomplete { .. }
}

const matching = Options { match_repeats: true }

test "repeated words and numbers match when that's asked for" (seed: Int) {
  filled = fill("Secret 1984 plan secret SECRET 1984 Secret", seed, european, [], matching)
  [first, number, _, lower, upper, number_again, first_again] = filled.words().list() else {
    panic("the text has seven words")
  }

  expect first_again == first and number_again == number
  expect lower == first.lower_ascii() and upper == first.upper_ascii()
}

test "otherwise each repeat gets filler of its own" {
  filled = fill("confidential ".repeat(50), 1, european)
  expect Set.of(filled.words().map(word => "{word}")).size == 50
}

test "a repeat differs only where it would spell a blocked word" (seed: Int) {
  text = "x hxt bxt x"
  options = Options { ..matching, blocked: ["hot", "bat"] }
  filled = fill(text, seed, [tiny], spans_of(text, ["h", "b", "t"]), options)
  expect filled is "a hat bot a" | "o hat bot o"
}

test "a repeat doesn't inherit the letters that were left in its other capitals" {
  no_capitals = Alphabet(_ => 1, vowels: "aeiou", consonants: "bcdklmnrst")
  var kept = 0
  for seed in 0..100 {
    filled = fill_partly("SECREt secret", seed, [no_capitals], [], matching)
    expect filled.leftovers.map(leftover => leftover.offset) == [0, 1, 2, 3, 4]
    if filled.text[7..].starts_with("secre") { kept += 1 }
  }

  expect kept == 0
}

test "a repeat that gave way to the blocklist doesn't change the ones after it" (seed: Int) {
  text = "x hXt bXt X"
  options = Options { ..matching, blocked: ["hot", "bat"] }
  filled = fill(text, seed, [tiny], spans_of(text, ["h", "b", "t"]), options)
  expect filled is "a hAt bOt A" | "o hAt bOt O"
}

test "repeats match each other after a form of the word that they can't match" (seed: Int) {
  text = each("Straße STRASSE strasse", "café CAFE\u{301} cafe\u{301}")
  [_, upper, lower] = fill(text, seed, european, [], matching).words().list() else {
    panic("the text has three words")
  }

  expect unicode.lower(upper) == lower
}

test "a blocked word with a dotless ı is blocked in capitals too" (seed: Int) {
  letters = Alphabet(_ => 1, vowels: "AI")
  expect fill("X", seed, [letters], [], Options { blocked: ["ı"] }) == "A"
}

test "a word doesn't stay as it is because its footnote sign changed" {
  signs = Alphabet(_ => 40, awkward: "¹²³ᵃᵇᶜⅠⅡⅢ")
  text = each("Li¹", "Liᵃ", "LiⅡ")
  for seed in 0..50 {
    expect not fill(text, seed, [alphabets.latin, signs]).starts_with("Li")
  }
}

test "a footnote sign doesn't hide a blocked word" {
  for seed in 0..50 { expect fill_blocking("x²", seed, ["o"]).text == "a²" }
}

test "a word matches its repeat that has a footnote sign" (seed: Int) {
  filled = fill_partly("Kingfisher¹ Kingfisher", seed, european, [], matching).text
  expect filled.first_bytes(10) == filled.last_bytes(10)
}

test "small Roman numerals and circled letters stay small, and capital ones stay capitals" {
  signs = Alphabet(_ => 1, syllables: "ⅠⅡⅰⅱⒶⒷⓐⓑ")
  for seed in 0..20 { expect fill("Ⅰ ⅰ Ⓐ ⓐ", seed, [signs]) == "Ⅱ ⅱ Ⓑ ⓑ" }
}

const arabic = Alphabet(_ => 1, syllables: "بتجدرسكلمن")

test "an Arabic vowel mark is reported, and not replaced by a Latin accent" (seed: Int) {
  filled = fill_partly("كَتب", seed, [alphabets.latin, arabic])
  expect filled.leftovers == [Leftover { offset: 2, char: '\u{64e}', reason: :no_letter }]
}

test "with both listed, accents stay accents and Arabic vowel marks stay Arabic" {
  marks = Alphabet(_ => 0, awkward: "\u{64e}\u{64f}\u{650}")
  for seed in 0..20 {
    chars = fill("ne\u{301} كَتب", seed, [alphabets.latin, arabic, marks]).char_list()
    expect chars[2] is '\u{300}'..='\u{308}' and chars[5] is '\u{64e}'..='\u{650}'
  }
}

test "repeats match each other after a heading with a capital ẞ" (seed: Int) {
  [_, title, lower] = fill("GROẞE Große große", seed, european, [], matching).words().list() else {
    panic("the text has three words")
  }

  expect unicode.lower(title) == lower
}

test "a dotless ı with an accent is blocked as its capital is" (seed: Int) {
  letters = Alphabet(_ => 1, vowels: "ıö", awkward: "\u{301}")
  expect fill("é\u{300}", seed, [letters], [], Options { blocked: ["Í"] }) == "ö\u{301}"
}

const turkish = Alphabet(
  _ => 100,
  vowels: "aeıioöuüAEIİOÖUÜ",
  consonants: "bcçdfgğhjklmnprsştvyzBCÇDFGĞHJKLMNPRSŞTVYZ",
)

fn capitals(text: Str) -> List<Bool> { text.char_list().map(unicode.is_upper) }

test "Turkish repeats match in other capitals" {
  set_time_limit(120s)
  text = each("Ürün ürün", "göz GÖZ", "GÖZ göz")
  for seed in 0..seeds {
    filled = fill(text, seed, [turkish], [], matching)
    words = filled.words().list()
    expect unicode.lower(words[0]) == unicode.lower(words[1]) and capitals(filled) == capitals(text)
  }
}

test "ı is still used where no repeat has it in another case" {
  fakes = List.filled_by(100, seed => fill("Göz göz", seed, [turkish], [], matching))
  expect fakes.any(fake => fake.count("ı") == 2)
}
