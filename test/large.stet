// Fills large and lopsided texts, where a step that takes quadratic time would never finish.
import filler { Options, Span }
import ../alphabets

const size = 2_000_000

fn repeated(part: Str) -> Text { part.repeat(size / part.size) }

fn check(name: Str, text: Str, protected: [Span], options: Options, leftovers: Int = 0) {
  start = Clock.monotonic()
  filled = filler.fill_partly(text, 7, [alphabets.latin, alphabets.cyrillic], protected, options)
  Console.print("{name}: {text.size.with_commas()} bytes in {Clock.monotonic() - start}")

  if filled.text.size != text.size { panic("{name}: the size changed") }
  if filled.leftovers.size != leftovers { panic("{name}: {filled.leftovers.size} leftovers") }
  if filled.text == text and leftovers == 0 { panic("{name}: nothing changed") }
}

// Returns every word of this length that the characters can spell.
fn every_word(chars: Str, length: Int) -> List<Text> {
  var words: List<Text> = [""]
  for _ in 0..length {
    words = words.flat_map(start => chars.char_list().map(char => "{start}{char}"))
  }

  words
}

// Each word of the text is blocked, and so are all of the others in its shape, or all but one. A
// prefix is protected, and a word is only blocked together with it.
fn check_crowded(name: Str, chars: Str, length: Int, prefix: Str = "") {
  words = every_word(chars, length).map(word => "{prefix}{word}")
  inner = words[1..words.size - 1]
  text = (inner.join(" ") + " ").repeat(10)
  spans = filler.spans_of(text, [prefix])
  check("{name}, all blocked", text, spans, Options { blocked: words }, inner.size * length * 10)
  check("{name}, all but the first", text, spans, Options { blocked: words[1..] })
  check("{name}, all but the last", text, spans, Options { blocked: words[..words.size - 1] })
}

// No alphabet here has Greek, so these words can only change their accents, and are all left.
fn check_accents_only() {
  check("one word that can only change its accents", repeated("α\u{301}"), [], Options {}, size / 2)
  check("many such words", repeated("ο\u{301}χι "), [], Options {}, size / 9 * 4)

  heap = repeated("\u{301}")
  letters = Options { blocked: every_word("abcdefghijklmnopqrstuvwxyz", 1) }
  check("a heap of accents with every letter blocked", "e{heap}", [], letters, size / 2 + 1)
}

// Returns a different word of five letters for each number.
fn spelled(n: Int) -> Text {
  Text.from_chars(List.filled_by(5, i => Char(u8('a' + n / 26.pow(i) % 26))))
}

// These letters read as ss and s, so a word has far more spellings than there are ways to read it.
fn check_runs_of_s(length: Int) {
  options = Options { blocked: List.filled_by(length + 1, i => "s".repeat(length + i)) }
  letters = alphabets.Alphabet(_ => 1, consonants: "ßš")
  start = Clock.monotonic()
  filled = filler.fill_partly("ä".repeat(length), 1, [letters], [], options)
  taken = Clock.monotonic() - start
  Console.print("{length} letters with every run of s blocked: {taken}")

  if filled.leftovers.size != length or taken > 10s { panic("the word wasn't left at once") }
}

fn main() {
  prose =
    repeated("<p>It is a truth little known that 14 mammoths will fill the Zürich office.</p>\n")
  tags = filler.spans_of(prose, ["<p>", "</p>"])
  dictionary = Options { blocked: List.filled_by(100_000, n => "{n.to_radix(36, 1)}x") }

  check("prose", prose, tags, Options {})
  check("prose with matching repeats", prose, tags, Options { match_repeats: true })
  check("prose with 100,000 blocked words", prose, tags, dictionary)
  pairs = List.filled_by(size / 16, n => "ñ{spelled(n)} Ñ{spelled(n).upper_ascii()} ").join("")
  check("words that each repeat in capitals", pairs, [], Options { match_repeats: true })
  check("Russian", repeated("Съешь же ещё этих мягких французских булок. "), [], Options {})
  check("one word that's too wide to match", repeated("W"), [], Options {})
  check("one letter with a heap of accents", "e" + repeated("\u{301}\u{323}"), [], Options {})
  check("one hex dump", repeated("3fa9c07e"), [], dictionary)
  check("Chinese with no alphabet", repeated("中文"), [], Options {}, size / 6 * 2)
  check("short accented words", repeated("Lì Wú í "), [], Options {})
  check_accents_only()
  check_runs_of_s(40)
  check_runs_of_s(300)
  check_crowded("four digits", "0123456789", 4)
  check_crowded("three letters", "abcdefghijklmnopqrstuvwxyz", 3)
  check_crowded("four digits after ID", "0123456789", 4, "ID")
  check_crowded("three letters after 7", "abcdefghijklmnopqrstuvwxyz", 3, "7")
  check(
    "overlapping spans",
    prose,
    List.filled_by(size / 10, _ => Span { start: 3, end: prose.size }),
    Options {},
  )
}
