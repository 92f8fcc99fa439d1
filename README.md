# filler
Replaces real text with pronounceable nonsense of the same shape, so that a layout or a bug report can be shared without its wording. Each word keeps its character count, byte length, capitals, script and roughly its width, and digits are scrambled. Punctuation, spaces and the spans that you protect stay as they are.

Add the package with `stet add DIR acme/filler`, where DIR is this folder and `acme` is any scope.

```stet
import acme/filler { Options }
import acme/filler/alphabets

fn main() {
  text = "<b>Dear Ann</b>, Ann's salary is €52,000."
  shared = filler.fill(
    text,
    Random.below(Int.max_value()),
    [alphabets.latin],
    filler.spans_of(text, ["<b>", "</b>"]),
    Options { blocked: ["damn"], match_repeats: true },
  )

  Console.print(shared)  // Such as: <b>Pabo Uno</b>, Uno'o vafolo iz €87,836.
}
```

demo/main.stet does the same for a small page.

## Calls
| Call | What it does |
|-|-|
| `fill(text, seed, alphabets, protected, options)` | Returns the filler. If any wording can't be replaced, it fails with `Incomplete`, which lists those characters and their offsets. The last two arguments are optional. |
| `fill_partly(…)` | Takes the same arguments, and returns the text together with its `leftovers`, which are still in it. |
| `spans_of(text, parts)` | Returns a span for each place where one of the strings appears. |

A `Span { start, end }` counts bytes, and stops before `end`. Spans may overlap and come in any order. One that's backwards, outside the text or inside a character fails the call with `BadSpan`. The package parses no markup, so protect whatever has to stay.

| Option | Default | What it does |
|-|-|-|
| `blocked` | none | No word is replaced by one of these, in any capitals. They match whole words. |
| `match_repeats` | false | A repeated word or number gets the same filler each time, in its own capitals. |
| `width_tolerance_percent` | 2 | How close a word's width should be. If no such word turns up, the closest is used. |

## Alphabets
`alphabets.latin`, `alphabets.cyrillic` and `alphabets.greek` have the widths of DejaVu Sans. You can measure them in your own font, in any unit, or make others:

```stet
terminal = alphabets.latin.measured_by(char => u32(unicode.char_width(char)))
kana = alphabets.Alphabet(_ => 100, syllables: "かきくけこさしすせそたてとなにぬねの")
```

A character can be replaced by any listed letter with the same script, case, kind, size in bytes and columns on a terminal, even if it isn't listed itself. So `kana` serves for all of hiragana. Digits need no alphabet. A sign such as ² or ー is reported unless you protect it or list another like it.

## What it doesn't hide
Filler isn't encryption. Lengths, capitals, punctuation, symbols, emoji and invisible characters all show, and a reader can often guess a short or expected word from its length and width. A larger tolerance gives away less, and `match_repeats` gives away more. Use a random seed and don't share it.

## What's proved
These hold for every call of `fill` or `fill_partly` that returns.
- Every character keeps its byte offset, its script, its columns on a terminal and its Unicode category, so capitals stay capitals and digits stay digits.
- Protected spans are unchanged, and so is everything outside the words that were found.
- Each word that was found becomes one that's neither itself nor on the blocked list, or else `fill_partly` reports every character of it, and `fill` fails. Each candidate is checked for this as it's drawn.

It's also proved that `fill_partly` fails exactly when a span is bad.

## What's only tested
- Finding the words, and so that all the wording is found and that punctuation is left alone.
- That a substitute is found whenever there is one, and that a character with none is reported when the rest of its word is replaced.
- That words are compared without regard to case or encoding, and that filler doesn't spell a blocked word together with the letters or digits that it touches.
- Widths, alternating vowels and consonants, and matching repeats. A test paragraph of English stays within 2% of its width.
- That no input makes it panic or hang. It fills about 3 MB of prose a second, and test/large.stet tries lopsided texts of 2 MB.
