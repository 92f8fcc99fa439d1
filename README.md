# filler
This package replaces real text with pronounceable nonsense of the same shape, so that you can share a layout or a bug report without its wording. Each word keeps its character count, byte length, capitals, script and roughly its width, and digits are scrambled. Punctuation, spaces and the spans that you protect stay as they are.

Filler isn't encryption, so read [Before you share](#before-you-share) first.

## Fill a text
Add the package with `stet add DIR acme/filler`, where DIR is this folder and `acme` is any scope. Then this is a whole program:

```stet
import acme/filler { Options }
import acme/filler/alphabets

fn main() {
  text = "<b>Dear Ann</b>, Ann's salary is €52,000."
  seed = Random.below(Int.max_value())
  protected = filler.spans_of(text, ["<b>", "</b>"])
  options = Options { blocked: ["damn"], match_repeats: true }
  Console.print(filler.fill(text, seed, [alphabets.latin], protected, options))
}
```

It prints a line such as `<b>Peve Ahe</b>, Ahe'a widari zi €47,996.`

`fill` parses no markup, so protect whatever has to stay. `spans_of` returns a span for each place where one of the strings appears. A `Span { start, end }` counts bytes and stops before `end`, and spans may overlap and come in any order. One that's backwards, outside the text or inside a character fails the call with `BadSpan`.

Filler never *reads alike* with the real word or a blocked one, even if that costs a close width. Words read alike if they only differ in case, invisible characters or marks such as accents, and ø, ł and đ read as o, l and d. So "Lì" never becomes "Lî".

If any wording can't be replaced, `fill` fails with `Incomplete`, which lists those characters and their offsets. `fill_partly` takes the same arguments, and returns the `text` with those `leftovers` still in it. A leftover's reason is `:no_letter` if the alphabets have no substitute for it, and the rest of its word is still replaced. It's `:no_word` if all filler for its word is ruled out.

The spans and the options can be left out.

| Option | Default | What it does |
|-|-|-|
| `blocked` | none | No filler reads alike with one of these words. |
| `match_repeats` | false | A repeated word or number gets the same filler each time, in its own capitals. |
| `width_tolerance_percent` | 2 | A word's width should be this close. Otherwise the closest that turned up is used. |
| `valid_dates` | false | Each [date, time and offset from UTC](#dates-and-times) becomes another real one. |

## Fill a page
`fill_html` and `fill_html_partly` find the markup for you. They take the same arguments, and then an optional `layout`, which lists the attributes whose values stay.

```stet
import acme/filler
import acme/filler/alphabets

fn main() {
  page = `<p class="note" data-tab="top" title="Dear Ann">Caf&eacute; &amp; bar</p>`
  seed = Random.below(Int.max_value())
  layout = filler.layout_attributes + ["data-tab"]
  filled = filler.fill_html_partly(page, seed, [alphabets.latin], layout: layout)

  Console.print(filled.text)
  for left in filled.leftovers { Console.print("Not replaced: {left.char}") }
  for span in filled.kept { Console.print("Kept: {page[span.start..span.end]}") }
}
```

It prints lines such as these:

```text
<p class="note" data-tab="top" title="Duto Zap">Cuj&#00250; &amp; sas</p>
Kept: note
Kept: top
```

The page is read as a browser with scripts off reads it, and offsets count its own bytes. Text, comments, scripts and values such as alt and href are filled, and so is a tag that the page's end cuts off. What stays is listed here, and each name or value in the list matches in any ASCII capitals.
- The doctype, the names of tags and attributes, and the delimiters of comments and CDATA stay.
- The text of a style element stays, and so do the values in `layout`. The default list has class, id, style, width and 30 others.
- Every value stays in a link tag whose rel is "stylesheet", and in a meta tag whose name is "viewport" or whose http-equiv is "content-type".

`kept` lists, in order, what stayed and may carry wording: each of those values and style texts that isn't empty, any doctype but `<!DOCTYPE html>`, and each name that isn't *well known*. A name is well known if it's in `layout` or in core/names.stet, which has no `data-` names. Kept spans don't fail `fill_html`.

A character reference counts as its character. One with wording becomes a decimal reference of the same length, and any other stays. If no substitute fits, as with `&pi;`, it stays and is reported.

## Before you share
**A reader can learn something from filler.**
- Lengths, capitals, punctuation, symbols, emoji and invisible characters all show, so a short or expected word can often be guessed. A larger tolerance gives away less, and `match_repeats` gives away more. Use a new random seed for each text, and don't share it.
- Some of a word's letters or digits may stay, or only change their accents. A short word can nearly show, as when "if" becomes "fi".
- With `valid_dates` and `match_repeats`, a number that's also a month gives more away. In `2024-12-05 age 12`, the age always becomes 10 or 11.

**Some wording can stay.**
- The letters of a flag, such as 🇸, and invisible tag characters stay and aren't reported. They can spell a name or hide a whole sentence, so remove them first if your text might use them that way.
- In a page, what's kept can carry wording, as `class="ann-salary"`, a style sheet's comment or the "tag" `<ann@corp.com>` does. Read the `kept` spans.
- A word that happens to be a well-known name stays unlisted, as "address" does in `Write to <address> today`.
- A page may be misread after any sloppy markup that's before or inside an `<svg>` or a `<math>`, or before a `<frameset>`. Quirks mode, formatting tags that overlap, ruby and a table's parts in a template are some of the causes. A real tag may then be filled, or text may be taken for markup, which stays and is listed as markup would be.

**A blocked word can show.**
- Blocking and `match_repeats` work on whole words. They do little in Chinese, Japanese or Thai, where a word is a whole run of one script, and a blocked word can be part of "camelCase".
- In a page, blocking sees across comments and the tags a, b, i, u, em, strong, span, mark and wbr. A blocked word can show across an inline tag that isn't listed, such as code, and across any tag in a plain text.

**Filler may not show the same bug.**
- Filled scripts and links stop working, and `href="#top"` is filled while its id stays.
- The default layout list lacks rows, cols and SVG's coordinates, so add those that matter.
- Different ids may get the same filler, even with `match_repeats`.
- Dates may not be valid without `valid_dates`. With it, their order and the gaps between them still aren't kept, so an end may come before its start.
- With the closest words blocked, a width can be far off. If you block "e" and "o", "a" mostly becomes "i".
- Ukrainian comes out about 5% wider, unless you list і and ї as vowels in an alphabet that comes first.

**A few calls are slow.** About 3 MB of prose takes a second, and a page of that size takes under two.
- With `valid_dates`, a log of 2 MB takes about half a second, or up to five if every number in its dates is blocked. With all but one offset blocked, it can take over ten seconds.
- A word made only of marks is slow if the alphabets have marks both above and below a letter, and every mix of those is blocked. Then 18 marks take about four seconds, and each further one doubles that.

## Dates and times
`valid_dates` knows the forms below, written with just that many ASCII digits. Anything else, such as `29/02/2024` or `2023-02-29`, is filled as ordinary numbers.

| Form | Written like | What counts |
|-|-|-|
| A date | `2024-02-29` | It's a real Gregorian day, in a year from 0001 to 9999. |
| A time | `10:30` or `10:30:59` | Hours are from 00 to 23, and minutes and seconds from 00 to 59. |
| An offset | `+05`, `-0530` or `+05:30` | Hours are from 00 to 14, and minutes from 00 to 59. It follows a timestamp, directly or after one space. |

A *timestamp* is a date, a capital T or one space, a time, and perhaps a fraction such as `.123` or `,5`. Its T stays, and so does a Z directly after it. So `2024-02-29T10:30:59.123Z` may become `7553-08-14T21:07:42.860Z`.

## Alphabets
`alphabets.latin`, `alphabets.cyrillic` and `alphabets.greek` have the widths of DejaVu Sans. `measured_by` measures one in your own font, in any unit. You can also make others, as with `alphabets.Alphabet(_ => 100, syllables: "かきくけこさしすせそ")`.

A character can be replaced by any listed letter with the same script, case, kind, size in bytes and columns on a terminal, so those ten kana serve for all of hiragana. Digits need no alphabet. The Latin alphabet has the signs ª, º, ¹, ², ³, ¼, ½ and ¾. Any other, such as ⁴, µ, ー or ℹ️, is reported unless you protect it or list another like it, and so is an Arabic vowel mark.

## What's proved
*Wording* is letters, marks, numbers and symbols that spell a letter. The proofs cover every call that doesn't panic or hang, and they trust the `unicode` package. The last two points are about all four calls, and the others are only about plain text.
- Every character keeps its offset, script, columns, case and Unicode category. Protected spans are unchanged, and so is all that isn't wording.
- All other wording is split into whole words. Each is either left with every character reported, or replaced by a word that reads alike with neither it nor a blocked one. Each candidate is checked for that as it's drawn.
- Each character with no substitute is reported. The leftovers are in order, with none twice, and each is unprotected wording that's still at its offset and has the right reason.
- Outside dates, times and offsets, a word is only left if all that the alphabets can spell in its shape reads alike with it, or is blocked, alone or as part of some longer word.
- With `valid_dates`, dates and times are found from the left, the longest first, and none is missed, though a time such as `05:30` may be taken as part of an offset. Every call checks that what it found is still real, and would panic otherwise. A capital T or Z may then stay unreported.
- A call fails with `BadSpan` exactly when a span is bad. Otherwise `fill` and `fill_html` return what their partial forms do, or fail with their leftovers.
- The filler has as many bytes as the original, and the same arguments always give the same filler.

## What's only tested
- **Pages.** They get each word's filler from the same proved code, but the rest is tested, mostly on generated pages: that markup and protected spans stay, that all wording is replaced, reported or listed, that no blocked word appears and that dates stay real. The tests use the `html` package's tokenizer, whose scanning the package shares, and a model of the standard's tree builder for 18 kinds of tag. Nothing has been compared with a real browser.
- **The terms of the proofs.** The proofs share some definitions with the code, so those are tested: what's wording, a set of ten digits, a word, a bad span and a real date, time or offset, which words read alike, and which scripts use a mark. Wording, digits and marks are tried on all of Unicode, though only a sample of symbols is checked to stay.
- **Blocking.** Tests check that an entry such as "x-ray" blocks its longest word, that words which touch don't spell a blocked one, and that nothing else rules filler out.
- **Dates.** Tests check where offsets are found, that their new hours are below 14, that a T or a Z only stays in a timestamp, and that each number is replaced whenever it can be.
- **The filler itself.** Tests check matching repeats, alternating vowels and consonants, `spans_of`, and that the Latin alphabet covers Latin-1 and Latin Extended-A, except µ. A test paragraph stays within 2% of its width in English, German, French, Polish, Czech, Turkish, Vietnamese, Russian, Serbian and Greek.
- **Panics and speed.** Indexes and sums that aren't proved safe are checked at run time. The scripts in test/ try lopsided texts and pages of 2 to 3 MB.

NOTES.md has the finer rules. The tests are in filler.tests, tests/examples and tests/generated, and beside each module in core/.
