# filler
Replaces real text with pronounceable nonsense of the same shape, so that a layout or a bug report can be shared without its wording. Each word keeps its character count, byte length, capitals, script and roughly its width, and digits are scrambled. Punctuation, spaces and the spans that you protect stay as they are.

Add the package with `stet add DIR acme/filler`, where DIR is this folder and `acme` is any scope.

```stet
import acme/filler { Options }
import acme/filler/alphabets

fn main() {
  text = "<b>Dear Ann</b>, Ann's salary is €52,000."
  shared = filler.fill(
    text,
    Random.below(Int.max_value()),
    [alphabets.latin],
    filler.spans_of(text, ["<b>", "</b>"]),
    Options { blocked: ["damn"], match_repeats: true },
  )

  Console.print(shared)  // Such as: <b>Pabo Uno</b>, Uno'o vafolo iz €87,836.
}
```

demo/main.stet does the same for a longer text. For HTML, `fill_html` finds the markup for you, as [Web pages](#web-pages) says.

Filler never reads alike with the word that it replaces, or with a blocked one. Two words *read alike* if they only differ in case, in invisible characters or in their marks, such as accents, so "Lì" never becomes "Lî". The letters ø, ł and đ read as o, l and d. This comes before a close width, and a word that can't become anything else is reported.

## Calls
| Call | What it does |
|-|-|
| `fill(text, seed, alphabets, protected, options)` | Returns the filler. If any wording can't be replaced, it fails with `Incomplete`, which lists those characters and their offsets. The last two arguments are optional. |
| `fill_partly(…)` | Takes the same arguments, and returns the text together with its `leftovers`, which are still in it. |
| `fill_html(page, seed, alphabets, protected, options, layout)` | Does what `fill` does to the wording of a web page. The last three arguments are optional. |
| `fill_html_partly(…)` | Takes the same arguments, and returns the text, its `leftovers` and the spans that were `kept`. |
| `spans_of(text, parts)` | Returns a span for each place where one of the strings appears. It reads the text once for each different string. |

A `Span { start, end }` counts bytes, and stops before `end`. Spans may overlap and come in any order. One that's backwards, outside the text or inside a character fails the call with `BadSpan`. `fill` and `fill_partly` parse no markup, so protect whatever has to stay.

| Option | Default | What it does |
|-|-|-|
| `blocked` | none | No word is replaced by one of these, in any capitals and with any accents. They match whole words. |
| `match_repeats` | false | A repeated word or number gets the same filler each time, in its own capitals. |
| `width_tolerance_percent` | 2 | How close a word's width should be. If no such word turns up, the closest is used. |
| `valid_dates` | false | Each date, time and offset from UTC becomes another real one, as [Dates and times](#dates-and-times) says. |

## Dates and times
```stet
line = "2024-02-29T10:30:59.123Z Order failed"
shared = filler.fill(line, Random.below(Int.max_value()), [alphabets.latin], [], Options { valid_dates: true })
// Such as: 7553-08-14T21:07:42.860Z Ubaro vidila
```

With `valid_dates`, all four calls know these forms:

| Form | Written like | What counts |
|-|-|-|
| A date | `2024-02-29` | A real day of the Gregorian calendar, in a year from 0001 to 9999. |
| A time | `10:30` or `10:30:59` | Hours from 00 to 23, and minutes and seconds from 00 to 59. |
| An offset | `+05`, `-0530` or `+05:30` | Hours from 00 to 14, and minutes from 00 to 59. It follows a timestamp, directly or after one space. |

Each has just that many ASCII digits, and no digit directly before or after those. They're read from the left, the longest first, and don't overlap. In a page, they count in any text or value that's filled, unless a tag or a comment splits them. Anything else, such as `29/02/2024` or `2023-02-29`, is filled as ordinary numbers.

A *timestamp* is a date, then a capital T or one space, then a time, and perhaps a fraction such as `.123` or `,5`. Its T stays, and so does a capital Z that's a word by itself and directly follows it. Neither is reported, and the fraction is an ordinary number.

An offset keeps its sign, and gets hours from 00 to 13. The start of a date, or of a time with seconds, is never an offset. So `2024-02-29 10:30-11:45:20` has two times, but `2024-02-29 10:30-11:45` has a time and an offset.

**The order of dates and times isn't kept, and nor are the gaps between them.** So an end may come before its start.

The other rules still hold. What you protect stays, each other number changes and isn't a blocked one, and with `match_repeats` it matches its repeats in and out of dates. A number that has no such filler in a real date is left and reported, as a month is if you block 01 to 12.

## Web pages
```stet
page = `<p class="note" data-tab="top" title="Dear Ann">Caf&eacute; &amp; bar</p>`
filled = filler.fill_html_partly(
  page,
  Random.below(Int.max_value()),
  [alphabets.latin],
  layout: filler.layout_attributes + ["data-tab"],
)

for left in filled.leftovers { Console.print("Not replaced: {left.char}") }
for span in filled.kept { Console.print("Kept: {page[span.start..span.end]}") }  // note, top
```

The page is read as a browser with scripts off reads it, even if it's sloppy or a fragment, within [one limit](#sloppy-pages). Offsets count its own bytes. These stay:
- The doctype, the names of tags and attributes, and the delimiters of comments and CDATA.
- The text of a style element.
- The values of the attributes in `layout`. By default that's `filler.layout_attributes`, which has class, id, style, width and 30 others.
- Every value in a link tag whose rel is "stylesheet", and in a meta tag whose name is "viewport" or whose http-equiv is "content-type".
- The spans that you protect, and all of a character reference that one partly covers.

Those names and values match in any ASCII capitals. Everything else is filled: text, comments, scripts, other values such as alt and href, and a tag that the page's end cuts off. **So filled scripts and links stop working.**

**What stays can carry wording,** as `class="ann-salary"` or a style sheet's comment does. So can a name, since a browser takes `<ann@corp.com>` for a tag. `kept` lists these spans in order, so read them before you share the page. They aren't leftovers, and don't fail `fill_html`.
- Each nonempty value and style text that stayed as layout.
- Each name of a tag or an attribute that isn't *well known*. A name is well known if it's in `layout`, or on a fixed list of names from HTML, SVG and MathML, in any ASCII capitals. That list is in core/names.stet, and has no `data-` names.
- The whole of any doctype but `<!DOCTYPE html>`, in any ASCII capitals.

**A word that happens to be a well-known name still stays unlisted,** as "address" does in `Write to <address> today`.

A character reference counts as its character wherever a browser decodes it. One with no wording, such as `&amp;`, stays. One with wording becomes a decimal reference of the same length, so `&eacute;` may become `&#00228;`, and a repeat may differ where its filler doesn't fit. If no substitute fits, as with `&pi;`, or it stands for two characters, it stays and is reported at its `&`.

A tag or a comment ends a word. But words still touch, for blocking, across comments and the tags a, b, i, u, em, strong, span, mark and wbr. Filler that would make or break markup, as by turning `&zz;` into `&lt;`, is ruled out as a blocked word is.

### Sloppy pages
Only a browser's tree says where SVG and MathML end, and whether a frameset counts. That decides whether an element such as a textarea holds text or markup. The package follows a simpler tree, so **any page with sloppy markup before or inside an `<svg>` or a `<math>`, or before a `<frameset>`, may be misread from there on.** Quirks mode, formatting tags that overlap, ruby and a table's parts in a template are some of the causes, and there are others.

On a misread page, a real tag may be filled as text. Or text may be taken for markup, and then it stays and is listed as markup would be.

## Alphabets
`alphabets.latin`, `alphabets.cyrillic` and `alphabets.greek` have the widths of DejaVu Sans. You can measure them in your own font, in any unit, or make others:

```stet
terminal = alphabets.latin.measured_by(char => u32(unicode.char_width(char)))
kana = alphabets.Alphabet(_ => 100, syllables: "かきくけこさしすせそたてとなにぬねの")
```

A character can be replaced by any listed letter with the same script, case, kind, size in bytes and columns on a terminal, even if it isn't listed itself. So `kana` serves for all of hiragana. Digits need no alphabet. The Latin alphabet has the signs ª, º, ¹, ², ³, ¼, ½ and ¾. Any other, such as ⁴, µ, ー or ℹ️, is reported unless you protect it or list another like it, and so is an Arabic vowel mark.

## What it doesn't hide
Filler isn't encryption. Lengths, capitals, punctuation, symbols, emoji and invisible characters all show, and a reader can often guess a short or expected word from its length and width. A word never just changes its accents, but some of its letters may stay. A larger tolerance gives away less, and `match_repeats` gives away more. Use a new random seed for each text, and don't share it.

The letters of a flag, such as 🇸, and invisible tag characters stay as they are, and aren't reported. Both can carry wording: a row of flag letters can spell a name, and tag characters can hold a whole hidden sentence. Remove them first if your text might use them that way.

The blocklist and `match_repeats` work on whole words. In Chinese, Japanese or Thai, a word is a whole run of one script, so they do little there.

## What's proved
*Wording* is what has to be replaced: letters, marks, numbers and symbols that spell a letter. The proofs cover every call that doesn't panic or hang, and they trust the `unicode` package.

For `fill` and `fill_partly`:
- Every character keeps its byte offset, its script, its columns on a terminal, its case and its Unicode category, so capitals stay capitals and digits stay digits.
- Protected spans are unchanged, and so is every character that isn't wording.
- All of the other wording is found, and split into whole words.
- Each word is either replaced, or left with every character reported.
- A replaced word doesn't read alike with the real one, or with anything on the blocked list. Each candidate is checked for this as it's drawn. Some of its letters may stay, or only change their accents.
- A character that the alphabets have no substitute for is reported, even if the rest of its word is replaced.
- The leftovers are in order, and none is listed twice. Each is unprotected wording that's still in the text at that offset. Its reason is `:no_letter` if it has no substitute. Otherwise it's `:no_word`, and its whole word was left.
- A word is only left if all that the alphabets can spell in its shape reads alike with it, or is blocked, alone or as part of some longer word. That the longer word is really there in the text is only tested.
- Both calls fail with `BadSpan` exactly when a span is bad. Otherwise `fill` returns the text of `fill_partly` if that has no leftovers, and fails with those leftovers if it has.

For those two calls with `valid_dates`:
- The dates and times are found from the left, the longest first, and none is missed. A time such as `05:30` may be taken as part of an offset. That offsets are found after timestamps, and nowhere else, is only tested.
- Every call checks that each date, time and offset that it found is still real in the filler, and would panic otherwise. That an offset's new hours are below 14 is only tested.
- The rules above still hold, with two gaps. A capital T or Z may stay without being reported, and it's only tested that this happens just in a timestamp. It's also only tested that a number in a date, a time or an offset is replaced whenever it can be.

For `fill_html` and `fill_html_partly`, much less is proved:
- The filler has as many bytes as the page.
- Both fail with `BadSpan` exactly when a span is bad. Otherwise `fill_html` returns the text of `fill_html_partly` if that has no leftovers, and fails with those leftovers if it has.

They choose each word's filler with the same proved code as `fill`. But it's only tested that a page's wording ends up replaced or reported, that no blocked word appears, that its markup and your protected spans stay, and that its dates stay real.

All four calls use no clock, random source or other outside input, so the same arguments give the same filler.

## What's only tested
The proofs share a few definitions with the code, so a slip in one of those would get past them. These are tested:
- Which characters are wording, and which digits make a set of ten. Both are tried on all of Unicode, though only a sample of symbols is checked to stay.
- That a mark or a sign is only replaced by one that's used in the same script, where Unicode gives it no script of its own.
- Which characters continue a word, and that words are compared without regard to case, invisible characters or encoding.
- Which words read alike. Taking off marks and strokes is tried on every assigned character.
- What's a real date, time or offset, and that no digit is beside it.
- Which spans are bad, and that `spans_of` finds each place where a string appears.

So are these, mostly on generated texts with accents, invisible characters and letters such as ß, ı and ς:
- That an entry such as "x-ray" blocks its longest word, and that nothing else is blocked.
- That filler doesn't read like a blocked word together with all of the letters and digits that it touches, and that no other longer word rules it out.
- Matching repeats, and alternating vowels and consonants.
- That the Latin alphabet covers Latin-1 and Latin Extended-A, except µ, and that powers and fractions keep their widths with the default tolerance.
- Widths. With the ready-made alphabets, a test paragraph stays within 2% of its width in English, German, French, Polish, Czech, Turkish, Vietnamese, Russian, Serbian and Greek. Ukrainian comes out about 5% wider, unless you list і and ї as vowels in an alphabet that comes first.
- That no input makes it panic or hang. Indexes and sums that aren't proved safe are checked at run time. It fills about 3 MB of prose a second, and test/large.stet tries lopsided texts of up to 2 MB, and blocklists that have every word of some length. One slow case is known: a word made only of marks, if the alphabets have marks both above and below a letter and every mix of those is blocked. Each further mark then doubles the time, and 18 take about four seconds.

For `valid_dates`, these are tested, in texts and in pages:
- That dates, times and offsets come out real, that a number in one is only left if it has no filler, and that repeats match. This is tried on generated dates and timestamps with protected digits, references and blocked numbers.
- Which T and Z stay, where dates count in a page, and that the filler varies with the seed, all on examples.
- Speed. test/large_dates.stet tries a log of 2 MB, which takes about half a second, or up to five if every number in its dates is blocked.

For web pages, these are tested:
- That the filler has the same tags, attributes, comments and references, and that protected and kept spans stay. This is tried on generated scraps of markup, with the `html` package's tokenizer in place of a browser. The package shares that tokenizer's scanning, and hasn't been compared with a real browser.
- That no letter stays unless it's listed, reported or part of well-known markup. This is tried on generated scraps of markup.
- That each word is hidden or reported however it's written, is only left if nothing else fits, isn't blocked across inline tags, and matches its repeats. This is tried on generated pages.
- What stays and what's listed as kept, the widths of references, and where SVG and MathML end, all on examples.
- That forms, the head and framesets are read as the HTML standard says. This is tried on generated rows of 18 kinds of tag, against a model of the standard's tree builder. Other [sloppy pages](#sloppy-pages) may be misread.
- Speed. test/large_pages.stet tries ordinary and sloppy pages of 3 MB, which each take under two seconds.
