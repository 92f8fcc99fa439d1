# Notes

## Rules that always hold
1. Every offset into my text is still valid: each character is replaced by one with the same number of bytes, and each character reference in a page by one of the same length.
2. My text looks the same: capitals, scripts, digits, punctuation and spaces are all where they were.
3. The spans that I protect are unchanged. In a page, so is all of a reference that one partly covers.
4. No word is replaced by itself or by a word that I blocked, whatever accents either has. In a page, that's as a browser shows them.
5. Nothing of my wording is left without my being told, and a word is only left if no filler is allowed for it. In a page, that's however it's written, and apart from well-known names. Listing a span as kept tells me.
6. Repeated words match if I ask for that, except as [Repeats](#repeats) says, and otherwise only by chance.
7. The same text, seed and settings give me the same filler.
8. A browser finds the same tags, attributes, comments and references in a page's filler as in my page, at the same offsets.
9. If I ask for valid dates, each date, time and offset in my text is a real one in the filler.

In a page, these hold for the package's own reading of it, which can differ from a browser's after sloppy markup, as README.md says. From there on a real tag may be filled, against rule 8. Rule 5 still holds, since a name that stays is listed unless it's well known.

## Other rules that a user would notice

### Words
- Wording is letters, marks and numbers of any script, private or unassigned characters, and symbols that spell a letter. Those are braille, Chinese radicals such as ⼈, and most letters in circles or brackets, such as ㋐, ㊙ and the emoji ℹ️, Ⓜ️ and 🅿️.
- The circled 🉐 and 🉑, the bracketed 🉀 to 🉈 and squared signs such as 🈵 aren't wording. Nor is a sign for a whole word, such as ™ or ㎏, or a mark that encloses, such as a keycap.
- A word is a run of digits, or a run of letters or of signs in one script. A sign is a raised letter, a symbol, or a number that isn't a digit, such as ᵃ, ㋐, ¹ or Ⅱ, so "Li¹" is two words. Anything else ends a word, including an apostrophe, a soft hyphen and the edge of a protected span. An empty span does nothing.
- Two words are the same if they differ only in case, in invisible characters or in how an accent is encoded. Turkish pairs ı with I and i with İ, so those four count as one letter, and blocking "SIK" blocks "sık" and "sik".
- Two words read alike if they're the same word, as they stand or once their marks are taken off. That means every combining mark in any script, composed with its letter or not. A word that's made only of marks just reads like the same word.

### Blocking
- A blocked entry with spaces or punctuation, such as "x-ray", blocks its longest word, not counting invisible characters. The entry can still appear where that word is protected.
- Words that touch, as in "3rd" or beside protected letters, don't read alike with a blocked word all together, though some of a longer run may. The last of them gives way, and is reported if it can't.
- In a page, words also touch across what a browser drops from text: `</>`, a NUL and the delimiters of CDATA. The words of a comment or a value touch nothing outside it.

### Filler
- Vowels and consonants alternate, and a word of one letter is a vowel, even where that fits the width badly, as with "I". Other words are used only when all of those are ruled out. Filler may happen to be a real word.
- A mark or a sign that only some scripts use, such as an Arabic vowel mark or ー, is only replaced by another that one of those scripts uses. The common accents serve for any script.
- Only their widths keep ¹, ² and ³ apart from ¼, ½ and ¾. So a power may become a fraction with a wide tolerance, or in a font where they're as wide.
- A letter that's in no alphabet is taken to be as wide as the average of its substitutes. If a letter is listed twice, its first entry counts. Punctuation and digits in an alphabet aren't used.
- Digits stay in their own script, and their widths aren't matched. A number gains a leading zero only if every other is ruled out. With valid dates, any number of a date, a time or an offset but the year may gain one freely.
- Without matching repeats, a word's filler depends on its offset, so rewording another word to the same size leaves it alone, unless the two touch. With one seed, texts of the same shape get much the same filler.

### Repeats
- Repeats only match within one call. "The" is a repeat of "the", but "côte" isn't a repeat of "côté".
- The first filler is chosen to suit the repeats. A number's suits every date and time that it's in, and stands for it outside them too. Where a word's repeat has a letter in another case, the filler has a letter whose other case is listed and has the same size, so not ı, İ or ß, unless all such filler is ruled out. That comes before a close width and alternating sounds, and the repeat may fit its own width less closely.
- Repeats pair i with I in every alphabet, and filler needn't avoid them. So with a Turkish alphabet, `göz GÖZ` may become `iğa IĞA`.
- A repeat still differs in these cases:
  - It's spelled with other characters, as "Straße" and "STRASSE" are, or with ı or İ where the other has i or I, or an accent is encoded differently, or only one has a soft hyphen.
  - No filler is allowed that the alphabets can write in both capitals.
  - The filler would spell a blocked word with what the repeat touches.
  - With valid dates, blocked words or digits that stay leave no filler that's sure to suit all of the number's dates and times.
  - In a page, the filler doesn't fit a reference or would change the markup, or the earlier word has a reference that had to stay and this one hasn't. So "fjord" doesn't match an earlier `&fjlig;ord`.

### With valid dates
- Dates, times and offsets are read from the left, the longest first, and don't overlap. None has a digit of any script, protected or not, directly before or after its own. So `+05:75` has the offset `+05` and an ordinary number.
- Each number in one is a word, so it changes and isn't a blocked one. One that has no such filler in a real date is left and reported as `:no_word`, as a month is if 01 to 12 are blocked, and the others are still replaced.
- A date or a time counts even if some of it is protected, or is a reference that has to stay. The rest is chosen to suit, so a protected `-02-29` gets a leap year. Where only one of two numbers can change, the first does. If a protected span splits a year in two, the first part has to suit the second as it stands.
- An offset keeps its sign, and gets hours from 00 to 13. Hours of 14 only stay if they're protected or left. `0530` is one number, so it changes and is blocked as a whole, and its hours or its minutes may land on themselves.
- No offset follows a Z, and the start of a date, or of a time with seconds, is never one. So `2024-02-29 10:30-11:45:20` has two times, but `2024-02-29 10:30-11:45` has a time and an offset.
- A fraction is an ordinary number. A date or a time comes before one, so `2024-02-29 10:30,2024-03-01` has two dates and no offset.
- A timestamp's Z only stays if it's a capital, and a word would end after it, as before a digit, a tag or a protected span. A T or a Z that stays isn't reported, and parts the words beside it, so blocking "15T10" does nothing there.
- In a page, they count in any text or value that's filled, unless a tag, a comment, `</>`, a NUL or a delimiter of CDATA splits them. None of those is the space in a timestamp or before an offset. A digit on the other side of any of those isn't directly before or after it.

### In a page
- A page is read as a whole document, by today's HTML standard with scripts off. So even a fragment starts in the head, `<noscript>` holds markup, a `<style>` in a `<select>` is a style element, and a `<td>` outside any table closes nothing.
- A tag or a comment ends a word. Filler that would make or break markup, as by turning `&zz;` into `&lt;`, is ruled out as a blocked word is.
- Outside SVG and MathML, `<![CDATA[…]]>` is a comment, so the word "CDATA" is filled there.
- All of a doctype stays, wherever it is. One with any other spacing than `<!DOCTYPE html>`, or without its `>`, is listed as kept.
- A name that isn't well known is listed each time that it appears, in an end tag too, and even if it has no wording. Tags and attributes share one list of well-known names from HTML, SVG and MathML, which has the `aria-` attributes that SVG lists.
- A link or a meta tag keeps every value only if it's a start tag, and the whole of its first `rel`, `name` or `http-equiv` matches once it's decoded. So `rel="alternate stylesheet"` doesn't count. Otherwise a repeated attribute, or one in an end tag, is treated as any other.
- A kept span is listed even if it's protected too. A value that only stays because it's protected isn't listed.
- In SVG, a style element can hold markup. Each run of its own text is a kept span, and a comment or the text of another element inside it is filled.
- References count wherever a browser decodes them, and also in the values of a tag that the page's end cuts off. If that's the end tag of an element such as a script or a title, it's filled as more of that element's text.
- A reference whose letter lands on itself is still rewritten in decimal. One that stands for two characters, or that no substitute but itself fits, is reported at its `&` as `:no_letter`.
- A few words steer a browser: "script" in the `<script>` and `</script>` of a script's own `<!-- -->`, the `encoding` of MathML's `annotation-xml`, and an input's `type` before a frameset. They're filled, unless a browser would then find other markup. Then all of those in that script, or all such values in the page, are left and reported as `:no_word`.
