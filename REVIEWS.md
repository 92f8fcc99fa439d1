# Reviews

## 2027-01-09, at 2010e94
**No bug found.** All of this went through a built caller that isn't committed:
- 140,000 generated texts and pages of dates and times, with protected digits, references, blocked numbers and matching repeats, against a separate date reader.
- 120,000 scraps of sloppy markup with tiny alphabets, against a tokenizer written for the review, and 226 real pages, against Python's parser. SVG and MathML were only tried by hand, and no browser was used.
- 30,000 texts from across Unicode, for panics and byte lengths. Also odd blocklist entries, extreme seeds and spans, and the README's examples from another project.
- 70,000 calls with `valid_dates` off. Each gave the same answer as the build before that option.
- About 80 lopsided inputs of around 1 MB, among them Chinese and Korean alphabets, and texts with their own words blocked. The slowest took 2 seconds.

### For the owner to decide
README.md or NOTES.md allows each of these, but a user could be hurt by it. The worst come first. All use the ready-made alphabets, and a count is over the seeds 0 to 999.

1. **Sloppy HTML can go out with wording that's neither reported nor listed as kept.** `<ann.smith@corp.com>` in a paragraph is a tag's name, so it stays. `<img alt="Ann "the boss" Smith">` becomes `<img alt="Waf "the boss" Smith">`. A doctype that lacks its `>` keeps the text after it, up to the next one. Should unusual names and doctypes be listed in `kept`?
2. **A misread `<svg>` can leave text that a reader sees.** In `<form><span><form><svg></span><textarea>mail <ann@corp.com> now</textarea>`, the HTML standard makes the address text in the box. It stays, and isn't reported. Without the second `<form>`, it's filled. README.md names this gap, but rules 5 and 8 in NOTES.md make no exception for it.
3. **Flag letters and invisible tag characters stay, unreported.** "Ann" in either came through whole. So did the circled 🉐, though ㊙ is reported, and NOTES.md counts letters in circles as wording.
4. **A short name of narrow or wide letters can nearly show.** "Jill" has only six fillers, and is "Jili" for 303 seeds. "Lili" changes in just one letter for 509. Should more than one letter have to change, even if that costs a close width?
5. **With `valid_dates`, common timestamps still come out invalid,** since the ticket's forms leave out their zones. Python's `datetime.fromisoformat` takes each of these, and refuses its filler:
   - `2024-02-29T10:30:59+0000`, for 752 seeds, as when it ends in `+9904`.
   - `2024-02-29 10:30:59Z` and `2024-02-29T10:30:59,123Z`, for every seed, since the Z is filled. The second is the open question in NOTES.md.

   An offset such as `+05:30` is filled as a time. Python takes that, but for 252 seeds it's over 18:00, which is beyond any real zone.
6. **With `valid_dates` and `match_repeats`, a number outside a date gives more away.** In `2024-12-05 age 12`, the age is always 10 or 11, so a reader who knows the rules can tell that it was 10, 11 or 12.
7. **Different ids often get the same filler, even with `match_repeats`.** Of `id10` to `id29`, at least two become one for 903 seeds. That can hide a bug in a log, or make one.
8. **A blocked word can show across an inline tag that isn't in the list,** such as `code`, `small` or `font`. With only the vowels a and o, and "aa" blocked, `<code>x</code>x` became `<code>a</code>a` for 20 seeds in 100.

## 2027-01-09, second review, at a6ba717
**Two bugs found.** This review looked where the first didn't, through callers that aren't committed:
- 3 million sequences of tags around SVG and MathML, against a model of the HTML standard's tree builder that was written for the review. About 1,600 disagreed, some for the gaps that README.md names. The first three inputs of bug 2 were also traced through the standard's rules by hand. No browser was used.
- 32 MB of real translations from 173 locales, with the ready-made alphabets and with each language's own letters, for repeats, widths and the same answers as a page. The ready-made widths agree with the font's file.
- Widths under other tolerances and blocklists, filler that's filled again, and whether nearby seeds and offsets give related filler.
- A page inside another in nine ways, each cut off at every character from either end.
- Calls from another project's tests, constants and tasks, and `stet prove` there. A text of 48 MB took 2 seconds, and a page of that size took 5 seconds and 900 MB.

### Bugs
1. **With a Turkish alphabet, a repeat in other capitals often doesn't match.**
   - Input: `Ürün ürün`, with seed 9, `match_repeats` and only `Alphabet(_ => 100, vowels: "aeıioöuüAEIİOÖUÜ", consonants: "bcçdfgğhjklmnprsştvyzBCÇDFGĞHJKLMNPRSŞTVYZ")`.
   - Right answer: one filler in both capitals, such as `Şaşo şaşo`, by rule 6 in NOTES.md. None of its exceptions applies: the alphabet has both cases of every letter, and the real word has none of the four i's that a repeat can't match across.
   - What it did: `fill` returned `İdüy ımıs`. The two differ for 99 of the seeds 0 to 999, and `göz GÖZ` for 244, as in `sık FÖF` with seed 0. With DejaVu Sans's widths, `Şehir şehir` differs for 108. With the ready-made alphabets, `Ürün ürün` always matches.
2. **Some sloppy pages are misread outside the gaps that README.md names, and wording can stay unreported.** Such pages should be rare. None of these depends on quirks mode, a form inside a form or overlapping formatting tags. They use `fill_html`, the ready-made alphabets and seed 1.
   - Input: `<span><form><svg></form></span><textarea>mail <ann@corp.com> now</textarea>`.
   - Right answer: the address is filled, by rule 5. `</form>` takes the form off the open elements, so `</span>` ends the SVG, and the address is text that a reader sees in the box.
   - What it did: it succeeded with `…<textarea>ucuf <ann@corp.com> weh</textarea>`. The address stays for every seed, and the partial call lists no leftover and no kept span.
   - The address stays in the same way with no SVG, in `</br><frameset><textarea>mail <ann@corp.com> now</textarea>`. A browser takes `</br>` for `<br>`, and so ignores the frameset. With `<br>` there, the address is filled.
   - A tag changes, against rule 8, in `<head><noscript><svg></noscript><textarea><b>Ann</b></textarea>`, where `<b>` becomes `<u>`. The `<svg>` ends the head and its noscript, so a browser ignores `</noscript>`, is still in SVG at the textarea, and finds a real `<b>`.
   - The model also disagrees after `<template><col>`, `<template></template><b><frameset>` and `<ruby><li><rp><math></ruby>`, each followed by `<textarea><ann></textarea>`.

### For the owner to decide
These add to the eight above. They use the ready-made alphabets, and a count is over the seeds 0 to 999.

9. **The filler of a short word can be that word backwards.** "if" is "fi" for 996 seeds, and "it" is "ti" for 988. "I" is "E" for all of them. README.md warns that a short word can be guessed, but a new seed does almost nothing for these.
10. **The default `layout` leaves out values that a layout bug may depend on.** With seed 1, `<textarea rows="4" cols="40">` gets 1 row and 82 columns. A circle's `cx`, `cy` and `r` change too, and `<use href="#dot">` loses its target. Should the list have more names?
11. **When the closest words are blocked, the filler can be far from the closest that's left.** With "e" and "o" blocked, "a" becomes "i", which is under half as wide, for 988 seeds. "u" is allowed, is 3% wider, and is chosen for 978 seeds with a tolerance of 5.
