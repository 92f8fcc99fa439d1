# Reviews

## 2027-01-09, at 2010e94
**No bug found.** All of this went through a built caller that isn't committed:
- 140,000 generated texts and pages of dates and times, with protected digits, references, blocked numbers and matching repeats, against a separate date reader.
- 120,000 scraps of sloppy markup with tiny alphabets, against a tokenizer written for the review, and 226 real pages, against Python's parser. SVG and MathML were only tried by hand, and no browser was used.
- 30,000 texts from across Unicode, for panics and byte lengths. Also odd blocklist entries, extreme seeds and spans, and the README's examples from another project.
- 70,000 calls with `valid_dates` off. Each gave the same answer as the build before that option.
- About 80 lopsided inputs of around 1 MB, among them Chinese and Korean alphabets, and texts with their own words blocked. The slowest took 2 seconds.

### For the owner to decide
README.md or NOTES.md allows each of these, but a user could be hurt by it. The worst come first. All use the ready-made alphabets, and a count is over the seeds 0 to 999.

1. **Sloppy HTML can go out with wording that's neither reported nor listed as kept.** `<ann.smith@corp.com>` in a paragraph is a tag's name, so it stays. `<img alt="Ann "the boss" Smith">` becomes `<img alt="Waf "the boss" Smith">`. A doctype that lacks its `>` keeps the text after it, up to the next one. Should unusual names and doctypes be listed in `kept`?
2. **A misread `<svg>` can leave text that a reader sees.** In `<form><span><form><svg></span><textarea>mail <ann@corp.com> now</textarea>`, the HTML standard makes the address text in the box. It stays, and isn't reported. Without the second `<form>`, it's filled. README.md names this gap, but rules 5 and 8 in NOTES.md make no exception for it.
3. **Flag letters and invisible tag characters stay, unreported.** "Ann" in either came through whole. So did the circled 🉐, though ㊙ is reported, and NOTES.md counts letters in circles as wording.
4. **A short name of narrow or wide letters can nearly show.** "Jill" has only six fillers, and is "Jili" for 303 seeds. "Lili" changes in just one letter for 509. Should more than one letter have to change, even if that costs a close width?
5. **With `valid_dates`, common timestamps still come out invalid,** since the ticket's forms leave out their zones. Python's `datetime.fromisoformat` takes each of these, and refuses its filler:
   - `2024-02-29T10:30:59+0000`, for 752 seeds, as when it ends in `+9904`.
   - `2024-02-29 10:30:59Z` and `2024-02-29T10:30:59,123Z`, for every seed, since the Z is filled. The second is the open question in NOTES.md.

   An offset such as `+05:30` is filled as a time. Python takes that, but for 252 seeds it's over 18:00, which is beyond any real zone.
6. **With `valid_dates` and `match_repeats`, a number outside a date gives more away.** In `2024-12-05 age 12`, the age is always 10 or 11, so a reader who knows the rules can tell that it was 10, 11 or 12.
7. **Different ids often get the same filler, even with `match_repeats`.** Of `id10` to `id29`, at least two become one for 903 seeds. That can hide a bug in a log, or make one.
8. **A blocked word can show across an inline tag that isn't in the list,** such as `code`, `small` or `font`. With only the vowels a and o, and "aa" blocked, `<code>x</code>x` became `<code>a</code>a` for 20 seeds in 100.
