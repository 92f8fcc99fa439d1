// Tries the rules for words on generated dates, times and offsets, where protected spans,
// references and blocked numbers leave little choice. The helpers share no code with the package.

import html
import random { Rng }
import ../../alphabets
import ../../filler { Options, Span }
import ../helpers/calendar { is_date, is_offset, is_time, numbers }

const dates: List<Text> = [
  "2024-02-29", "2000-02-29", "2023-02-28", "2023-01-31", "1999-12-30", "0001-01-01", "1000-04-30",
  "2100-10-29", "2024-11-10",
]

const times: List<Text> = ["00:00", "23:59:59", "19:30", "20:02:12", "10:29:31"]
const others: List<Text> = ["12", "29", "02", "2024", "2023-02-29", "24:00", "0", "0530"]
const fractions: List<Text> = ["", "", ".5", ",123", ".2024"]
const offsets: List<Text> = ["00", "12", "14", "0000", "0530", "1000", "1400", "14:00", "02:29"]

fn one_of(parts: [Text], edit rng: Rng) -> Text { parts[rng.below(parts.size)] }

// No other digit fits a `fixed` reference, since it has no semicolon.
type Spelling = literal | protected | reference | fixed

// `cells` says where the source has each byte of the text, which is all ASCII.
data Case {
  text: Text = "",
  source: Text = "",
  cells: List<(Span, Spelling)> = [],
  stamps: List<Span> = [],
  offsets: List<Span> = [],
  options: Options,
}

fn Case.new(seed: Int, is_page: Bool, may_stay: Bool = true) -> Case {
  var rng = random.new(seed), blocked = List<Text>()
  for (highest, digits) in [(9, 1), (32, 2), (32, 2), (60, 2)] {
    first = rng.below(4) * rng.below(4)
    if rng.chance(0.4) {
      blocked.append(numbers(first, max(first, rng.below(highest + 1)), digits))
    }
  }

  if rng.chance(0.3) { blocked.append(numbers(2000, 2000 + rng.below(100), 4)) }
  if rng.chance(0.05) {
    blocked.append(numbers(rng.below(2), 1358 + rng.below(2), 4))
  }

  if rng.chance(0.3) {
    blocked.append(numbers(0, 26 + rng.below(6)).map(number => "{number}x"))
  }

  var case = Case {
    options: Options { blocked, match_repeats: rng.chance(0.5), valid_dates: true },
  }

  for _ in 0..4 {
    style = Style { is_page, share: if may_stay { F64(rng.below(4)) / 4.0 } else { 0.0 } }
    match rng.below(5) {
      0 => _ = case.add(others, style, edit rng)
      1 => case.stamps.push(case.add(times, style, edit rng))
      2 => case.add_timestamp(style, edit rng)
      else => case.stamps.push(case.add(dates, style, edit rng))
    }

    if may_stay and rng.chance(0.3) { case.write('x', :protected) }
    case.write(' ', :literal)
  }

  case
}

// `share` is how much of a part has to stay.
data Style { is_page: Bool, share: F64 }

// Adds one of the parts, and returns where the text has it.
fn Case.add(edit self, parts: [Text], style: Style, edit rng: Rng) -> Span {
  start = @text.size
  for char in one_of(parts, edit rng).chars {
    if rng.chance(style.share) {
      @write(char, if style.is_page and rng.chance(0.5) { :fixed } else { :protected })
    } else {
      @write(char, if style.is_page and rng.chance(0.2) { :reference } else { :literal })
    }
  }

  Span { start, end: @text.size }
}

fn Case.add_timestamp(edit self, style: Style, edit rng: Rng) {
  @stamps.push(@add(dates, style, edit rng))
  @write(if rng.chance(0.5) { 'T' } else { ' ' }, :literal)
  @stamps.push(@add(times, style, edit rng))
  _ = @add(fractions, style, edit rng)
  if rng.chance(0.2) { return @write('Z', :literal) }

  _ = @add(["+", "-", " +", " -"], style, edit rng)
  @offsets.push(@add(offsets, style, edit rng))
}

fn Case.write(edit self, char: Char, spelling: Spelling) {
  start = @source.size
  would_lengthen = @cells.last() is some((_, :fixed))
  @source.add(
    if spelling is :fixed {
      "&#{Int(char)}"
    } else if spelling is :reference or would_lengthen {
      "&#{Int(char)};"
    } else {
      "{char}"
    }
  )

  @text.push_char(char)
  @cells.push((Span { start, end: @source.size }, spelling))
}

// Returns the filler as a reader sees it, and the offsets in the source that were reported.
fn Case.run(self, seed: Int, is_page: Bool) -> (Text, List<Int>) {
  protected = @cells.filter(cell => cell.1 is :protected).map(cell => cell.0)
  if is_page {
    page = filler.fill_html_partly(@source, seed, [alphabets.latin], protected, @options)
    return (html.unescape(page.text), page.leftovers.map(leftover => leftover.offset))
  }

  filled = filler.fill_partly(@source, seed, [alphabets.latin], protected, @options)
  (filled.text, filled.leftovers.map(leftover => leftover.offset))
}

fn Case.words(self) -> List<Span> {
  var words = List<Span>()
  for at, byte in @text.bytes {
    if not byte.is_digit() or @cells[at].1 is :protected { continue }
    if words.last()?.end != at { words.push(Span { start: at, end: at }) }
    words[words.size - 1].end += 1
  }

  words
}

fn part(text: Str, span: Span) -> Str { text[span.start..span.end] }

fn Case.is_real(self, filled: Str) -> Bool {
  @stamps.all(stamp => is_date(part(filled, stamp)) or is_time(part(filled, stamp)))
    and @offsets.all(offset => is_offset(part(filled, offset), @last_hour(offset, filled)))
}

// An offset's hours can only stay at 14 if each digit of them has to stay, or its word was left.
fn Case.last_hour(self, offset: Span, filled: Str) -> Int {
  is_replaced = [offset.start, offset.start + 1].any(at => {
    @cells[at].1 is :literal | :reference
      and @words()
        .any(word => word.start <= at < word.end and part(filled, word) != part(@text, word))
  })

  if is_replaced { 13 } else { 14 }
}

const separators = ascii_set(" -+:.,TZ")

// Returns the word with all that it touches.
fn Case.run_of(self, word: Span) -> Span {
  var run = word
  while run.start > 0 and not separators.has(@text[run.start - 1]) { run.start -= 1 }
  while not separators.has(@text[run.end]) { run.end += 1 }
  run
}

// Of the words that touch, only the last has to give way.
fn Case.hides(self, word: Span, filled: Str) -> Bool {
  run = @run_of(word)
  is_last = not @words().any(other => word.end <= other.start < run.end)
  part(filled, word) != part(@text, word)
    and not @options.blocked.has(part(filled, word))
    and not (is_last and @options.blocked.has(part(filled, run)))
}

fn Case.keeps_what_stays(self, filled: Str) -> Bool {
  for at, byte in @text.bytes {
    stays = not byte.is_digit() or @cells[at].1 is :protected | :fixed
    if stays and filled[at] != byte { return false }
  }

  filled.size == @text.size
}

fn check(seed: Int, is_page: Bool) {
  case = Case(seed, is_page)
  (filled, reported) = case.run(seed, is_page)
  expect case.is_real(filled) and case.keeps_what_stays(filled)

  var expected = List<Int>()
  for word in case.words() {
    is_left = part(filled, word) == part(case.text, word)
    if is_left { check_no_filler(case, word, filled) } else { expect case.hides(word, filled) }
    for (written, spelling) in case.cells[word.start..word.end] {
      if is_left or spelling is :fixed { expected.push(written.start) }
    }
  }

  expect reported == expected
}

// The rest of a year that's split in two counts as it stands, since it may have to be left.
fn check_no_filler(case: Case, word: Span, filled: Str) {
  (size, end) = (word.end - word.start, case.run_of(word).end)
  for other in numbers(0, 10.pow(size) - 1, size) {
    tried = "{filled[..word.start]}{other}{case.text[word.end..end]}{filled[end..]}"
    expect not (case.keeps_what_stays(tried) and case.is_real(tried) and case.hides(word, tried))
  }
}

test "dates stay real, and each number is hidden unless it has no filler" (
  seed: Int,
  is_page: Bool,
) {
  check(seed, is_page)
}

test "that holds for thousands of cases" {
  for seed in 0..2_000 { check(seed, is_page: seed % 2 == 0) }
}

// An hour or an offset that can only become zero shares no filler with a day or a year.
fn Case.cannot_match(self, repeats: [Span]) -> Bool {
  is_hour = @stamps.any(stamp => is_time(part(@text, stamp)) and starts_with_one(stamp, repeats))
  is_offset = @offsets.any(offset => starts_with_one(offset, repeats))
  if repeats[0].size() == 4 {
    is_year = @stamps.any(stamp => starts_with_one(stamp, repeats))
    return is_year and is_offset and @blocks_all(numbers(1, 1359, 4))
  }

  is_day =
    @stamps.any(stamp => is_date(part(@text, stamp)) and repeats.any(word => word.end == stamp.end))

  is_day and (is_hour and @blocks_all(numbers(1, 23)) or is_offset and @blocks_all(numbers(1, 13)))
}

fn starts_with_one(span: Span, words: [Span]) -> Bool {
  words.any(word => word.start == span.start)
}

fn Case.blocks_all(self, words: [Text]) -> Bool { Set.of(@options.blocked).has_all(Set.of(words)) }

test "with nothing protected, all of a number's repeats that are replaced match" {
  for seed in 0..2_000 {
    is_page = seed % 2 == 0
    var case = Case(seed, is_page, may_stay: false)
    case.options.match_repeats = true
    (filled, _) = case.run(seed, is_page)
    replaced = case.words().filter(word => part(filled, word) != part(case.text, word))
    for repeat in replaced {
      all = replaced.filter(word => part(case.text, word) == part(case.text, repeat))
      expect part(filled, repeat) == part(filled, all[0]) or case.cannot_match(all)
    }
  }
}

test "any text may come before and after a timestamp" (before: Text, after: Text, seed: Int) {
  text = "{before}.2024-02-29T10:30:59Z.{after}"
  with_option = filler.fill_partly(text, seed, [alphabets.latin], [], Options { valid_dates: true })
  rest = with_option.text[before.size + 1..]
  expect is_date(rest[..10]) and rest[10] == 'T' and is_time(rest[11..19]) and rest[19] == 'Z'
}
