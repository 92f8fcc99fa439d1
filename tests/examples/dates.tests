// Tries the option for valid dates on examples, as a caller sees it.

import html
import ../../filler { FilledPage, Options, Span, fill, fill_html, fill_html_partly, fill_partly }
import ../helpers/calendar { is_date, is_offset, is_time, numbers, unmarked }
import ../helpers/common { european, seeds }

const valid = Options { valid_dates: true }

test "without the option, a timestamp is filled as ordinary numbers and a letter" {
  expect fill("2024-02-29T10:30", 1, european) == "7553-92-68E56:59"
}

test "what isn't a date or a time gets the same filler with the option" {
  text = "2023-02-29 1900-02-29 0000-01-01 12024-01-01 29/02/2024 24:00 9:30"
  for seed in 0..seeds {
    expect fill(text, seed, european, [], valid) == fill(text, seed, european)
  }
}

// With no alphabet, every letter is reported unless it counts as punctuation.
fn wording_in(text: Str) -> Text {
  Text.from_chars(fill_partly(text, 1, [], [], valid).leftovers.map(leftover => leftover.char))
}

test wording_in {
  "2024-02-29T10:30Z"            => ""
  "2024-02-29T10:30:59Z."        => ""
  "2024-02-29T10:30:59.123456Z7" => ""
  "2024-02-29t10:30Z"            => "tZ"
  "2024-02-29T10:30z"            => "z"
  "2024-02-29 10:30Z"            => ""
  "2024-02-29  10:30Z"           => "Z"
  "2024-02-29\n10:30Z"           => "Z"
  "2024-02-29T10:30+05:00Z"      => "Z"
  "2024-02-29T 10:30Z"           => "TZ"
  "2024-02-29TT10:30Z"           => "TTZ"
  "2023-02-29T10:30Z"            => "TZ"
  "2024-02-29T24:00Z"            => "TZ"
  "2024-02-29T2024-02-29Z"       => "TZ"
  "10:30T10:30Z"                 => "TZ"
  "2024-02-29T10:30:75Z"         => "Z"
  "2024-02-29T10:30:59.Z"        => "Z"
  "2024-02-29T10:30:59,123Z"     => ""
  "2024-02-29T10:30.5Z"          => ""
  "2024-02-29T10:30Zone"         => "Zone"
  "2024-02-29T10:30Z\u{301}"     => "Z\u{301}"
}

test "a Z is a word by itself before a protected span or a tag" {
  filled = fill("2024-02-29T10:30Zn", 1, [], [Span { start: 17, end: 18 }], valid)
  expect filled[10] == 'T' and filled.ends_with("Zn")
  expect fill_html("2024-02-29T10:30Z<b>one", 1, european, [], valid).contains("Z<b>")
}

test "a T or a Z that stays is left as it's written, and parts the words beside it" {
  options = Options { ..valid, blocked: List.filled_by(60, n => "{n.zero_pad(2)}Z") }
  expect fill("2024-02-29T10:30Z", 1, european, [], options).ends_with("Z")

  filled = fill_html("2024-02-29&#x54;10:30&#90", 1, european, [], options)
  expect filled[10..16] == "&#x54;" and filled.ends_with("&#90")
}

// The key has a letter under each byte of the text: d for a date, t for a time, o for an offset, w
// for another word that's replaced, and a space for what stays.
fn check(filled: Str, text: Str, key: Str) {
  var start = 0
  for part in key.pad_end(text.size).bytes.chunks_by(byte => byte) {
    (fake, real) = (filled[start..start + part.size], text[start..start + part.size])
    expect (fake == real) == (part[0] == ' ')
    if part[0] == 'd' { expect is_date(fake) }
    if part[0] == 't' { expect is_time(fake) }
    if part[0] == 'o' { expect is_offset(fake, last_hour: 13) }
    start += part.size
  }

  expect filled.size == text.size
}

fn check_text(text: Str, key: Str) {
  for seed in 0..seeds { check(fill(text, seed, european, [], valid), text, key) }
}

test "a date and a time become other real ones" {
  check_text("Due 2024-02-29 at 23:59:59.", "www dddddddddd ww tttttttt")
}

test "a timestamp keeps its T and its Z, and its fraction is an ordinary number" {
  text = "2027-01-08T22:00:55.123Z"
  check_text(text, "dddddddddd tttttttt www")
  for seed in 0..seeds {
    filled = fill_partly(text, seed, european, [], valid)
    expect filled.leftovers.is_empty() and filled.text[20..23] == fill(text, seed, european)[20..23]
  }
}

test "any other T or Z is replaced" {
  check_text("2027-01-08T22:00Zone T 22:00Z", "dddddddddd tttttwwww w tttttw")
}

test "a Z stays after a space or any fraction, but only directly after a timestamp" {
  check_text("2024-02-29 10:30:59Z", "dddddddddd tttttttt")
  check_text("2024-02-29T10:30:59,123Z", "dddddddddd tttttttt www")
  check_text("2024-02-29T10:30.5Z", "dddddddddd ttttt w")
  check_text("10:30:59Z", "ttttttttw")
  check_text("2024-02-29 10:30 Z", "dddddddddd ttttt w")
}

test "an offset becomes another, and every number changes" {
  (text, key) = each(
    ("2024-02-29T10:30:59+0000", "dddddddddd tttttttt oooo"),
    ("2024-02-29 10:30:59.123456-08", "dddddddddd tttttttt wwwwww oo"),
    ("2024-02-29T10:30+14:00", "dddddddddd ttttt ooooo"),
    ("2024-02-29 10:30:59 +0100", "dddddddddd tttttttt  oooo"),
    (`<time datetime="2024-02-29T10:30-0330">`, "                dddddddddd ttttt oooo"),
  )

  for seed in 0..seeds {
    filled = if text[0] == '<' {
      fill_html(text, seed, european, [], valid)
    } else {
      fill(text, seed, european, [], valid)
    }

    check(filled, text, key)
    (fakes, reals) = (numbers_in(filled), numbers_in(text))
    for i, real in reals { expect fakes[i] != real }
  }
}

// Returns the highest number that some seed puts at the end of the text, or before its last bytes.
fn highest(text: Str, digits: Int, after: Int = 0) -> Text {
  all = List.filled_by(seeds, seed => fill(text, seed, european, [], valid))
  all.map(filled => "{filled.last_bytes(digits + after)[..digits]}").max() else panic("no seeds")
}

test "a time with seconds isn't an offset, and nor is what's too large or follows no timestamp" {
  check_text("2024-02-29 10:30-11:45:20", "dddddddddd ttttt tttttttt")
  expect highest("2024-02-29 10:30-11:45:20", 2, after: 6) > "14"

  check_text("2024-02-29T10:30+9904", "dddddddddd ttttt wwww")
  check_text("10:30+0100", "ttttt wwww")
  expect highest(each("2024-02-29T10:30+9904", "10:30+0100"), 4) > "1459"
}

test "a number after a time needn't be a second" {
  check_text("10:30:75", "ttttt ww")
  expect List
    .filled_by(seeds, seed => fill("10:30:75", seed, european, [], valid)[6] > '5')
    .has(true)
}

test "dates and times vary with the seed" {
  all = List.filled_by(seeds, seed => fill("2024-03-05 08:09", seed, european, [], valid))
  expect Set.of(all.map(text => "{text[..10]}")).size >= 500
  expect Set.of(all.map(text => "{text[5..7]}")).size >= 10
  expect Set.of(all.map(text => "{text[11..]}")).size >= 500
}

test "the filler doesn't show that a day was late in its month, or a month in its year" {
  dates = List.filled_by(seeds, seed => fill("2024-12-31", seed, [], [], valid))
  expect Set.of(dates.map(date => "{date[5..7]}")) == Set.of(numbers(1, 11))
  expect Set.of(dates.map(date => "{date[8..]}")) == Set.of(numbers(1, 30))

  years = List.filled_by(seeds, seed => "{fill("2024-02-29", seed, [], [], valid)[..4]}")
  expect years.count(year => is_date("{year}-02-29")) < seeds / 3
  expect not years.any(year => year.starts_with("0"))
}

// Returns every filler that some seed gives. Brackets mark what's protected.
fn fillers(marked: Str, blocked: List<Text> = [], options: Options = valid) -> List<Text> {
  (text, protected) = unmarked(marked)
  all = List.filled_by(100, seed => {
    fill_partly(text, seed, [], protected, Options { ..options, blocked }).text
  })

  Set.of(all).keys().sorted()
}

test "the rest of a date or a time suits what's protected" {
  expect fillers(each("2024[-02-29]", "2024-02[-29]", "2[0]00[-02-29]", "2024-01-[31]"))
    .all(is_date)
  expect fillers("20[00-02-29]").all(date => is_date(date) and date != "2000-02-29")
  expect fillers("[2023-1]1-[3]0") == ["2023-10-31", "2023-12-31"]
  expect fillers("1[9:00]") == ["09:00"]
  expect not fillers("[000]1[-01-01]").has("0000-01-01")
}

test "the rest of an offset suits what's protected, even hours of 14" {
  start = "2024-02-29T10:30+"
  expect fillers("[{start}]1[4:00]") == ["{start}04:00"]
  expect fillers("[{start}]0[400]") == ["{start}0400"]
  expect fillers("[{start}14]0[0]") == numbers(1, 5, 1).map(digit => "{start}14{digit}0")
  expect fillers("[{start}]1400", numbers(0, 1359, 4)) == ["{start}1400"]
}

test "a number that has no filler in a real date is left and reported" {
  options = Options { ..valid, blocked: numbers(1, 12) }
  filled = fill_partly("2023-02-15", each(0..50), [], [], options)
  check(filled.text, "2023-02-15", "wwww    ww")
  expect is_date(filled.text)
  expect filled.leftovers.map(left => (left.offset, left.reason)) == [(5, :no_word), (6, :no_word)]
}

test "a month is left where a minute with the same digits can change" {
  options = Options { ..valid, blocked: numbers(1, 12) }
  for seed in 0..seeds {
    filled = fill_partly("2024-03-05 10:03", seed, european, [], options)
    check(filled.text, "2024-03-05 10:03", "wwww    ww ww ww")
    expect is_date(filled.text[..10]) and is_time(filled.text[11..])
    expect filled.leftovers.map(left => (left.offset, left.reason))
      == [(5, :no_word), (6, :no_word)]
  }
}

test "a year and a month make room for the only days that aren't blocked" {
  expect fillers("2023-02-15", numbers(1, 28))
    .all(date => is_date(date) and date.ends_with("02-29"))
  expect fillers("[2023]-01-15[th]", numbers(3, 11) + numbers(1, 30).map(day => "{day}th"))
    == ["2023-12-31th"]
}

test "dates and times count in a page's values" {
  page = `<input type="date" value="2000-02-29"><time datetime="2024-12-31T00:00">`
  key = "                          dddddddddd                  dddddddddd ttttt"
  for seed in 0..seeds {
    check(fill_html(page, seed, european, [], valid), page, key)
    expect fill_html_partly(page, seed, european, [], valid).kept == [Span { start: 13, end: 17 }]
  }
}

test "they count in all else that's filled, and beside a tag" {
  opening = each("<p>", "<!--", "<script>", "<title>", "<svg><![CDATA[", "<a b=", "1<b>")
  filled = fill_html("{opening}2024-02-29T10:30Z", each(0..20), european, [], valid)
  check(filled[opening.size..], "2024-02-29T10:30Z", "dddddddddd ttttt")
}

test "a tag or a comment splits them, and a kept value stays" (seed: Int) {
  page = `2024-<b>02</b>-29 10:<!---->30 <p id="2024-02-29">`
  expect fill_html(page, seed, european, [], valid) == fill_html(page, seed, european)
}

test "so does what a browser drops from text" {
  page = each("2024-02</>-29", "10:</>30", "<svg>10:<![CDATA[30]]>")
  for seed in 0..seeds {
    expect fill_html(page, seed, european, [], valid) == fill_html(page, seed, european)
  }
}

test "a digit on the other side of that doesn't rule out a time" {
  for seed in 0..seeds {
    check(fill_html("1</>10:30", seed, european, [], valid), "1</>10:30", "w   ttttt")
  }
}

test "a tag isn't the space in a timestamp, or before an offset" (seed: Int) {
  between = each("</td><td>", "<b>", "<!---->", `<p title="`)
  expect not fill_html("2024-02-29{between}10:30Z", seed, european, [], valid).ends_with("Z")

  page = "2024-02-29T10:30{between}+0100"
  expect fill_html(page, seed, european, [], valid).last_bytes(4)
    == fill_html(page, seed, european).last_bytes(4)
}

test "a reference counts as its character, even one that has to stay" (seed: Int) {
  filled = fill_html_partly("&#50;024&#45;01-&#51&#49 10&colon;30", seed, european, [], valid)
  shown = html.unescape(filled.text)
  check(shown, "2024-01-31 10:30", "dddddddddd ttttt")
  expect shown[8..10] == "31" and filled.leftovers.map(left => left.offset) == [16, 20]
}

const matching = Options { ..valid, match_repeats: true }

const not_digits = ascii_set_where(byte => byte is not '0'..='9')

fn numbers_in(text: Str) -> List<Text> {
  text.split_in(not_digits).filter(number => number != "").map(number => "{number}")
}

fn check_repeats(filled: Str, text: Str) {
  (fakes, reals) = (numbers_in(filled), numbers_in(text))
  for i, real in reals {
    expect fakes[i] == fakes[try reals.find(real)] and fakes[i] != real
  }
}

test "repeated numbers match across dates, times and the text around them" {
  text = "12 29 31 2024 29:12 00:29:31 2024-02-29T12:02 2024-12-31 2024-02-29 0000"
  key = "ww ww ww wwww ww ww tttttttt dddddddddd ttttt dddddddddd dddddddddd wwww"
  for seed in 0..seeds {
    filled = fill(text, seed, [], [], matching)
    check(filled, text, key)
    check_repeats(filled, text)
    expect filled[..2] is "10" | "11"
    expect fill_html(text, seed, [], [], matching) == filled
  }
}

test "an offset's numbers match their repeats" {
  text = "1000 14 1000-01-14 14:14+14:14 2024-02-29T10:30-1000"
  for seed in 0..seeds {
    filled = fill(text, seed, [], [], matching)
    check(filled, text, "wwww ww dddddddddd ttttt ooooo dddddddddd ttttt oooo")
    check_repeats(filled, text)
  }
}

test "repeats only match by chance unless that's asked for" {
  expect not fillers("2024-03-05 2024-03-05").any(text => text[..10] == text[11..])
}

test "a number's first filler suits what's protected in a later date" {
  for filled in fillers("2024 01 2024[-02-29] [2023-]01[-31]", [], matching) {
    expect is_date(filled[8..18]) and is_date(filled[19..])
    expect filled[..4] == filled[8..12] and filled[5..7] == filled[24..26]
  }
}

test "a repeat gains a leading zero if it can't match otherwise" {
  expect fillers("12 [2024-]12[-01]", numbers(2, 11), matching) == ["01 2024-01-01"]
}

test "a month that's left doesn't keep its number's other repeats from matching" {
  for filled in fillers("05 [2024-]05[-01] 05[:00]", numbers(1, 12), matching) {
    expect filled[..2] == filled[14..16] and is_time(filled[14..])
  }
}

test "repeats differ if no one number suits them all" {
  blocked = numbers(1, 27)
  expect fillers("10[:29] [2023-02-]10", blocked, matching) == ["00:29 2023-02-28"]
}

test "one seed gives a text of dates, words and repeats just this filler" {
  text = "2024-12-05 10:30:59,5 +0530 Lì met Ирина, and LÌ paid 0530."
  expect fill(text, 1, european, [], matching)
    == "7553-07-03 15:59:28,6 +0127 Iç wuc Мотуп, vud IÇ ihek 0127."
}

test "one seed gives a page of dates, references and repeats just this filler" {
  page = `<time datetime="2024-12-05T10:30+01:00">Caf&eacute; 12, CAFÉ 10</time>`
  text = `<time datetime="4057-10-11T21:57+03:57">Uca&#00345; 10, UCAŘ 21</time>`
  expect fill_html_partly(page, 1, european, [], matching)
    == FilledPage { text, leftovers: [], kept: [] }
}
