// Tries the option for valid dates on examples, as a caller sees it.

import ../alphabets
import ../filler { Options, Span, fill, fill_html, fill_partly }

const ready = [alphabets.latin, alphabets.cyrillic, alphabets.greek]
const valid = Options { valid_dates: true }
const seeds = 1_000

test "without the option, the filler is as it was" {
  expect fill("2024-02-29T10:30", 1, ready) == "7553-92-68E56:59"
}

test "what isn't a date or a time gets the same filler with the option" {
  text = "2023-02-29 1900-02-29 0000-01-01 12024-01-01 29/02/2024 24:00 9:30"
  for seed in 0..seeds {
    expect fill(text, seed, ready, [], valid) == fill(text, seed, ready)
  }
}

// With no alphabet, every letter is reported unless it counts as punctuation.
fn wording_in(text: Str) -> Text {
  Text.from_chars(fill_partly(text, 1, [], [], valid).leftovers.map(leftover => leftover.char))
}

test wording_in {
  "2024-02-29T10:30Z"            => ""
  "2024-02-29T10:30:59Z."        => ""
  "2024-02-29T10:30:59.123456Z7" => ""
  "2024-02-29t10:30Z"            => "tZ"
  "2024-02-29T10:30z"            => "z"
  "2024-02-29 10:30Z"            => "Z"
  "2024-02-29T 10:30Z"           => "TZ"
  "2024-02-29TT10:30Z"           => "TTZ"
  "2023-02-29T10:30Z"            => "TZ"
  "2024-02-29T24:00Z"            => "TZ"
  "2024-02-29T2024-02-29Z"       => "TZ"
  "10:30T10:30Z"                 => "TZ"
  "2024-02-29T10:30:75Z"         => "Z"
  "2024-02-29T10:30:59.Z"        => "Z"
  "2024-02-29T10:30:59,123Z"     => "Z"
  "2024-02-29T10:30.5Z"          => "Z"
  "2024-02-29T10:30Zone"         => "Zone"
  "2024-02-29T10:30Z\u{301}"     => "Z\u{301}"
}

test "a Z is a word by itself before a protected span or a tag" {
  filled = fill("2024-02-29T10:30Zn", 1, [], [Span { start: 17, end: 18 }], valid)
  expect filled[10] == 'T' and filled.ends_with("Zn")
  expect fill_html("2024-02-29T10:30Z<b>one", 1, ready, [], valid).contains("Z<b>")
}

test "a T or a Z that stays is left as it's written, and parts the words beside it" {
  options = Options { ..valid, blocked: List.filled_by(60, n => "{n.zero_pad(2)}Z") }
  expect fill("2024-02-29T10:30Z", 1, ready, [], options).ends_with("Z")

  filled = fill_html("2024-02-29&#x54;10:30&#90", 1, ready, [], options)
  expect filled[10..16] == "&#x54;" and filled.ends_with("&#90")
}
