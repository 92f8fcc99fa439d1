// Finds the dates and times in a text. A stamp is either one.

import time
import unicode
import ./spans { Span }

pub const date_size = "2024-02-29".size
const long_time_size = "10:30:59".size
const short_time_size = "10:30".size

// Reads from the left, and takes the longest that fits.
pub fn find(text: Str) -> List<Span> {
  var found = List<Span>(), at = 0
  while at < text.size {
    if longest_at(text, at) is some(stamp) {
      found.push(stamp)
      at = stamp.end
    } else {
      at += 1
    }
  }

  found
}

fn longest_at(text: Str, start: Int) -> Span? {
  if not text[start].is_digit() { return none }
  for size in [date_size, long_time_size, short_time_size] {
    span = Span { start, end: start + size }
    if is_real(span, text) and stands_apart(span, text) { return span }
  }

  none
}

pub fn is_real(span: Span, text: [u8]) -> Bool {
  text.slice(span.start, span.end) is some(written) and (is_date(written) or is_time(written))
}

fn is_date(written: [u8]) -> Bool {
  written.size == date_size
    and written[4] == '-'
    and written[7] == '-'
    and written[..4].parse_digits(10) is some(year)
    and written[5..7].parse_digits(10) is some(month)
    and written[8..].parse_digits(10) is some(day)
    and year >= 1
    and time.Date.of(year, month, day) is not none
}

fn is_time(written: [u8]) -> Bool {
  (written.size == short_time_size or written.size == long_time_size)
    and is_below(written[..2], 24)
    and written[2] == ':'
    and is_below(written[3..5], 60)
    and (written.size == short_time_size or written[5] == ':' and is_below(written[6..], 60))
}

fn is_below(digits: [u8], limit: Int) -> Bool {
  digits.parse_digits(10) is some(value) and value < limit
}

fn stands_apart(span: Span, text: Str) -> Bool {
  var earlier = text[..span.start], later = text[span.end..]
  not (earlier.next_back() is some(before) and unicode.is_digit(before))
    and not (later.next_char() is some(after) and unicode.is_digit(after))
}
