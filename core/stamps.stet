// Finds the dates and times in a text. A stamp is either one.

import time
import unicode
import ./spans { Span }

pub const date_size = "2024-02-29".size
const long_time_size = "10:30:59".size
const short_time_size = "10:30".size

// Reads from the left, and takes the longest that fits.
pub fn find(text: Str) -> List<Span> {
  claim spans.are_in_order(result, text) and every stamp in result { is_stamp(stamp, text) }

  // One is only passed over for another that overlaps it, and starts earlier or is longer.
  claim every span: Span {
    if is_stamp(span, text) {
      any stamp in result { takes_over(stamp, span) }
    }
  }

  var found = List<Span>(), at = 0
  while at < text.size {
    invariant every span: Span {
      if is_stamp(span, text) and span.start < at {
        any stamp in found { takes_over(stamp, span) }
      }
    }

    if longest_at(text, at) is some(stamp) {
      found.push(stamp)
      at = stamp.end
    } else {
      at += 1
    }
  }

  found
}

fn longest_at(text: Str, start: Int) -> Span? {
  claim if result is some(stamp) {
    stamp.start == start < stamp.end and stamp.fits(text) and is_stamp(stamp, text)
  }

  claim every other: Span {
    if is_stamp(other, text) and other.start == start {
      result is some(stamp) and other.end <= stamp.end
    }
  }

  if not text[start].is_digit() { return none }
  for size in [date_size, long_time_size, short_time_size] {
    span = Span { start, end: start + size }
    if is_real(span, text) and stands_apart(span, text) { return span }
  }

  none
}

pub fn is_real(span: Span, text: [u8]) -> Bool {
  text.slice(span.start, span.end) is some(written) and (is_date(written) or is_time(written))
}

fn is_date(written: [u8]) -> Bool {
  written.size == date_size
    and written[4] == '-'
    and written[7] == '-'
    and written[..4].parse_digits(10) is some(year)
    and written[5..7].parse_digits(10) is some(month)
    and written[8..].parse_digits(10) is some(day)
    and year >= 1
    and time.Date.of(year, month, day) is not none
}

fn is_time(written: [u8]) -> Bool {
  (written.size == short_time_size or written.size == long_time_size)
    and is_below(written[..2], 24)
    and written[2] == ':'
    and is_below(written[3..5], 60)
    and (written.size == short_time_size or written[5] == ':' and is_below(written[6..], 60))
}

fn is_below(digits: [u8], limit: Int) -> Bool {
  digits.parse_digits(10) is some(value) and value < limit
}

fn stands_apart(span: Span, text: Str) -> Bool {
  var earlier = text[..span.start], later = text[span.end..]
  not (earlier.next_back() is some(before) and unicode.is_digit(before))
    and not (later.next_char() is some(after) and unicode.is_digit(after))
}

// Returns the offset of each T that's all that stands between a date and a time, and of each Z that
// directly follows such a time or its fraction of a second.
pub fn letter_offsets(text: Str, found: [Span]) -> Set<Int> {
  claim every at in result { text.get(at) is some('T' | 'Z') }

  var offsets = Set<Int>()
  for i, first in found {
    second = found.get(i + 1) else break
    is_joined = second.start == first.end + 1 and text[first.end] == 'T'
    if not is_joined or first.size() != date_size or second.size() == date_size { continue }

    offsets.add(first.end)
    end = end_with_fraction(text, second)
    if text.get(end) == 'Z' { offsets.add(end) }
  }

  offsets
}

const ascii_digits = ascii_set("0123456789")

fn end_with_fraction(text: Str, stamp: Span) -> Int {
  if stamp.size() != long_time_size or text.get(stamp.end) != '.' { return stamp.end }
  end = text.bytes.skip(stamp.end + 1, ascii_digits)
  if end > stamp.end + 1 { end } else { stamp.end }
}

spec fn is_stamp(span: Span, text: Str) -> Bool {
  span.fits(text) and is_real(span, text) and stands_apart(span, text)
}

spec fn takes_over(stamp: Span, other: Span) -> Bool {
  stamp.start < other.start < stamp.end or stamp.start == other.start and other.end <= stamp.end
}
