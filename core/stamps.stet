// Finds the dates, times and zones in a text. A stamp is any of those. A zone is a timestamp's
// offset from UTC, with its sign, since "offset" here means a place in the text.

import time
import unicode
import ./spans { Span }

pub const date_size = "2024-02-29".size
const long_time_size = "10:30:59".size
const short_time_size = "10:30".size
pub const joined_zone_size = "+0530".size

pub const last_zone_hour = 14

// Reads from the left, and takes the longest that fits.
pub fn find(text: Str) -> List<Span> {
  claim spans.are_in_order(result, text)
  claim every stamp in result { is_date_or_time_at(stamp, text) or is_zone_at(stamp, text) }

  // A date or a time is only passed over for a stamp that overlaps it, and starts earlier or is
  // longer.
  claim every span: Span {
    if is_date_or_time_at(span, text) {
      any stamp in result { takes_over(stamp, span) }
    }
  }

  var found = List<Span>(), at = 0, zone_start: Int? = none
  while at < text.size {
    invariant every span: Span {
      if is_date_or_time_at(span, text) and span.start < at {
        any stamp in found { takes_over(stamp, span) }
      }
    }

    zone = if zone_start == at { zone_at(text, at) } else { none }
    stamp = zone else longest_at(text, at) else {
      at += 1
      continue
    }

    if found.last() is some(previous) and timestamp_end(text, previous, stamp) is some(end) {
      zone_start = if text.get(end) == ' ' { end + 1 } else { end }
    }

    found.push(stamp)
    at = stamp.end
  }

  found
}

fn longest_at(text: Str, start: Int) -> Span? {
  claim if result is some(stamp) {
    stamp.start == start < stamp.end and stamp.fits(text) and is_date_or_time_at(stamp, text)
  }

  claim every other: Span {
    if is_date_or_time_at(other, text) and other.start == start {
      result is some(stamp) and other.end <= stamp.end
    }
  }

  if not text[start].is_digit() { return none }
  for size in [date_size, long_time_size, short_time_size] {
    span = Span { start, end: start + size }
    if is_date_or_time(span, text) and stands_apart(span, text) { return span }
  }

  none
}

fn zone_at(text: Str, start: Int) -> Span? {
  claim if result is some(zone) { zone.start == start < zone.end and is_zone_at(zone, text) }

  for size in ["+05:30".size, joined_zone_size, "+05".size] {
    span = Span { start, end: start + size }
    if not is_zone(span, text) or has_digit_after(span, text) { continue }

    other = longest_at(text, start + 1)
    return if other is some(stamp) and stamp.size() > short_time_size { none } else { span }
  }

  none
}

pub fn is_real(span: Span, text: [u8]) -> Bool {
  is_date_or_time(span, text) or is_zone(span, text)
}

fn is_date_or_time(span: Span, text: [u8]) -> Bool {
  text.slice(span.start, span.end) is some(written) and (is_date(written) or is_time(written))
}

fn is_zone(span: Span, text: [u8]) -> Bool {
  written = text.slice(span.start, span.end) else return false
  if written.size < "+05".size or not is_sign(written[0]) { return false }

  minutes = written[3..].strip_prefix(":") else written[3..]
  is_below(written[1..3], last_zone_hour + 1)
    and (written.size == "+05".size or minutes.size == 2 and is_below(minutes, 60))
}

pub fn is_sign(byte: u8) -> Bool { byte is '+' | '-' }

fn is_date(written: [u8]) -> Bool {
  written.size == date_size
    and written[4] == '-'
    and written[7] == '-'
    and written[..4].parse_digits(10) is some(year)
    and written[5..7].parse_digits(10) is some(month)
    and written[8..].parse_digits(10) is some(day)
    and year >= 1
    and time.Date.of(year, month, day) is not none
}

fn is_time(written: [u8]) -> Bool {
  (written.size == short_time_size or written.size == long_time_size)
    and is_below(written[..2], 24)
    and written[2] == ':'
    and is_below(written[3..5], 60)
    and (written.size == short_time_size or written[5] == ':' and is_below(written[6..], 60))
}

fn is_below(digits: [u8], limit: Int) -> Bool {
  digits.parse_digits(10) is some(value) and value < limit
}

fn stands_apart(span: Span, text: Str) -> Bool {
  var earlier = text[..span.start]
  not (earlier.next_back() is some(before) and unicode.is_digit(before))
    and not has_digit_after(span, text)
}

fn has_digit_after(span: Span, text: Str) -> Bool {
  var later = text[span.end..]
  later.next_char() is some(after) and unicode.is_digit(after)
}

// Returns the offset of each T in a timestamp, and of each Z that directly follows one.
pub fn letter_offsets(text: Str, found: [Span]) -> Set<Int> {
  claim every at in result { text.get(at) is some('T' | 'Z') }

  var offsets = Set<Int>()
  for i, first in found {
    second = found.get(i + 1) else break
    end = timestamp_end(text, first, second) else continue
    if text[first.end] == 'T' { offsets.add(first.end) }
    if text.get(end) == 'Z' { offsets.add(end) }
  }

  offsets
}

const ascii_digits = ascii_set("0123456789")

// If a stamp and the next are the date and the time of a timestamp, this returns where that ends,
// with its fraction.
fn timestamp_end(text: Str, first: Span, second: Span) -> Int? {
  is_joined = second.start == first.end + 1 and text[first.end] is 'T' | ' '
  if not is_joined or first.size() != date_size or second.size() == date_size { return none }
  if text.get(second.end) is not some('.' | ',') { return second.end }

  end = text.bytes.skip(second.end + 1, ascii_digits)
  if end > second.end + 1 { end } else { second.end }
}

spec fn is_date_or_time_at(span: Span, text: Str) -> Bool {
  span.fits(text) and is_date_or_time(span, text) and stands_apart(span, text)
}

// A zone may take the place of a time such as 05:30, but never that of a longer stamp.
spec fn is_zone_at(span: Span, text: Str) -> Bool {
  span.fits(text)
    and is_zone(span, text)
    and not has_digit_after(span, text)
    and every other: Span {
      if is_date_or_time_at(other, text) and other.start == span.start + 1 {
        other.size() <= short_time_size
      }
    }
}

spec fn takes_over(stamp: Span, other: Span) -> Bool {
  stamp.start < other.start < stamp.end or stamp.start == other.start and other.end <= stamp.end
}
