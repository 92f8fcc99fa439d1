// Finds the dates, times and zones in a text. A stamp is any of those. A zone is a timestamp's
// offset from UTC, with its sign, since "offset" here means a place in the text.

import time
import unicode
import ./spans { Span }

pub table Kind | size: Int {
  date         | "2024-02-29".size
  long_time    | "10:30:59".size
  short_time   | "10:30".size
  long_zone    | "+05:30".size
  joined_zone  | "+0530".size
  short_zone   | "+05".size
}

// The time of a timestamp has a `timestamp_end`, which is where that ends, with its fraction.
pub data Stamp { span: Span, kind: Kind, timestamp_end: Int? = none }

pub const last_zone_hour = 14

// Reads from the left, and takes the longest that fits.
pub fn find(text: Str) -> List<Stamp> {
  claim spans.are_in_order(spans_of(result), text)
  claim every stamp in result {
    is_real(stamp, text) and (is_date_or_time_at(stamp.span, text) or is_zone_at(stamp.span, text))
  }

  // A date or a time is only passed over for a stamp that overlaps it, and starts earlier or is
  // longer.
  claim every span: Span {
    if is_date_or_time_at(span, text) {
      any stamp in result { takes_over(stamp.span, span) }
    }
  }

  var found = List<Stamp>(), at = 0, zone_start: Int? = none
  while at < text.size {
    invariant every span: Span {
      if is_date_or_time_at(span, text) and span.start < at {
        any stamp in found { takes_over(stamp.span, span) }
      }
    }

    zone = if zone_start == at { zone_at(text, at) } else { none }
    var stamp = zone else longest_at(text, at) else {
      at += 1
      continue
    }

    if found.last() is some(previous) and are_timestamp(previous, stamp, text) {
      end = end_of_fraction(text, stamp.span.end)
      stamp.timestamp_end = end
      zone_start = if text.get(end) == ' ' { end + 1 } else { end }
    }

    at = stamp.span.end
    found.push(stamp)
  }

  found
}

fn Stamp.new(start: Int, kind: Kind) -> Stamp {
  Stamp { span: Span { start, end: start + kind.size }, kind }
}

fn longest_at(text: Str, start: Int) -> Stamp? {
  claim if result is some(stamp) {
    stamp.span.start == start < stamp.span.end
      and stamp.span.size() == stamp.kind.size
      and is_real(stamp, text)
      and is_date_or_time_at(stamp.span, text)
  }

  claim every other: Span {
    if is_date_or_time_at(other, text) and other.start == start {
      result is some(stamp) and other.end <= stamp.span.end
    }
  }

  if not text[start].is_digit() { return none }
  for kind in [Kind.date, Kind.long_time, Kind.short_time] {
    stamp = Stamp(start, kind)
    if is_real(stamp, text) and stands_apart(stamp.span, text) { return stamp }
  }

  none
}

fn zone_at(text: Str, start: Int) -> Stamp? {
  claim if result is some(zone) {
    zone.span.start == start < zone.span.end and is_real(zone, text) and is_zone_at(zone.span, text)
  }

  for kind in [Kind.long_zone, Kind.joined_zone, Kind.short_zone] {
    zone = Stamp(start, kind)
    if not is_real(zone, text) or has_digit_after(zone.span, text) { continue }
    return if longest_at(text, start + 1)?.kind is some(:date | :long_time) { none } else { zone }
  }

  none
}

// Says whether the text has a real stamp of this kind in its place.
pub fn is_real(stamp: Stamp, text: [u8]) -> Bool {
  written = text.slice(stamp.span.start, stamp.span.end) else return false
  match stamp.kind {
    :date => is_date(written)
    :long_time | :short_time => is_time(written)
    :long_zone | :joined_zone | :short_zone => is_zone(written)
  }
}

fn is_zone(written: [u8]) -> Bool {
  if written.size < Kind.short_zone.size or written[0] is not '+' | '-' { return false }

  minutes = written[3..].strip_prefix(":") else written[3..]
  is_below(written[1..3], last_zone_hour + 1)
    and (written.size == Kind.short_zone.size or minutes.size == 2 and is_below(minutes, 60))
}

fn is_date(written: [u8]) -> Bool {
  written.size == Kind.date.size
    and written[4] == '-'
    and written[7] == '-'
    and written[..4].parse_digits(10) is some(year)
    and written[5..7].parse_digits(10) is some(month)
    and written[8..].parse_digits(10) is some(day)
    and year >= 1
    and time.Date.of(year, month, day) is not none
}

fn is_time(written: [u8]) -> Bool {
  (written.size == Kind.short_time.size or written.size == Kind.long_time.size)
    and is_below(written[..2], 24)
    and written[2] == ':'
    and is_below(written[3..5], 60)
    and (written.size == Kind.short_time.size or written[5] == ':' and is_below(written[6..], 60))
}

fn is_below(digits: [u8], limit: Int) -> Bool {
  digits.parse_digits(10) is some(value) and value < limit
}

fn stands_apart(span: Span, text: Str) -> Bool {
  var earlier = text[..span.start]
  not (earlier.next_back() is some(before) and unicode.is_digit(before))
    and not has_digit_after(span, text)
}

fn has_digit_after(span: Span, text: Str) -> Bool {
  var later = text[span.end..]
  later.next_char() is some(after) and unicode.is_digit(after)
}

// Returns the offset of each T in a timestamp, and of each Z that directly follows one.
pub fn letter_offsets(text: Str, found: [Stamp]) -> Set<Int> {
  claim every at in result { text.get(at) is some('T' | 'Z') }

  var offsets = Set<Int>()
  for stamp in found {
    end = stamp.timestamp_end else continue
    if text[stamp.span.start - 1] == 'T' { offsets.add(stamp.span.start - 1) }
    if text.get(end) == 'Z' { offsets.add(end) }
  }

  offsets
}

fn are_timestamp(first: Stamp, second: Stamp, text: Str) -> Bool {
  first.kind is :date
    and second.kind is :long_time | :short_time
    and second.span.start == first.span.end + 1
    and text[first.span.end] is 'T' | ' '
}

const ascii_digits = ascii_set("0123456789")

// Returns `start` if no fraction starts there.
fn end_of_fraction(text: Str, start: Int) -> Int {
  if text.get(start) is not some('.' | ',') { return start }

  end = text.bytes.skip(start + 1, ascii_digits)
  if end > start + 1 { end } else { start }
}

pub spec fn spans_of(found: [Stamp]) -> [Span] { found.map(stamp => stamp.span) }

spec fn is_date_or_time_at(span: Span, text: Str) -> Bool {
  span.fits(text)
    and text.bytes.slice(span.start, span.end) is some(written)
    and (is_date(written) or is_time(written))
    and stands_apart(span, text)
}

// A zone may take the place of a time such as 05:30, but never that of a longer stamp.
spec fn is_zone_at(span: Span, text: Str) -> Bool {
  span.fits(text)
    and text.bytes.slice(span.start, span.end) is some(written)
    and is_zone(written)
    and not has_digit_after(span, text)
    and every other: Span {
      if is_date_or_time_at(other, text) and other.start == span.start + 1 {
        other.size() <= Kind.short_time.size
      }
    }
}

spec fn takes_over(stamp: Span, other: Span) -> Bool {
  stamp.start < other.start < stamp.end or stamp.start == other.start and other.end <= stamp.end
}
