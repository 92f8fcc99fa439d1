// Says again what README.md calls a date, a time and an offset, and shares no code with the
// package.

import ../../filler { Span }

fn pattern(text: Str) -> Text {
  Text.from_chars(text.char_list().map(char => if char is '0'..='9' { '9' } else { char }))
}

pub fn is_date(text: Str) -> Bool {
  if pattern(text) != "9999-99-99" { return false }
  [year, month, day] = text.split('-').filter_map(part => part.to_int()) else return false
  is_leap = year % 4 == 0 and (year % 100 != 0 or year % 400 == 0)
  lengths = [31, if is_leap { 29 } else { 28 }, 31, 30, 31, 30, 31, 31, 30, 31, 30, 31]
  year >= 1 and 1 <= month <= 12 and 1 <= day <= lengths[month - 1]
}

pub fn is_time(text: Str) -> Bool {
  numbers = text.split(':').filter_map(part => part.to_int())
  pattern(text) is "99:99" | "99:99:99" and numbers[0] <= 23 and numbers.all(n => n <= 59)
}

// The text leaves out the offset's sign.
pub fn is_offset(text: Str, last_hour: Int = 14) -> Bool {
  digits = text.replace(":", "").pad_end(4, '0')
  pattern(text) is "99" | "9999" | "99:99" and digits[..2] <= "{last_hour}" and digits[2..] <= "59"
}

// Returns the numbers from the first to the last, each with this many digits.
pub fn numbers(first: Int, last: Int, digits: Int = 2) -> List<Text> {
  List.filled_by(last - first + 1, i => (first + i).zero_pad(digits))
}

// Takes the brackets out of a text, and returns the spans that they stood around.
pub fn unmarked(marked: Str) -> (Text, List<Span>) {
  var text = "", spans = List<Span>(), start = 0
  for char in marked.chars {
    match char {
      '[' => start = text.size
      ']' => spans.push(Span { start, end: text.size })
      else => text.push_char(char)
    }
  }

  (text, spans)
}
