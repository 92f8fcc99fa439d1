// What a number may become, if a date, a time or a zone is to stay real.

import time

pub const leap_year = 2000
pub const common_year = 2001

pub type Values =
  | unlimited  // This is for a repeat outside any date or time.
  | years
  | leap_years
  | months_with(Int)  // These have at least this many days in every year.
  | days_up_to(Int)
  | up_to(Int)
  | zones_up_to(Int)  // These have hours up to this, and then minutes, as 0530 does.

pub fn Values.has(self, value: Int) -> Bool {
  match self {
    :unlimited => true
    :years => value >= 1
    :leap_years => value >= 1 and time.days_in_month(value, 2) == 29
    :months_with(days) => 1 <= value <= 12 and time.days_in_month(common_year, value) >= days
    :days_up_to(last) => 1 <= value <= last
    :up_to(last) => value <= last
    :zones_up_to(last_hour) => value / 100 <= last_hour and value % 100 < 60
  }
}

// A protected span can split a number such as a year, so a word may be just some of its digits.
// With n in the word's place, the whole number is `rest + scale * n`.
pub data Limit { values: Values, rest: Int = 0, scale: Int = 1 }

pub fn Limit.allows(self, filler: Str) -> Bool {
  filler.parse_digits(10) is some(n) and @values.has(@rest + @scale * n)
}

// Says whether a leading zero is usual here.
pub fn Limit.is_padded(self) -> Bool { @values is not :unlimited | :years | :leap_years }
