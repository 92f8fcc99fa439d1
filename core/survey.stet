// What there is to fill in a text.

import ./spans { BadSpan, Span }
import ./stamps
import ./words { Neighbors }

// Each list is in order.
pub data Survey {
  text: Str,
  words: List<Span>,
  stamps: List<Span> = [],  // These dates and times have to stay real.
  separators: List<Span> = [],  // Each is a T or a Z that counts as punctuation.
  fixed: Set<Int> = Set(),  // In a page, no substitute fits the stamps' digits at these offsets.
}

pub fn Survey.new(text: Str, protected: [Span], valid_dates: Bool) -> Survey fails BadSpan {
  all = words.find(text, protected)
  if not valid_dates { return Survey { text, words: all } }

  found = stamps.find(text)
  offsets = stamps.letter_offsets(text, found)
  separators = all.filter(word => word.size() == 1 and offsets.has(word.start))
  Survey { text, words: words.find(text, protected + separators), stamps: found, separators }
}

// Returns what touches the word at this index. `earlier` is all that comes before it.
pub fn Survey.neighbors(self, index: Int, earlier: Str) -> Neighbors {
  word = @words[index]
  passed = @separators.partition_point(separator => separator.start < word.start)
  start = @separators.get(passed - 1)?.end else 0
  end = @separators.get(passed)?.start else @text.size
  next = min(@words.get(index + 1)?.start else end, end)
  words.neighbors(earlier[start..], @text[word.end..next], is_last_word: next == end)
}

pub fn Survey.stamp_at(self, at: Int) -> Span? {
  stamp = try @stamps.get(@stamps.partition_point(other => other.end <= at))
  if stamp.start <= at { stamp } else { none }
}
