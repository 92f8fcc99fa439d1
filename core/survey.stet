// What there is to fill in a text.

import ./spans { BadSpan, Span }
import ./stamps { Stamp }
import ./words { Neighbors }

// Each list is in order.
pub data Survey {
  text: Str,
  words: List<Span>,
  stamps: List<Stamp> = [],     // These dates, times and zones have to stay real.
  separators: List<Span> = [],  // Each is a T or a Z that counts as punctuation.
}

pub fn Survey.new(text: Str, protected: [Span], valid_dates: Bool) -> Survey fails BadSpan {
  claim fails == protected.any(span => not span.fits(text))
  claim if succeeds {
    identical(result.text, text) and spans.are_in_order(result.words, text)
  }

  claim if succeeds {
    spans.are_clear_of(result.words, protected + result.separators)
  }

  claim if succeeds {
    words.are_the_words(result.words, text, protected + result.separators)
  }

  claim if succeeds and not valid_dates {
    result.stamps.is_empty() and result.separators.is_empty()
  }

  claim if succeeds and valid_dates { result.stamps == stamps.find(text) }
  claim if succeeds {
    every letter in result.separators {
      letter.end == letter.start + 1 and text.get(letter.start) is some('T' | 'Z')
    }
  }

  all = words.find(text, protected)
  if not valid_dates { return Survey { text, words: all } }

  found = stamps.find(text)
  offsets = stamps.letter_offsets(text, found)
  separators = all.filter(word => word.size() == 1 and offsets.has(word.start))
  Survey { text, words: words.find(text, protected + separators), stamps: found, separators }
}

// Returns what touches the word at this index. `earlier` is all that comes before it.
pub fn Survey.neighbors(self, index: Int, earlier: Str) -> Neighbors {
  word = @words[index]
  passed = @separators.partition_point(separator => separator.start < word.start)
  start = @separators.get(passed - 1)?.end else 0
  end = @separators.get(passed)?.start else @text.size
  next = min(@words.get(index + 1)?.start else end, end)
  words.neighbors(earlier[start..], @text[word.end..next], is_last_word: next == end)
}

pub fn Survey.stamp_at(self, at: Int) -> Stamp? {
  claim if result is not none { spans.covers(stamps.spans_of(@stamps), at) }

  stamp = try @stamps.get(@stamps.partition_point(other => other.span.end <= at))
  if stamp.span.start <= at { stamp } else { none }
}

// Only a bug could make this panic, and then no filler is better than one with a false date.
pub fn Survey.check_stamps(self, filled: [u8]) {
  claim every stamp in @stamps { stamps.is_real(stamp, filled) }

  if not @stamps.all(stamp => stamps.is_real(stamp, filled)) { panic("filler keeps dates real") }
}
