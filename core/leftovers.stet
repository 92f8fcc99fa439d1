// Lists the wording that's still in a filled text.

part of filler

// This looks at the filled text itself, so a word is reported whatever the reason that it was left.
fn leftovers_in(filled: [u8], text: Str, found: [Span], palette: Palette) -> List<Leftover> {
  proved require spans.are_in_order(found, text), filled.size == text.size
  claim are_in_order(result)
  claim every leftover in result {
    any word in found { is_due(leftover, word, filled, text, palette) }
  }

  claim every word in found { has_all_due(result, word, filled, text, palette) }

  var leftovers = List<Leftover>()
  for i, word in found {
    invariant every leftover in leftovers { i > 0 and leftover.offset < found[i - 1].end }

    leftovers.append(leftovers_in_word(filled, text, word, palette))
  }

  leftovers
}

fn leftovers_in_word(filled: [u8], text: Str, word: Span, palette: Palette) -> List<Leftover> {
  proved require word.fits(text), filled.size == text.size
  claim are_in_order(result)
  claim every leftover in result { is_due(leftover, word, filled, text, palette) }
  claim has_all_due(result, word, filled, text, palette)

  is_whole_word_left = filled[word.start..word.end] == text.bytes[word.start..word.end]
  var leftovers = List<Leftover>(), offset = word.start
  while offset < word.end {
    invariant are_in_order(leftovers) and every leftover in leftovers { leftover.offset < offset }

    char = utf8.decode(text, offset)
    if not palette.has_substitute(char) {
      leftovers.push(Leftover { offset, char, reason: :no_letter })
    } else if is_whole_word_left {
      leftovers.push(Leftover { offset, char, reason: :no_word })
    }

    offset += char.utf8_size()
  }

  leftovers
}

// The leftover is a character of this word, and it has the right reason.
spec fn is_due(leftover: Leftover, word: Span, filled: [u8], text: [u8], palette: Palette) -> Bool {
  word.start <= leftover.offset < word.end
    and char_at(text, leftover.offset) == leftover.char
    and (leftover.reason is :no_letter) == palette.is_stuck(leftover.char)
    and (leftover.reason is :no_letter or is_left(word, filled, text))
}

spec fn has_all_due(
  leftovers: [Leftover],
  word: Span,
  filled: [u8],
  text: [u8],
  palette: Palette,
) -> Bool {
  every at in word.start..word.end {
    if char_at(text, at) is some(char) and (is_left(word, filled, text) or palette.is_stuck(char)) {
      is_reported(at, leftovers)
    }
  }
}
