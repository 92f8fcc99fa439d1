// Tries the rules in NOTES.md on generated texts, as a caller sees them. The characters are few, so
// that alphabets run out, and blocked words and repeats come up often.

import unicode
import ../alphabets { Alphabet, Letter, Sound }
import ../filler { Filled, Options, Span }

table Glyph    | char: Char {
  a            | 'a'
  b            | 'b'
  o            | 'o'
  capital_a    | 'A'
  capital_b    | 'B'
  e_acute      | 'é'
  n_tilde      | 'ñ'
  zhe          | 'ж'
  ya           | 'я'
  han          | '中'
  gothic       | '𐌰'
  seven        | '7'
  arabic_three | '٣'
  space        | ' '
  dash         | '—'
}

data Cell { glyph: Glyph, is_protected: Bool }

fn Cell.is_open_wording(self) -> Bool { not @is_protected and is_alphanumeric(@glyph.char) }

// Digits of every script make one number.
fn Cell.script(self) -> unicode.Script? {
  if unicode.is_digit(@glyph.char) { none } else { unicode.script(@glyph.char) }
}

data Case {
  cells: List<Cell>,
  letters: List<(Glyph, u32, Sound)>,
  blocked: List<(Glyph, Glyph?)>,
  seed: Int,
  match_repeats: Bool,
  width_tolerance_percent: Size,
}

fn Case.original(self) -> Text { Text.from_chars(@cells.map(cell => cell.glyph.char)) }

fn Case.offset(self, index: Int) -> Int { @cells[..index].sum(cell => cell.glyph.char.utf8_size()) }

fn Case.blocked_words(self) -> List<Text> {
  @blocked.map(((first, second)) => {
    if second is some(glyph) { "{first.char}{glyph.char}" } else { "{first.char}" }
  })
}

fn Case.run(self) -> Filled {
  var spans = List<Span>()
  for i, cell in reverse @cells {
    if cell.is_protected { spans.push(Span { start: @offset(i), end: @offset(i + 1) }) }
  }

  letters = @letters.map(((glyph, width, sound)) => Letter { char: glyph.char, width, sound })
  options = Options {
    blocked: @blocked_words(),
    match_repeats: @match_repeats,
    width_tolerance_percent: @width_tolerance_percent,
  }

  filler.fill_partly(@original(), @seed, [Alphabet { letters }], spans, options)
}

fn is_alphanumeric(char: Char) -> Bool { unicode.is_letter(char) or unicode.is_digit(char) }

fn is_same_kind(a: Char, b: Char) -> Bool {
  a.utf8_size() == b.utf8_size()
    and unicode.is_upper(a) == unicode.is_upper(b)
    and unicode.is_digit(a) == unicode.is_digit(b)
    and unicode.script(a) == unicode.script(b)
}

// Returns the indexes of the characters in each word.
fn Case.words(self) -> List<List<Int>> {
  var words = List<List<Int>>()
  for i, cell in @cells {
    if not cell.is_open_wording() { continue }
    if i > 0 and @cells[i - 1].is_open_wording() and @cells[i - 1].script() == cell.script() {
      words[words.size - 1].push(i)
    } else {
      words.push([i])
    }
  }

  words
}

test "each character keeps its offset and its kind, and only open wording changes" (case: Case) {
  filled = case.run()
  chars = filled.text.char_list()
  expect chars.size == case.cells.size and filled == case.run()
  for i, cell in case.cells {
    expect is_same_kind(chars[i], cell.glyph.char)
    if not cell.is_open_wording() { expect chars[i] == cell.glyph.char }
  }
}

test "a character is reported for its shape exactly when the alphabet has no other like it" (
  case: Case,
) {
  filled = case.run()
  var expected = List<(Int, Char)>()
  for i, cell in case.cells {
    char = cell.glyph.char
    has_other = case.letters.any(((other, _, _)) => {
      other.char != char and unicode.is_letter(other.char) and is_same_kind(other.char, char)
    })

    if not cell.is_protected and unicode.is_letter(char) and not has_other {
      expected.push((case.offset(i), char))
    }
  }

  missing = filled.leftovers.filter(leftover => leftover.reason is :no_letter)
  expect missing.map(leftover => (leftover.offset, leftover.char)) == expected
  expect filled.leftovers.all(
    leftover => filled.text[leftover.offset..].starts_with("{leftover.char}")
  )
}

test "a word is new and isn't blocked, or else all of it is reported" (case: Case) {
  filled = case.run()
  original = case.original()
  blocked = case.blocked_words().map(word => unicode.lower(word))
  var fillers = Map<Text, Text>()
  for word in case.words() {
    (start, end) = (case.offset(word[0]), case.offset(word[0] + word.size))
    (real, fake) = (original[start..end], filled.text[start..end])
    reported = filled.leftovers.count(leftover => start <= leftover.offset < end)
    if fake == real {
      expect reported == word.size
    } else {
      expect reported < word.size and not blocked.has(unicode.lower(fake))
    }

    if case.match_repeats and blocked.is_empty() {
      expect fillers.get_or_insert(real, fake) == fake
    }
  }
}

test "a blocked word is only there if all of it is protected, or some is reported" (case: Case) {
  filled = case.run()
  blocked = case.blocked_words().map(word => unicode.lower(word))
  var index = 0
  for word in unicode.split_where(filled.text, char => not is_alphanumeric(char)) {
    end = index + word.char_count()
    if blocked.has(unicode.lower(word)) {
      expect case.cells[index..end].all(cell => cell.is_protected)
        or filled.leftovers.any(left => case.offset(index) <= left.offset < case.offset(end))
    }

    index = end + 1
  }
}

test "any text at all keeps its offsets" (text: Text, seed: Int, blocked: List<Text>) {
  filled = filler.fill_partly(text, seed, [alphabets.latin], [], Options { blocked }).text
  expect unicode.char_indices(filled).map(((at, _)) => at)
    == unicode.char_indices(text).map(((at, _)) => at)
  expect filled.size == text.size
}
