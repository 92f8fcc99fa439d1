// Tries the rules in NOTES.md on generated texts, as a caller sees them. Each theme has few
// characters, so that alphabets run out, and blocked words and repeats come up often. The helpers
// here say again what NOTES.md does, and share no code with the package.

import unicode
import ../../alphabets { Alphabet, Letter, Sound }
import ../../filler { Filled, Options, Span }

table Theme | chars: Str {
  scripts   | "aboABéñжя中𐌰7٣ —"
  plain     | "aoAObB7 "
  accents   | "aeAEéÉáÁ\u{301}\u{323} "
  invisible | "aoAO7\u{ad}\u{200d} "
  german    | "sSaAßẞſéÉ "
  turkish   | "iIıİaAéÉ "
  greek     | "σςΣοΟαΑ "
  signs     | "aoAO7²³ᵃᵇ "
  strokes   | "oOlLøØóÓłŁđ\u{301} "
  voiced    | "かがきぎ\u{3099}\u{309a} "
  subscript | "αάιΑΙᾳἀ "
}

// Chooses one of a theme's characters, counting around as often as it takes.
type Pick = Int where 0 <= it < 120

fn Theme.char(self, pick: Pick) -> Char {
  chars = @chars.char_list()
  chars[pick % chars.size]
}

// An echo repeats the last few characters after a space, as they are or in another case.
type Echo = same | upper | lower
type Piece = open(Pick) | pair(Pick, Pick) | protected(Pick) | echo(Echo, Pick)

data Recipe {
  pieces: List<Piece>,
  letters: List<(Pick, u32, Sound)>,
  lists_every_letter: Bool,
  blocked: List<(Pick, Pick?, Pick?)>,
  seed: Int,
  match_repeats: Bool,
  width_tolerance_percent: Size,
}

data Cell { char: Char, is_protected: Bool = false }
data Case { cells: List<Cell>, letters: List<Letter>, seed: Int, options: Options }

fn Recipe.case(self, theme: Theme) -> Case {
  var cells = List<Cell>()
  for piece in @pieces {
    match piece {
      :open(pick) => cells.push(Cell { char: theme.char(pick) })
      :pair(a, b) => cells.append([Cell { char: theme.char(a) }, Cell { char: theme.char(b) }])
      :protected(pick) => cells.push(Cell { char: theme.char(pick), is_protected: true })
      :echo(echo, pick) => {
        again = cells.last_items(1 + pick % 4).map(cell => Cell { char: echo.of(cell.char) })
        cells.push(Cell { char: ' ' })
        cells.append(again)
      }
    }
  }

  var letters =
    @letters.map(((pick, width, sound)) => Letter { char: theme.char(pick), width, sound })
  if @lists_every_letter {
    letters.append(Alphabet(_ => 1, syllables: theme.chars).letters)
  }

  blocked = @blocked.map(((first, second, third)) => {
    picks: List<Pick?> = [first, second, third]
    Text.from_chars(picks.filter_map(pick => theme.char(try pick)))
  })

  options = Options {
    blocked,
    match_repeats: @match_repeats,
    width_tolerance_percent: @width_tolerance_percent,
  }

  Case { cells, letters, seed: @seed, options }
}

fn Echo.of(self, char: Char) -> Char {
  match self {
    :same => char
    :upper => unicode.upper_char(char)
    :lower => unicode.lower_char(char)
  }
}

fn Case.original(self) -> Text { Text.from_chars(@cells.map(cell => cell.char)) }

fn Case.offset(self, index: Int) -> Int { @cells[..index].sum(cell => cell.char.utf8_size()) }

fn Case.spans(self) -> List<Span> {
  var spans = List<Span>()
  for i, cell in reverse @cells {
    if cell.is_protected { spans.push(Span { start: @offset(i), end: @offset(i + 1) }) }
  }

  spans
}

fn Case.run(self) -> Filled {
  filler.fill_partly(@original(), @seed, [Alphabet { letters: @letters }], @spans(), @options)
}

fn is_accent(char: Char) -> Bool {
  char is '\u{301}' | '\u{313}' | '\u{323}' | '\u{345}' | '\u{3099}' | '\u{309a}'
}

fn is_invisible(char: Char) -> Bool { char is '\u{ad}' | '\u{200d}' }

fn is_sign(char: Char) -> Bool { char is '²' | '³' | 'ᵃ' | 'ᵇ' }

fn is_gap(char: Char) -> Bool { char is ' ' | '—' }

fn Cell.is_open_wording(self) -> Bool {
  not @is_protected and not is_gap(@char) and not is_invisible(@char)
}

fn is_same_kind(a: Char, b: Char) -> Bool {
  a.utf8_size() == b.utf8_size()
    and unicode.category(a) == unicode.category(b)
    and unicode.script(a) == unicode.script(b)
}

// A reader takes two words for the same if this is.
fn reading(word: Str) -> Text {
  unicode.nfd(
    word.char_list()
      .map(char => match char {
        'ß' | 'ẞ' => "ss"
        'ſ' => "s"
        'ς' => "σ"
        'ᾳ' | 'ᾼ' => "αι"
        'ı' | 'İ' => "i"
        else => if is_invisible(char) { "" } else { "{unicode.lower_char(char)}" }
      })
      .join("")
  )
}

fn without_accents(word: Str) -> Text {
  letters = unicode.nfd(word).char_list().filter(char => not is_accent(char))
  reading(Text.from_chars(letters)).replace("ø", "o").replace("ł", "l").replace("đ", "d")
}

// They're the same word, or they have the same letters under their accents.
fn read_alike(a: Str, b: Str) -> Bool {
  reading(a) == reading(b) or without_accents(a) != "" and without_accents(a) == without_accents(b)
}

// The word reads like an entry as it's written, or like the longest word of one.
fn Case.blocks(self, word: Str) -> Bool {
  @options.blocked.any(entry => {
    words = unicode.split_where(entry, is_gap)
    longest = words.max_by(part => part.char_list().count(char => not is_invisible(char)))
    read_alike(word, entry) or read_alike(word, longest else "")
  })
}

// Returns the letters that the alphabet has in this character's shape, including itself.
fn Case.letters_like(self, char: Char) -> List<Char> {
  @letters.map(letter => letter.char).filter(other => is_same_kind(other, char))
}

fn Case.has_substitute(self, char: Char) -> Bool {
  unicode.is_digit(char)
    or @letters_like(char).any(other => reading("{other}") != reading("{char}"))
}

// Digits of every script make one number, and an accent belongs to the letter before it. A sign
// belongs to neither.
fn continues(first: Char, char: Char) -> Bool {
  if is_sign(first) != is_sign(char) { return false }
  if unicode.is_digit(first) { return unicode.is_digit(char) }
  is_accent(char) or not unicode.is_digit(char) and unicode.script(char) == unicode.script(first)
}

// `start` and `end` count bytes. `before` and `after` are the filled text that touches the word.
data Word { start: Int, end: Int, real: Text, fake: Text, before: Text, after: Text }

fn Case.words(self, filled: Str) -> List<Word> {
  var ranges = List<(Int, Int)>()
  for i, cell in @cells {
    if not cell.is_open_wording() { continue }
    if ranges.last() is some((first, end))
        and end == i
        and continues(@cells[first].char, cell.char) {
      ranges[ranges.size - 1] = (first, i + 1)
    } else {
      ranges.push((i, i + 1))
    }
  }

  original = @original()
  ranges.map(range => {
    (start, end) = (@offset(range.0), @offset(range.1))
    Word {
      start,
      end,
      real: original[start..end],
      fake: filled[start..end],
      before: unicode.split_suffix_where(filled[..start], char => not is_gap(char)).1,
      after: unicode.split_prefix_where(filled[end..], char => not is_gap(char)).0,
    }
  })
}

// Whether the blocklist forbids this filler for the word, alone or with what the word touches.
fn Case.forbids(self, word: Word, fake: Str) -> Bool {
  @blocks(fake) or @blocks("{word.before}{fake}{word.after}")
}

test "each character keeps its offset and its kind, and only open wording changes" (
  recipe: Recipe,
) {
  for theme in Theme.all {
    case = recipe.case(theme)
    filled = case.run()
    chars = filled.text.char_list()
    expect chars.size == case.cells.size and filled == case.run()
    for i, cell in case.cells {
      expect is_same_kind(chars[i], cell.char)
      if not cell.is_open_wording() { expect chars[i] == cell.char }
    }
  }
}

test "a character is reported for its shape exactly when the alphabet has no other like it" (
  recipe: Recipe,
) {
  for theme in Theme.all {
    case = recipe.case(theme)
    filled = case.run()
    var expected = List<(Int, Char)>()
    for i, cell in case.cells {
      if cell.is_open_wording() and not case.has_substitute(cell.char) {
        expected.push((case.offset(i), cell.char))
      }
    }

    missing = filled.leftovers.filter(leftover => leftover.reason is :no_letter)
    expect missing.map(leftover => (leftover.offset, leftover.char)) == expected
    expect filled.leftovers.all(
      leftover => filled.text[leftover.offset..].starts_with("{leftover.char}")
    )
  }
}

test "a word is new and isn't blocked, or else all of it is reported" (recipe: Recipe) {
  for theme in Theme.all {
    case = recipe.case(theme)
    filled = case.run()
    for word in case.words(filled.text) {
      reported = filled.leftovers.count(leftover => word.start <= leftover.offset < word.end)
      if read_alike(word.fake, word.real) {
        expect word.fake == word.real and reported == word.real.char_count()
      } else {
        expect reported < word.real.char_count() and not case.blocks(word.fake)
      }
    }
  }
}

test "a blocked word is only there if none of it is open, or some is reported" (recipe: Recipe) {
  for theme in Theme.all {
    case = recipe.case(theme)
    filled = case.run()
    var index = 0
    for word in unicode.split_where(filled.text, is_gap) {
      end = index + word.char_count()
      if case.blocks(word) {
        expect case.cells[index..end].all(cell => not cell.is_open_wording())
          or filled.leftovers.any(left => case.offset(index) <= left.offset < case.offset(end))
      }

      index = end + 1
    }
  }
}

// Returns everything that the alphabet can spell in the word's shape. A long word has too many ways
// to place its accents, so it only gets some of those for each row of letters.
fn Case.spellings(self, word: Str) -> List<Text> {
  var spellings: List<Text> = [""]
  for char in word.chars {
    choices = if unicode.is_digit(char) {
      (if char == '7' { "0123456789" } else { "٠١٢٣٤٥٦٧٨٩" }).char_list()
    } else if @has_substitute(char) {
      Set.of(@letters_like(char)).keys()
    } else {
      [char]
    }

    spellings = spellings.flat_map(start => choices.map(choice => "{start}{choice}"))
    if spellings.size > 1_000 {
      spellings =
        spellings.group_by(without_accents).values().flat_map(alike => copy alike.first_items(2))
    }
  }

  spellings
}

test "a word is only left if every spelling reads like it or is blocked" (recipe: Recipe) {
  for theme in Theme.all {
    case = recipe.case(theme)
    for word in case.words(case.run().text) {
      if word.fake != word.real { continue }
      for fake in case.spellings(word.real) {
        expect read_alike(fake, word.real) or case.forbids(word, fake)
      }
    }
  }
}

// Whether two words differ only in their capitals, and not in the size of any character.
fn is_same_but_for_case(a: Str, b: Str) -> Bool {
  unicode.equals_no_case(a, b)
    and a.char_list().map(char => char.utf8_size()) == b.char_list().map(char => char.utf8_size())
}

// Returns the first word's filler in the repeat's capitals, or none if the alphabet can't spell it.
fn Case.recased(self, first: Word, repeat: Word) -> Text? {
  if first.real == repeat.real { return first.fake }

  var recased = ""
  (olds, fakes) = (first.real.char_list(), first.fake.char_list())
  for i, char in repeat.real.char_list() {
    if unicode.is_digit(char) or not @has_substitute(char) or not @has_substitute(olds[i]) {
      return none
    }

    form = (if unicode.is_upper(char) { Echo.upper } else { Echo.lower }).of(fakes[i])
    if not @letters_like(char).has(form) { return none }
    recased.push_char(form)
  }

  recased
}

test "a repeat gets the first one's filler in its own capitals, unless that's blocked there" (
  recipe: Recipe,
) {
  for theme in Theme.all {
    case = Recipe { ..recipe, match_repeats: true }.case(theme)
    words = case.words(case.run().text).filter(word => word.fake != word.real)
    for repeat in words {
      first = try words.first_where(word => is_same_but_for_case(word.real, repeat.real))
      expected = case.recased(first, repeat) else continue
      expect repeat.fake == expected or case.forbids(repeat, expected)
    }
  }
}

// Says whether each of the repeats could have this filler of the first one, in its own capitals.
fn Case.suits_all(self, fake: Str, repeats: [Word]) -> Bool {
  first = Word { ..repeats[0], fake }
  not read_alike(fake, first.real) and repeats.all(repeat => @recased(first, repeat) is not none)
}

test "a word's filler suits the capitals of all its repeats, if any filler does" (recipe: Recipe) {
  for theme in Theme.all {
    case = Recipe { ..recipe, match_repeats: true }.case(theme)
    words = case.words(case.run().text)
    for first in words {
      repeats = words.filter(word => is_same_but_for_case(word.real, first.real))
      if repeats[0] != first or repeats.all(word => word.real == first.real) { continue }
      expect case.suits_all(first.fake, repeats)
        or not case.spellings(first.real)
          .any(fake => case.suits_all(fake, repeats) and not case.forbids(first, fake))
    }
  }
}

// Returns each Latin, Greek or Cyrillic letter that has more than one form, with all of its forms.
fn case_families() -> List<List<Char>> {
  var families = Map<Char, List<Char>>()
  for code in 0..0x1_0000 {
    char = Char.of(u32(code)) else continue
    if unicode.category(char) is :uppercase_letter | :lowercase_letter
        and unicode.script(char) is :latin | :greek | :cyrillic {
      families.get_or_insert(unicode.fold_char(char), []).push(char)
    }
  }

  families.values().filter(forms => forms.size > 1)
}

test "with both cases of each letter, two repeats match whichever form came first" {
  three_bytes = Alphabet(_ => 1, vowels: "ἀἐἈἘａｅＡＥ", consonants: "ꙁꙃꙀꙂ")
  letters = [alphabets.latin, alphabets.cyrillic, alphabets.greek, three_bytes]
  for forms in case_families() {
    for first in forms {
      reals = ([first] + forms).map(char => "{char}".repeat(4))
      filled = filler.fill(reals.join(" "), 1, letters, [], Options { match_repeats: true })
      fakes = filled.words().list()
      for i, real in reals {
        for j, other in reals[..i] {
          if is_same_but_for_case(real, other) { expect unicode.equals_no_case(fakes[i], fakes[j]) }
        }
      }
    }
  }
}

test "no letter of an alphabet keeps repeats in other capitals from matching" {
  set_time_limit(120s)
  reals = ["b", "ñ", "ệ", "λ", "ἠ", "ж", "ꙁ"].map(letter => letter.repeat(8))
  text = reals.map(real => "{real} {unicode.upper(real)}").join(" ")

  var cased = ""
  for code in 0..0x1_0000 {
    char = Char.of(u32(code)) else continue
    if unicode.is_upper(char) or unicode.is_lower(char) { cased.push_char(char) }
  }

  letters = [Alphabet(_ => 1, syllables: cased)]
  for seed in 0..20 {
    for real in [text, text.words().list().reversed().join(" ")] {
      fakes = filler.fill(real, seed, letters, [], Options { match_repeats: true }).words().list()
      for pair in fakes.chunks(2) { expect unicode.equals_no_case(pair[0], pair[1]) }
    }
  }
}

test "repeats that are spelled alike match, whatever letters are missing" (recipe: Recipe) {
  for theme in Theme.all {
    case = Recipe { ..recipe, match_repeats: true }.case(theme)
    var fillers = Map<Text, Text>()
    for word in case.words(case.run().text) {
      if case.options.blocked.is_empty() or word.before.is_empty() and word.after.is_empty() {
        expect fillers.get_or_insert(word.real, word.fake) == word.fake
      }
    }
  }
}

test "any text at all keeps its offsets" (text: Text, seed: Int, blocked: List<Text>) {
  filled = filler.fill_partly(text, seed, [alphabets.latin], [], Options { blocked }).text
  expect unicode.char_indices(filled).map(((at, _)) => at)
    == unicode.char_indices(text).map(((at, _)) => at)
  expect filled.size == text.size
}
