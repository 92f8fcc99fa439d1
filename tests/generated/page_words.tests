// Tries the rules for words on generated pages, which write each character in any of several ways.
// The helpers here say again what NOTES.md does, and share no code with the package.

import html
import unicode
import ../../alphabets { Alphabet }
import ../../filler { FilledPage, Leftover, Options, Span }

table Letter | char: Char | named: Str {
  a          | 'a'        | "&#97"
  b          | 'b'        | "&#X62;"
  o          | 'o'        | "&#111"
  e_acute    | 'é'        | "&eacute;"
  eth        | 'ð'        | "&eth;"
  e_grave    | 'è'        | "&egrave;"
}

type Spelling = literal | also_literal | decimal | padded | named

table Between | markup: Str | touches: Bool {
  space       | "&nbsp;"    | false
  block       | "<p>"       | false
  inline      | "</B>"      | true
  comment     | "<!---->"   | true
  soft_hyphen | "&shy;"     | true
}

type Step =
  | open(Letter, Spelling)
  | pair(Letter, Letter)
  | protected(Letter, Spelling)
  | gap(Between)

data Recipe {
  steps: List<Step>,
  letters: List<Letter>,
  blocked: List<(Letter, Letter?, Letter?)>,
  seed: Int,
  match_repeats: Bool,
}

// Cells with the same `word` make a word, and those with the same `run` touch.
data Cell { char: Char, start: Int, end: Int, word: Int?, run: Int }

data Case { recipe: Recipe, page: Text = "", cells: List<Cell> = [], protected: List<Span> = [] }

fn Case.new(recipe: Recipe) -> Case {
  var case = Case { recipe }, word = 0, run = 0
  for step in recipe.steps {
    match step {
      :open(letter, spelling) => case.write(letter, spelling, word, run)
      :pair(first, second) => {
        case.write(first, :literal, word, run)
        case.write(second, :decimal, word, run)
      }
      :protected(letter, spelling) => {
        start = case.page.size
        case.protected.push(Span {
          start,
          end: start
            + if spelling is :literal | :also_literal { letter.char.utf8_size() } else { 1 },
        })

        case.write(letter, spelling, none, run)
        word += 1
      }
      :gap(between) => {
        case.page.add(between.markup)
        word += 1
        if not between.touches { run += 1 }
      }
    }
  }

  case
}

fn Case.write(edit self, letter: Letter, spelling: Spelling, word: Int?, run: Int) {
  start = @page.size
  @page.add(match spelling {
    :literal | :also_literal => "{letter.char}"
    :decimal => "&#{Int(letter.char)};"
    :padded => "&#x00000000{Int(letter.char).hex(2)};"
    :named => letter.named
  })

  @cells.push(Cell { char: letter.char, start, end: @page.size, word, run })
}

fn Case.blocked(self) -> List<Text> {
  @recipe.blocked.map(((first, second, third)) => {
    letters: List<Letter?> = [first, second, third]
    Text.from_chars(letters.filter_map(letter => letter?.char))
  })
}

fn Case.run(self) -> FilledPage {
  alphabet = Alphabet(_ => 1, syllables: Text.from_chars(@recipe.letters.map(one => one.char)))
  options = Options { blocked: @blocked(), match_repeats: @recipe.match_repeats }
  filler.fill_html_partly(@page, @recipe.seed, [alphabet], @protected, options)
}

fn reading(word: Str) -> Text { word.replace("é", "e").replace("è", "e") }

fn Case.blocks(self, word: Str) -> Bool { @blocked().any(entry => reading(entry) == reading(word)) }

fn shown(page: Str, cells: [Cell]) -> Text {
  cells.map(cell => html.unescape(page[cell.start..cell.end])).join("")
}

fn Case.is_reference(self, cell: Cell) -> Bool { @page[cell.start] == '&' }

// Returns the alphabet's letters that could be written in the cell, or none if only its own can.
fn Case.choices(self, cell: Cell) -> List<Char>? {
  fitting = Set.of(@recipe.letters.map(letter => letter.char)).keys().filter(char => {
    char.utf8_size() == cell.char.utf8_size()
      and (not @is_reference(cell) or "&#{Int(char)};".size <= cell.end - cell.start)
  })

  if fitting.any(char => char != cell.char) { fitting } else { none }
}

fn Case.words(self) -> List<List<Cell>> {
  @cells.filter(cell => cell.word is not none).group_by(cell => cell.word else 0).values()
}

test "each word is hidden, or else reported, and the rest of the page stays" (recipe: Recipe) {
  case = Case(recipe)
  filled = case.run()
  var expected = List<Leftover>(), page = ""
  for word in case.words() {
    (real, fake) = (shown(case.page, word), shown(filled.text, word))
    is_left = reading(fake) == reading(real)
    expect is_left or not case.blocks(fake)

    for cell in word {
      page.add(case.page[page.size..cell.start])
      choices = case.choices(cell)
      if is_left or choices is none {
        reason: filler.Reason = if choices is none { :no_letter } else { :no_word }
        expected.push(Leftover { offset: cell.start, char: cell.char, reason })
        page.add(case.page[cell.start..cell.end])
        continue
      }

      char = shown(filled.text, [cell]).char_list()[0]
      expect (try choices).has(char)
      digits = cell.end - cell.start - "&#;".size
      page.add(if case.is_reference(cell) { "&#{Int(char).zero_pad(digits)};" } else { "{char}" })
    }
  }

  expect filled == FilledPage { text: page + case.page[page.size..], leftovers: expected, kept: [] }
}

test "a reader only sees a blocked word if none of it is open, or some is reported" (
  recipe: Recipe,
) {
  case = Case(recipe)
  filled = case.run()
  for _, run in case.cells.group_by(cell => cell.run) {
    if case.blocks(shown(filled.text, run)) {
      expect run.all(cell => cell.word is none)
        or run.any(cell => filled.leftovers.any(leftover => leftover.offset == cell.start))
    }
  }
}

test "a word is only left if every spelling that fits reads like it or is blocked" (
  recipe: Recipe,
) {
  case = Case(recipe)
  filled = case.run()
  for word in case.words() {
    real = shown(case.page, word)
    if shown(filled.text, word) != real { continue }

    run = case.cells.filter(cell => cell.run == word[0].run)
    before = shown(filled.text, run.filter(cell => cell.start < word[0].start))
    after = shown(filled.text, run.filter(cell => cell.start > word[word.size - 1].start))

    var readings: List<Text> = [""]
    for cell in word {
      chars = case.choices(cell) else [cell.char]
      readings =
        Set.of(readings.flat_map(start => chars.map(char => reading("{start}{char}")))).keys()
    }

    for fake in readings {
      expect fake == reading(real) or case.blocks(fake) or case.blocks("{before}{fake}{after}")
    }
  }
}

test "a repeat that's written the same way gets the same filler, where the first's fits" (
  recipe: Recipe,
) {
  case = Case(Recipe { ..recipe, match_repeats: true, blocked: [] })
  filled = case.run()
  words = case.words().filter(word => shown(filled.text, word) != shown(case.page, word))
  for repeat in words {
    first = try words.first_where(word => shown(case.page, word) == shown(case.page, repeat))
    fake = shown(filled.text, first).char_list()
    fits = List.filled_by(fake.size, i => match case.choices(repeat[i]) {
      some(chars) => chars.has(fake[i]) and case.choices(first[i]) is not none
      none => fake[i] == repeat[i].char and case.choices(first[i]) is none
    })

    if not fits.has(false) {
      expect shown(filled.text, repeat) == shown(filled.text, first)
    }
  }
}
