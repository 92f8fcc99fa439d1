// Fills pages that are made of scraps of markup, with alphabets that can spell little else. The
// `html` package's tokenizer stands in for a browser.

import html
import random
import unicode
import ../../alphabets { Alphabet }
import ../../filler { Options, Span }

// The tokenizer builds no tree, so the last soup has nothing that closes SVG in another way.
table Soup | scraps: Str | letters: Str {
  names    | "&|&|;|=|z|zz|l|t|not|sup|9|&lt|&eth| |<a b=|>|<title>|<!--" | "ltin"
  numbers  | `&#|&#x|&|x|z|zz|26|9|;|&#x26|&#x7a|&#x1ec7|&#122|<a b="|"|>` | "axg"
  scripts  | "<script>|</script>|<!--|-->|<|</|script|scrip|z|>| |/" | "tq"
  raw      | `<xmp>|<title>|<style>|</|</style|xm|titl|xmp|z|>| a="|&zz;|<!|doctyp` | "pelt"
  foreign  | "<svg>|</svg>|<p>|<![CDAT|A[|Z[|]]>|>|<style>|<script>|&zz;|&#98;|z" | "ltAQ"
}

type Pick = Int where 0 <= it < 120
type Protection = open | also_open | protected

data Recipe { scraps: List<(Pick, Protection)>, seed: Int, match_repeats: Bool }

// Writes x for each letter and 9 for each digit, so a new reference changes the outline.
fn outline(text: Str) -> Text {
  Text.from_chars(text.char_list().map(char => {
    if unicode.is_letter(char) { 'x' } else if unicode.is_digit(char) { '9' } else { char }
  }))
}

// Returns all that a browser finds in the page but its letters and digits, with where each tag and
// comment ends.
fn markup_of(page: Str) -> Text {
  var found = "", tokenizer = html.tokenizer(page)
  while tokenizer.next() is some(token) {
    end = tokenizer.position
    found.add(match token {
      :start(tag) =>
        "\n{end} {tag.name} {tag.attributes.map(((name, value)) => (name, outline(value)))}"
      :end(name) => "\n{end} /{name}"
      :comment(text) => "\n{end} ! {outline(text)} {text.lower_ascii().starts_with("doctype")}"
      :text(text) => outline(text)
    })
  }

  found
}

fn check(recipe: Recipe, soup: Soup) {
  all = soup.scraps.split('|').list()
  var page = "", protected = List<Span>()
  for (pick, protection) in recipe.scraps {
    start = page.size
    page.add(all[pick % all.size])
    if protection is :protected { protected.push(Span { start, end: page.size }) }
  }

  // This closes any tag, since one that's cut off is filled as if it were text.
  page.add(`"'>"'>`)
  letters = [Alphabet(_ => 1, syllables: soup.letters)]
  options = Options { match_repeats: recipe.match_repeats }
  filled = filler.fill_html_partly(page, recipe.seed, letters, protected, options)

  expect filled.text.size == page.size and markup_of(filled.text) == markup_of(page)
  for Span { start, end } in protected + filled.kept {
    expect filled.text[start..end] == page[start..end]
  }

  for leftover in filled.leftovers { expect filled.text[leftover.offset] == page[leftover.offset] }
}

test "a browser finds the same markup in the filler" (recipe: Recipe) {
  for soup in Soup.all { check(recipe, soup) }
}

test "it does in longer pages too" {
  var rng = random.new(1)
  for seed in 0..2_000 {
    var scraps = List<(Pick, Protection)>()
    for _ in 0..12 { scraps.push((rng.below(120), Protection.all[rng.below(3)])) }
    for soup in Soup.all {
      check(Recipe { scraps, seed, match_repeats: seed % 2 == 0 }, soup)
    }
  }
}

test "any text at all keeps its size" (text: Text, seed: Int) {
  page = each("", "<", "<a b=", "<!", "&#", "<svg><![CDATA[", "<script>") + text
  expect filler.fill_html_partly(page, seed, [alphabets.latin]).text.size == page.size
}
