// Looks for a page's own letters in its filler, wherever they are. It doesn't read the markup, so
// it can't share a mistake about that with the package.

import random
import ../../alphabets { Alphabet }
import ../../filler { Span }

// No scrap has one of these letters, so any other in the filler has stayed.
const j_and_k = Alphabet(_ => 1, syllables: "jkJK")

const written = `Ann|ann|Bo|x@corp.com| | |  |=|"|'|/|-|<|</|>|>|<p|</p|<img alt=| class=| data-|`
  + "<meta name=viewport |<!DOCTYPE html|<!|<!--|-->|<?|<svg>|</svg>|<![CDATA[|]]>|<script>|"
  + "</script|<style>|</style|<textarea>|</textarea|<frameset>|&|&amp;"

const scraps: List<Text> = written.split('|').map(scrap => "{scrap}")

// These are the only words of the scraps that may stay without my being told.
const markup = "p img alt class meta name DOCTYPE html svg CDATA script style textarea frameset amp"

const not_letters = ascii_set_where(byte => byte is not 'a'..='z' | 'A'..='Z')

type Pick = Int where 0 <= it < 40

fn check(picks: [Pick], seed: Int) {
  page = picks.map(pick => scraps[pick]).join("")
  filled = filler.fill_html_partly(page, seed, [j_and_k])

  var untold = copy filled.text.bytes, end = 0
  for span in filled.kept {
    expect end <= span.start < span.end
    expect filled.text[span.start..span.end] == page[span.start..span.end]
    for at in span.start..span.end { untold[at] = ' ' }
    end = span.end
  }

  for leftover in filled.leftovers { untold[leftover.offset] = ' ' }
  for word in untold.utf8_lossy().split_in(not_letters) {
    expect word.chars.all(char => char is 'j' | 'k' | 'J' | 'K') or markup.words().has(word)
  }
}

test "no wording stays unless it's listed or reported" (picks: List<Pick>, seed: Int) {
  check(picks, seed)
}

test "none does in longer pages either" {
  var rng = random.new(1)
  for seed in 0..5_000 { check(List.filled_by(12, _ => rng.below(scraps.size)), seed) }
}
