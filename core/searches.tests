import ../alphabets { Alphabet }

const letters = Alphabet(_ => 1, vowels: "aeo").letters

// Each slot has the first few letters, or none, and then it keeps its x or y.
type Count = Int where 0 <= it <= 3
type Index = Int where 0 <= it < 25

const spellings =
  "aeoxy".char_list().flat_map(first => "aeoxy".char_list().map(second => "{first}{second}"))

test "a search finds what it would if nothing were remembered" (
  blocked: List<Index>,
  steps: List<(Count, Count, Bool, Index)>,
) {
  blocklist = Blocklist(blocked.map(index => spellings[index]))
  var searches = Searches()
  for (first, second, is_x, refused) in steps {
    row = [
      Slot { original: if is_x { 'x' } else { 'y' }, choices: letters[..first] },
      Slot { original: 'x', choices: letters[..second] },
    ]

    expect searches.first_accepted(row, blocklist, word => is_free(word, blocklist, refused))
      == slots.first_accepted(row, word => is_free(word, blocklist, refused))
  }
}

fn is_free(word: Str, blocklist: Blocklist, refused: Index) -> Bool {
  not blocklist.has(word) and word != spellings[refused]
}
