import ../alphabets { Alphabet }

const letters = Alphabet(_ => 1, vowels: "aeo").letters

// Each slot has the first few letters, or none, and then it keeps its x or y.
type Count = Int where 0 <= it <= 3
type Index = Int where 0 <= it < 25

table Touch | before: Str | after: Str {
  nothing   | ""          | ""
  prefix    | "7"         | ""
  suffix    | ""          | "7"
}

const spellings =
  "aeoxy".char_list().flat_map(first => "aeoxy".char_list().map(second => "{first}{second}"))

test "a search finds what it would if nothing were remembered" (
  blocked: List<(Touch, Index)>,
  steps: List<(Count, Count, Bool, Touch, Index)>,
) {
  blocklist =
    Blocklist(blocked.map(((touch, index)) => "{touch.before}{spellings[index]}{touch.after}"))
  var searches = Searches()
  for (first, second, is_x, touch, refused) in steps {
    row = [
      Slot { original: if is_x { 'x' } else { 'y' }, choices: letters[..first] },
      Slot { original: 'x', choices: letters[..second] },
    ]

    ban = Ban { blocklist, neighbors: Neighbors { before: touch.before, after: touch.after } }
    expect searches.first_accepted(row, ban, word => is_free(word, ban, refused))
      == slots.first_accepted(row, word => is_free(word, ban, refused))
  }
}

fn is_free(word: Str, ban: Ban, refused: Index) -> Bool {
  not ban.covers(word) and word != spellings[refused]
}
