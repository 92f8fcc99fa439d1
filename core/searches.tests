import ../alphabets { Alphabet }

const letters = Alphabet(_ => 1, vowels: "aeo").letters

// Each slot has the first few letters, or none, and then it keeps its x or y.
type Count = Int where 0 <= it <= 3
type Index = Int where 0 <= it < 25

table Touch | before: Str | after: Str {
  nothing   | ""          | ""
  prefix    | "7"         | ""
  suffix    | ""          | "7"
}

const spellings =
  "aeoxy".char_list().flat_map(first => "aeoxy".char_list().map(second => "{first}{second}"))

test "a search finds what it would if nothing were remembered" (
  blocked: List<(Touch, Index)>,
  steps: List<(Count, Count, Bool, Touch, Index)>,
) {
  blocklist =
    Blocklist(blocked.map(((touch, index)) => "{touch.before}{spellings[index]}{touch.after}"))
  var searches = Searches()
  for (first, second, is_x, touch, refused) in steps {
    row = [
      Slot { original: if is_x { 'x' } else { 'y' }, choices: letters[..first] },
      Slot { original: 'x', choices: letters[..second] },
    ]

    ban = Ban { blocklist, neighbors: Neighbors { before: touch.before, after: touch.after } }
    expect searches.find(row, ban, none, word => is_free(word, ban, refused))
      == slots.try_every_spelling(row, word => is_free(word, ban, refused))
  }
}

fn is_free(word: Str, ban: Ban, refused: Index) -> Bool {
  not ban.blocklist.has(word)
    and not ban.blocklist.has_beside(word, ban.neighbors)
    and word != spellings[refused]
}

const accented = Alphabet(_ => 1, vowels: "éóèøᾳ", awkward: "\u{300}\u{301}").letters

// A slot has a run of those letters, and a word has two of these characters.
type Place = Int where 0 <= it < 7
type Word = (Place, Place)

fn written(word: Word) -> Text {
  chars = ["e", "ô", "ᾳ", "αι", "ά", "\u{300}", "\u{301}"]
  "{chars[word.0]}{chars[word.1]}"
}

test "skipping the spellings that read alike doesn't change what a search finds" (
  blocked: List<(Touch, Word)>,
  steps: List<(Place, Place, Count, Count, Touch, Word)>,
) {
  blocklist =
    Blocklist(blocked.map(((touch, word)) => "{touch.before}{written(word)}{touch.after}"))
  var searches = Searches()
  for (first, second, first_count, second_count, touch, real) in steps {
    row = [
      Slot { original: 'e', choices: accented[first..].first_items(first_count) },
      Slot { original: 'o', choices: accented[second..].first_items(second_count) },
    ]

    word = written(real)
    neighbors = Neighbors { before: touch.before, after: touch.after }
    ban = Ban { blocklist, neighbors, word }
    expect searches.find(row, ban, none, other => blocklist.allows(word, other, neighbors))
      == slots.try_every_spelling(row, other => blocklist.allows(word, other, neighbors))
  }
}
