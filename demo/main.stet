// Turns a page that can't be shared into one that can.
import filler { Options }
import ../alphabets

const page = """
  <h1 class="wide">Project Kingfisher: Q3 layoffs</h1>
  <p>Kingfisher closes the Zürich office on 14 March, saving €2,450,000.</p>
  <img alt="Ирина Соколова, who hasn't been told">
  """

// Only what's named here stays, so the wording inside the img tag is replaced too.
const markup: [Str] = [`<h1 class="wide">`, "</h1>", "<p>", "</p>", "<img alt="]

fn anonymized(seed: Int) -> Text {
  filler.fill(
    page,
    seed,
    [alphabets.latin, alphabets.cyrillic],
    filler.spans_of(page, markup),
    Options { blocked: ["damn", "hell"], match_repeats: true },
  )
}

fn main() {
  Console.print(page)
  Console.print("")
  Console.print(anonymized(Random.below(Int.max_value())))
}
