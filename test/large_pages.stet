// Fills large and sloppy pages, where a step that takes quadratic time would never finish.
import filler { Options }
import ../alphabets

const size = 3_000_000

fn repeated(part: Str) -> Text { part.repeat(size / part.size) }

// Each part takes up half of the page.
fn halves(first: Str, second: Str) -> Text {
  first.repeat(size / 2 / first.size) + second.repeat(size / 2 / second.size)
}

fn numbered(part: fn(Int) -> Text) -> Text {
  var page = "", n = 0
  while page.size < size {
    page.add(part(n))
    n += 1
  }

  page
}

fn check(name: Str, page: Str, leftovers: Int = 0, options: Options = Options {}) {
  start = Clock.monotonic()
  letters = [alphabets.latin, alphabets.cyrillic, alphabets.greek]
  filled = filler.fill_html_partly("{page}<p>Ann", 7, letters, [], options)
  Console.print("{name}: {page.size.with_commas()} bytes in {Clock.monotonic() - start}")

  if filled.text.size != page.size + "<p>Ann".size { panic("{name}: the size changed") }
  if filled.leftovers.size != leftovers { panic("{name}: {filled.leftovers.size} leftovers") }
  if filled.text.ends_with("Ann") { panic("{name}: its last word stayed") }
}

fn check_wording() {
  prose = repeated(`<p class="a" title="Zürich">It is <b>true</b> that 14 caf&eacute;s &amp; bars`)
  blocking = Options { blocked: List.filled_by(100_000, n => "{n.to_radix(36, 1)}x") }
  check("prose", prose)
  check("prose with matching repeats", prose, 0, Options { match_repeats: true })
  check("prose with 100,000 blocked words", prose, 0, blocking)
  check("words that all touch", repeated("<b>x</b>y<!---->"), 0, blocking)
  check("one word and many tags", "x" + repeated("<b>"), 0, blocking)
}

fn check_references() {
  check("Russian in references", repeated("&#1048;&#1088;&#1072; "))
  check("one word of references", repeated("&#99;&#97;"))
  check("references with one vowel to choose", repeated("&#97; "))
  check("references that nothing fits", repeated("&pi;"), size / 4)
  check("words with such references", repeated("&fjlig;ord "), size / 11, Options {
    match_repeats: true,
  })

  check("one long reference", "&#x" + repeated("0") + "62z")
  check("hex references that stay in one word", repeated("&#xe9z&#x62"), size / 11)
  check("ampersands", repeated("&"))
  check("words after ampersands", repeated("&zz"))
  check("one word after an ampersand", "&" + repeated("z"))
}

fn check_markup() {
  for part in [
    "<",
    "<a ",
    "</",
    "<!",
    "<!--",
    "<!---",
    "<?",
    `<a b="`,
    "<a/",
    "<title>",
    "<![CDATA[",
  ] {
    check("nothing but {part}", repeated(part))
  }

  check("one tag with many attributes", "<link" + numbered(n => " a{n}=b") + ">")
  check("a script of script tags", "<script>" + repeated("<!--<script></scrip"))
  check("many scripts", repeated("<script><!--<script></script></script>"))
  check("CDATA with no end", "<svg>" + repeated("<![CDATA[]]"))
  check("values that steer", repeated("<math><annotation-xml encoding=a>"))
}

fn check_nesting() {
  check("end tags that close nothing", halves("<div><span>", "</p></li></x></h1></b>"))
  check("the same in SVG", "<svg>" + halves("<g>", "</x>"))
  check("SVG and HTML in turn", halves("<svg><desc><i>", "</svg>"))
  check("items deep inside", halves("<span>", "<li></li>"))
  check("blocks inside formatting", halves("<b><div>", "</b>"))
  check("tables in tables", halves("<table><td>", "<tr>"))
  check("forms that end around open elements", repeated("<form><span><b></form>"))
  check("one form around many", "<form>" + halves("<span>", "</form>"))
  check("tags that all differ", numbered(n => "<x{n}>"))

  formatting = "<b><big><code><em><font><i><s><small><strike><strong><tt><u>".repeat(1_000)
  check("formatting that's opened again", "<p>" + formatting + repeated("<p> "))
}

fn main() {
  check_wording()
  check_references()
  check_markup()
  check_nesting()
}
