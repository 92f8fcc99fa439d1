// Tries the calls for HTML on small pages, as a caller sees them.

import html
import unicode
import ../../alphabets { Alphabet }
import ../../filler { BadSpan, FilledPage, Incomplete, Leftover, Options, Span }
import ../../filler { fill_html, fill_html_partly, layout_attributes }
import ../helpers/common { european, seeds }

const a_and_o = Alphabet(_ => 1, vowels: "ao")

// A drawing is a page with «» around each word that has to be replaced, and ‹› around each kept
// span. Every other byte has to stay.
data Drawing { page: Text = "", words: List<Span> = [], kept: List<Span> = [] }

fn Drawing.new(marked: Str) -> Drawing {
  var drawing = Drawing {}, start = 0
  for char in marked.chars {
    match char {
      '«' | '‹' => start = drawing.page.size
      '»' => drawing.words.push(Span { start, end: drawing.page.size })
      '›' => drawing.kept.push(Span { start, end: drawing.page.size })
      else => drawing.page.push_char(char)
    }
  }

  drawing
}

// Draws on the page what the call did to it.
fn Drawing.outcome(self, filled: FilledPage) -> Drawing {
  var page = "", words = List<Span>()
  for word in @words {
    real = @page[word.start..word.end]
    if not filled.text[word.start..word.end].equals_no_case_ascii(real) { words.push(word) }
    page.add(filled.text[page.size..word.start])
    page.add(real)
  }

  Drawing { page: page + filled.text[page.size..], words, kept: filled.kept }
}

fn check(marked: Str, layout: [Text] = layout_attributes) {
  drawing = Drawing(marked)
  for seed in 0..seeds {
    filled = fill_html_partly(drawing.page, seed, european, layout: layout)
    expect drawing.outcome(filled) == drawing and filled.leftovers.is_empty()
    expect fill_html(drawing.page, seed, european, layout: layout) == filled.text
  }
}

// Returns each filler that some seed gives, in order.
fn fillers(page: Str, alphabet: Alphabet, options: Options = Options {}) -> List<Text> {
  all = List.filled_by(seeds, seed => fill_html(page, seed, [alphabet], [], options))
  Set.of(all).keys().sorted()
}

test "the doctype, a style sheet, its link and the viewport stay" {
  check(
    `<!DOCTYPE html><meta name="‹Viewport›" content="‹width=device-width›">`
      + `<meta name="«author»" content="«Ann»"><link rel=‹stylesheet› href=‹site.css›>`
      + `<style>‹p > b { color: red }›</style><a href="/«ann»">«Ann»</a>`
  )
}

test "a list of my own replaces the layout attributes" {
  check(`<IMG ALT='«a» > «b»' Class=‹note›>`)
  check(`<IMG ALT='‹a > b›' Class=«note»>`, ["alt"])
  expect fill_html_partly(`<IMG ALT='a > b' Class=note>`, 0, european, layout: ["alt"]).kept
    == [Span { start: 10, end: 15 }]
}

test "the list can be extended or emptied" {
  check(`<p data-x=‹a› VIEWBOX=‹b› title=«c»>`, layout_attributes + ["Data-X"])
  check(`<link rel=‹stylesheet› href=‹a›><link rel=«icon» id=«b»>`, [])
}

test "the default layout list has these 34 attributes" {
  expect layout_attributes.join(" ")
    == "class id for style type rel role lang dir charset media hidden width height size span "
      + "colspan rowspan start align valign border cellpadding cellspacing bgcolor color face "
      + "xmlns viewBox d points fill stroke transform"
}

test "a protected value is only listed if it's layout" {
  page = `<p class="a" title="b">c`
  for seed in 0..seeds {
    filled = fill_html_partly(page, seed, european, [Span { start: 0, end: 23 }])
    expect filled.text[..23] == page[..23] and filled.text[23] != 'c'
    expect filled.kept == [Span { start: 10, end: 11 }] and filled.leftovers.is_empty()
  }
}

test "a name or a doctype that may be wording is listed, and stays" {
  check(`<p>«Mail» <‹ann.smith@corp.com›> «now»</p>`)
  check(`<img alt="«Ann» "‹Bo"› ‹Smith"›>`)
  check(`‹<!DOCTYPE html Ann earns 52000 <p>›«x»`)
}

test "the wording around a listed name or doctype is filled" {
  expect fill_html("<p>Mail <ann.smith@corp.com> now</p>", 1, european)
    == "<p>Joze <ann.smith@corp.com> vew</p>"
  expect fill_html(`<img alt="Ann "Bo" Smith">`, 1, european) == `<img alt="Ucu "Bo" Smith">`
  expect fill_html("<!DOCTYPE html Ann earns 52000 <p>x", 1, european)
    == "<!DOCTYPE html Ann earns 52000 <p>a"
}

test "names are listed in order with the values, unless they're well known" {
  (start, end) =
    (`<!doctype HTML><HTML lang="‹en›"><a href="«x»"`, ">«z»</a><‹my-card›></‹my-card›>")
  check(start + ` ‹data-ann›="«y»"` + end)
  check(start + ` data-ann="‹y›"` + end, layout_attributes + ["data-ann"])
}

test "my layout list makes any name well known, and the default one's names don't need it" {
  check("<my-card></MY-CARD><‹my-list›>", ["My-Card"])
  check("<p {layout_attributes.join(" ")}>", [])
}

test "what only looks like a tag is filled" {
  check(
    `«1» < «2» <script>«x» = "<«b»>«Ann»</«b»>"</script>`
      + `<textarea><«p»>«Ann»</textarea><«a» «title»="«Ann»`
  )
}

test "words touch across inline tags and comments, and not across cells" {
  options = Options { blocked: ["aa"] }
  expect fillers("<b>x</b>x", a_and_o, options) == ["<b>a</b>o", "<b>o</b>a", "<b>o</b>o"]
  expect fillers("x<!---->x", a_and_o, options) == ["a<!---->o", "o<!---->a", "o<!---->o"]
  expect fillers("<td>x</td><td>x</td>", a_and_o, options).has("<td>a</td><td>a</td>")
}

test "words don't touch across an inline tag that isn't listed" {
  expect fillers("<code>x</code>x", a_and_o, Options { blocked: ["aa"] }).has("<code>a</code>a")
}

test "words touch across what a browser doesn't show" {
  between = each("</>", "\u{0}", "<!--x-->", "<a title=x>", "<?x>")
  all = fillers("x{between}x", a_and_o, Options { blocked: ["aa"] })
  expect Set.of(all.map(text => "{text[..1]}{text.last_bytes(1)}")) == Set.of(["ao", "oa", "oo"])
}

test "a comment or a value touches nothing outside it" {
  options = Options { blocked: ["aa", "aaa"] }
  expect fillers("x<!--x--><!--x--><a title=x>", a_and_o, options)
    .has("a<!--a--><!--a--><a title=a>")
}

test "a word touches protected letters across a tag" (seed: Int) {
  protected = [Span { start: 8, end: 9 }]
  expect fill_html("<b>x</b>a", seed, [a_and_o], protected, Options { blocked: ["aa"] })
    == "<b>o</b>a"
}

test "leftovers are in the page's order, at its offsets" {
  leftovers = [
    Leftover { offset: 9, char: 'ж', reason: :no_letter },
    Leftover { offset: 12, char: 'a', reason: :no_word },
    Leftover { offset: 17, char: 'я', reason: :no_letter },
  ]

  expect fill_html("<p title=ж>a<!--я-->", 1, [a_and_o], [], Options {
    blocked: ["o"],
  }) fails Incomplete { leftovers: found } and found == leftovers
}

test "a bad span is refused, even inside markup" {
  expect fill_html("<é é=1>", 1, european, [Span { start: 0, end: 2 }]) fails BadSpan { .. }
  expect fill_html_partly("", 1, european, [Span { start: 0, end: 1 }]) fails BadSpan { .. }
}

test "a page with no markup is filled as a plain text is" (text: Text, seed: Int, same: Bool) {
  page = Text.from_chars(text.char_list().filter(char => char is not '<' | '&' | '\u{0}'))
  options = Options { match_repeats: same }
  plain = filler.fill_partly(page, seed, european, [], options)
  expect fill_html_partly(page, seed, european, [], options)
    == FilledPage { text: plain.text, leftovers: plain.leftovers, kept: [] }
}

fn no_letter(offset: Int, char: Char) -> Leftover { Leftover { offset, char, reason: :no_letter } }

test "a reference with wording becomes a decimal one, and any other stays" {
  marked =
    `<p class="‹note›" title="«Dear» «Ann»">«Caf&eacute;» &amp; «bar»<!-- «ask» «Bob» --></p>`
  check(marked)
  for seed in 0..seeds {
    filled = fill_html_partly(Drawing(marked).page, seed, european)
    expect filled.kept == [Span { start: 10, end: 14 }]
    expect not unicode.equals_no_case(html.unescape(filled.text[33..44]), "Café")

    reference = filled.text[36..44]
    code = try (try (try reference.strip_prefix("&#")).strip_suffix(";")).parse_digits(10)
    char = try Char.of(u32(code))
    expect char.utf8_size() == 2 and unicode.is_lower(char) and unicode.script(char) is :latin
  }
}

test "references spell a word, as its letters do" {
  for seed in 0..seeds {
    filled =
      fill_html("&#1048;&#1088;&#1072; Ира", seed, european, [], Options { match_repeats: true })
    expect filled[..21].count("&#") == 3 and html.unescape(filled[..21]) == filled[22..]
    expect filled[22..] is not "Ира" | "Йра"

    expect fill_html("&#1048;&#1088;&#1072;", seed, [alphabets.latin]) fails Incomplete {
      leftovers,
    } and leftovers == [no_letter(0, 'И'), no_letter(7, 'р'), no_letter(14, 'а')]
  }
}

test "only substitutes that fit a reference are used, and a span protects all of one" {
  for seed in 0..seeds {
    expect fill_html_partly("&pi; &#98;", seed, european)
      == FilledPage { text: "&pi; &#97;", leftovers: [no_letter(0, 'π')], kept: [] }
    expect fill_html("&pi; &#98;", seed, european, [Span { start: 1, end: 2 }]) == "&pi; &#97;"
  }
}

test "an empty span protects none of a reference" {
  expect fill_html("&#98;", 1, european, [Span { start: 2, end: 2 }]) == "&#97;"
}

test "references are decoded where a browser decodes them" {
  check(`<title>&amp;«&#98;»</title><a href="?«a»&«copy»=«1»&copy &lt;" id=‹&#98;›>&copy«x»`)
  check(`<script>&«amp»;&#«98»;</script><!--&«amp»;--><xmp>&«lt»;</xmp><«a» &«amp»;="&amp;`)
}

test "a reference that nothing fits is reported once, and the rest of its word is replaced" (
  seed: Int,
) {
  filled = fill_html_partly("&fjlig;ord &nvlt; &#97 1&#49 &#49;", seed, european)
  expect filled.leftovers
    == [no_letter(0, 'f'), no_letter(11, '\u{20d2}'), no_letter(18, 'a'), no_letter(24, '1')]
  expect filled.text[..7] == "&fjlig;" and filled.text[7..10] != "ord"
  expect filled.text[10..23] == " &nvlt; &#97 " and filled.text[23] != '1'
  expect filled.text[24..31].starts_with("&#49 &#") and not filled.text.ends_with("&#49;")
}

test "a reference that only its own letter fits has no substitute" {
  expect fill_html_partly("&#97;", 1, [a_and_o]).leftovers == [no_letter(0, 'a')]
}

test "a reference is blocked, and touches a word, as its character does" {
  options = Options { blocked: ["aa", "ao", "oo"] }
  expect fillers("&#120;x", a_and_o, options) == ["&#111;a"]
  expect fillers("&#x78;&shy;x", a_and_o, Options { blocked: ["aa", "oo"] })
    == ["&#097;&shy;o", "&#111;&shy;a"]
}

test "a reference is as wide as its character, and one that stays doesn't count" {
  letters = Alphabet(char => if char is 'a' | 'i' { 1 } else { 9 }, vowels: "aimwf")
  options = Options { width_tolerance_percent: 0 }
  expect fillers("&#109;", letters, options) == ["&#102;", "&#119;"]
  expect fill_html_partly("&fjlig;i", each(0..20), [letters], [], options).text == "&fjlig;a"
}

test "a repeat matches wherever the first one's filler fits" (seed: Int) {
  options = Options { match_repeats: true }
  expect fill_html("<a title=&#98;>b", seed, european, [], options) == "<a title=&#97;>a"

  fakes = fill_html("x &#120; b &#98; b", seed, european, [], options).words().list()
  expect html.unescape(fakes[1]) == fakes[0] and fakes[3] == "&#97;" and fakes[4] == fakes[2]
}

test "references match a repeat in other capitals, though ı and İ fit them" {
  letters = Alphabet(_ => 1, vowels: "ıöüİÖÜ", consonants: "nrNR")
  page = "&Uuml;r&uuml;n &uuml;R&Uuml;N"
  for filled in fillers(page, letters, Options { match_repeats: true }) {
    words = filled.words().map(html.unescape)
    expect unicode.equals_no_case(words[0], words[1])
  }
}

test "a reference that stays isn't given away by a repeat" {
  page = "&fjlig;ord fjord &fjlig;ord fjord"
  var given_away = 0
  for seed in 0..seeds {
    fakes = fill_html_partly(page, seed, european, [], Options { match_repeats: true }).text
      .words()
      .list()
    expect fakes[0] == fakes[2] and fakes[1] == fakes[3]
    if fakes[1].starts_with("fj") { given_away += 1 }
  }

  expect given_away == 0
}

test "repeats in other capitals match around a reference that stays" {
  options = Options { match_repeats: true }
  for seed in 0..seeds {
    filled = fill_html_partly("&fjlig;ord &fjlig;ORD", seed, european, [], options)
    fake = filled.text[7..10]
    expect fake != "ord"
      and filled.text == "&fjlig;{fake.lower_ascii()} &fjlig;{fake.upper_ascii()}"
    expect filled.leftovers == [no_letter(0, 'f'), no_letter(11, 'f')]
  }
}

const l_and_t = Alphabet(_ => 1, consonants: "lt")

fn no_word(offset: Int, char: Char) -> Leftover { Leftover { offset, char, reason: :no_word } }

test "filler never makes a reference, where a browser would decode one" {
  expect fillers("&zz;", l_and_t) == ["&tl;", "&tt;"]
  expect fillers("&zz", l_and_t) == ["&ll", "&tl", "&tt"]
  expect fillers("<a b=&zz=>", l_and_t).has("<a b=&lt=>")
  expect fillers("<!--&zz;-->", l_and_t).has("<!--&lt;-->")
  expect fillers("<title>&zz;", l_and_t) == ["<title>&tl;", "<title>&tt;"]
}

test "a repeat gives way where it would make a reference" {
  expect fillers("zz &zz; zz", l_and_t, Options { match_repeats: true })
    == ["ll &tl; ll", "ll &tt; ll", "lt &tl; lt", "lt &tt; lt", "tl &tl; tl", "tt &tt; tt"]
}

test "two words don't make a reference between them" {
  sup = Alphabet(_ => 1, vowels: "u", consonants: "sp")
  all = fillers("&zzz9;", sup)
  expect all.has("&sup4;") and not all.has(each("&sup1;", "&sup2;", "&sup3;"))
}

test "filler never lengthens a reference" {
  expect fillers("&notzz;", Alphabet(_ => 1, consonants: "in")) == ["&notii;", "&notnn;"]
  expect fillers("&#x{"0".repeat(99)}26z", a_and_o) == ["&#x{"0".repeat(99)}26o"]
  expect fillers("&#x78z", Alphabet(_ => 1, vowels: "ab")).has("&#97;a")
  expect fill_html_partly("z&#x1ec7z", each(0..20), [a_and_o]).text.ends_with("&#x1ec7o")
}

test "a word is left if all of its filler would make markup, however long it is" {
  tail = "Z".repeat(60)
  capitals = Alphabet(_ => 1, vowels: "AO", consonants: "BDK")
  (page, protected, letters) = each(
    ("&#x26z", 0, "abc"),
    ("&#xz", 3, "abc"),
    ("&lz", 2, "t"),
    ("&ordz", 4, "fm"),
    ("<!doctypz", 8, "e"),
  )

  all = [Alphabet(_ => 1, syllables: letters), capitals]
  filled = fill_html_partly(page + tail, 1, all, [Span { start: 0, end: protected }])
  expect filled.text == page + tail
  expect filled.leftovers == List.filled_by(
    61,
    i => no_word(page.size - 1 + i, filled.text.char_list()[page.size - 1 + i]),
  )
}

test "a letter after a hex reference may land on itself" {
  expect fillers("&#x26gg", Alphabet(_ => 1, vowels: "ag")) == ["&#x26ga"]
}

test "filler never ends an element, starts a script or makes a doctype" {
  (before, name, after) = each(
    ("<script></", "script", ">"),
    ("<script><!--<", "script", " </script>"),
    ("<title></", "title", "/"),
    ("<textarea></", "textarea", "\n"),
    ("<xmp></", "xmp", ">"),
    ("<!", "doctype", ">"),
  )

  // Only the name's last letter is open, and it has just one other choice.
  last = name.last_bytes(1)
  page = "{before}{name[..name.size - 1]}z{after}"
  at = before.size + name.size - 1
  protected = [Span { start: 0, end: at }, Span { start: at + 1, end: page.size }]
  for seed in 0..50 {
    letters = Alphabet(_ => 1, vowels: last, awkward: "q")
    expect fill_html(page, seed, [letters], protected) == page.replace("z", "q")
  }
}

test "a word isn't ruled out for a name that was there before it" {
  page = "<script><!--<script/x>--></script>"
  expect fill_html(page, 1, [a_and_o], filler.spans_of(page, ["script"])) != page
}

test "a script's own script tags are filled" {
  check(`<script><!-- «w»("<«script»></«script»>") --></script><p>«a»`)
}

test "they're left and reported if filling one would move the script's end" (seed: Int) {
  page = "<script><!-- x <script></script> </script><script><!--<script></script></script>"
  (protected, left) = each((16, 25), (25, 16))
  filled = fill_html_partly(page, seed, european, [Span { start: protected, end: protected + 6 }])
  expect filled.text[13] != 'x' and filled.text[14..55] == page[14..55]
  expect filled.text[55..71].count("script") == 0
  expect filled.leftovers == List.filled_by(6, i => no_word(left + i, Char("script"[i])))
}

test "an end tag that's cut off is filled, unless that would let a later one end the element" {
  check(`<title>«a»</«title» «b»="</«title»>`)

  page = `<title></title b="</title>`
  filled = fill_html_partly(page, 1, european, [Span { start: 20, end: 25 }])
  expect filled.text[..15] == page[..15] and filled.leftovers.size == "title".size
}

test "an SVG picture keeps its shapes and its style" {
  check(
    `<svg viewBox="‹0 0 9 9›"><title>«Ann» <b>&amp;</b></title><style><![CDATA[‹a > b {}›]]></style>`
      + `<path d="‹M0 0›"/><text x="«12»"><![CDATA[«Bob» &«amp»; <«b»>]]></text></svg>`
  )
}

test "a textarea holds text after a sloppy form, or a frameset that's ignored" {
  start =
    each("<span><form><svg></form></span>", "<form><span><form><svg></span>", "</br><frameset>")
  check("{start}<textarea>«mail» <«ann»@«corp».«com»> «now»</textarea>")
}

test "SVG outlasts a noscript in the head" {
  check("<head><noscript><svg></noscript><textarea><b>«Ann»</b></textarea>")
}

test "filler never starts CDATA" (seed: Int) {
  page = "<svg><![CDATZ[>"
  protected = [Span { start: 0, end: 12 }]
  letters = Alphabet(_ => 1, vowels: "A", awkward: "Q")
  expect fill_html(page, seed, [letters], protected) == "<svg><![CDATQ[>"
}

test "an annotation's encoding is filled, unless a browser would then find other markup" {
  check(`<math><annotation-xml encoding="«text»/«html»"><p>«Ann»</p></annotation-xml></math>`)

  page = `<math><annotation-xml encoding="text/html"><textarea><b>`
  filled = fill_html_partly(page, 1, european)
  expect filled.text[..54] == page[..54] and filled.text != page
  expect filled.leftovers.map(left => left.offset) == [32, 33, 34, 35, 37, 38, 39, 40]
  expect filled.leftovers.all(left => left.reason is :no_word)
}

test "an input's type is left if a frameset depends on it" {
  check("<input type=«hidden»><input type=«hidden»><title><«b»>", [])
  check("<frameset><title><b></title><noframes><«b»>")

  page = "<input type=hidden><frameset><title><b>"
  filled = fill_html_partly(page, 1, european, layout: [])
  expect filled.text == page and filled.leftovers.size == "hidden".size
}
