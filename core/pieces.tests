// Draws «filled» and ‹kept› around the pieces, with + before one that touches the last text.
fn drawn(page: Str) -> Text {
  var out = "", at = 0
  for piece in find(page, ["Class"]) {
    text = page[piece.span.start..piece.span.end]
    out.add(page[at..piece.span.start])
    out.add(match piece.role {
      :text | :aside => "«{text}»"
      :more_text => "+«{text}»"
      :kept => "‹{text}›"
    })

    at = piece.span.end
  }

  out + page[at..]
}

fn undrawn(drawing: Str) -> Text {
  Text.from_chars(drawing.char_list().filter(char => char is not '«' | '»' | '‹' | '›' | '+'))
}

test "values are found however they're written" {
  drawing = each(
    `<p CLASS="‹a b›" title='«c > d»' alt=«e/» hidden lang="">«f»</p>`,
    "<p\r\nclass\u{c}=\t‹a›\rtitle = \"«b»\"alt='«c»'/x=«d»>",
    `<p title=«a» title=«b» class=‹c› class=‹d›></p title="«e>»" class=‹f›>`,
    `<p ‹=a› =«=b» ‹"c"›=«d"e» ‹f›=>«g»`,
    `«<é 1 < 2 <3»`,
  )

  expect drawn(undrawn(drawing)) == drawing
}

test "a style sheet's link and two meta tags keep every value" {
  drawing = each(
    `<LINK href=‹a› REL=‹Style&#115;heet›>`,
    `<meta content=‹a› name=‹VIEWPORT›><meta http-equiv=‹Content-Type› content=‹b›>`,
    `<link rel="«alternate stylesheet»" href=«a»><link rel=«icon» rel=«stylesheet»>`,
    `<a rel=«stylesheet»><link name=«viewport»></link rel=«stylesheet»>`,
    `<link rel=«ſtylesheet»><meta http-equiv=«refresh» content=«a»>`,
  )

  expect drawn(undrawn(drawing)) == drawing
}

test "a name is kept wherever it stays, unless it's well known" {
  drawing = each(
    `<‹Ann›/‹bo›/ ‹bo›=«c» ‹data-›></‹Ann› ‹é›>`,
    `<script ‹ann›>«<ann>»</script ‹ann›><link rel=‹stylesheet› ‹ann›=‹b›>`,
    `<svg VIEWBOX=«a»><foreignObject><math><MI mathvariant><p ‹ſpan› aria-label ‹aria-ann›>`,
    `<!DocType HTML>‹<!DOCTYPE  html>›‹<!DOCTYPE html >›‹<!DOCTYPE html›`,
    `«<ann bo»`,
  )

  expect drawn(undrawn(drawing)) == drawing
}

test "comments end where a browser ends them" {
  drawing = each(
    `<!--« a > b -- c »--><!--«d»--!><!--><!---><!---->«e»`,
    `<!«a»><«?b?»></« c»></«1»><!«[CDATA[d»>«e]]>»`,
    `‹<!DOCTYPE html PUBLIC "a">›‹<!doctype>›«b»<!«doctyp»>‹<!doctype c›`,
    `<!--«a <p>b»`,
    `<!«a»`,
  )

  expect drawn(undrawn(drawing)) == drawing
}

test "some elements hold only text" {
  name = each("script", "title", "textarea", "xmp", "iframe", "noembed", "noframes")
  drawing = "<{name}/>«<p class=a><!b></{name}s>»</{name.upper_ascii()} class=‹c›><p>«d»"
  expect drawn(undrawn(drawing)) == drawing
}

test "styles, scripts and plain text have their own rules" {
  drawing = each(
    `<style>‹a > b <!-- c›</style>«d»<style></style><style>‹e</style›`,
    `<script>«<!--<script></script>-->»</script>«a»`,
    `<script>«<!--»</script>«a»`,
    `<noscript><p class=‹a›>«b»</noscript>`,
    `<plaintext>«</plaintext><p>»`,
  )

  expect drawn(undrawn(drawing)) == drawing
}

test "all of a tag that's cut off is filled" {
  drawing = each(
    `«a»«<p class="»«b»«" hidden title="»«c>»`,
    `«</p»`,
    `«<link rel=»«stylesheet»`,
    `<title>«a</title b="c>»`,
    `<style>‹a›«</style b»`,
  )

  expect drawn(undrawn(drawing)) == drawing
}

test "text touches across comments and inline tags" {
  drawing = each(
    `«a»<B>+«b»</b><!--«c»--><a href=«d»>+«e»</>+«f»<wbr/>+«g»`,
    `«a»<i><u><em><strong><span><mark>+«b»`,
    `«a»<br>«b»<b><p></b>«c»</div>«d»<sup>«e»‹<!doctype>›«f»`,
  )

  expect drawn(undrawn(drawing)) == drawing
}

test "SVG and MathML have CDATA, and no element that holds only text" {
  drawing = each(
    `<svg>«a»<![CDATA[+«b > <c> ]]]»]]>+«d»</svg><!«[CDATA[e»>«]]>»`,
    `<math><![CDATA[]]>«a»<!«[cdata[b»><![CDATA[+«c]]»`,
    `<svg><script><a b=«c»></script><textarea><g>«d»</textarea><plaintext></plaintext>`,
    `<svg><title><title>«<b>»</title><b>«a»`,
    `<div><svg></div><title>«<b>»`,
    `<math><style>«a»`,
  )

  expect drawn(undrawn(drawing)) == drawing
}

test "a style element in SVG keeps its own text" {
  drawing = each(
    `<svg><style>‹a›<![CDATA[‹b›]]><!--«c»--><g>«d»</g>‹e›</style>«f»`,
    `<svg><style/>«a»<style>‹b›</svg>«c»`,
    `<svg><style>‹a›<p>«b»</style>`,
  )

  expect drawn(undrawn(drawing)) == drawing
}
