// Says whether a title after these tags would be of HTML, and so hold only text.
fn ends_in_html(page: Str) -> Bool {
  var elements = Elements()
  for i, written in page.split('<').list() {
    for token in html.tokens(if i == 0 { written } else { "<{written}" }) {
      match token {
        :start(tag) => _ = elements.start(tag)
        :end(name) => elements.end(name)
        :text(text) => elements.add_text(text)
        :comment(_) => {}
      }
    }
  }

  elements.start(html.Tag { name: "title" })
}

test "SVG and MathML last until they're closed" {
  expect not ends_in_html(each("<svg>", "<math>", "<svg><svg></svg>", "<svg><g/><a><font></x>"))
  expect ends_in_html(each("", "<svg/>", "<svg><g><g></SVG>", "<math><svg></math>"))
}

test "some tags of HTML break out of them" {
  expect ends_in_html("<svg><g>" + each("<p>", "<b>", "</p>", "</br>", "<font size=1>"))
  expect not ends_in_html("<svg><desc><svg><b></b></desc>")
}

test "some of their elements hold HTML" {
  expect ends_in_html(
    each(
      "<svg><foreignObject>",
      "<svg><title>",
      "<svg><desc><span></desc>",
      "<svg><desc><span></svg></span>",
      "<math><mi>",
      "<math><annotation-xml encoding=Text/HTML>",
      "<math><annotation-xml><svg><desc>",
    )
  )

  expect not ends_in_html(
    each(
      "<svg><mi>",
      "<math><desc>",
      "<math><svg><desc>",
      "<math><mi><mglyph>",
      "<math><annotation-xml>",
      "<svg><desc/>",
      "<svg><desc><br><td></desc>",
      "<svg><desc><p><p></p></desc>",
      "<svg><desc><b><div></b></div></desc>",
    )
  )
}

test "the end tag of an element around them closes them" {
  expect ends_in_html(
    each(
      "<div><p><svg></div>",
      "<span><svg></span>",
      "<a><div><svg></a>",
      "<h1><svg></h2>",
      "<ul><li><svg></li>",
      "<table><td><svg></tr>",
      "<table><td><svg><desc><svg></table>",
      "<template><td><svg></template>",
      "<select><svg></select>",
    )
  )
}

test "an end tag that a browser ignores doesn't" {
  expect not ends_in_html(
    each(
      "<svg></div>",
      "<body><svg></body></html>",
      "<div></div><svg></div>",
      "<span><div><svg></span>",
      "<div><table><td><svg></div>",
      "<div><svg><desc><svg></div>",
      "<li><ul><svg></li>",
      "<form><svg></form>",
      "<td><svg></td>",
      "<img><svg></img>",
    )
  )
}

test "nor does that of an element which a start tag has closed" {
  expect not ends_in_html(
    each(
      "<li><div><li></li><svg></li>",
      "<dd><dt><svg></dd>",
      "<p><span><div></div><svg></span>",
      "<h1><h2></h2><svg></h1>",
      "<a><a></a><svg></a>",
      "<button><button></button><svg></button>",
      "<select><select><svg></select>",
      "<table><td><div><td><svg></div>",
      "<table><table></table><svg></table>",
    )
  )
}

test "formatting that a block's end closed is opened again" {
  expect ends_in_html(
    each(
      "<p><b></p><svg></b>",
      "<p><b></p><table><td></table><svg></b>",
      "<svg><desc><p><b></p>x</desc>",
    )
  )

  expect not ends_in_html(
    each(
      "<p><b></p></b><svg></b>",
      "<p><b></p><table><td><svg></b>",
      "<table><td><b></table><svg></b>",
      "<svg><desc><p><b></p></desc>",
    )
  )
}

test "a frameset in place of the body has every other tag ignored" {
  expect not ends_in_html(each("", "\u{feff} ", "<div>", "<input type=Hidden>") + "<frameset>")
  expect ends_in_html(each("x", "<body>", "<img>", "<input>", "<template>") + "<frameset>")
}
