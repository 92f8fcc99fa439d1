// The lists of tags that the page reader goes by, each with the rule of the HTML standard that it
// follows. Those rules are in its section on tree construction, where "in body", "in head" and "in
// table" are insertion modes.
//
// A list that one name is tested against is a function, since that's much faster than
// searching a constant. The constants are those that are looked for among the open elements.

// The standard's ASCII whitespace.
pub const spaces = ascii_set(" \t\n\r\u{c}")

// In body, the end tag of any of these closes any other.
pub const headings: [Str] = ["h1", "h2", "h3", "h4", "h5", "h6"]

// In body, the start tag of either closes an open one of either, as `<li>` does an item.
pub const definition_items: [Str] = ["dd", "dt"]

// A search for an element "in list item scope" stops at these, besides the usual bounds.
pub const list_scope_bounds: [Str] = ["ol", "ul"]

// A search for one "in table scope" stops at just these.
pub const table_scope_bounds: [Str] = ["table", "template"]

// In a table, these hold the rows. A browser opens a tbody if there's none.
pub const table_sections: [Str] = ["tbody", "tfoot", "thead"]

// Inside one of these, the rules for "in table" apply.
pub const table_structure: [Str] = ["table", "tbody", "tfoot", "thead", "tr"]

// Inside one of these, they no longer do.
pub const table_contents: [Str] = ["caption", "td", "template", "th"]

// The formatting category. A browser opens these again if they're closed without an end tag.
pub fn is_formatting(name: Str) -> Bool {
  name is "a" | "b" | "big" | "code" | "em" | "font" | "i" | "nobr" | "s" | "small" | "strike"
    or name is "strong" | "tt" | "u"
}

// The special category, which the end tag of an ordinary element doesn't reach past. This leaves
// out html, head, body and frameset, and most of the elements that never hold another.
pub fn is_special(name: Str) -> Bool {
  is_block(name) or is_table_part(name) or bounds_scope(name) or name is "button" | "noscript"
}

// These are both special and close a paragraph.
fn is_block(name: Str) -> Bool {
  name is "address" | "article" | "aside" | "blockquote" | "center" | "dd" | "details" | "dir"
    or name is "div" | "dl" | "dt" | "fieldset" | "figcaption" | "figure" | "footer" | "form" | "h1"
    or name is "h2" | "h3" | "h4" | "h5" | "h6" | "header" | "hgroup" | "li" | "listing" | "main"
    or name is "menu" | "nav" | "ol" | "p" | "pre" | "search" | "section" | "summary" | "ul"
}

// In body, a browser ignores these start tags. Only a table or a template takes them.
pub fn is_table_part(name: Str) -> Bool {
  name is "caption" | "col" | "colgroup" | "tbody" | "td" | "tfoot" | "th" | "thead" | "tr"
}

// In a table, a browser opens a row for these if there's none.
pub fn is_cell(name: Str) -> Bool { name is "td" | "th" }

// A search for an element "in scope" stops at these.
pub fn bounds_scope(name: Str) -> Bool { is_marker(name) or name is "select" | "table" }

// Each of these puts a marker in the list of active formatting elements, so formatting from outside
// it isn't opened again inside it.
pub fn is_marker(name: Str) -> Bool {
  name is "applet" | "caption" | "marquee" | "object" | "td" | "template" | "th"
}

// In body, these start tags "close a p element".
pub fn closes_paragraph(name: Str) -> Bool {
  is_block(name) or name is "dialog" | "hr" | "plaintext" | "table" | "xmp"
}

// In body, `<li>`, `<dd>` and `<dt>` look for an item to close, past no special element but these.
pub fn lets_item_close(name: Str) -> Bool { name is "address" | "div" | "p" }

// A browser closes these when it has to "generate implied end tags".
pub fn has_implied_end(name: Str) -> Bool {
  name is "dd" | "dt" | "li" | "optgroup" | "option" | "p" | "rb" | "rp" | "rt" | "rtc"
}

// In body, these start tags have a browser "reconstruct the active formatting elements", as text
// does.
pub fn reopens_formatting(name: Str) -> Bool {
  not closes_paragraph(name)
    and name is not "base" | "iframe" | "link" | "meta" | "noembed" | "noframes" | "param"
    and name is not "script" | "source" | "style" | "template" | "textarea" | "title" | "track"
}

// In body, these start tags open no element, unless a frameset takes the body's place.
pub fn is_ignored_in_body(name: Str) -> Bool {
  name is "html" | "head" | "body" | "frame" | "frameset"
}

// In body, these start tags set the frameset-ok flag to "not ok". So does an input that isn't
// hidden.
pub fn rules_out_frameset(name: Str) -> Bool {
  name is "applet" | "area" | "body" | "br" | "button" | "dd" | "dt" | "embed" | "hr"
    or name is "iframe" | "image" | "img" | "keygen" | "li" | "listing" | "marquee" | "object"
    or name is "pre" | "select" | "table" | "template" | "textarea" | "wbr" | "xmp"
}

// These start tags end neither the head nor a noscript in it, by the rules for "in head noscript".
pub fn stays_in_head_noscript(name: Str) -> Bool {
  name is "html" | "head" | "basefont" | "bgsound" | "link" | "meta" | "noframes" | "style"
}

// These end that noscript, but the rules for "in head" still take them.
pub fn only_stays_in_head(name: Str) -> Bool { name is "base" | "script" | "template" | "title" }

// The HTML integration points of SVG.
pub fn holds_html_in_svg(name: Str) -> Bool { name is "foreignobject" | "desc" | "title" }

// The text integration points of MathML.
pub fn holds_html_in_mathml(name: Str) -> Bool { name is "mi" | "mo" | "mn" | "ms" | "mtext" }

// Inside those, these start tags are still of MathML.
pub fn stays_in_mathml(name: Str) -> Bool { name is "mglyph" | "malignmark" }

// This list is the package's own, and README.md gives it. A reader sees no gap where one of these
// tags stands.
pub fn is_inline(name: Str) -> Bool {
  name is "a" | "b" | "i" | "u" | "em" | "strong" | "span" | "mark" | "wbr"
}
