// Follows which elements are open, as a browser's tree builder does. That decides how the rest of a
// page is read: in SVG and MathML, a title or a style holds markup and CDATA is text, and almost
// any tag can end them. No step searches the open elements, since a sloppy page may have a million.

import html

pub type Space = html | svg | mathml

table Kind   | is_special: Bool | bounds_scope: Bool {
  ordinary   | false            | false
  formatting | false            | false
  block      | true             | false
  table_part | true             | false
  boundary   | true             | true
}

table kind_of(name: Str) -> Kind {
  "a" or "b" or "big" or "code" or "em" or "font" or "i" or "nobr" => :formatting
  "s" or "small" or "strike" or "strong" or "tt" or "u" => :formatting
  "address" or "article" or "aside" or "blockquote" or "center" or "dd" or "details" => :block
  "dir" or "div" or "dl" or "dt" or "fieldset" or "figcaption" or "figure" or "footer" => :block
  "form" or "h1" or "h2" or "h3" or "h4" or "h5" or "h6" or "header" or "hgroup" or "li" => :block
  "listing" or "main" or "menu" or "nav" or "ol" or "p" or "pre" or "search" => :block
  "section" or "summary" or "ul" or "button" or "noscript" => :block
  "col" or "colgroup" or "tbody" or "tfoot" or "thead" or "tr" => :table_part
  "applet" or "caption" or "marquee" or "object" or "select" or "table" => :boundary
  "td" or "template" or "th" => :boundary
  else                       => :ordinary
}

const headings: [Str] = ["h1", "h2", "h3", "h4", "h5", "h6"]

// Inside one of these, the rules for a table's rows no longer apply.
const table_contents: [Str] = ["td", "th", "caption", "template"]

// Each of these is the depth of the nearest open element of some kind. The root, at 0, is of all.
data Nearest { html: Int = 0, special: Int = 0, boundary: Int = 0, item_boundary: Int = 0 }

data Element {
  id: Int,  // This stands for its name.
  space: Space = :html,
  holds_html: Bool = false,  // It's of SVG or MathML, and a tag inside it is of HTML.
  is_removed: Bool = false,  // It was closed, and those inside it stayed open.
  nearest: Nearest = Nearest {},
}

// `depths` says where the open elements with this name are, in order.
data Name { text: Text, kind: Kind, depths: List<Int> = [] }

fn Name.has_own_formatting(self) -> Bool { @kind is :boundary and @text is not "select" | "table" }

// A browser opens no more than this many alike again. It compares their attributes too, and so can
// take quadratic time, where this only goes by their names.
const most_alike = 3

// Every page starts in its head, even with no tag for it. A noscript there ends at almost any tag,
// so it isn't among the open elements. After a frameset, all else is ignored.
type Stage = head | head_noscript | after_head | body | frameset

table stage_after_start(stage: Stage, name: Str) -> Stage {
  _                       | "html" or "head" or "basefont" or "bgsound" or "link" or "meta" => stage
  _                       | "noframes" or "style" => stage
  :head or :head_noscript | "noscript"            => :head_noscript
  :head_noscript          | "base" or "script" or "template" or "title" => :head
  _                       | "base" or "script" or "template" or "title" => stage
  _                       | "frameset"            => :frameset
  _                       | _                     => :body
}

table stage_after_end(stage: Stage, name: Str) -> Stage {
  :head_noscript       | "noscript"       => :head
  :head                | "head"           => :after_head
  :head or :after_head | "body" or "html" => :body
  _                    | _                => stage
}

pub type Elements {
  open: List<Element> = [Element { id: 0 }],
  names: List<Name> = [Name { text: "html", kind: :boundary }],
  html_ids: Map<Text, Int> = Map(),
  foreign_ids: Map<Text, Int> = Map(),

  // The formatting elements that were closed without an end tag, which a browser opens again. The
  // page has a list of these, and so has each open cell or object.
  unfinished: List<List<Int>> = [[]],

  stage: Stage = :head,
  is_blank: Bool = true,  // A frameset could still take the place of the body.

  // The depth where the last form was opened, until its end tag, even if something else closes it.
  form: Int? = none,
}

pub fn Elements.new() -> Elements { Elements {} }

fn Elements.depth(self) -> Int { @open.size - 1 }

fn Elements.current(self) -> Element { @open[@depth()] }

fn Elements.current_name(self) -> Str { @names[@current().id].text }

pub fn Elements.is_in_foreign(self) -> Bool { @current().space is not :html }

pub fn Elements.is_in_svg_style(self) -> Bool {
  @current().space is :svg and @current_name() == "style"
}

// Says whether `start` goes by the value of this attribute.
pub fn reads_value(tag: Str, attribute: Str) -> Bool {
  (tag, attribute) is ("annotation-xml", "encoding") | ("input", "type")
}

const spaces = ascii_set(" \t\n\r\u{c}")
const blanks = ascii_set(" \t\n\r\u{c}\u{0}")

pub fn Elements.add_text(edit self, text: Str) {
  shown = text.trim_prefix("\u{feff}")
  if @is_before_body() and shown.trim_chars(spaces) != "" { @stage = :body }
  if @is_blank and shown.trim_chars(blanks) != "" { @is_blank = false }
  if not @is_in_foreign() or @current().holds_html { @reopen() }
}

// Nothing inside a template ends the head.
fn Elements.is_before_body(self) -> Bool {
  @stage is not :body | :frameset and not @is_in_template()
}

fn Elements.is_in_template(self) -> Bool { @find("template") > 0 }

// Takes a start tag, and returns whether it opens an element of HTML.
pub fn Elements.start(edit self, tag: html.Tag) -> Bool {
  if @stage is :frameset { return tag.name == "noframes" }
  if not @takes_html(tag.name) {
    if not html.is_breakout_tag(tag) {
      @open_foreign(tag, @current().space)
      return false
    }

    @leave_foreign()
  }

  if @is_before_body() { @stage = stage_after_start(@stage, tag.name) }
  if @is_blank and rules_out_frameset(tag) { @is_blank = false }
  if tag.name is not "svg" | "math" { return @start_html(tag.name) }

  @reopen()
  @open_foreign(tag, if tag.name == "svg" { :svg } else { :mathml })
  false
}

fn rules_out_frameset(tag: html.Tag) -> Bool {
  match tag.name {
    "applet" | "area" | "body" | "br" | "button" | "dd" | "dt" | "embed" | "hr" | "iframe" => true
    "image" | "img" | "keygen" | "li" | "listing" | "marquee" | "object" | "pre" | "select" => true
    "table" | "template" | "textarea" | "wbr" | "xmp" => true
    "input" => not (tag.get("type") else "").equals_no_case_ascii("hidden")
    else => false
  }
}

fn Elements.takes_html(self, name: Str) -> Bool {
  Element { space, holds_html, .. } = @current()
  match space {
    :html => true
    :svg => holds_html
    :mathml if @current_name() == "annotation-xml" => holds_html or name == "svg"
    :mathml => holds_html and name is not "mglyph" | "malignmark"
  }
}

fn Elements.leave_foreign(edit self) {
  while @is_in_foreign() and not @current().holds_html { @close(@depth()) }
}

fn Elements.open_foreign(edit self, tag: html.Tag, space: Space) {
  if tag.is_self_closing { return }
  is_annotation = space is :mathml and tag.name == "annotation-xml"
  holds_html = if is_annotation {
    (tag.get("encoding") else "").lower_ascii() is "text/html" | "application/xhtml+xml"
  } else if space is :svg {
    tag.name is "foreignobject" | "desc" | "title"
  } else {
    tag.name is "mi" | "mo" | "mn" | "ms" | "mtext"
  }

  kind = if holds_html or is_annotation { Kind.boundary } else { Kind.ordinary }
  @push(Element { id: @id_of(tag.name, space), space, holds_html }, kind)
}

fn Elements.start_html(edit self, name: Str) -> Bool {
  if name == "frameset" and @is_blank {
    @close(1)
    @stage = :frameset
  }

  if name is "html" | "head" | "body" | "frame" | "frameset" { return false }
  if name == "noscript" and @is_before_body() { return false }
  if name == "form" { return @start_form() }
  if is_inside_table(name) { return @start_table_part(name) }
  if name == "select" and @close_in_scope(@find("select")) { return false }

  @close_implied_by(name)
  if is_formatted(name) { @reopen() }
  if not html.is_void(name) and name != "image" { @open_html(name) }
  true
}

// Unfinished formatting is opened again around such an element, as it is around text.
fn is_formatted(name: Str) -> Bool {
  not closes_paragraph(name)
    and name is not "base" | "iframe" | "link" | "meta" | "noembed" | "noframes" | "param"
    and name is not "script" | "source" | "style" | "template" | "textarea" | "title" | "track"
}

fn is_inside_table(name: Str) -> Bool {
  kind_of(name) is :table_part or name is "caption" | "td" | "th"
}

// Some start tags close an element, as `<li>` does the item before it.
fn Elements.close_implied_by(edit self, name: Str) {
  item_boundary = @current().nearest.item_boundary
  match name {
    "li" => _ = @close_within(@find("li"), item_boundary)
    "dd" | "dt" => _ = @close_within(@find_any(["dd", "dt"]), item_boundary)
    "table" => _ = @close_within(@find("table"), @find_any(table_contents))
    "option" | "optgroup" => _ = @close_within(@find("option"), @depth())
    "button" => _ = @close_in_scope(@find("button"))
    "input" => _ = @close_in_scope(@find("select"))
    "a" | "nobr" => @end_formatting(name)
    else => {}
  }

  if closes_paragraph(name) { @end_html("p") }
  if headings.has(name) and headings.has(@current_name()) and not @is_in_foreign() {
    @close(@depth())
  }
}

fn closes_paragraph(name: Str) -> Bool {
  kind_of(name) is :block and name is not "button" | "noscript"
    or name is "dialog" | "hr" | "plaintext" | "table" | "xmp"
}

// Closes all that's inside the part's parent, and opens the parents that the page leaves out.
fn Elements.start_table_part(edit self, name: Str) -> Bool {
  grid = @find_any(["table", "template"])
  if grid == 0 { return false }

  section = if name is "tr" | "td" | "th" { @find_any(["tbody", "thead", "tfoot"]) } else { 0 }
  row = if name is "td" | "th" { @find("tr") } else { 0 }
  parent = max(grid, max(section, row))
  @close(parent + 1)
  if name is "tr" | "td" | "th" and parent == @find("table") { @open_html("tbody") }
  if name is "td" | "th" and @depth() == @find_any(["tbody", "thead", "tfoot"]) { @open_html("tr") }
  if name is not "col" | "colgroup" { @open_html(name) }
  true
}

// Only a template can have a form inside another. Among a table's rows, a form ends at once.
fn Elements.start_form(edit self) -> Bool {
  if @form is not none and not @is_in_template() { return false }

  is_among_rows = @find_any(["table", "tbody", "tfoot", "thead", "tr"]) > @find_any(table_contents)
  if not is_among_rows {
    @end_html("p")
    @open_html("form")
  }

  if not @is_in_template() {
    @form = if is_among_rows { 0 } else { @depth() }
  }

  true
}

// Takes the name of an end tag.
pub fn Elements.end(edit self, name: Str) {
  if name == "br" {
    _ = @start(html.Tag { name })
    return
  }

  if @is_before_body() { @stage = stage_after_end(@stage, name) }
  if name == "p" {
    @leave_foreign()
  } else if @foreign_ids.get(name) is some(id) {
    if @close_within(@names[id].depths.last() else 0, @current().nearest.html) { return }
  }

  @end_html(name)
}

fn Elements.end_html(edit self, name: Str) {
  if kind_of(name) is :formatting { return @end_formatting(name) }
  if name == "form" and not @is_in_template() { return @end_form() }

  nearest = @current().nearest
  boundary = if name == "template" {
    0
  } else if name == "table" or is_inside_table(name) {
    @find_any(["table", "template"])
  } else if name == "p" {
    max(nearest.boundary, @find("button"))
  } else if name == "li" {
    max(nearest.boundary, @find_any(["ol", "ul"]))
  } else if name == "dialog" or kind_of(name).is_special and name != "noscript" {
    nearest.boundary
  } else {
    nearest.special
  }

  depth = if headings.has(name) { @find_any(headings) } else { @find(name) }
  _ = @close_within(depth, boundary)
}

// The elements inside the form stay open, and are opened again so that it's no longer their nearest
// block. That happens once at most to each, since any later form is opened inside them.
fn Elements.end_form(edit self) {
  depth = @form.take() else return
  if depth != @find("form") or depth <= @current().nearest.boundary { return }

  while not @is_in_foreign() and has_implied_end(@current_name()) { @close(@depth()) }
  inside = @open.split_off(depth + 1).filter(element => not element.is_removed)
  for element in inside { _ = @names[element.id].depths.pop() }
  @close(depth)
  for element in inside { @push(element, @names[element.id].kind) }
}

fn has_implied_end(name: Str) -> Bool {
  name is "dd" | "dt" | "li" | "optgroup" | "option" | "p" | "rb" | "rp" | "rt" | "rtc"
}

// The blocks inside a formatting element stay open, and only what's inside the last one is closed.
fn Elements.end_formatting(edit self, name: Str) {
  id = @html_ids.get(name) else return
  edit waiting = @unfinished[@unfinished.size - 1]
  if waiting.find_last_where(other => other == id) is some(i) {
    _ = waiting.remove(i)
    return
  }

  depth = @find(name)
  nearest = @current().nearest
  if depth <= nearest.boundary { return }

  @close(max(depth, nearest.special) + 1)
  @remove(depth)
}

fn Elements.reopen(edit self) {
  for id in replace(edit @unfinished[@unfinished.size - 1], []) {
    @push(Element { id }, :formatting)
  }
}

// Returns the depth of the innermost open element of HTML with this name, or 0 if there's none.
fn Elements.find(self, name: Str) -> Int {
  id = @html_ids.get(name) else return 0
  @names[id].depths.last() else 0
}

fn Elements.find_any(self, names: [Str]) -> Int {
  var depth = 0
  for name in names { depth = max(depth, @find(name)) }
  depth
}

fn Elements.id_of(edit self, name: Str, space: Space) -> Int {
  edit ids = if space is :html { @html_ids } else { @foreign_ids }
  if ids.get(name) is some(id) { return id }

  ids[name] = @names.size
  @names.push(Name { text: name, kind: if space is :html { kind_of(name) } else { :ordinary } })
  @names.size - 1
}

fn Elements.open_html(edit self, name: Str) {
  id = @id_of(name, :html)
  @push(Element { id }, @names[id].kind)
  if @names[id].has_own_formatting() { @unfinished.push([]) }
}

fn Elements.push(edit self, element: Element, kind: Kind) {
  depth = @open.size
  var nearest = @current().nearest
  if element.space is :html { nearest.html = depth }
  if kind.bounds_scope { nearest.boundary = depth }
  if kind.is_special {
    nearest.special = depth
    if @names[element.id].text is not "address" | "div" | "p" { nearest.item_boundary = depth }
  }

  @names[element.id].depths.push(depth)
  @open.push(Element { ..element, nearest })
}

fn Elements.close_in_scope(edit self, depth: Int) -> Bool {
  @close_within(depth, @current().nearest.boundary)
}

// Closes the element that was found at this depth, unless the boundary is inside it.
fn Elements.close_within(edit self, depth: Int, boundary: Int) -> Bool {
  if depth == 0 or depth < boundary { return false }
  @close(depth)
  true
}

// Closes the element at this depth, and all that are inside it.
fn Elements.close(edit self, depth: Int) {
  while @open.size > depth or @current().is_removed {
    element = @open.pop() else panic("the root is never closed")
    if element.is_removed { continue }

    edit name = @names[element.id]
    _ = name.depths.pop()
    if name.has_own_formatting() { _ = @unfinished.pop() }
    edit waiting = @unfinished[@unfinished.size - 1]
    if name.kind is :formatting and waiting.count(id => id == element.id) < most_alike {
      waiting.insert(0, element.id)
    }
  }
}

// Closes the innermost element with some name, and leaves those inside it open.
fn Elements.remove(edit self, depth: Int) {
  _ = @names[@open[depth].id].depths.pop()
  @open[depth].is_removed = true
  @close(@open.size)
}
