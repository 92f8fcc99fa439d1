// Follows which elements are open, as a browser's tree builder does. That decides how the rest of a
// page is read: in SVG and MathML, a title or a style holds markup and CDATA is text, and almost
// any tag can end them. No step searches the open elements, since a sloppy page may have a million.

import html
import ./tags

pub type Space = html | svg | mathml

table Kind   | is_special: Bool | bounds_scope: Bool {
  ordinary   | false            | false
  formatting | false            | false
  special    | true             | false
  boundary   | true             | true
}

fn kind_of(name: Str) -> Kind {
  if tags.is_formatting(name) { return :formatting }
  if not tags.is_special(name) { return :ordinary }
  if tags.bounds_scope(name) { :boundary } else { :special }
}

// Each of these is the depth of the nearest open element of some kind. The root, at 0, is of all.
data Nearest { html: Int = 0, special: Int = 0, boundary: Int = 0, item_boundary: Int = 0 }

data Element {
  id: Int,  // This stands for its name.
  space: Space = :html,
  holds_html: Bool = false,  // It's of SVG or MathML, and a tag inside it is of HTML.
  is_removed: Bool = false,  // It was closed, and those inside it stayed open.
  nearest: Nearest = Nearest {},
}

// `depths` says where the open elements with this name are, in order. A marker has a list of
// unfinished formatting to itself.
data Name { text: Text, kind: Kind, is_marker: Bool = false, depths: List<Int> = [] }

// By the standard's Noah's Ark clause, a browser opens no more than this many alike again. It
// compares their attributes too, and so can take quadratic time, where this only goes by names.
const most_alike = 3

// Every page starts in its head, even with no tag for it. A noscript there ends at almost any tag,
// so it isn't among the open elements. After a frameset, all else is ignored.
type Stage = head | head_noscript | after_head | body | frameset

fn stage_after_start(stage: Stage, name: Str) -> Stage {
  if tags.stays_in_head_noscript(name) { return stage }
  if tags.only_stays_in_head(name) {
    return if stage is :head_noscript { :head } else { stage }
  }

  if name == "noscript" and stage is :head | :head_noscript { return :head_noscript }
  if name == "frameset" { :frameset } else { :body }
}

table stage_after_end(stage: Stage, name: Str) -> Stage {
  :head_noscript       | "noscript"       => :head
  :head                | "head"           => :after_head
  :head or :after_head | "body" or "html" => :body
  _                    | _                => stage
}

// The standard's form element pointer. Outside a template, no other form starts until an end tag
// has unset it.
type Form =
  | unset
  | opened_at(Int)  // This is its depth, even if something else has closed it since.
  | ended_at_once

pub type Elements {
  open: List<Element> = [Element { id: 0 }],
  names: List<Name> = [Name { text: "html", kind: :boundary }],
  html_ids: Map<Text, Int> = Map(),
  foreign_ids: Map<Text, Int> = Map(),

  // The formatting elements that were closed without an end tag, which a browser opens again. The
  // page has a list of these, and so has each open cell or object.
  unfinished: List<List<Int>> = [[]],

  stage: Stage = :head,
  is_blank: Bool = true,  // A frameset could still take the place of the body.
  form: Form = :unset,
}

pub fn Elements.new() -> Elements { Elements {} }

fn Elements.depth(self) -> Int { @open.size - 1 }

fn Elements.current(self) -> Element { @open[@depth()] }

fn Elements.current_name(self) -> Str { @names[@current().id].text }

pub fn Elements.is_in_foreign(self) -> Bool { @current().space is not :html }

pub fn Elements.is_in_svg_style(self) -> Bool {
  @current().space is :svg and @current_name() == "style"
}

// Says whether `start` goes by the value of this attribute.
pub fn reads_value(tag: Str, attribute: Str) -> Bool {
  (tag, attribute) is ("annotation-xml", "encoding") | ("input", "type")
}

// In body, a browser drops a NUL.
const blanks = ascii_set_where(byte => tags.spaces.has(byte) or byte == 0)

pub fn Elements.add_text(edit self, text: Str) {
  shown = text.trim_prefix("\u{feff}")
  if @is_before_body() and shown.trim_chars(tags.spaces) != "" { @stage = :body }
  if @is_blank and shown.trim_chars(blanks) != "" { @is_blank = false }
  if not @is_in_foreign() or @current().holds_html { @reopen() }
}

// Nothing inside a template ends the head.
fn Elements.is_before_body(self) -> Bool {
  @stage is not :body | :frameset and not @is_in_template()
}

fn Elements.is_in_template(self) -> Bool { @find("template") > 0 }

// Takes a start tag, and returns whether it opens an element of HTML.
pub fn Elements.start(edit self, tag: html.Tag) -> Bool {
  if @stage is :frameset { return tag.name == "noframes" }
  if not @takes_html(tag.name) {
    if not html.is_breakout_tag(tag) {
      @open_foreign(tag, @current().space)
      return false
    }

    @leave_foreign()
  }

  if @is_before_body() { @stage = stage_after_start(@stage, tag.name) }
  if @is_blank and fills_body(tag) { @is_blank = false }
  if tag.name is not "svg" | "math" { return @start_html(tag.name) }

  @reopen()
  @open_foreign(tag, if tag.name == "svg" { :svg } else { :mathml })
  false
}

// After such a tag, the page is no longer blank.
fn fills_body(tag: html.Tag) -> Bool {
  if tag.name != "input" { return tags.rules_out_frameset(tag.name) }
  not (tag.get("type") else "").equals_no_case_ascii("hidden")
}

fn Elements.takes_html(self, name: Str) -> Bool {
  Element { space, holds_html, .. } = @current()
  match space {
    :html => true
    :svg => holds_html
    :mathml if @current_name() == "annotation-xml" => holds_html or name == "svg"
    :mathml => holds_html and not tags.stays_in_mathml(name)
  }
}

fn Elements.leave_foreign(edit self) {
  while @is_in_foreign() and not @current().holds_html { @close(@depth()) }
}

fn Elements.open_foreign(edit self, tag: html.Tag, space: Space) {
  if tag.is_self_closing { return }
  is_annotation = space is :mathml and tag.name == "annotation-xml"
  holds_html = if is_annotation {
    (tag.get("encoding") else "").lower_ascii() is "text/html" | "application/xhtml+xml"
  } else if space is :svg {
    tags.holds_html_in_svg(tag.name)
  } else {
    tags.holds_html_in_mathml(tag.name)
  }

  kind = if holds_html or is_annotation { Kind.boundary } else { Kind.ordinary }
  @push(Element { id: @id_of(tag.name, space), space, holds_html }, kind)
}

fn Elements.start_html(edit self, name: Str) -> Bool {
  if name == "frameset" and @is_blank {
    @close(1)
    @stage = :frameset
  }

  if tags.is_ignored_in_body(name) { return false }
  if name == "noscript" and @is_before_body() { return false }
  if name == "form" { return @start_form() }
  if tags.is_table_part(name) { return @start_table_part(name) }
  if name == "select" and @close_in_scope(@find("select")) { return false }

  @close_implied_by(name)
  if @has_unfinished() and tags.reopens_formatting(name) { @reopen() }

  // A browser takes `<image>` for `<img>`.
  if not html.is_void(name) and name != "image" { @open_html(name) }
  true
}

// Some start tags close an element, as `<li>` does the item before it.
fn Elements.close_implied_by(edit self, name: Str) {
  item_boundary = @current().nearest.item_boundary
  match name {
    "li" => _ = @close_within(@find("li"), item_boundary)
    "dd" | "dt" => _ = @close_within(@find_any(tags.definition_items), item_boundary)
    "table" => _ = @close_within(@find("table"), @find_any(tags.table_contents))
    "option" | "optgroup" => _ = @close_within(@find("option"), @depth())
    "button" => _ = @close_in_scope(@find("button"))
    "input" => _ = @close_in_scope(@find("select"))
    "a" | "nobr" => @end_formatting(name)
    else => {}
  }

  if tags.closes_paragraph(name) { @end_html("p") }
  if tags.headings.has(name) and tags.headings.has(@current_name()) and not @is_in_foreign() {
    @close(@depth())
  }
}

// Closes all that's inside the part's parent, and opens the parents that the page leaves out.
fn Elements.start_table_part(edit self, name: Str) -> Bool {
  grid = @find_any(tags.table_scope_bounds)
  if grid == 0 { return false }

  is_cell = tags.is_cell(name)
  needs_section = is_cell or name == "tr"
  section = if needs_section { @find_any(tags.table_sections) } else { 0 }
  row = if is_cell { @find("tr") } else { 0 }
  parent = max(grid, max(section, row))
  @close(parent + 1)
  if needs_section and parent == @find("table") { @open_html("tbody") }
  if is_cell and @depth() == @find_any(tags.table_sections) { @open_html("tr") }
  if name is not "col" | "colgroup" { @open_html(name) }
  true
}

// Only a template can have a form inside another. Among a table's rows, a form ends at once.
fn Elements.start_form(edit self) -> Bool {
  if @form is not :unset and not @is_in_template() { return false }

  is_among_rows = @find_any(tags.table_structure) > @find_any(tags.table_contents)
  if not is_among_rows {
    @end_html("p")
    @open_html("form")
  }

  if not @is_in_template() {
    @form = if is_among_rows { :ended_at_once } else { :opened_at(@depth()) }
  }

  true
}

// Takes the name of an end tag.
pub fn Elements.end(edit self, name: Str) {
  if name == "br" {
    _ = @start(html.Tag { name })
    return
  }

  if @is_before_body() { @stage = stage_after_end(@stage, name) }
  if name == "p" {
    @leave_foreign()
  } else if @foreign_ids.get(name) is some(id) {
    if @close_within(@names[id].depths.last() else 0, @current().nearest.html) { return }
  }

  @end_html(name)
}

fn Elements.end_html(edit self, name: Str) {
  if tags.is_formatting(name) { return @end_formatting(name) }
  if name == "form" and not @is_in_template() { return @end_form() }

  // Each end tag looks for its element in a scope of its own, and "any other end tag" comes last.
  nearest = @current().nearest
  boundary = if name == "template" {
    0
  } else if name == "table" or tags.is_table_part(name) {
    @find_any(tags.table_scope_bounds)
  } else if name == "p" {
    max(nearest.boundary, @find("button"))
  } else if name == "li" {
    max(nearest.boundary, @find_any(tags.list_scope_bounds))
  } else if name == "dialog" or tags.is_special(name) and name != "noscript" {
    nearest.boundary
  } else {
    nearest.special
  }

  depth = if tags.headings.has(name) { @find_any(tags.headings) } else { @find(name) }
  _ = @close_within(depth, boundary)
}

// The elements inside the form stay open, and are opened again so that it's no longer their nearest
// block. That happens once at most to each, since any later form is opened inside them.
fn Elements.end_form(edit self) {
  :opened_at(depth) = replace(edit @form, :unset) else return
  if depth != @find("form") or depth <= @current().nearest.boundary { return }

  while not @is_in_foreign() and tags.has_implied_end(@current_name()) { @close(@depth()) }
  inside = @open.split_off(depth + 1).filter(element => not element.is_removed)
  for element in inside { _ = @names[element.id].depths.pop() }
  @close(depth)
  for element in inside { @push(element, @names[element.id].kind) }
}

// This is a short form of the standard's adoption agency algorithm. The blocks inside a formatting
// element stay open, and only what's inside the last one is closed.
fn Elements.end_formatting(edit self, name: Str) {
  id = @html_ids.get(name) else return
  edit waiting = @unfinished[@unfinished.size - 1]
  if waiting.find_last_where(other => other == id) is some(i) {
    _ = waiting.remove(i)
    return
  }

  depth = @find(name)
  nearest = @current().nearest
  if depth <= nearest.boundary { return }

  @close(max(depth, nearest.special) + 1)
  @remove(depth)
}

fn Elements.has_unfinished(self) -> Bool { not @unfinished[@unfinished.size - 1].is_empty() }

fn Elements.reopen(edit self) {
  for id in replace(edit @unfinished[@unfinished.size - 1], []) {
    @push(Element { id }, :formatting)
  }
}

// Returns the depth of the innermost open element of HTML with this name, or 0 if there's none.
fn Elements.find(self, name: Str) -> Int {
  id = @html_ids.get(name) else return 0
  @names[id].depths.last() else 0
}

fn Elements.find_any(self, names: [Str]) -> Int {
  var depth = 0
  for name in names { depth = max(depth, @find(name)) }
  depth
}

fn Elements.id_of(edit self, name: Str, space: Space) -> Int {
  edit ids = if space is :html { @html_ids } else { @foreign_ids }
  if ids.get(name) is some(id) { return id }

  ids[name] = @names.size
  kind: Kind = if space is :html { kind_of(name) } else { :ordinary }
  is_marker = kind is :boundary and tags.is_marker(name)
  @names.push(Name { text: name, kind, is_marker })
  @names.size - 1
}

fn Elements.open_html(edit self, name: Str) {
  id = @id_of(name, :html)
  @push(Element { id }, @names[id].kind)
  if @names[id].is_marker { @unfinished.push([]) }
}

fn Elements.push(edit self, element: Element, kind: Kind) {
  depth = @open.size
  var nearest = @current().nearest
  if element.space is :html { nearest.html = depth }
  if kind.bounds_scope { nearest.boundary = depth }
  if kind.is_special {
    nearest.special = depth
    if not tags.lets_item_close(@names[element.id].text) { nearest.item_boundary = depth }
  }

  @names[element.id].depths.push(depth)
  @open.push(Element { ..element, nearest })
}

fn Elements.close_in_scope(edit self, depth: Int) -> Bool {
  @close_within(depth, @current().nearest.boundary)
}

// Closes the element that was found at this depth, unless the boundary is inside it.
fn Elements.close_within(edit self, depth: Int, boundary: Int) -> Bool {
  if depth == 0 or depth < boundary { return false }
  @close(depth)
  true
}

// Closes the element at this depth, and all that are inside it.
fn Elements.close(edit self, depth: Int) {
  while @open.size > depth or @current().is_removed {
    element = @open.pop() else panic("the root is never closed")
    if element.is_removed { continue }

    edit name = @names[element.id]
    _ = name.depths.pop()
    if name.is_marker { _ = @unfinished.pop() }
    edit waiting = @unfinished[@unfinished.size - 1]
    if name.kind is :formatting and waiting.count(id => id == element.id) < most_alike {
      waiting.insert(0, element.id)
    }
  }
}

// Closes the innermost element with some name, and leaves those inside it open.
fn Elements.remove(edit self, depth: Int) {
  _ = @names[@open[depth].id].depths.pop()
  @open[depth].is_removed = true
  @close(@open.size)
}
