// Reads a web page as a browser with scripts off does, and finds the pieces that can hold wording.
// All that lies between them is markup.

import html
import html/scan
import ./spans { Span }

pub type Role =
  | text       // A reader sees this as part of the page's running text.
  | more_text  // So is this, and nothing that a reader sees parts it from the text before it.
  | aside      // This touches nothing outside it, as a comment or a value doesn't.
  | kept       // This is taken for layout, and stays.

// These elements hold no markup but their own end tag, and plaintext hasn't even that.
pub type RawElement =
  | script
  | style
  | title
  | textarea
  | xmp
  | iframe
  | noembed
  | noframes
  | plaintext

// What a browser looks for inside a piece.
pub type Syntax =
  | text
  | value
  | raw(RawElement)
  | declaration  // A comment such as `<!x>`, which other letters could make a doctype.
  | literal

// Says whether a `<` and the name after it mean something to a browser here.
pub fn Syntax.is_steered_at(self, source: [u8], at: Int) -> Bool {
  match self {
    :raw(:plaintext) | :text | :value | :literal => false
    :raw(:script) => scan.is_end_tag(source, at, "script") or starts_script(source[at..])
    :raw(element) => scan.is_end_tag(source, at, element.name)
    :declaration => starts_doctype(source[at..])
  }
}

// Inside a script's `<!--`, this makes a browser pass over the next end tag.
fn starts_script(source: [u8]) -> Bool {
  source.get("<script".size) is some(next)
    and name_ends.has(next)
    and source[.."<script".size].equals_no_case_ascii("<script")
}

pub data Piece { span: Span, role: Role, syntax: Syntax }

// Returns the pieces in order. None is empty.
pub fn find(page: Str, layout_attributes: [Text]) -> List<Piece> {
  var scanner = Scanner { page, layout: Set.of(layout_attributes.map(name => name.lower_ascii())) }
  var at = 0
  while at < page.size {
    at = match scan.markup_at(page, at) {
      :start_tag => scanner.read_start_tag(at)
      :end_tag => scanner.read_end_tag(at)
      :empty_end_tag => at + "</>".size
      :comment => scanner.read_comment(at)
      :text => scanner.read_text(at)
    }
  }

  take scanner.pieces
}

// Each `read_` method takes the offset where something starts, and returns the one where it ends.
type Scanner {
  page: Str,
  layout: Set<Text>,
  pieces: List<Piece> = [],
  is_in_run: Bool = false,  // The next text would touch the last.
}

fn Scanner.add(edit self, start: Int, end: Int, role: Role, syntax: Syntax) {
  if start < end {
    @pieces.push(Piece { span: Span { start, end }, role, syntax })
  }
}

fn Scanner.read_text(edit self, start: Int) -> Int {
  end = scan.text_end(@page, start)
  @add(start, end, if @is_in_run { :more_text } else { :text }, :text)
  @is_in_run = true
  end
}

fn Scanner.read_comment(edit self, start: Int) -> Int {
  comment = scan.comment(@page, start)
  if starts_doctype(@page[start..]) {
    @is_in_run = false
  } else {
    is_declaration = @page[start..comment.text_start] == "<!"
    @add(
      comment.text_start,
      comment.text_end,
      :aside,
      if is_declaration { :declaration } else { :literal },
    )
  }

  comment.end
}

fn starts_doctype(source: [u8]) -> Bool {
  source.first_items("<!doctype".size).equals_no_case_ascii("<!doctype")
}

fn Scanner.read_start_tag(edit self, start: Int) -> Int {
  written = tag_at(@page, start + "<".size)
  end = written.end else return @read_cut_tag(start, written)
  @add_tag(written, keeps_all: is_all_layout(written.tag))

  element = RawElement.from_name(written.tag.name) else return end
  @read_raw_text(end, element)
}

fn Scanner.read_end_tag(edit self, start: Int) -> Int {
  written = tag_at(@page, start + "</".size)
  end = written.end else return @read_cut_tag(start, written)
  @add_tag(written, keeps_all: false)
  end
}

fn Scanner.add_tag(edit self, written: WrittenTag, keeps_all: Bool) {
  if not is_inline(written.tag.name) { @is_in_run = false }
  for i, value in written.values {
    is_kept = keeps_all or @layout.has(written.tag.attributes[i].0)
    @add(value.start, value.end, if is_kept { :kept } else { :aside }, :value)
  }
}

// A browser drops a tag that the page's end cuts off, so even its names are filled.
fn Scanner.read_cut_tag(edit self, start: Int, written: WrittenTag) -> Int {
  var at = start
  for value in written.values {
    if value.start == value.end { continue }
    @add(at, value.start, :aside, :literal)
    @add(value.start, value.end, :aside, :value)
    at = value.end
  }

  @add(at, @page.size, :aside, :literal)
  @page.size
}

fn Scanner.read_raw_text(edit self, start: Int, element: RawElement) -> Int {
  text_end = element.end_of_text(@page, start)

  // Once the name of a cut end tag is filled, a browser takes that tag for more of the text.
  is_cut = text_end < @page.size and tag_at(@page, text_end + "</".size).end is none
  end = if is_cut { @page.size } else { text_end }

  kept_end = if element is :style { text_end } else { start }
  @add(start, kept_end, :kept, :raw(element))
  @add(kept_end, end, :aside, :raw(element))
  end
}

pub fn RawElement.end_of_text(self, page: [u8], start: Int) -> Int {
  if self is :plaintext { page.size } else { scan.raw_text_end(page, start, @name) }
}

// A reader sees no gap where one of these tags stands.
fn is_inline(name: Str) -> Bool {
  name is "a" | "b" | "i" | "u" | "em" | "strong" | "span" | "mark" | "wbr"
}

fn is_all_layout(tag: html.Tag) -> Bool {
  match tag.name {
    "link" => has_value(tag, "rel", "stylesheet")
    "meta" => has_value(tag, "name", "viewport") or has_value(tag, "http-equiv", "content-type")
    else => false
  }
}

fn has_value(tag: html.Tag, name: Str, wanted: Str) -> Bool {
  tag.get(name) is some(value) and value.equals_no_case_ascii(wanted)
}

// `values` says where each of the tag's attributes has its value. `end` is none if the page's end
// cuts the tag off.
data WrittenTag { tag: html.Tag, values: List<Span>, end: Int? }

const spaces = ascii_set(" \t\n\r\u{c}")
const name_ends = ascii_set(" \t\n\r\u{c}/>")

// `scan.tag` leaves out a repeated attribute, whose value has wording all the same.
fn tag_at(page: Str, name_start: Int) -> WrittenTag {
  var at = name_start + (page.bytes[name_start..].find_in(name_ends) else page.size - name_start)
  var tag = html.Tag { name: page[name_start..at].lower_ascii() }, values = List<Span>()
  while at < page.size and page[at] != '>' {
    tag.is_self_closing = page[at] == '/'
    if tag.is_self_closing or spaces.has(page[at]) {
      at += 1
      continue
    }

    (attribute, end) = scan.attribute(page, at)
    name = page[attribute.name_start..attribute.name_end].lower_ascii()
    value = html.unescape_attribute(page[attribute.value_start..attribute.value_end])
    tag.attributes.push((name, value))
    values.push(Span { start: attribute.value_start, end: attribute.value_end })
    at = end
  }

  WrittenTag { tag, values, end: if at < page.size { at + 1 } else { none } }
}
