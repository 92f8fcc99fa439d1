// Reads a web page as a browser with scripts off does, and finds the pieces that can hold wording.
// All that lies between them is markup.

import html/scan
import ./elements { Elements }
import ./names
import ./spans { Span }
import ./tags
import ./written_tags { Attribute, WrittenTag, name_ends }

pub type Role =
  | text       // A reader sees this as part of the page's running text.
  | more_text  // So is this, and nothing that a reader sees parts it from the text before it.
  | aside      // This touches nothing outside it, as a comment or a value doesn't.
  | kept       // This stays, as layout or as a name that isn't well known.

// These elements switch the standard's tokenizer to RCDATA, RAWTEXT, script data or PLAINTEXT. They
// hold no markup but their own end tag, and plaintext hasn't even that.
pub type RawElement =
  | script
  | style
  | title
  | textarea
  | xmp
  | iframe
  | noembed
  | noframes
  | plaintext

// What a browser looks for inside a piece.
pub type Syntax =
  | text
  | value
  | raw(RawElement)
  | declaration          // A comment such as `<!x>`, which other letters could make a doctype.
  | foreign_declaration  // In SVG or MathML, they could also make it CDATA.
  | literal

// Says whether a `<` and the name after it mean something to a browser here.
pub fn Syntax.is_steered_at(self, source: [u8], at: Int) -> Bool {
  match self {
    :raw(:plaintext) | :text | :value | :literal => false
    :raw(:script) => scan.is_end_tag(source, at, "script") or starts_script(source[at..])
    :raw(element) => scan.is_end_tag(source, at, element.name)
    :declaration => starts_doctype(source[at..])
    :foreign_declaration => starts_doctype(source[at..]) or source[at..].starts_with(cdata_start)
  }
}

// Inside a script's `<!--`, this makes a browser pass over the next end tag.
fn starts_script(source: [u8]) -> Bool {
  source.get("<script".size) is some(next)
    and name_ends.has(next)
    and source[.."<script".size].equals_no_case_ascii("<script")
}

// A piece `steers` if it's a value that can change how a browser reads the rest of the page.
pub data Piece { span: Span, role: Role, syntax: Syntax, steers: Bool }

// Returns the pieces in order. None is empty.
pub fn find(page: Str, layout_attributes: [Text]) -> List<Piece> {
  var scanner = Scanner { page, layout: Set.of(layout_attributes.map(name => name.lower_ascii())) }
  var at = 0
  while at < page.size {
    at = match scan.markup_at(page, at) {
      :start_tag => scanner.read_start_tag(at)
      :end_tag => scanner.read_end_tag(at)
      :empty_end_tag => at + "</>".size
      :comment => scanner.read_comment(at)
      :text => scanner.read_text(at)
    }
  }

  take scanner.pieces
}

// Each `read_` method takes the offset where something starts, and returns the one where it ends.
type Scanner {
  page: Str,
  layout: Set<Text>,
  pieces: List<Piece> = [],
  elements: Elements = Elements(),
  is_in_run: Bool = false,  // The next text would touch the last.
}

fn Scanner.add(edit self, start: Int, end: Int, role: Role, syntax: Syntax, steers: Bool = false) {
  if start < end {
    @pieces.push(Piece { span: Span { start, end }, role, syntax, steers })
  }
}

fn Scanner.read_text(edit self, start: Int) -> Int {
  end = scan.text_end(@page, start)
  @add_text(start, end, :text)
  end
}

fn Scanner.add_text(edit self, start: Int, end: Int, syntax: Syntax) {
  if start == end { return }
  @elements.add_text(@page[start..end])
  if @elements.is_in_svg_style() { return @add(start, end, :kept, syntax) }
  @add(start, end, if @is_in_run { :more_text } else { :text }, syntax)
  @is_in_run = true
}

fn Scanner.read_comment(edit self, start: Int) -> Int {
  is_foreign = @elements.is_in_foreign()
  if is_foreign and @page[start..].starts_with(cdata_start) { return @read_cdata(start) }

  scan.Comment { text_start, text_end, end } = scan.comment(@page, start)
  if starts_doctype(@page[start..]) {
    @is_in_run = false
    is_usual = @page[start..end].equals_no_case_ascii("<!doctype html>")
    if not is_usual { @add(start, end, :kept, :literal) }
  } else if @page[start..text_start] == "<!" {
    @add(text_start, text_end, :aside, if is_foreign { :foreign_declaration } else { :declaration })
  } else {
    @add(text_start, text_end, :aside, :literal)
  }

  end
}

const cdata_start = "<![CDATA["
const cdata_end = "]]>"

fn Scanner.read_cdata(edit self, start: Int) -> Int {
  text_start = start + cdata_start.size
  (text, rest) = @page.bytes[text_start..].cut_bytes(cdata_end)
  @add_text(text_start, text_start + text.size, :literal)
  @page.size - (rest?.size else 0)
}

fn starts_doctype(source: [u8]) -> Bool {
  source.first_items("<!doctype".size).equals_no_case_ascii("<!doctype")
}

fn Scanner.read_start_tag(edit self, start: Int) -> Int {
  written = WrittenTag(@page, start + "<".size)
  end = written.end else return @read_cut_tag(start, written)
  @add_tag(written, keeps_all: is_all_layout(written))

  tag = written.into_tag()
  if not @elements.start(tag) { return end }
  element = RawElement.from_name(tag.name) else return end
  @read_raw_text(end, element)
}

fn Scanner.read_end_tag(edit self, start: Int) -> Int {
  written = WrittenTag(@page, start + "</".size)
  end = written.end else return @read_cut_tag(start, written)
  @add_tag(written, keeps_all: false)
  @elements.end(written.name)
  end
}

fn Scanner.add_tag(edit self, written: WrittenTag, keeps_all: Bool) {
  if not tags.is_inline(written.name) { @is_in_run = false }
  @add_name(written.name, written.name_span)
  for Attribute { name, name_span, value_span: value, .. } in written.attributes {
    @add_name(name, name_span)
    if keeps_all or @layout.has(name) {
      @add(value.start, value.end, :kept, :value)
    } else {
      @add(value.start, value.end, :aside, :value, elements.reads_value(written.name, name))
    }
  }
}

// A browser takes any wording inside a tag for a name, as with `<ann@corp.com>`.
fn Scanner.add_name(edit self, name: Str, span: Span) {
  if not names.is_standard(name) and not @layout.has(name) {
    @add(span.start, span.end, :kept, :literal)
  }
}

// A browser drops a tag that the page's end cuts off, so even its names are filled.
fn Scanner.read_cut_tag(edit self, start: Int, written: WrittenTag) -> Int {
  var at = start
  for Attribute { value_span: value, .. } in written.attributes {
    if value.start == value.end { continue }
    @add(at, value.start, :aside, :literal)
    @add(value.start, value.end, :aside, :value)
    at = value.end
  }

  @add(at, @page.size, :aside, :literal)
  @page.size
}

fn Scanner.read_raw_text(edit self, start: Int, element: RawElement) -> Int {
  text_end = element.end_of_text(@page, start)

  // Once the name of a cut end tag is filled, a browser takes that tag for more of the text.
  is_cut = text_end < @page.size and WrittenTag(@page, text_end + "</".size).end is none
  end = if is_cut { @page.size } else { text_end }

  kept_end = if element is :style { text_end } else { start }
  @add(start, kept_end, :kept, :raw(element))
  @add(kept_end, end, :aside, :raw(element))
  end
}

pub fn RawElement.end_of_text(self, page: [u8], start: Int) -> Int {
  if self is :plaintext { page.size } else { scan.raw_text_end(page, start, @name) }
}

// Every value of these tags is about how the page looks or is encoded.
fn is_all_layout(tag: WrittenTag) -> Bool {
  match tag.name {
    "link" => tag.has_value("rel", "stylesheet")
    "meta" => tag.has_value("name", "viewport") or tag.has_value("http-equiv", "content-type")
    else => false
  }
}
