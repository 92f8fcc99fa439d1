// Compares how pages are read with a slow model of the HTML standard's tree builder. The model only
// knows the tags in these themes, and shares no code with the package.

import random
import ../../filler

table Theme | tags: Str {
  forms     | "form span div li"
  nested    | "form span p desc svg"
  templates | "form span template table"
  tables    | "form span table td"
  noscripts | "head noscript meta base body"
  framesets | "frameset br template span head"
  mixed     | "frameset br noscript template form span div p li head html body meta svg desc"
}

type Token = start(Text) | end(Text) | text(Char)

fn Theme.tokens(self) -> List<Token> {
  @tags.words().list().flat_map(name => [Token.start(name), Token.end(name)])
}

type Mode = in_head | in_head_noscript | after_head | in_body | in_frameset

data Node { id: Int, name: Text, is_svg: Bool }

fn Node.is_one_of(self, names: Str) -> Bool { not @is_svg and names.words().has(@name) }

fn Node.bounds_scope(self) -> Bool { @is_one_of("table td template") or @is_desc() }

fn Node.is_desc(self) -> Bool { @is_svg and @name == "desc" }

fn Node.is_special(self) -> Bool { @bounds_scope() or @is_one_of("div form li noscript p") }

// `open` leaves out html, head, body, the head's noscript, and a table's sections and rows.
data Tree {
  open: List<Node> = [],
  nodes: Int = 0,
  mode: Mode = :in_head,
  frameset_ok: Bool = true,
  form: Node? = none,
}

fn Tree.push(edit self, name: Str, is_svg: Bool = false) {
  @nodes += 1
  @open.push(Node { id: @nodes, name, is_svg })
}

fn Tree.has_template(self) -> Bool { @open.any(node => node.is_one_of("template")) }

// Pops up to the innermost element with this name, unless a barrier comes first.
fn Tree.close(edit self, name: Str, is_barrier: fn(Node) -> Bool) {
  i = @open.find_last_where(node => node.is_one_of(name) or is_barrier(node)) else return
  if @open[i].is_one_of(name) { @open.truncate(i) }
}

fn Tree.is_in_svg(self) -> Bool {
  @open.last() is some(node) and node.is_svg and not node.is_desc()
}

fn Tree.read(edit self, token: Token) {
  if token is :text(char) and char is not ' ' | '\u{0}' { @frameset_ok = false }
  if @mode is :in_frameset or @reads_as_svg(token) { return }
  if @mode is not :in_body and not @has_template() and @reads_as_head(token) { return }
  match token {
    :start(name) => @start(name)
    :end(name) => @end(name)
    :text(_) => {}
  }
}

fn Tree.reads_as_svg(edit self, token: Token) -> Bool {
  if token is :end("br" | "p")
      or token is :start("body" | "br" | "div" | "head" | "li" | "meta" | "p" | "span" | "table") {
    while @is_in_svg() { _ = @open.pop() }
  } else if token is :start(name) and @is_in_svg() {
    @push(name, is_svg: true)
    return true
  } else if token is :end(name)
      and @open.find_last_where(node => not node.is_svg or node.name == name) is some(i)
      and @open[i].is_svg {
    @open.truncate(i)
    return true
  }

  false
}

fn Tree.reads_as_head(edit self, token: Token) -> Bool {
  if token is :text(' ') | :start("html" | "head" | "meta") { return true }
  if @mode is :in_head_noscript {
    if token is :end("noscript") { @mode = :in_head }
    if token is :start("noscript") | :end(_) and token is not :end("br") { return true }
    @mode = :in_head
  }

  match token {
    :start("base" | "template") => return false
    :start("noscript") if @mode is :in_head => @mode = :in_head_noscript
    :start("frameset") => @mode = :in_frameset
    :end("head") => @mode = :after_head
    :end("body" | "html" | "br") | :start(_) | :text(_) => @mode = :in_body
    :end(_) => {}
  }

  @mode is not :in_body
}

fn Tree.start(edit self, name: Str) {
  if name is "body" | "br" | "li" | "table" | "template" { @frameset_ok = false }
  context = @open.find_last_where(node => node.is_one_of("table td template"))
  is_in_table = context is some(i) and @open[i].name == "table"
  match name {
    "html" | "head" | "body" | "br" | "meta" | "base" => {}
    "frameset" => if @frameset_ok { @mode = :in_frameset }
    "form" => @start_form(is_in_table)
    "td" => if @open.find_last_where(node => node.is_one_of("table")) is some(i) {
      @open.truncate(i + 1)
      @push(name)
    }
    "div" | "li" | "p" | "table" => {
      if name == "li" {
        @close(name, node => node.is_special() and not node.is_one_of("div p"))
      }

      if name == "table" and is_in_table { @end(name) }
      @end("p")
      @push(name)
    }
    else => @push(name, is_svg: name == "svg")
  }
}

fn Tree.start_form(edit self, is_in_table: Bool) {
  if (if @has_template() { is_in_table } else { @form is not none }) { return }
  if not is_in_table { @end("p") }
  @push("form")
  if not @has_template() { @form = @open.last() }
  if is_in_table { _ = @open.pop() }
}

fn Tree.end(edit self, name: Str) {
  match name {
    "br" => @start(name)
    "template" => @close(name, _ => false)
    "table" | "td" => @close(name, node => node.is_one_of("table template"))
    "form" if not @has_template() => {
      i = @open.find(@form.take() else return) else return
      if @open[i..].any(node => node.bounds_scope()) { return }
      while @open[@open.size - 1].is_one_of("li p") { _ = @open.pop() }
      _ = @open.remove(i)
    }
    "div" | "form" | "li" | "p" => @close(name, node => node.bounds_scope())
    else => @close(name, node => node.is_special())
  }
}

fn check(tokens: [Token]) {
  var tree = Tree {}, page = ""
  for token in tokens {
    tree.read(token)
    page.add(match token {
      :start(name) => "<{name}>"
      :end(name) => "</{name}>"
      :text(char) => "{char}"
    })
  }

  // The name is only listed as kept if the textarea holds markup.
  kept = filler.fill_html_partly("{page}<textarea><ann>", 1, [], layout: []).kept
  expect "{page} {not kept.is_empty()}" == "{page} {tree.is_in_svg() or tree.mode is :in_frameset}"
}

// What's open only shows in whether end tags close an SVG picture, or a frameset is ignored.
fn check_endings(start: List<Token>, theme: Theme) {
  check(start + [Token.start("frameset")])
  for token in theme.tokens() {
    if token is :end(_) {
      check(start + [Token.start("svg"), token])
      if theme.tags.contains("form") { check(start + [Token.start("svg"), :end("form"), token]) }
    }
  }
}

test "every short start of a page is read as the model reads it" {
  set_time_limit(120s)
  theme = each(Theme.all.filter(other => other is not :mixed))
  tokens = theme.tokens()
  for first in tokens {
    for second in tokens {
      check_endings([first, second], theme)
      for third in tokens { check_endings([first, second, third], theme) }
    }
  }
}

test "so are longer ones, with text among their tags" (seed: Int) {
  set_time_limit(120s)
  var rng = random.new(seed)
  for theme in Theme.all {
    tokens = theme.tokens() + [Token.text([' ', 'x', '\u{0}'][rng.below(3)])]
    check_endings(List.filled_by(rng.below(12), _ => tokens[rng.below(tokens.size)]), theme)
  }
}
