// The text of a message that was sent only as HTML, as some phones do.
import html
import ./copies
import ./html_styles { Styles }

type Role =
  | hidden
  | struck
  | quotation
  | paragraph
  | block
  | preformatted
  | line_break
  | cell
  | in_line

// This follows the HTML standard's section on rendering.
table role_of(tag: Str) -> Role {
  "style" or "script" or "title" or "template" => :hidden
  "datalist" or "iframe" or "noembed" or "noframes" => :hidden
  "s" or "strike" or "del"           => :struck
  "blockquote"                       => :quotation
  "p"                                => :paragraph
  "html" or "body" or "div" or "center" or "address" or "hr" => :block
  "main" or "section" or "article" or "aside" or "nav" or "search" => :block
  "header" or "footer" or "hgroup" or "figure" or "figcaption" => :block
  "h1" or "h2" or "h3" or "h4" or "h5" or "h6" => :block
  "ul" or "ol" or "menu" or "dir" or "li" or "dl" or "dt" or "dd" => :block
  "table" or "caption" or "thead" or "tbody" or "tfoot" or "tr" => :block
  "form" or "fieldset" or "legend" or "optgroup" or "option" => :block
  "details" or "summary" or "dialog" => :block
  "pre" or "listing" or "xmp" or "plaintext" or "textarea" => :preformatted
  "br"                               => :line_break
  "td" or "th"                       => :cell
  else                               => :in_line
}

fn Role.is_in_line(self) -> Bool { self is :hidden | :struck | :line_break | :in_line }

// Returns the lines that a reader would see, without any that are struck out, and with a ">" line
// in place of each quotation.
pub fn of(source: Str) -> Text {
  var page = Page {}
  for token in html.tokenizer(source) {
    match token {
      :start(tag) => page.start(tag)
      :end(name) => page.end(name)
      :text(run) => page.add(run)
      :comment(_) => {}
    }
  }

  page.text
}

// What the styles of an element, and of those around it, do to its text.
data Look {
  is_displayed: Bool = true,
  is_visible: Bool = true,
  is_struck: Bool = false,
  keeps_line_breaks: Bool = false,
}

fn Look.hides(self) -> Bool { not @is_displayed or not @is_visible or @is_struck }

// `blocks` counts the blocks and cells that it's in, and itself if it's one.
data Element { name: Text, role: Role = :in_line, look: Look = Look {}, blocks: Int = 0 }

// A page that's been read up to one point. `open` is the elements around that point, below one
// that stands for the page, and `depths` says where those of each name are in it. `hiding` counts
// the tags that hide their text, which they do up to their own end tags, however they're nested.
type Page {
  text: Text = "",
  is_line_open: Bool = false,
  open: List<Element> = [Element { name: "" }],
  depths: Map<Text, List<Size>> = Map(),
  hiding: Tally = Tally {},
  styles: Styles = Styles(),
  media: Text = "",  // what the latest <style> is for, such as "print"
}

fn Page.innermost(self) -> read Element { @open[@open.size - 1] }

fn Page.depth_of(self, name: Str) -> Size? { (try @depths.get(name)).last() }

fn Page.is_open_inside(self, name: Str, depth: Size) -> Bool {
  @depth_of(name) is some(inner) and inner > depth
}

fn Page.is_hidden(self) -> Bool { @hiding.total > 0 or @innermost().look.hides() }

fn Page.add(edit self, run: Str) {
  if @hiding.has("style") {
    if not @hiding.has("template") { @styles.add(run, @media) }
    return
  }

  look = @innermost().look
  if @is_hidden() {
    // Text that's struck out or invisible still parts the lines around it.
    if look.is_displayed and look.keeps_line_breaks and run.has('\n') { @end_line() }
    return
  }

  @text.add(if look.keeps_line_breaks { run } else { run.replace("\n", " ") })
  if not run.is_blank() { @is_line_open = true }
}

fn Page.start(edit self, tag: html.Tag) {
  @close_before(tag.name)
  element = @element_for(tag)
  if element.role is :quotation and not @is_hidden() {
    @add_break("\n{copies.quotation_mark}\n")
  } else {
    @add_edge(element)
  }

  if html.is_void(tag.name) { return }
  if tag.name == "style" { @media = tag.get("media") else "" }
  if element.role is :hidden | :struck | :quotation { @hiding.add(tag.name) }
  @depths.get_or_insert(tag.name, []).push(@open.size)
  @open.push(element)
}

fn Page.element_for(self, tag: html.Tag) -> Element {
  outer = @innermost()
  style = @styles.of(tag)
  usual = role_of(tag.name)
  is_open = tag.name != "dialog" or tag.get("open") is not none
  look = Look {
    is_displayed: outer.look.is_displayed
      and usual is not :hidden
      and (style.is_displayed else is_open),
    is_visible: style.is_visible else outer.look.is_visible,
    is_struck: outer.look.is_struck or style.is_struck,
    keeps_line_breaks: style.keeps_line_breaks
      else (usual is :preformatted or outer.look.keeps_line_breaks),
  }

  is_made_block = style.is_block and look.is_displayed and usual is :in_line | :cell
  role = if is_made_block { Role.block } else { usual }
  Element {
    name: tag.name,
    role,
    look,
    blocks: outer.blocks + if role.is_in_line() { 0 } else { 1 },
  }
}

fn Page.end(edit self, name: Str) {
  @hiding.remove(name)
  depth = @depth_of(name)
    else return @add_edge(Element { name, role: role_of(name), look: @innermost().look })

  // A misplaced end tag, as in <b><pre></b>, doesn't end a block unless it has a style to end.
  element = @open[depth]
  is_misplaced = element.role is :struck | :in_line and element.blocks < @innermost().blocks
  if not is_misplaced or element.look != @open[depth - 1].look { @close_from(depth) }
}

// Some elements need no end tag, and end where the next one starts.
fn Page.close_before(edit self, next: Str) {
  if not role_of(next).is_in_line() and next != "textarea" {
    @close_any(["p"], unless_in: ["select"])
  }

  match next {
    "li" => @close_any(["li"], unless_in: ["ul", "ol", "menu", "dir"])
    "dt" | "dd" => @close_any(["dt", "dd"], unless_in: ["dl"])
    "option" => @close_any(["option"], unless_in: [])
    "optgroup" => @close_any(["option", "optgroup"], unless_in: [])
    "td" | "th" => @close_any(["caption", "td", "th"], unless_in: ["table"])
    "tr" => @close_any(["caption", "td", "th", "tr"], unless_in: ["table"])
    "thead" | "tbody" | "tfoot" =>
      @close_any(["caption", "td", "th", "tr", "thead", "tbody", "tfoot"], unless_in: ["table"])
    else => {}
  }
}

// Closes the innermost element of each name, unless a template or one of `unless_in` is open inside
// it. Nor does that end a style inside it that hides text, as in <p><font hidden><div>.
fn Page.close_any(edit self, names: [Str], unless_in: [Str]) {
  for name in names {
    depth = @depth_of(name) else continue
    if @is_open_inside("template", depth) or unless_in.any(other => @is_open_inside(other, depth)) {
      continue
    }

    if @open[depth].look.hides() or not @innermost().look.hides() { @close_from(depth) }
  }
}

fn Page.close_from(edit self, depth: Size) {
  while @open.size > depth and @open.pop() is some(element) {
    @depths[element.name].pop()
    @add_edge(element)
  }
}

// Adds what parts an element's text from the text above or below it.
fn Page.add_edge(edit self, element: Element) {
  match element.role {
    :quotation => @add_break("\n\n")
    :paragraph => {
      @end_line()
      if element.look.is_displayed { @add_break("{copies.margin}\n") }
    }
    :block | :preformatted => @end_line()
    :line_break => @add_break("\n")
    :cell => @text.push(' ')
    :hidden | :struck | :in_line => {}
  }
}

fn Page.end_line(edit self) {
  if @is_line_open { @add_break("\n") }
}

fn Page.add_break(edit self, separator: Str) {
  @text.add(separator)
  @is_line_open = false
}

// How many elements of each name have started and not ended.
type Tally { counts: Map<Text, Int> = Map(), total: Int = 0 }

fn Tally.has(self, name: Str) -> Bool { (@counts.get(name) else 0) > 0 }

fn Tally.add(edit self, name: Str) {
  @counts.increment(name)
  @total += 1
}

// An end tag that closes nothing is ignored, as it is by a browser.
fn Tally.remove(edit self, name: Str) {
  if not @has(name) { return }
  @counts[name] -= 1
  @total -= 1
}

test "lines end where a browser would end them" {
  expect of("<div>Jay,\n<b>1</b></div><div><br></div><div>Cooper&#39;s Hawk, 2<br>Owl, 3</div>")
    == "Jay, 1\n\nCooper's Hawk, 2\nOwl, 3\n"
  expect of("<pre>Jay, 1\nOwl, 2</pre>") == "Jay, 1\nOwl, 2\n"
}

test "a title and each row of a table are lines of their own" {
  expect of("<h2>County: Kent</h2><table><tr><td>Jay,</td><td>1</td></tr><tr><th>Owl, 2</table>")
      .lines()
      .map(row => row.words().list().join(" "))
    == ["County: Kent", "Jay, 1", "Owl, 2"]
}

test "styles and struck-out text are left out, and a quotation leaves only its mark" {
  expect of("<style>p, b</style>Jay, <s>1</s>2") == "Jay, 2"
  source = "</blockquote>a<blockquote>b<blockquote>c</blockquote>d</blockquote>e"
  expect of(source).words().list() == ["a", ">", "e"]
}
