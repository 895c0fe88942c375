// The text of a message that was sent only as HTML, as some phones do.
import html
import html/appearance { StyleSheet }

type Role = hidden | quotation | block | preformatted | line_break | cell | in_line

table role_of(tag: Str) -> Role {
  "style" or "script" or "title" or "s" or "strike" or "del" => :hidden
  "blockquote"                                 => :quotation
  "p" or "div" or "li" or "tr" or "hr" or "ul" or "ol" or "table" => :block
  "h1" or "h2" or "h3" or "h4" or "h5" or "h6" => :block
  "pre"                                        => :preformatted
  "br"                                         => :line_break
  "td" or "th"                                 => :cell
  else                                         => :in_line
}

// Returns the lines that a reader would see, without any that are struck out, and with a ">" line
// in place of each quotation.
pub fn of(source: Str) -> Text {
  var text = "", is_line_open = false, nesting = Nesting {}
  for token in html.tokenizer(source) {
    was_hidden = nesting.is_hidden()
    role = match token {
      :start(tag) => {
        nesting.start(tag)
        role_of(tag.name)
      }
      :end(name) => {
        nesting.end(name)
        role_of(name)
      }
      :comment(_) => continue
      :text(run) => {
        if nesting.open.has("style") { nesting.sheet.add(run) }
        if was_hidden { continue }
        text.add(if nesting.open.has("pre") { run } else { run.replace("\n", " ") })
        if not run.is_blank() { is_line_open = true }
        continue
      }
    }

    opens_quotation = token is :start(_) and not was_hidden
    separator: Str = match role {
      :quotation => if opens_quotation { "\n>\n" } else { "\n\n" }
      :block | :preformatted => if is_line_open { "\n" } else { "" }
      :line_break => "\n"
      :cell => " "
      :hidden | :in_line => ""
    }

    text.add(separator)
    if separator.ends_with("\n") { is_line_open = false }
  }

  text
}

// The elements that are open at one point of a page. `hiding_tags` counts those whose tag hides
// their text, and `styled` is the outermost one whose style does.
type Nesting {
  open: Elements = Elements {},
  hiding_tags: Int = 0,
  styled: Styled? = none,
  sheet: StyleSheet = StyleSheet.new(),
}

fn Nesting.is_hidden(self) -> Bool { @hiding_tags > 0 or @styled is not none }

fn Nesting.start(edit self, tag: html.Tag) {
  if @styled is some(element) and element.is_ended_by(tag.name) { @styled = none }
  if html.is_void(tag.name) { return }
  @open.add(tag.name)
  if role_of(tag.name) is :hidden | :quotation { @hiding_tags += 1 }
  if edit @styled is some(element) { return element.inside.add(tag.name) }

  of_class = @sheet.style_for(tag.name, tag.get("class") else "")
  style = appearance.read_style(tag.get("style") else "", tag.get("hidden"), of_class)
  if style.is_struck or style.is_displayed == false { @styled = Styled { name: tag.name } }
}

// An end tag that closes nothing is ignored, as it is by a browser.
fn Nesting.end(edit self, name: Str) {
  if not @open.close(name) { return }
  if role_of(name) is :hidden | :quotation { @hiding_tags -= 1 }
  if edit @styled is some(element) and not element.inside.close(name) { @styled = none }
}

type Styled { name: Text, inside: Elements = Elements {} }

// Some elements need no end tag, and end where the next one starts.
fn Styled.is_ended_by(self, next: Str) -> Bool {
  match @name {
    "p" => role_of(next) is :block | :quotation | :preformatted
    "li" => next == "li" and not @inside.has("ul") and not @inside.has("ol")
    "tr" => next == "tr" and not @inside.has("table")
    "td" | "th" => next is "td" | "th" | "tr" and not @inside.has("table")
    else => false
  }
}

// How many elements of each name have started and not ended.
type Elements { counts: Map<Text, Int> = Map() }

fn Elements.has(self, name: Str) -> Bool { (@counts.get(name) else 0) > 0 }

fn Elements.add(edit self, name: Str) { @counts.increment(name) }

// Returns whether there was one to close.
fn Elements.close(edit self, name: Str) -> Bool {
  if not @has(name) { return false }
  @counts[name] -= 1
  true
}

test "lines end where a browser would end them" {
  expect of("<div>Jay,\n<b>1</b></div><div><br></div><div>Cooper&#39;s Hawk, 2<br>Owl, 3</div>")
    == "Jay, 1\n\nCooper's Hawk, 2\nOwl, 3\n"
  expect of("<pre>Jay, 1\nOwl, 2</pre>") == "Jay, 1\nOwl, 2\n"
}

test "a title and each row of a table are lines of their own" {
  expect of("<h2>County: Kent</h2><table><tr><td>Jay,</td><td>1</td></tr><tr><th>Owl, 2</table>")
      .lines()
      .map(row => row.words().list().join(" "))
    == ["County: Kent", "Jay, 1", "Owl, 2"]
}

test "styles and struck-out text are left out, and a quotation leaves only its mark" {
  expect of("<style>p, b</style>Jay, <s>1</s>2") == "Jay, 2"
  source = "</blockquote>a<blockquote>b<blockquote>c</blockquote>d</blockquote>e"
  expect of(source).words().list() == ["a", ">", "e"]
}
