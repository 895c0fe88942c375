// The ways to wrap a run of a page.
table Wrapper  | is_shown: Bool | start: Str                                 | end: Str {
  span         | true           | "<span>"                                   | "</span>"
  block        | true           | "<div>"                                    | "</div>"
  underlined   | true           | `<span style="text-decoration:underline">` | "</span>"
  item         | true           | "<ul><li>"                                 | "</ul>"
  cell         | true           | "<table><tr><td>"                          | "</table>"
  struck       | false          | "<s>"                                      | "</s>"
  deleted      | false          | "<del>"                                    | "</del>"
  quoted       | false          | "<blockquote>"                             | "</blockquote>"
  struck_span  | false          | `<span style="color:red; TEXT-DECORATION: line-through">` | "</span>"
  struck_block | false          | `<div style="text-decoration-line:line-through">` | "</div>"
  struck_class | false          | `<span class="old">`                       | "</span>"
  struck_item  | false          | `<ul><li class="old">`                     | "</ul>"
  undisplayed  | false          | `<div style="display:none">`               | "</div>"
}

type Mark = open(Wrapper) | close | stray_end | tracker

test "a page's words are read unless they're in something struck out, hidden or quoted" (
  marks: List<Mark>,
) {
  var source = "<style>.old \{ text-decoration: line-through }</style>"
  var around = List<Wrapper>(), shown = List<Text>()
  for at, mark in marks {
    match mark {
      :open(wrapper) => {
        source.add(wrapper.start)
        around.push(wrapper)
      }
      :close => if around.pop() is some(wrapper) { source.add(wrapper.end) }
      :stray_end => source.add("</strike>")
      :tracker => source.add(`<img style="display:none">`)
    }

    source.add(" {at} ")
    if around.all(wrapper => wrapper.is_shown) { shown.push("{at}") }
  }

  expect of(source).words().filter(word => word != ">").join(" ") == shown.join(" ")
}

test "a style ends with its element, even if the end tag is left out" {
  struck = `style="text-decoration:line-through"`
  source = each(
    "<p {struck}>Owl<p>Jay",
    "<p {struck}>Owl<div>Jay</div>",
    "<div><span {struck}>Owl</div>Jay",
    "<ul><li {struck}>Owl<ul><li>Wren</ul><li>Jay</ul>",
    "<table><tr {struck}><td>Owl<tr><td>Jay</table>",
    "<table><tr><td {struck}>Owl<td>Jay</table>",
    "<table><tr><td><p {struck}>Owl<td>Jay</table>",
  )

  expect of(source).words().list() == ["Jay"]
}

// What parts two words, from least to most.
table Gap | text: Str {
  space   | " "
  line    | "\n"
  blank   | "\n\n"
}

// The ways to lay out a run of a page. `keeps` is whether it keeps line breaks, if it says.
table Layout | edge: Gap | keeps: Bool? | start: Str                             | end: Str {
  span       | :space    | none         | "<span>"                               | "</span>"
  block      | :line     | none         | "<div>"                                | "</div>"
  cell       | :line     | none         | "<table><tr><td>"                      | "</table>"
  pre        | :line     | true         | "<pre>"                                | "</pre>"
  pre_wrap   | :line     | true         | `<div style="white-space:pre-wrap">`   | "</div>"
  pre_line   | :space    | true         | `<span style="WHITE-SPACE: pre-line">` | "</span>"
  pre_class  | :line     | true         | `<ul><li class="kept">`                | "</ul>"
  normal     | :space    | false        | `<span style="white-space:normal">`    | "</span>"
  normal_pre | :line     | false        | `<pre style="white-space:nowrap">`     | "</pre>"
}

// A paragraph that's `unclosed` has no end tag, and ends with the element around it.
type Step = open(Layout) | close | words | paragraph | unclosed

// The plain text that a page should be read as.
type Plain { text: Text = "", gap: Gap = :space }

fn Plain.part(edit self, gap: Gap) {
  if Int(gap) > Int(@gap) { @gap = gap }
}

fn Plain.add(edit self, words: Str) {
  if not @text.is_empty() { @text.add(@gap.text) }
  @text.add(words)
  @gap = :space
}

// The text with one space between words, and one blank line between paragraphs.
fn tidied(text: Str) -> Text {
  text.lines()
    .map(written => written.words().list().join(" "))
    .split_where(written => written.is_empty())
    .filter(lines => not lines.is_empty())
    .map(lines => lines.join("\n"))
    .join("\n\n")
}

test "a page has the lines and blank lines that a reader sees" (steps: List<Step>) {
  var source = "<style>.kept \{ white-space: pre }</style>"
  var around = List<Layout>(), plain = Plain {}
  for at, step in steps {
    written = " a{at}\nb{at} "
    keeps = around.filter_map(layout => layout.keeps).last() else false
    shown = "a{at}{if keeps { "\n" } else { " " }}b{at}"
    match step {
      :open(layout) => {
        source.add(layout.start)
        around.push(layout)
        plain.part(layout.edge)
      }
      :close => if around.pop() is some(layout) {
        source.add(layout.end)
        plain.part(layout.edge)
      }
      :words => {
        source.add(written)
        plain.add(shown)
      }
      :paragraph | :unclosed => {
        source.add(if step is :unclosed { "<div><p>{written}</div>" } else { "<p>{written}</p>" })
        plain.part(:blank)
        plain.add(shown)
        plain.part(:blank)
      }
    }
  }

  expect tidied(of(source)) == plain.text
}

test "badly nested tags don't end a style early" {
  expect tidied(of("<b><pre>Hawks</b>\nOsprey, 1</pre>")) == "Hawks\nOsprey, 1"
  source = each(
    "<p><font hidden><div>Owl</div></font></p>Jay",
    "<b hidden><div>Owl</b>Jay</div>",
    "<div><s>Owl</div>Wren</s>Jay",
  )

  expect tidied(of(source)) == "Jay"
}

test "a paragraph that isn't displayed leaves no blank line" {
  expect tidied(of("<div>Jay, 1</div><p hidden>Owl, 1</p>Wren X")) == "Jay, 1\nWren X"
}
