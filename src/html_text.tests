// The ways to wrap a run of a page.
table Wrapper   | is_shown: Bool | start: Str                                 | end: Str {
  span          | true           | "<span>"                                   | "</span>"
  block         | true           | "<div>"                                    | "</div>"
  underlined    | true           | `<span style="text-decoration:underline">` | "</span>"
  item          | true           | "<ul><li>"                                 | "</ul>"
  cell          | true           | "<table><tr><td>"                          | "</table>"
  struck        | false          | "<s>"                                      | "</s>"
  deleted       | false          | "<del>"                                    | "</del>"
  quoted        | false          | "<blockquote>"                             | "</blockquote>"
  struck_span   | false          | `<span style="color:red; TEXT-DECORATION: line-through">` | "</span>"
  struck_block  | false          | `<div style="text-decoration-line:line-through">` | "</div>"
  struck_class  | false          | `<span class="old">`                       | "</span>"
  struck_item   | false          | `<ul><li class="old">`                     | "</ul>"
  undisplayed   | false          | `<div style="display:none">`               | "</div>"
  template      | false          | "<template>"                               | "</template>"
  choices       | false          | "<datalist>"                               | "</datalist>"
  closed_dialog | false          | "<dialog>"                                 | "</dialog>"
  open_dialog   | true           | "<dialog open>"                            | "</dialog>"
  invisible     | false          | `<span style="visibility:hidden">`         | "</span>"
  hidden_id     | false          | "<div id=gone>"                            | "</div>"
  hidden_class  | false          | `<span class="new gone">`                  | "</span>"
  other_id      | true           | "<div id=Gone>"                            | "</div>"
}

type Mark = open(Wrapper) | close | stray_end | tracker

test "a page's words are read unless they're in something struck out, hidden or quoted" (
  marks: List<Mark>,
) {
  var source =
    "<style>.old \{ text-decoration: line-through } #gone, .gone \{ display: none }</style>"
  var around = List<Wrapper>(), shown = List<Text>()
  for at, mark in marks {
    match mark {
      :open(wrapper) => {
        source.add(wrapper.start)
        around.push(wrapper)
      }
      :close => if around.pop() is some(wrapper) { source.add(wrapper.end) }
      :stray_end => source.add("</strike>")
      :tracker => source.add(`<img style="display:none">`)
    }

    source.add(" {at} ")
    if around.all(wrapper => wrapper.is_shown) { shown.push("{at}") }
  }

  expect of(source).words().filter(word => word != ">").join(" ") == shown.join(" ")
}

test "a style ends with its element, even if the end tag is left out" {
  struck = `style="text-decoration:line-through"`
  source = each(
    "<p {struck}>Owl<p>Jay",
    "<p {struck}>Owl<div>Jay</div>",
    "<div><span {struck}>Owl</div>Jay",
    "<ul><li {struck}>Owl<ul><li>Wren</ul><li>Jay</ul>",
    "<table><tr {struck}><td>Owl<tr><td>Jay</table>",
    "<table><tr><td {struck}>Owl<td>Jay</table>",
    "<table><tr><td><p {struck}>Owl<td>Jay</table>",
    "<p {struck}>Owl<section>Jay</section>",
    "<p {struck}>Owl<template><div></div></template><textarea>Wren</textarea></p>Jay",
    "<dl><dt {struck}>Owl<dd>Jay</dl>",
    "<dl><dd {struck}>Owl<dl><dt>Wren</dl><dt>Jay</dl>",
    "<table><caption {struck}>Owl<tr><td>Jay</table>",
    "<table><thead {struck}><tr><td>Owl<tbody><tr><td>Jay</table>",
    "<select><option {struck}>Owl<option>Jay</select>",
    "<select><optgroup {struck}><option>Owl<optgroup><option>Jay</select>",
  )

  expect of(source).words().list() == ["Jay"]
}

// What parts two words, from least to most.
table Gap | text: Str {
  space   | " "
  line    | "\n"
  blank   | "\n\n"
}

// The ways to lay out a run of a page. `keeps` is whether it keeps line breaks, if it says.
table Layout | edge: Gap | keeps: Bool? | start: Str                             | end: Str {
  span       | :space    | none         | "<span>"                               | "</span>"
  block      | :line     | none         | "<div>"                                | "</div>"
  cell       | :line     | none         | "<table><tr><td>"                      | "</table>"
  pre        | :line     | true         | "<pre>"                                | "</pre>"
  pre_wrap   | :line     | true         | `<div style="white-space:pre-wrap">`   | "</div>"
  pre_line   | :space    | true         | `<span style="WHITE-SPACE: pre-line">` | "</span>"
  pre_class  | :line     | true         | `<ul><li class="kept">`                | "</ul>"
  normal     | :space    | false        | `<span style="white-space:normal">`    | "</span>"
  normal_pre | :line     | false        | `<pre style="white-space:nowrap">`     | "</pre>"
}

// A paragraph that's `unclosed` has no end tag, and ends with the element around it.
type Step = open(Layout) | close | words | paragraph | unclosed

// The plain text that a page should be read as.
type Plain { text: Text = "", gap: Gap = :space }

fn Plain.part(edit self, gap: Gap) {
  if Int(gap) > Int(@gap) { @gap = gap }
}

fn Plain.add(edit self, words: Str) {
  if not @text.is_empty() { @text.add(@gap.text) }
  @text.add(words)
  @gap = :space
}

// The text with one space between words, and one blank line between paragraphs.
fn tidied(text: Str) -> Text {
  text.lines()
    .map(written => written.words().list().join(" "))
    .split_where(written => written.is_empty())
    .filter(lines => not lines.is_empty())
    .map(lines => lines.join("\n"))
    .join("\n\n")
}

test "a page has the lines and blank lines that a reader sees" (steps: List<Step>) {
  var source = "<style>.kept \{ white-space: pre }</style>"
  var around = List<Layout>(), plain = Plain {}
  for at, step in steps {
    written = " a{at}\nb{at} "
    keeps = around.filter_map(layout => layout.keeps).last() else false
    shown = "a{at}{if keeps { "\n" } else { " " }}b{at}"
    match step {
      :open(layout) => {
        source.add(layout.start)
        around.push(layout)
        plain.part(layout.edge)
      }
      :close => if around.pop() is some(layout) {
        source.add(layout.end)
        plain.part(layout.edge)
      }
      :words => {
        source.add(written)
        plain.add(shown)
      }
      :paragraph | :unclosed => {
        source.add(if step is :unclosed { "<div><p>{written}</div>" } else { "<p>{written}</p>" })
        plain.part(:blank)
        plain.add(shown)
        plain.part(:blank)
      }
    }
  }

  expect tidied(of(source)) == plain.text
}

test "badly nested tags don't end a style early" {
  expect tidied(of("<b><pre>Hawks</b>\nOsprey, 1</pre>")) == "Hawks\nOsprey, 1"
  source = each(
    "<p><font hidden><div>Owl</div></font></p>Jay",
    "<b hidden><div>Owl</b>Jay</div>",
    "<div><s>Owl</div>Wren</s>Jay",
  )

  expect tidied(of(source)) == "Jay"
}

test "a paragraph that isn't displayed leaves no blank line" {
  expect tidied(of("<div>Jay, 1</div><p hidden>Owl, 1</p>Wren X")) == "Jay, 1\nWren X"
}

// From the HTML standard's section on rendering. A dialog has to be open to be shown.
const block_tags: Str = """
  address article aside body caption center dd details dialog dir div dl dt fieldset figcaption
  figure footer form h1 h2 h3 h4 h5 h6 header hgroup html legend li listing main menu nav ol
  optgroup option p pre search section summary table tbody tfoot thead tr ul xmp
  """

fn lines_of(source: Str) -> List<Text> {
  tidied(of(source)).lines().filter(written => not written.is_empty()).map(written => copy written)
}

test "every element that's normally on lines of its own ends a line" {
  for tag in block_tags.words() {
    expect lines_of("Jay, 1<{tag} open>Hawks</{tag}>Osprey, 1") == ["Jay, 1", "Hawks", "Osprey, 1"]
  }

  for tag in ["pre", "listing", "xmp", "plaintext", "textarea"] {
    expect lines_of("Jay, 1<{tag}>Hawks\nOsprey, 1") == ["Jay, 1", "Hawks", "Osprey, 1"]
  }

  for tag in "a abbr b code em font i label o:p small span strong sub u".words() {
    expect lines_of("Os<{tag}>pre</{tag}>y, 1") == ["Osprey, 1"]
  }
}

test "so does one that a style makes a block, and a line break in what's struck out" {
  source = each(
    `<span style="display:block">Hawks</span>Osprey, 1`,
    "<pre>Hawks<s>\nOwl, 1\n</s>Osprey, 1</pre>",
  )

  expect tidied(of(source)) == "Hawks\nOsprey, 1"
}

// Selectors, from the least specific, and whether each picks out <div id=z class="a b">.
table Selector  | is_match: Bool | weight: Int | text: Str {
  all           | true           | 0           | "*"
  tag           | true           | 1           | "DIV"
  other_tag     | false          | 1           | "p"
  class         | true           | 10          | ".b"
  same_weight   | true           | 10          | ".a"
  other_class   | false          | 10          | ".z"
  tag_and_class | true           | 11          | "div.a"
  wrong_tag     | false          | 11          | "p.a"
  id            | true           | 100         | "#z"
  other_id      | false          | 100         | "#a"
  tag_and_id    | true           | 101         | "div#z"
}

table Setting | is_display: Bool | hides: Bool | text: Str {
  undisplayed | true             | true        | "display: none"
  displayed   | true             | false       | "display: block"
  hidden      | false            | true        | "visibility: hidden"
  collapsed   | false            | true        | "visibility: collapse"
  visible     | false            | false       | "visibility: visible"
}

// With no selector, it's in the element's own style.
data Declared { selector: Selector?, setting: Setting, is_important: Bool }

test "a line is read just if the rules that win leave it showing" (rules: List<Declared>) {
  var sheet = "", own = ""
  for rule in rules {
    written = "{rule.setting.text}{if rule.is_important { " !important" } else { "" }};"
    if rule.selector is some(selector) {
      sheet.add("{selector.text} \{ {written} }\n")
    } else {
      own.add(written)
    }
  }

  is_hidden = [true, false].any(is_display => {
    ranked = rules
      .filter(rule => rule.setting.is_display == is_display and (rule.selector?.is_match else true))
      .sorted_by(rule => (rule.is_important, rule.selector?.weight else 1000))
    ranked.last()?.setting.hides else false
  })

  source = "<style>{sheet}</style><div id=z class=\"a b\" style=\"{own}\">Owl</div>"
  expect tidied(of(source)) == if is_hidden { "" } else { "Owl" }
}

test "what a reader can see isn't lost to a rule that doesn't hide it" {
  source = each(
    "<style>@media print \{ #z \{ display: none } }</style>",
    "<style>@media (max-width: 600px) \{ #z \{ display: none } }</style>",
    "<style media=print>#z \{ display: none }</style>",
    "<template><style>#z \{ display: none }</style></template>",
    "<style>table #z, #z:hover, #z::before, #z.b, #z[dir], #z > b \{ display: none }</style>",
    "<style>.a \{ display: none } {each("div > .a", "p.a:not(.b)", "div *#z.a")} \{ display: block }</style>",
    "<style>#z \{ visibility: visible }</style><div style=\"visibility:hidden\">Owl",
  )

  expect tidied(of("{source}<div><p id=z class=a>Jay</p></div>")) == "Jay"
}
