// The ways to wrap a run of a page.
table Wrapper  | is_shown: Bool | start: Str                                 | end: Str {
  span         | true           | "<span>"                                   | "</span>"
  block        | true           | "<div>"                                    | "</div>"
  underlined   | true           | `<span style="text-decoration:underline">` | "</span>"
  item         | true           | "<ul><li>"                                 | "</ul>"
  cell         | true           | "<table><tr><td>"                          | "</table>"
  struck       | false          | "<s>"                                      | "</s>"
  deleted      | false          | "<del>"                                    | "</del>"
  quoted       | false          | "<blockquote>"                             | "</blockquote>"
  struck_span  | false          | `<span style="color:red; TEXT-DECORATION: line-through">` | "</span>"
  struck_block | false          | `<div style="text-decoration-line:line-through">` | "</div>"
  struck_class | false          | `<span class="old">`                       | "</span>"
  struck_item  | false          | `<ul><li class="old">`                     | "</ul>"
  undisplayed  | false          | `<div style="display:none">`               | "</div>"
}

type Mark = open(Wrapper) | close | stray_end | tracker

test "a page's words are read unless they're in something struck out, hidden or quoted" (
  marks: List<Mark>,
) {
  var source = "<style>.old \{ text-decoration: line-through }</style>"
  var around = List<Wrapper>(), shown = List<Text>()
  for at, mark in marks {
    match mark {
      :open(wrapper) => {
        source.add(wrapper.start)
        around.push(wrapper)
      }
      :close => if around.pop() is some(wrapper) { source.add(wrapper.end) }
      :stray_end => source.add("</strike>")
      :tracker => source.add(`<img style="display:none">`)
    }

    source.add(" {at} ")
    if around.all(wrapper => wrapper.is_shown) { shown.push("{at}") }
  }

  expect of(source).words().filter(word => word != ">").join(" ") == shown.join(" ")
}

test "a style ends with its element, even if the end tag is left out" {
  struck = `style="text-decoration:line-through"`
  source = each(
    "<p {struck}>Owl<p>Jay",
    "<p {struck}>Owl<div>Jay</div>",
    "<div><span {struck}>Owl</div>Jay",
    "<ul><li {struck}>Owl<ul><li>Wren</ul><li>Jay</ul>",
    "<table><tr {struck}><td>Owl<tr><td>Jay</table>",
    "<table><tr><td {struck}>Owl<td>Jay</table>",
  )

  expect of(source).words().list() == ["Jay"]
}
