// The text of a message that was sent only as HTML, as some phones do.
import html

type Role = hidden | quotation | block | preformatted | line_break | cell | in_line

table role_of(tag: Str) -> Role {
  "style" or "script" or "title" or "s" or "strike" or "del" => :hidden
  "blockquote"                                 => :quotation
  "p" or "div" or "li" or "tr" or "hr" or "ul" or "ol" or "table" => :block
  "h1" or "h2" or "h3" or "h4" or "h5" or "h6" => :block
  "pre"                                        => :preformatted
  "br"                                         => :line_break
  "td" or "th"                                 => :cell
  else                                         => :in_line
}

// Returns the lines that a reader would see, without any that are struck out, and with a ">" line
// in place of each quotation.
pub fn of(source: Str) -> Text {
  var text = "", is_line_open = false, hidden_depth = 0, pre_depth = 0
  for token in html.tokenizer(source) {
    (role, step) = match token {
      :start(tag) => (role_of(tag.name), 1)
      :end(name) => (role_of(name), -1)
      :comment(_) => continue
      :text(run) => {
        if hidden_depth > 0 { continue }
        text.add(if pre_depth > 0 { run } else { run.replace("\n", " ") })
        if not run.is_blank() { is_line_open = true }
        continue
      }
    }

    opens_quotation = role is :quotation and step > 0 and hidden_depth == 0

    // An end tag that closes nothing is ignored, as it is by a browser.
    if role is :hidden | :quotation { hidden_depth = max(hidden_depth + step, 0) }
    if role is :preformatted { pre_depth = max(pre_depth + step, 0) }
    separator: Str = match role {
      :quotation => if opens_quotation { "\n>\n" } else { "\n\n" }
      :block | :preformatted => if is_line_open { "\n" } else { "" }
      :line_break => "\n"
      :cell => " "
      :hidden | :in_line => ""
    }

    text.add(separator)
    if separator.ends_with("\n") { is_line_open = false }
  }

  text
}

test "lines end where a browser would end them" {
  expect of("<div>Jay,\n<b>1</b></div><div><br></div><div>Cooper&#39;s Hawk, 2<br>Owl, 3</div>")
    == "Jay, 1\n\nCooper's Hawk, 2\nOwl, 3\n"
  expect of("<pre>Jay, 1\nOwl, 2</pre>") == "Jay, 1\nOwl, 2\n"
}

test "a title and each row of a table are lines of their own" {
  expect of("<h2>County: Kent</h2><table><tr><td>Jay,</td><td>1</td></tr><tr><th>Owl, 2</table>")
      .lines()
      .map(row => row.words().list().join(" "))
    == ["County: Kent", "Jay, 1", "Owl, 2"]
}

test "styles and struck-out text are left out, and a quotation leaves only its mark" {
  expect of("<style>p, b</style>Jay, <s>1</s>2") == "Jay, 2"
  source = "</blockquote>a<blockquote>b<blockquote>c</blockquote>d</blockquote>e"
  expect of(source).words().list() == ["a", ">", "e"]
}
