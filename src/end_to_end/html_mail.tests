// Mail that's only HTML.
import server/scenarios { CommandResult }
import ../main { with_tool }
import ../test_mail { as_html, divs, email, paragraphs, reply }
import ./helpers {
  after_own_reply, all_of_may_day, ann, jay_and_owl, kent, may_day, merged, notice_for, only_jay,
  only_jay_and_osprey, unreadable,
}

test "a heading in a paragraph of its own moves a list whose line breaks a style keeps"
    with scenarios {
  kept = "<p>Hi all,</p><div style=\"white-space:pre-wrap\">{jay_and_owl}</div><p>Good birding</p>"
  messages = [
    each(email(ann, "a", jay_and_owl), email(ann, "a", kept, as_html)),
    reply(ann, "b", "a", "<p>Sorry, wrong county.</p><p>County: Sussex</p>", as_html),
  ]

  with_tool(() => {
    expect merged(messages) == CommandResult {
      stdout: "Sussex 2027: 2 species\n2027-05-01  Blue Jay  Ann Lee\n2027-05-01  Owl       Ann Lee\n",
    }
  })
}

test "a list counts where a style keeps its line breaks" with scenarios {
  page = "<div style=\"white-space:pre-wrap\">{may_day}</div>"
  with_tool(() => {
    expect merged([email(ann, "a", page, as_html)]) == CommandResult { stdout: all_of_may_day() }
  })
}

test "a mistyped line is reported in a list of paragraphs" with scenarios {
  page = paragraphs("{kent}Blue Jay, 3\nWren X\nOsprey, 1")
  with_tool(() => {
    expect merged([email(ann, "a", page, as_html)]) == CommandResult {
      exit_code: 1,
      stdout: only_jay_and_osprey,
      stderr: notice_for(1, unreadable("Wren X")),
    }
  })
}

test "an element that's shown on lines of its own isn't joined to the next" with scenarios {
  tag = each("center", "section", "dt", "dd")
  page = "{divs(kent)}Blue Jay, 3<{tag}>Hawks</{tag}>Osprey, 1"
  with_tool(() => {
    expect merged([email(ann, "a", page, as_html)]) == CommandResult {
      exit_code: 1,
      stdout: only_jay_and_osprey,
      stderr: notice_for(1, unreadable("Hawks")),
    }
  })
}

test "what's struck out by a style isn't counted" with scenarios {
  page = "{divs(kent)}<div>Blue Jay, 3</div><div>Osprey, 2</div>"
    + `<div><span style="text-decoration: line-through;">Cooper's Hawk, 1</span></div>`
  with_tool(() => {
    expect merged([email(ann, "a", page, as_html)]) == CommandResult { stdout: only_jay_and_osprey }
  })
}

test "a line that's hidden isn't counted" with scenarios {
  hidden = each(
    `<div style="visibility:hidden">Owl, 1</div>`,
    "<template>Owl, 1</template>",
    "<p id=z>Owl, 1</p>",
  )

  page = "<style>#z\{display:none}</style>{divs(kent)}<div>Blue Jay, 3</div>{hidden}"
  with_tool(() => {
    expect merged([email(ann, "a", page, as_html)]) == CommandResult { stdout: only_jay }
  })
}

test "headings and hidden lines are told from the birds on one page" with scenarios {
  page = "<style>#z\{display:none}</style><div>County: Kent</div><div>Date: 2027-05-01</div>"
    + "<center>Hawks</center>Osprey, 1<dl><dt>Jays</dt><dd>Blue Jay, 3</dd></dl>"
    + `<div style="visibility:hidden">Owl, 1</div><template>Wren, 1</template>`
    + "<p id=z>Heron, 1</p>"
  with_tool(() => {
    expect merged([email(ann, "a", page, as_html)]) == CommandResult {
      exit_code: 1,
      stdout: only_jay_and_osprey,
      stderr: notice_for(1, unreadable("Hawks")) + notice_for(1, unreadable("Jays")),
    }
  })
}

test "a stray end tag doesn't open a quotation up" with scenarios {
  page = "<div>Cooper's Hawk, 0</div><blockquote></s>{divs(may_day)}</blockquote>"
  with_tool(() => {
    expect after_own_reply(page, as_html) == CommandResult { stdout: only_jay_and_osprey }
  })
}

test "a long header starts a copy, even with each line in a paragraph" with scenarios {
  header = "From: Ann Lee\n{"Cc: Bob\n".repeat(10)}Subject: May Day"
  with_tool(() => {
    expect after_own_reply(paragraphs("Cooper's Hawk, 0\n{header}\n{may_day}"), as_html)
      == CommandResult { stdout: only_jay_and_osprey }
  })
}
