// Quotations, and copies of an old message that have no marks.
import server/scenarios { CommandResult }
import ../main { with_tool }
import ../test_mail { as_html, as_multipart, divs, email, reply }
import ./helpers {
  after_own_reply, all_of_may_day, ann, ann_wrote, bob, may_day, merged, no_checklist, notice_for,
  only_jay_and_osprey,
}

test "a retraction holds above an unmarked copy" with scenarios {
  start = each(ann_wrote, "-------- Original message --------From: Ann Lee <ann@x.org>")
  body = "Cooper's Hawk, 0\n\n{start}\n\n{may_day}"
  with_tool(() => {
    expect after_own_reply(body) == CommandResult { stdout: only_jay_and_osprey }
    expect after_own_reply(divs(body), as_html) == CommandResult { stdout: only_jay_and_osprey }
  })
}

test "nobody is credited with the birds in a copy" with scenarios {
  with_tool(() => {
    result = merged([
      email(ann, "a", may_day),
      reply(bob, "b", "a", "Nice list!\n    {ann_wrote}  \n \n {may_day}"),
      reply(ann, "c", "a", "Cooper's Hawk, 0"),
    ])

    expect result == CommandResult {
      exit_code: 1,
      stdout: only_jay_and_osprey,
      stderr: notice_for(2, no_checklist, "bob"),
    }
  })
}

test "a heading above a copy moves the checklist" with scenarios {
  start =
    "-------- Original message --------From: Ann Lee <ann@x.org> Date: 5/1/27 Subject: May Day"
  with_tool(() => {
    expect after_own_reply("Date: 2027-05-02\n{start}\n{may_day}")
      == CommandResult { stdout: all_of_may_day("2027-05-02") }
  })
}

test "an attachment is read after a body that ends with a copy" with scenarios {
  body = """
    --b
    Content-Type: text/plain

    The fix is attached.

    On Saturday, May 1, 2027, Ann Lee
    <ann@x.org> wrote:
    {may_day}
    --b
    Content-Type: text/plain
    Content-Disposition: attachment; filename=fix.txt

    Cooper's Hawk, 0
    --b--
    """

  with_tool(() => {
    expect after_own_reply(body, as_multipart) == CommandResult { stdout: only_jay_and_osprey }
  })
}

test "a correction below a marked quotation is read" with scenarios {
  page = "{divs(ann_wrote)}<blockquote>{divs(may_day)}</blockquote><div>Cooper's Hawk, 0</div>"
  with_tool(() => {
    expect after_own_reply("{ann_wrote}\n\n> Cooper's Hawk, 1\n\nCooper's Hawk, 0")
      == CommandResult { stdout: only_jay_and_osprey }
    expect after_own_reply(page, as_html) == CommandResult { stdout: only_jay_and_osprey }
  })
}

test "a checklist that isn't a reply is read below \"wrote:\"" with scenarios {
  with_tool(() => {
    expect merged([email(ann, "a", "I kept notes, and this is what I wrote:\n\n{may_day}")])
      == CommandResult { stdout: all_of_may_day() }
  })
}

test "a move holds above a \"wrote:\" line that's wrapped" with scenarios {
  wrapped =
    "On Sat, May 1, 2027 at 6:00 PM Ann Lee{each(" <\nann@x.org> ", " <ann@x.org>\n")}wrote:"
  with_tool(() => {
    expect after_own_reply("Date: 2027-05-02\n{wrapped}\n\n{each("> Osprey, 2", may_day)}")
      == CommandResult { stdout: all_of_may_day("2027-05-02") }
  })
}

test "a move holds directly above the rule that Outlook puts over its copy" with scenarios {
  header = "From: {ann}\nSent: Saturday, May 1, 2027 6:00 PM\nTo: club@x.org\nSubject: May Day"
  with_tool(() => {
    expect after_own_reply("Date: 2027-05-02\n{"_".repeat(32)}\n{header}\n\n{may_day}")
      == CommandResult { stdout: all_of_may_day("2027-05-02") }
  })
}

test "the first From line starts a copy, even if it's the observer's own" with scenarios {
  header = "From: Ann Lee\nSent: Saturday\nSubject: May Day"
  with_tool(() => {
    expect after_own_reply("From: my yard\nCooper's Hawk, 0\n\n{header}\n\n{may_day}")
      == CommandResult {
        exit_code: 1,
        stdout: all_of_may_day(),
        stderr: notice_for(2, no_checklist),
      }
  })
}
