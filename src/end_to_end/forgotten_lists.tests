// Replies to an empty message, as when an observer forgets the list.
import server/scenarios { CommandResult }
import ../main { with_tool }
import ../test_mail { email, on_day, reply }
import ./helpers {
  ann, anns_jay_and_owl, jay_and_owl, kent, merged, no_checklist, nothing_to_retract, notice_for,
  only_jay,
}
import ./letters { Amount, Body, Place, Sent, dated }

const forgotten: Str = "My lists are attached."
const sussex: Str = "County: Sussex\nDate: 2027-05-01\n"

test "two lists that reply to one empty message are two checklists" with scenarios {
  messages = [
    email(ann, "a", forgotten),
    reply(ann, "b", "a", jay_and_owl),
    reply(ann, "c", "a", "{sussex}Blue Jay, 2"),
  ]

  with_tool(() => {
    expect merged(messages) == CommandResult {
      exit_code: 1,
      stdout: """
        Kent 2027: 2 species
        2027-05-01  Blue Jay  Ann Lee
        2027-05-01  Owl       Ann Lee

        Sussex 2027: 1 species
        2027-05-01  Blue Jay  Ann Lee

        """,
      stderr: notice_for(1, no_checklist),
    }
  })
}

test "a 0 that replies to the other list, or to the empty message, is only reported"
    with scenarios {
  messages = [
    email(ann, "a", forgotten),
    reply(ann, "b", "a", jay_and_owl),
    reply(ann, "c", "a", "{sussex}Wren, 2"),
    reply(ann, "d", "c", "Owl, 0"),
    reply(ann, "e", "a", "Blue Jay, 0"),
  ]

  with_tool(() => {
    expect merged(messages, "--checklists") == CommandResult {
      exit_code: 1,
      stdout: "{anns_jay_and_owl}\nObserver: ann@x.org\nCounty: Sussex\nWren, 2, 2027-05-01\n",
      stderr: notice_for(1, no_checklist)
        + notice_for(4, nothing_to_retract("Owl, 0"))
        + notice_for(5, nothing_to_retract("Blue Jay, 0")),
    }
  })
}

test "a resend brings nothing back to a list that replied to an empty message" with scenarios {
  messages = [
    email(ann, "a", each(forgotten, jay_and_owl.replace("2027-05-01", "5/1/2027"))),
    reply(ann, "b", "a", jay_and_owl),
    reply(ann, "c", each("b", "d"), "Owl, 0"),
    email(ann, "d", jay_and_owl),
  ]

  with_tool(() => { expect merged(messages).stdout == only_jay })
}

test "a resend may itself reply to empty messages" with scenarios {
  messages = [
    email(ann, "a", jay_and_owl),
    reply(ann, "b", "a", "Owl, 0"),
    email(ann, "c", "Here it is again."),
    reply(ann, "d", "c", "Sorry, now it's attached."),
    reply(ann, "e", "d", jay_and_owl),
    reply(ann, "f", "e", "Blue Jay, 4"),
  ]

  with_tool(() => {
    expect merged(messages, "--checklists") == CommandResult {
      exit_code: 1,
      stdout: "Observer: ann@x.org\nCounty: Kent\nBlue Jay, 4, 2027-05-01\n",
      stderr: notice_for(3, no_checklist) + notice_for(4, no_checklist),
    }
  })
}

test "a reply doesn't wait for the empty message above its resend" with scenarios {
  messages = [
    email(ann, "a", jay_and_owl, on_day(1)),
    email(ann, "b", forgotten, each(on_day(9), "")),
    reply(ann, "c", "b", jay_and_owl, on_day(2)),
    reply(ann, "d", "c", "Owl, 2", on_day(3)),
    reply(ann, "e", "a", "Owl, 0", on_day(4)),
  ]

  with_tool(() => { expect merged(messages).stdout == only_jay })
}

test "a line takes its county and date from an empty message, and can then be corrected"
    with scenarios {
  messages = [
    email(ann, "a", "{kent}Owl 1"),
    reply(ann, "b", "a", "Owl, 1"),
    reply(ann, "c", "b", "{kent}Owl, 2"),
  ]

  with_tool(() => {
    expect merged(messages, "--checklists").stdout
      == "Observer: ann@x.org\nCounty: Kent\nOwl, 2, 2027-05-01\n"
  })
}

test "a message isn't empty if it corrects a list, even one with nothing left on it"
    with scenarios {
  messages = [
    email(ann, "a", jay_and_owl),
    reply(ann, "b", "a", "Owl, 0\nBlue Jay, 0"),
    reply(ann, "c", "b", jay_and_owl),
  ]

  with_tool(() => {
    expect merged(messages, "--checklists") == CommandResult { stdout: anns_jay_and_owl }
  })
}

// The ways for a message to give no sighting. `no_date` is only sure to if it replies to nothing.
table Blank | text: Str {
  prose     | "My lists are attached."
  mistyped  | "County: kent\nowl 2"
  bad_date  | "County: kent\nDate: 5/1/2027\nowl, 2"
  no_date   | "County: york\nowl, 2"
  zero      | "County: kent\nowl, 0, 2027-05-01"
}

// A list has its own county and date. `parent` chooses among all the messages so far.
type Post = list(Place, Amount) | other(parent: u8, Body)

// Each list replies to one of a chain of empty messages. The dates may be in any order.
test "a list counts just the same in reply to an empty message as in a new one" (
  blanks: [(Blank, Sent?); 3],
  posts: List<(Post, Sent?, u8)>,
) with scenarios {
  var as_replies = List<Text>()
  for at, (blank, sent) in blanks {
    parent = if at > 0 { "In-Reply-To: <{at - 1}>\n" } else { "" }
    body = if at > 0 and blank is :no_date { forgotten } else { blank.text }
    as_replies.push(email(ann, "{at}", body, parent + dated(sent)))
  }

  var as_new = copy as_replies
  for (post, sent, choice) in posts {
    id = as_new.size
    match post {
      :list(place, owls) => {
        body = Body.one_outing(place, :may, owls).text()
        as_replies.push(reply(ann, "{id}", "{choice % 3}", body, dated(sent)))
        as_new.push(email(ann, "{id}", body, dated(sent)))
      }
      :other(parent, body) => {
        message = reply(ann, "{id}", "{Int(parent) % id}", body.text(), dated(sent))
        as_replies.push(message)
        as_new.push(message)
      }
    }
  }

  with_tool(() => {
    expect merged(as_replies, "--checklists") == merged(as_new, "--checklists")
  })
}
