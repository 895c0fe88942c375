// Checklists that are sent again with another Message-ID, or with none.
import server/scenarios { CommandResult }
import ../main { with_tool }
import ../test_mail { as_multipart, email, on_day, reply }
import ./helpers {
  ann, anns_jay, anns_jay_and_owl, bob, jay_and_owl, kent, merged, not_a_correction,
  nothing_to_retract, notice_for, only_jay, unreadable,
}
import ./letters { Amount, Body, Day, Place, Sent, dated }

test "a retraction holds whether it replies to a checklist or to its resend" with scenarios {
  messages = [
    email(ann, "a", jay_and_owl),
    email(ann, "b", jay_and_owl),
    reply(ann, "c", each("a", "b"), "Owl, 0"),
  ]

  with_tool(() => {
    expect merged(messages) == CommandResult { stdout: only_jay }
  })
}

test "a resend changes nothing on a checklist that's been corrected and moved" with scenarios {
  messages = [
    email(ann, "a", jay_and_owl),
    reply(ann, "b", "a", "Owl, 0"),
    reply(ann, "c", "a", "Date: 2027-04-30"),
    email(ann, each("d", ""), jay_and_owl),
  ]

  with_tool(() => {
    expect merged(messages, "--checklists")
      == CommandResult { stdout: "Observer: ann@x.org\nCounty: Kent\nBlue Jay, 3, 2027-04-30\n" }
  })
}

test "a checklist with no Message-ID is corrected through its resend, however that's written"
    with scenarios {
  again = "Did you get this?\n\nCounty: kent county\n"
    + "owl, 1, 2027-05-01\nblue jay, 3, 2027-05-01\nowl, 1, 2027-05-01"
  attached = "--b\n\nHello\n--b\nContent-Disposition: attachment; filename=a.txt\n\n{again}\n--b--"
  (body, headers) = each((again, "Subject: Again\n"), (attached, as_multipart))
  messages = [
    email(ann, "b", body, on_day(2) + headers),
    email(ann, "", jay_and_owl, on_day(1)),
    reply(ann, "c", "b", "Owl, 2", on_day(3)),
  ]

  with_tool(() => {
    expect merged(messages, "--checklists")
      == CommandResult { stdout: "{anns_jay}Owl, 2, 2027-05-01\n" }
  })
}

test "a message with a different count starts its own checklist" with scenarios {
  messages = [
    email(ann, "a", jay_and_owl),
    email(ann, "b", "{kent}Blue Jay, 4\nOwl, 1"),
    reply(ann, "c", "b", "Owl, 0"),
  ]

  with_tool(() => {
    expect merged(messages, "--checklists") == CommandResult {
      stdout: "{anns_jay_and_owl}\nObserver: ann@x.org\nCounty: Kent\nBlue Jay, 4, 2027-05-01\n",
    }
  })
}

test "a correction that repeats the whole list brings a bird back" with scenarios {
  messages = [
    email(ann, "a", jay_and_owl),
    email(ann, "b", jay_and_owl),
    reply(ann, "c", "a", "Owl, 0"),
    reply(ann, "d", each("a", "b"), jay_and_owl),
  ]

  with_tool(() => {
    expect merged(messages, "--checklists") == CommandResult { stdout: anns_jay_and_owl }
  })
}

test "a message that repeats only a correction starts its own checklist" with scenarios {
  corrected = "{kent}Blue Jay, 3"
  messages = [
    email(ann, "a", jay_and_owl),
    reply(ann, "b", "a", corrected),
    email(ann, "c", corrected),
  ]
  with_tool(() => {
    expect merged(messages, "--checklists").stdout.count("Observer") == 2
  })
}

test "what can't be used in a resend is reported, and retracts nothing" with scenarios {
  messages = [
    email(ann, "a", jay_and_owl),
    reply(ann, "b", "lost", "{jay_and_owl}\nWren 2\nOwl, 0"),
  ]

  with_tool(() => {
    expect merged(messages, "--checklists") == CommandResult {
      exit_code: 1,
      stdout: anns_jay_and_owl,
      stderr: notice_for(2, not_a_correction("lost"))
        + notice_for(2, unreadable("Wren 2"))
        + notice_for(2, nothing_to_retract("Owl, 0")),
    }
  })
}

test "two observers who send the same list each have their own" with scenarios {
  messages = [
    email(ann, "a", jay_and_owl),
    email(bob, "b", jay_and_owl),
    reply(bob, "c", "b", "Owl, 0"),
  ]
  with_tool(() => {
    expect merged(messages) == CommandResult {
      stdout: "Kent 2027: 2 species\n2027-05-01  Blue Jay  Ann Lee; Bob\n2027-05-01  Owl       Ann Lee\n",
    }
  })
}

test "a reply doesn't wait for whichever copy of its checklist is dated later" with scenarios {
  (first, second) = each((on_day(1), on_day(9)), (on_day(1), ""), ("", on_day(2)))
  messages = [
    email(ann, "a", jay_and_owl, first),
    email(ann, "b", jay_and_owl, second),
    reply(ann, "c", each("a", "b"), "Owl, 2", on_day(3)),
    reply(ann, "d", each("a", "b"), "Owl, 0", on_day(4)),
  ]

  with_tool(() => {
    expect merged(messages) == CommandResult { stdout: only_jay }
  })
}

test "nor for a resend that refers to itself, or to someone else's later message" with scenarios {
  messages = [
    email(ann, "a", jay_and_owl, on_day(1)),
    reply(ann, "b", each("b", "e"), jay_and_owl, on_day(2)),
    reply(ann, "c", "b", "Owl, 2", on_day(3)),
    reply(ann, "d", "a", "Owl, 0", on_day(4)),
    email(bob, "e", "Any owls?", on_day(9)),
  ]

  with_tool(() => { expect merged(messages).stdout == only_jay })
}

// `parent` chooses among the checklist and the corrections so far.
data Fix { body: Body, sent: Sent?, parent: u8?, is_to_resend: Bool }

// The checklist's date and its resend's may be in any order, and so may all the others.
test "a resend changes nothing, whichever copy each correction replies to" (
  first: (Place, Day, Amount),
  dates: (Sent?, Sent?),
  fixes: List<Fix>,
  position: u8,
) with scenarios {
  body = Body.one_outing(first.0, first.1, first.2).text()
  var plain: List<Text> = [email(ann, "list", body, dated(dates.0))], mixed = copy plain
  for at, fix in fixes {
    parent = if fix.parent is some(n) and n % 2 == 0 and at > 0 {
      "{Int(n) / 2 % at}"
    } else {
      "list"
    }

    other = if parent == "list" and fix.is_to_resend { "again" } else { copy parent }
    plain.push(reply(ann, "{at}", parent, fix.body.text(), dated(fix.sent)))
    mixed.push(reply(ann, "{at}", other, fix.body.text(), dated(fix.sent)))
  }

  mixed.insert(Int(position) % (mixed.size + 1), email(ann, "again", body, dated(dates.1)))
  with_tool(() => {
    expect merged(mixed, "--checklists").stdout == merged(plain, "--checklists").stdout
  })
}
