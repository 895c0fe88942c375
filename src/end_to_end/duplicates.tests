// Messages whose Message-ID has been seen before.
import server/scenarios { CommandResult, write_file }
import ../main { with_tool }
import ../test_mail { as_multipart, email }
import ./helpers { ann, bob, damaged, kent, merged, notice_for }

test "a Message-ID that's been seen changes nothing, in any file" with scenarios {
  with_tool(() => {
    first = email(ann, "1", "{kent}Jay, 1")
    altered = email(each(ann, bob), "1", "{kent}Owl, 1\nJay, 1, 2027-01-01\nWren, some")
    write_file("later", altered)
    expect merged([first, first, altered], "later") == merged([first])
  })
}

test "the first message with a Message-ID is the one that's read, even if it's damaged"
    with scenarios {
  with_tool(() => {
    cut_short = email(ann, "1", "--b\n\n{kent}Jay, 1", as_multipart)
    expect merged([cut_short, email(ann, "1", "{kent}Jay, 1\nOwl, 1")]) == CommandResult {
      exit_code: 1,
      stdout: "Kent 2027: 1 species\n2027-05-01  Jay  Ann Lee\n",
      stderr: notice_for(1, damaged),
    }
  })
}

test "a missing Message-ID isn't one that's been seen" with scenarios {
  with_tool(() => {
    expect merged([email(ann, "", "{kent}Jay, 1"), email(bob, "", "{kent}Jay, 1")])
      == CommandResult { stdout: "Kent 2027: 1 species\n2027-05-01  Jay  Ann Lee; Bob\n" }
  })
}
