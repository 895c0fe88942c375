// Compares the tool with the model, on generated inboxes.
import server/scenarios { CommandResult }
import ../main { with_tool }
import ./helpers { merged, merged_with_names }
import ./letters { Body, Day, Letter, Place, thread_of }
import ./model { Club, model_checklists, model_year_lists, modeled }

// The notices of the kinds that the model gives, without the message that each is about.
fn warnings_in(stderr: Str) -> List<Text> {
  stderr.lines()
    .filter(notice => notice.contains("moved from") or notice.contains("again"))
    .map(notice => copy (notice.cut_text("@x.org: ").1 else notice))
}

fn expect_as_modeled(letters: [Letter], is_newest_first: Bool) {
  (messages, sheets, warnings) = modeled(letters, is_newest_first)
  with_tool(() => {
    result = merged(messages)
    expect result.stdout == model_year_lists(sheets)
    expect warnings_in(result.stderr) == warnings
    expect result.exit_code == if result.stderr.is_empty() { 0 } else { 1 }
    expect merged(messages, "--checklists").stdout == model_checklists(sheets)
  })
}

test "matches a simple model" (letters: List<Letter>, is_newest_first: Bool) with scenarios {
  expect_as_modeled(letters, is_newest_first)
}

// Among many letters from anyone, few checklists get more than one correction.
test "one checklist and its corrections match the model" (
  first: Body,
  corrections: List<(u8, Body)>,
  is_newest_first: Bool,
) with scenarios {
  expect_as_modeled(thread_of(first, corrections), is_newest_first)
}

// Whether the replies have anything to inherit depends on the headings, and on each other.
test "the replies to an empty message match the model" (
  place: Place?,
  day: Day?,
  replies: List<(u8, Body)>,
  is_newest_first: Bool,
) with scenarios {
  expect_as_modeled(thread_of(:only_headings(place, day), replies), is_newest_first)
}

// The other notices are those of a run with no club list, on an inbox with only official names.
fn expect_as_modeled_with_names(letters: [Letter], club: Club, choices: u64) {
  (messages, sheets, _) = modeled(letters, is_newest_first: false)
  respelled = [club.respelled(messages.join(""), choices)]
  with_tool(() => {
    notices = merged(messages).stderr + sheets.map(sheet => club.notices(sheet)).join("")
    result = merged_with_names(club.file(), respelled)
    expect result.stdout == model_year_lists(sheets.map(sheet => club.counted(sheet)))
    expect result.exit_code == if notices.is_empty() { 0 } else { 1 }

    // A notice quotes a species line or a heading as it was written.
    var reported = copy result.stderr
    for (name, alias) in club.aliases() {
      reported = reported.replace("\"{alias},", "\"{name},").replace(": {alias}\"", ": {name}\"")
    }

    expect reported == notices
    expect merged_with_names(club.file(), respelled, "--checklists")
      == CommandResult { ..result, stdout: model_checklists(sheets) }
  })
}

test "matches the model with a club list, whichever names are written" (
  letters: List<Letter>,
  club: Club,
  choices: u64,
) with scenarios {
  expect_as_modeled_with_names(letters, club, choices)
}

test "one checklist and its corrections match the model with a club list" (
  first: Body,
  corrections: List<(u8, Body)>,
  club: Club,
  choices: u64,
) with scenarios {
  expect_as_modeled_with_names(thread_of(first, corrections), club, choices)
}
