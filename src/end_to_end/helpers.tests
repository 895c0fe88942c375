// What the end-to-end tests share: ways to run the tool, sample mail, and what it prints.
import server/scenarios { CommandResult, run_command, write_file }
import ../test_mail { email, reply }

// Running the tool. Each of these has to be called inside `main.with_tool`.

pub fn merged(messages: [Text], arguments: Str = "") -> CommandResult {
  write_file("inbox", messages.join(""))
  run_command("inbox {arguments}")
}

pub fn merged_with_names(names: [u8], messages: [Text], arguments: Str = "") -> CommandResult {
  write_file("names.txt", names)
  merged(messages, "--names names.txt {arguments}")
}

// Ann sends `may_day`, and then replies to it.
pub fn after_own_reply(body: Str, headers: Str = "") -> CommandResult {
  merged([email(ann, "a", may_day), reply(ann, "b", "a", body, headers)])
}

// What's sent.

pub const ann: Str = "Ann Lee <ann@x.org>"
pub const bob: Str = "Bob <bob@x.org>"
pub const ann_wrote: Str = "On Saturday, May 1, 2027, Ann Lee <ann@x.org> wrote:"
pub const kent: Str = "County: Kent\nDate: 2027-05-01\n"
pub const may_day: Str = "{kent}Blue Jay, 3\nCooper's Hawk, 1\nOsprey, 2"
pub const jay_and_owl: Str = "{kent}Blue Jay, 3\nOwl, 1"

// Year lists.

pub const only_jay: Str = "Kent 2027: 1 species\n2027-05-01  Blue Jay  Ann Lee\n"
pub const osprey_in_sussex: Str = "Sussex 2027: 1 species\n2027-05-01  Osprey  Ann Lee\n"

pub const only_jay_and_osprey: Str =
  "Kent 2027: 2 species\n2027-05-01  Blue Jay  Ann Lee\n2027-05-01  Osprey    Ann Lee\n"

pub fn all_of_may_day(date: Str = "2027-05-01") -> Text {
  """
    Kent 2027: 3 species
    {date}  Blue Jay       Ann Lee
    {date}  Cooper's Hawk  Ann Lee
    {date}  Osprey         Ann Lee

    """
}

// Checklists, as --checklists prints them.

pub const anns_jay: Str = "Observer: ann@x.org\nCounty: Kent\nBlue Jay, 3, 2027-05-01\n"
pub const anns_jay_and_owl: Str = "{anns_jay}Owl, 1, 2027-05-01\n"

// Notices. They're spelled out here, so that a slip in the program's own wording is caught.

pub fn notice_for(number: Int, what: Str, who: Str = "ann") -> Text {
  "birdlist: inbox: message {number} from {who}@x.org: {what}\n"
}

pub const no_checklist: Str = "no checklist was found"
pub const damaged: Str = "damaged or cut short, so lines may be missing or wrong"

pub fn unreadable(written: Str) -> Text {
  "\"{written}\": not counted, since it isn't like \"Blue Jay, 3\" or \"Blue Jay, 3, 2027-05-01\""
}

pub fn moved_from_kent(written: Str) -> Text {
  "\"{written}\": taken as a correction, so a sighting was moved from Kent, 2027-05-01"
}

pub fn nothing_to_retract(written: Str) -> Text {
  "\"{written}\": ignored, since there's no such sighting to retract"
}

pub fn not_a_correction(parent: Str) -> Text {
  "\"In-Reply-To: <{parent}>\": retracts nothing, since it isn't a reply to a checklist of the sender's"
}

pub fn unknown_notice(who: Str, what: Str, date: Str) -> Text {
  "birdlist: checklist from {who}@x.org: unknown {what}, earliest date {date}: not counted, since it isn't in the club's list\n"
}
