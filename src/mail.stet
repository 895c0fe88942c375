// Reads what the club needs from one email.
import zone
import extra/mime
import ./checklist { Observer }
import ./problems { Problem }
import ./submission { Submission }

// Where a message is, for someone who wants to look at it. `number` counts from 1 in each file.
pub data Origin { file: Text, number: Int }

pub data Message {
  origin: Origin,
  id: Text?,
  reply_to: Text?,
  sent_at: Moment?,
  sender: Observer?,
  subject: Text,
  content: Submission,
}

pub fn read(bytes: [u8], take origin: Origin) -> Message {
  (root, faults) = mime.parse(bytes, mime.Limits {})
  var content = read_content(root)
  if not faults.is_empty() { content.problems.push(Problem { reason: :damaged }) }
  Message {
    origin,
    id: ids_in(root.headers, "message-id").first(),
    reply_to: parent_of(root.headers),
    sent_at: time_of(root.headers),
    sender: sender_of(root.headers),
    subject: root.headers.get_text("subject") else "",
    content,
  }
}

// References lists a whole thread, and ends with the message that's replied to.
fn parent_of(headers: mime.Headers) -> Text? {
  ids_in(headers, "in-reply-to").first() else ids_in(headers, "references").last()
}

fn ids_in(headers: mime.Headers, field: Str) -> List<Text> {
  value = headers.get(field) else return []

  // Some programs leave out the angle brackets.
  is_bare = not value.has('<') and value.words().count() == 1
  ids = if is_bare { [value.utf8_lossy()] } else { mime.parse_message_ids(value) }
  ids.filter(id => not id.is_empty())
}

// A time with no known zone is taken as UTC.
fn time_of(headers: mime.Headers) -> Moment? {
  var parsed = try zone.parse_email_date(try headers.get_text("date"))
  if parsed.offset is none { parsed.offset = 0 }
  parsed.moment()
}

// The sender decides what a message may retract, so it isn't guessed at.
fn sender_of(headers: mime.Headers) -> Observer? {
  [field] = headers.get_all("from") else return none
  mailboxes = mime.parse_mailboxes_strict(field) catch _ { return none }
  [mailbox] = mailboxes else return none
  if not mailbox.address.contains("@") { return none }
  address = mailbox.address.lower_ascii()
  Observer { address, name: if mailbox.name.is_blank() { address } else { mailbox.name } }
}

fn read_content(root: mime.Part) -> Submission {
  parts = root.body_parts("text/plain").filter(part => part.headers.content_type() == "text/plain")
  submission.read(parts.map(part => part.text_lossy()))
}
