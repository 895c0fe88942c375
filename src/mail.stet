// Reads what the club needs from one email.
import zone
import extra/mime
import ./checklist { Observer }
import ./copies
import ./html_text
import ./problems { Problem }
import ./submission { Submission }

// Where a message is, for someone who wants to look at it. `number` counts from 1 in each file.
pub data Origin { file: Text, number: Int }

pub data Message {
  origin: Origin,
  id: Text?,
  reply_to: Text?,
  sent_at: Moment?,
  sender: Observer?,
  subject: Text,
  content: Submission,
}

pub fn read(bytes: [u8], take origin: Origin, is_cut_short: Bool = false) -> Message {
  (root, faults) = mime.parse(bytes, mime.Limits {})
  var content = read_content(root)
  if is_cut_short or not faults.is_empty() {
    content.problems.push_unique(Problem { reason: :damaged })
  }

  Message {
    origin,
    id: ids_in(root.headers, "message-id").first(),
    reply_to: parent_of(root.headers),
    sent_at: time_of(root.headers),
    sender: sender_of(root.headers),
    subject: root.headers.get_text("subject") else "",
    content,
  }
}

// References lists a whole thread, and ends with the message that's replied to.
fn parent_of(headers: mime.Headers) -> Text? {
  ids_in(headers, "in-reply-to").first() else ids_in(headers, "references").last()
}

// A message is a reply even if its headers have no Message-ID that can be read.
fn has_reply_headers(headers: mime.Headers) -> Bool {
  headers.get("in-reply-to") is not none or headers.get("references") is not none
}

fn ids_in(headers: mime.Headers, field: Str) -> List<Text> {
  value = headers.get(field) else return []

  // Some programs leave out the angle brackets.
  is_bare = not value.has('<') and value.words().count() == 1
  ids = if is_bare { [value.utf8_lossy()] } else { mime.parse_message_ids(value) }
  ids.filter(id => not id.is_empty())
}

// A time with no known zone is taken as UTC.
fn time_of(headers: mime.Headers) -> Moment? {
  var parsed = try zone.parse_email_date(try headers.get_text("date"))
  if parsed.offset is none { parsed.offset = 0 }
  parsed.moment()
}

// The sender decides what a message may retract, so it isn't guessed at.
fn sender_of(headers: mime.Headers) -> Observer? {
  [field] = headers.get_all("from") else return none
  mailboxes = mime.parse_mailboxes_strict(field) catch _ { return none }
  [mailbox] = mailboxes else return none
  if not mailbox.address.contains("@") { return none }
  address = mailbox.address.lower_ascii()
  Observer { address, name: if mailbox.name.is_blank() { address } else { mailbox.name } }
}

// Reads the body, and then each attached text file.
fn read_content(root: mime.Part) -> Submission {
  var found = List<Problem>()
  body = root.body_parts("text/plain")
  var texts = own_texts(body, has_reply_headers(root.headers), edit found)

  // Text with a file name may have been read as the body already.
  in_body = Set.of(body.map(part => (part.body_start, part.end)))
  for part in root.attachments() {
    if in_body.has((part.body_start, part.end)) or is_never_a_checklist(part.headers) { continue }
    text = if is_text_file(part.headers) { text_of(part, edit found) } else { "" }
    add_file(edit texts, text, part.headers, edit found)
  }

  var content = submission.read(texts)
  content.problems.append(found)
  content
}

// Returns what the sender wrote in the parts that are shown. The pieces of the body are one text.
fn own_texts(parts: [mime.Part], is_in_reply: Bool, edit found: List<Problem>) -> List<Text> {
  var texts = List<Text>(), pieces = List<Text>(), body_at = 0
  for part in parts {
    source = text_of(part, edit found)
    text = if part.headers.content_type() == "text/html" { html_text.of(source) } else { source }

    // A file that's shown beside the sender's text is still an attachment.
    if parts.size > 1 and part.headers.file_name() is not none {
      add_file(edit texts, text, part.headers, edit found)
    } else {
      if pieces.is_empty() { body_at = texts.size }
      pieces.push(text)
    }
  }

  texts.insert(body_at, copies.trim_body(pieces, is_in_reply).join("\n\n"))
  texts
}

// Adds what the sender wrote in a file, or reports the file if that has no checklist.
fn add_file(edit texts: List<Text>, text: Str, headers: mime.Headers, edit found: List<Problem>) {
  own = copies.trim_attachment(text)
  if submission.has_checklist(own) {
    texts.push(own)
  } else {
    name = headers.file_name() else headers.content_type()
    found.push(Problem { reason: :unread_attachment, about: name })
  }
}

// A character that can't be decoded becomes U+FFFD, so its line is refused and the rest are read.
fn text_of(part: mime.Part, edit found: List<Problem>) -> Text {
  _ = part.decoded_body_strict() catch _ {
    found.push(Problem { reason: :damaged, about: part.headers.file_name() else "" })
  }

  part.text_lossy()
}

// Some programs send every file as application/octet-stream, so the name counts too.
fn is_text_file(headers: mime.Headers) -> Bool {
  name = (headers.file_name() else "").lower_ascii()
  headers.content_type() is "text/plain" | "text/csv"
    or name.ends_with(".txt")
    or name.ends_with(".csv")
}

// Photos, recordings and digital signatures are passed over without a word.
fn is_never_a_checklist(headers: mime.Headers) -> Bool {
  kind = headers.content_type()
  kind.cut('/').0 is "image" | "audio" | "video" or kind.ends_with("-signature")
}
