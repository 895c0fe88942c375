// Tells what a sender wrote from what they quoted or copied.
//
// A quotation is marked with ">". The sender may write below one, so it stays in the text, and
// submission.stet passes over the lines that `is_quoting` and `is_wrapped_attribution` pick out.
// A copy has no marks, so nothing shows where it ends, and it's taken off with all that's below it.
import unicode

pub const quotation_mark: Str = ">"

// What html_text.stet writes on the blank line above or below a paragraph. It's a form feed, so it
// reads as blank everywhere but in `starts_with_header`.
pub const margin: Str = "\u{c}"

// How far below a copied From line its Subject line can be.
const max_lines_to_subject = 11

// Returns each piece of a body without the copy, which runs on through any later pieces.
pub fn trim_body(pieces: [Text], is_reply: Bool) -> List<Text> {
  var left = count_own(pieces.flat_map(piece => piece.lines()), is_reply)
  pieces.map(piece => {
    lines = piece.lines()
    own = lines.first_items(left)
    left -= own.size
    own.join("\n")
  })
}

pub fn trim_attachment(text: Str) -> Text {
  lines = text.lines()
  lines[..count_own(lines, is_reply_body: false)].join("\n")
}

// A line without the whitespace around it.
data Trimmed { text: Str, is_margin: Bool }

fn Trimmed.new(written: Str) -> Trimmed {
  Trimmed {
    text: unicode.trim(written.trim_prefix("\u{feff}")),
    is_margin: written.ends_with(margin) and written.is_blank(),
  }
}

// Returns how many lines come before any copy.
fn count_own(written: [Str], is_reply_body: Bool) -> Size {
  lines = written.map(text => Trimmed(text))
  var end = 0
  while end < lines.size {
    if is_divider(lines[end].text) or (is_reply_body and starts_with_attribution(lines[end..])) {
      break
    }

    end += 1
  }

  // A Subject line further down belongs to that copy, and can't make a header of a line above it.
  above = lines.first_items(end + 1)
  for at in 0..end {
    if not starts_with_header(above[at..]) { continue }
    return if at > 0 and is_rule(lines[at - 1].text) { at - 1 } else { at }
  }

  if 0 < end < lines.size and is_wrapped_attribution(lines[end - 1].text, lines[end].text) {
    return end - 1
  }

  end
}

// Whether the line is part of a quotation, or is one that would introduce it.
pub fn is_quoting(text: Str) -> Bool { is_quoted(text) or is_attribution(text) }

fn is_quoted(text: Str) -> Bool { text.starts_with(quotation_mark) }

// "Ann wrote:", unless that's itself quoted.
fn is_attribution(text: Str) -> Bool { text.ends_with("wrote:") and not is_quoted(text) }

// Whether these are the two halves of a line like "On 1 May 2027, Ann Lee <ann@x.org> wrote:".
pub fn is_wrapped_attribution(first: Str, second: Str) -> Bool {
  first.starts_with("On ")
    and first.bytes.any(byte => byte.is_digit())
    and not is_attribution(first)
    and is_attribution(second)
    and not second.starts_with("On ")
}

// "-----Original Message-----", which some phones run together with the header.
fn is_divider(text: Str) -> Bool {
  text.starts_with("--")
    and unicode.words(text[text.skip(0, "-")..])
      .join(" ")
      .lower_ascii()
      .starts_with("original message")
}

// An attribution starts a copy, unless what it introduces is a quotation.
fn starts_with_attribution(lines: [Trimmed]) -> Bool {
  if not is_attribution(lines[0].text) { return false }
  next = lines[1..].first_where(below => not below.text.is_empty()) else return true
  not is_quoted(next.text)
}

// Outlook puts the old message below a copy of its header. A forward looks the same.
fn starts_with_header(lines: [Trimmed]) -> Bool {
  if not is_field(lines[0].text, "From:") { return false }
  var distance = 0
  for below in lines[1..] {
    // Putting each line of a header in an HTML paragraph mustn't take the Subject out of reach.
    if below.is_margin { continue }
    distance += 1
    if distance > max_lines_to_subject { break }
    if is_field(below.text, "Subject:") { return true }
  }

  false
}

fn is_field(text: Str, label: Str) -> Bool { text.trim_prefix("*").starts_with(label) }

// Outlook draws this between the reply and that header.
fn is_rule(text: Str) -> Bool { not text.is_empty() and text.bytes.all(byte => byte == '_') }
