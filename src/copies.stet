// Some mail programs copy an old message below a new one, with no ">" marks. This takes it off.
import unicode
import ./html_text

// Returns each piece of a body without the copy, which runs on through any later pieces.
pub fn trim_body(pieces: [Text], is_reply: Bool) -> List<Text> {
  var left = count_own(pieces.flat_map(piece => piece.lines()), is_reply)
  pieces.map(piece => {
    lines = piece.lines()
    own = lines.first_items(left)
    left -= own.size
    own.join("\n")
  })
}

pub fn trim_attachment(text: Str) -> Text {
  lines = text.lines()
  lines[..count_own(lines, is_reply_body: false)].join("\n")
}

// Returns how many lines come before any copy.
fn count_own(written: [Str], is_reply_body: Bool) -> Size {
  lines = written.map(text => trimmed(text))
  var end = 0
  while end < lines.size {
    if is_divider(lines[end]) or (is_reply_body and starts_with_attribution(lines[end..])) { break }
    end += 1
  }

  // A Subject line further down belongs to that copy, and can't make a header of a line above it.
  above = written.first_items(end + 1)
  for at in 0..end {
    if not starts_with_header(above[at..]) { continue }
    return if at > 0 and is_rule(lines[at - 1]) { at - 1 } else { at }
  }

  if 0 < end < lines.size and is_wrapped_attribution(lines[end - 1], lines[end]) { return end - 1 }
  end
}

fn trimmed(written: Str) -> Str { unicode.trim(written.trim_prefix("\u{feff}")) }

// Whether these are the two halves of a line like "On 1 May 2027, Ann Lee <ann@x.org> wrote:".
pub fn is_wrapped_attribution(first: Str, second: Str) -> Bool {
  first.starts_with("On ")
    and first.bytes.any(byte => byte.is_digit())
    and not first.ends_with("wrote:")
    and second.ends_with("wrote:")
    and not second.starts_with("On ")
    and not second.starts_with(">")
}

// "-----Original Message-----", which some phones run together with the header.
fn is_divider(text: Str) -> Bool {
  text.starts_with("--")
    and unicode.words(text[text.skip(0, "-")..])
      .join(" ")
      .lower_ascii()
      .starts_with("original message")
}

// "Ann wrote:" also introduces a marked quotation, and the sender may write below one of those.
fn starts_with_attribution(lines: [Str]) -> Bool {
  if not lines[0].ends_with("wrote:") or lines[0].starts_with(">") { return false }
  next = lines[1..].first_where(text => not text.is_empty()) else return true
  not next.starts_with(">")
}

// Outlook puts the old message below a copy of its header. A forward looks the same.
fn starts_with_header(written: [Str]) -> Bool {
  if not is_field(written[0], "From:") { return false }
  var lines_left = 12
  for text in written {
    if is_field(text, "Subject:") { return true }

    // Putting each line of a header in an HTML paragraph mustn't take the Subject out of reach.
    if not html_text.is_margin(text) { lines_left -= 1 }
    if lines_left == 0 { break }
  }

  false
}

fn is_field(written: Str, label: Str) -> Bool {
  trimmed(written).trim_prefix("*").starts_with(label)
}

// Outlook draws this between the reply and that header.
fn is_rule(text: Str) -> Bool { not text.is_empty() and text.bytes.all(byte => byte == '_') }
