// Writes mail for tests to read.

// One message of an mbox file. `headers` is any other header lines.
pub fn email(sender: Str, id: Str, body: Str, headers: Str = "") -> Text {
  "From - Sat May  1 09:00:00 2027\nFrom: {sender}\nMessage-ID: <{id}>\n{headers}\n{body}\n\n"
}

pub fn reply(sender: Str, id: Str, parent: Str, body: Str, headers: Str = "") -> Text {
  email(sender, id, body, "In-Reply-To: <{parent}>\n{headers}")
}

// Header lines. Each part of a multipart body begins with "--b".
pub const as_html: Str = "Content-Type: text/html\n"
pub const as_multipart: Str = "Content-Type: multipart/mixed; boundary=b\n"

pub fn on_day(day: Int) -> Text { "Date: {day} May 2027 18:00 +0000\n" }

// The text as HTML, with a <div> for each line, or a <blockquote> for one that's quoted.
pub fn divs(text: Str) -> Text {
  text.lines()
    .map(written => {
      if written.starts_with(">") { return "<blockquote>{written[1..]}</blockquote>" }
      "<div>{written.replace("<", "&lt;")}<br></div>"
    })
    .join("")
}

pub fn paragraphs(text: Str) -> Text { text.lines().map(written => "<p>{written}</p>").join("") }
