// Finds the checklist in the text of a message, among its greetings, quotations and signature.
import time
import unicode
import ./copies
import ./line { Line }
import ./names { Name }
import ./problems { Problem, Reason }

// Where and when birds were seen, as far as that's been said.
pub data Outing { county: Name? = none, date: time.Date? = none }

// A species line. `outing` has the headings above it, or the line's own date if it has one.
pub data Entry { species: Name, outing: Outing, line: Line }

pub data Headings { counties: List<Name> = [], dates: List<time.Date> = [] }

pub data Submission {
  entries: List<Entry> = [],
  headings: Headings = Headings {},
  problems: List<Problem> = [],
}

// Whether this has a county, a date or both, and nothing else that could be part of a checklist.
pub fn Submission.is_only_headings(self) -> Bool {
  @entries.is_empty()
    and @problems.all(problem => problem.reason is :unused_heading)
    and @headings.counties.size <= 1
    and @headings.dates.size <= 1
    and @headings != Headings {}
}

// Reads the texts of one message, which have had any copied message taken off. A heading holds
// until the next like it, or the end of its text.
pub fn read(texts: [Text]) -> Submission {
  if not texts.any(text => has_checklist(text)) {
    return Submission { problems: [Problem { reason: :no_checklist }] }
  }

  var submission = Submission {}
  for text in texts {
    var reader = Reader {}
    reader.read(text)
    submission.entries.extend(reader.entries)
    submission.headings.counties.extend(reader.headings.counties)
    submission.headings.dates.extend(reader.headings.dates)
    submission.problems.extend(reader.problems)
    for heading in reader.unused_headings {
      submission.problems.push(Problem { reason: :unused_heading, about: heading })
    }
  }

  submission
}

// A heading in a signature doesn't count, but a species line there does, so that it's reported.
pub fn has_checklist(text: Str) -> Bool {
  var is_in_signature = false
  for written in text.lines() {
    row = Row(written)
    if row.starts_signature() { is_in_signature = true }
    if row.kind is :species(_) or (row.is_checklist() and not is_in_signature) { return true }
  }

  false
}

// A line's text, with each run of whitespace made one space, and what it was read as.
data Row { text: Text, kind: Kind }

// A `quoting` line is part of a quotation, or an attribution such as "Ann wrote:".
type Kind = blank | quoting | county(Name?) | date(time.Date?) | species(Line) | other

fn Row.new(written: Str) -> Row {
  text = unicode.words(written.trim_prefix("\u{feff}")).join(" ")
  Row { kind: kind_of(text), text }
}

// An attribution that starts no copy, such as one above a quotation, is still in the text. If it's
// wrapped, its first half has a date, and by itself would be reported as a mistyped sighting.
fn rows_of(text: Str) -> List<Row> {
  var rows = text.lines().map(written => Row(written))
  for at in 1..rows.size {
    if copies.is_wrapped_attribution(rows[at - 1].text, rows[at].text) {
      rows[at - 1].kind = :quoting
    }
  }

  rows
}

fn kind_of(text: Str) -> Kind {
  if text.is_empty() { return :blank }
  if copies.is_quoting(text) { return :quoting }
  if text.cut(':') is (label, some(after)) {
    value = without_asterisks(after)
    match without_asterisks(label).lower_ascii() {
      "county" => return :county(if line.is_name(value) { names.county(value) } else { none })
      "date" => return :date(time.Date.parse(value))
      else => {}
    }
  }

  if line.parse(text) is some(parsed) { :species(parsed) } else { :other }
}

// Mail programs send bold as asterisks. Taking one out may leave a space too many.
fn without_asterisks(text: Str) -> Text { unicode.words(text.replace("*", "")).join(" ") }

fn Row.is_checklist(self) -> Bool { @kind is :county(_) | :date(_) | :species(_) }

fn Row.ends_paragraph(self) -> Bool { @kind is :blank | :quoting }

fn Row.starts_signature(self) -> Bool { @text == "--" }

// Reads one text.
type Reader {
  outing: Outing = Outing {},
  has_bad_county: Bool = false,
  has_bad_date: Bool = false,
  headings: Headings = Headings {},
  unused_headings: List<Text> = [],
  entries: List<Entry> = [],
  problems: List<Problem> = [],
}

fn Reader.read(edit self, text: Str) {
  rows = rows_of(text)
  signature_at = rows.find_where(row => row.starts_signature()) else rows.size
  own = rows[..signature_at]

  // A list runs from its first line to its last species, whatever blank lines it has.
  top = own.find_where(row => row.is_checklist()) else own.size
  bottom = own.find_last_where(row => row.kind is :species(_)) else 0
  var start = 0
  for paragraph in own.split_where(row => row.ends_paragraph()) {
    is_list = top < start < bottom or paragraph.any(row => row.is_checklist())
    for row in paragraph { @read_row(row, is_list) }
    start += paragraph.size + 1
  }

  for row in rows[signature_at..] {
    if row.kind is :species(_) { @refuse(row, :in_signature) }
  }
}

fn Reader.read_row(edit self, row: Row, is_in_list: Bool) {
  match row.kind {
    :county(county) => {
      @outing.county = county
      @has_bad_county = county is none
      name = county else return @refuse(row, :bad_county)
      @headings.counties.push(name)
      @unused_headings.push(row.text)
    }
    :date(date) => {
      @outing.date = date
      @has_bad_date = date is none
      day = date else return @refuse(row, :bad_date)
      @headings.dates.push(day)
      @unused_headings.push(row.text)
    }
    :species(parsed) => {
      @unused_headings.clear()
      if @has_bad_county or (@has_bad_date and parsed.date is none) {
        @refuse(row, :bad_heading)
        return
      }

      outing = Outing { county: @outing.county, date: parsed.date else @outing.date }
      @entries.push(Entry { species: names.species(parsed.species), outing, line: parsed })
    }
    // Prose is passed over, unless it could be a mistyped sighting.
    :other => if is_in_list or row.text.bytes.any(byte => byte.is_digit()) {
      @refuse(row, :unreadable_line)
    }
    :blank | :quoting => {}
  }
}

fn Reader.refuse(edit self, row: Row, reason: Reason) {
  @problems.push(Problem { reason, about: row.text })
}
