// One line of a checklist, such as "Blue Jay, 3" or "Blue Jay, X, 2027-05-01".
import time
import unicode

// The name of a species, as an observer spelled it.
pub type Species = Text where not it.has(',') and it.trim() == it and is_name(it)

pub type Birds = Int where it >= 0

// `present` is written X, and means that the birds weren't counted.
pub type Count = counted(Birds) | present

pub data Line { species: Species, count: Count, date: time.Date? = none }

// A name has no digits or colons, which keeps most sentences from being taken for one.
pub fn is_name(text: Str) -> Bool {
  text.chars.any(c => unicode.is_letter(c)) and text.chars.all(c => is_name_char(c))
}

fn is_name_char(c: Char) -> Bool {
  unicode.is_letter(c)
    or c is ' ' | '-' | '–' | '\'' | '‘' | '’' | '.' | '/' | '(' | ')' | '&' | '×'
    or c is '\u{300}'..='\u{36f}'  // An accent may be typed apart from its letter.
}

fn parse_count(text: Str) -> Count? {
  if text == "X" or text == "x" { return :present }
  :counted(try text.parse_digits(10))
}

fn Count.write(self) -> Text {
  match self {
    :counted(birds) => "{birds}"
    :present => "X"
  }
}

pub fn parse(text: Str) -> Line? {
  (name, after_name) = text.cut(',')
  (number, after_number) = (try after_name).cut(',')
  species = try Species.of(name.trim())
  count = try parse_count(number.trim())
  day = after_number else return Line { species, count }
  Line { species, count, date: try time.Date.parse(day.trim()) }
}

pub fn Line.write(self) -> Text {
  if @date is some(date) {
    "{@species}, {@count.write()}, {date}"
  } else {
    "{@species}, {@count.write()}"
  }
}

// Whatever line was parsed, what's written back has the same species, count and date.
pub proof fn reads_back(line: Line) {
  claim parse(line.write()) == line

  number = line.count.write()
  count_reads_back(line.count)
  space_is_trimmed(number)
  if line.date is some(date) {
    day = time.date_text(date)
    time.date_text_round_trip(date, day)
    space_is_trimmed(day)
    prove line.write() == line.species + [','] + (([' '] + number) + [','] + ([' '] + day))
    cut_join(line.species, ',', ([' '] + number) + [','] + ([' '] + day))
    cut_join([' '] + number, ',', [' '] + day)
  } else {
    prove line.write() == line.species + [','] + ([' '] + number)
    cut_join(line.species, ',', [' '] + number)
    cut_join([' '] + number, ',', [])
  }
}

proof fn count_reads_back(count: Count) {
  claim parse_count(count.write()) == count
  claim count.write().size > 0 and every c in count.write().bytes { c >= '0' }
}

proof fn space_is_trimmed(field: [u8]) {
  require field.size > 0, field[0] > ' ', field[field.size - 1] > ' '
  claim ([' '] + field).trim() == field
}
