// The mail that generated tests draw.
import ../test_mail { email, on_day }
import ./helpers { ann_wrote }

// The model has few of each thing, so that messages often overlap. Each is in its printed order.
pub type Who = ann | bob
pub type Place = kent | york
pub type Bird = jay | owl

pub table Day | year: Int | text: Str {
  eve         | 2026      | "2026-12-31"
  new_year    | 2027      | "2027-01-01"
  may         | 2027      | "2027-05-01"
}

pub data Seen { place: Place, day: Day, bird: Bird }

pub table Amount | text: Str {
  zero           | "0"
  two            | "2"
  uncounted      | "X"
}

// One line of a letter.
pub type Row = county(Place) | date(Day) | species(Bird, Amount, Day?)

// `any_rows` can be any of the others, but they're seldom drawn that way.
pub type Body =
  | any_rows(List<Row>)
  | full_lines(List<(Seen, Amount)>)
  | one_outing(Place, Day, Amount)
  | one_line(Bird, Amount, Day?)
  | only_headings(Place?, Day?)

pub fn Body.rows(self) -> List<Row> {
  var rows = List<Row>()
  match self {
    :any_rows(drawn) => rows.extend(drawn)
    :full_lines(lines) => for (seen, amount) in lines {
      rows.append([:county(seen.place), :species(seen.bird, amount, seen.day)])
    }
    :one_outing(place, day, owls) => {
      rows.append([:county(place), :date(day), :species(:jay, :two, none)])
      rows.push(:species(:owl, owls, none))
    }
    :one_line(bird, amount, day) => rows.push(:species(bird, amount, day))
    :only_headings(place, day) => {
      if place is some(given) { rows.push(:county(given)) }
      if day is some(given) { rows.push(:date(given)) }
    }
  }

  rows
}

pub fn Row.text(self) -> Text {
  match self {
    :county(place) => "County: {place.name}"
    :date(day) => "Date: {day.text}"
    :species(bird, amount, none) => "{bird.name}, {amount.text}"
    :species(bird, amount, some(day)) => "{bird.name}, {amount.text}, {day.text}"
  }
}

pub fn Body.text(self) -> Text { @rows().map(row => "{row.text()}\n").join("") }

// `parent`, `same_id_as` and `same_body_as` choose among the letters so far. Reusing a Message-ID
// makes this one a duplicate, and reusing a body may make it a resend. `copied` is sent as an
// unmarked copy of an old message, so the model takes no notice of it.
pub data Letter {
  who: Who,
  parent: u8? = none,
  same_id_as: u8? = none,
  same_body_as: u8? = none,
  body: Body,
  copied: Body? = none,
}

pub fn letter_text(letter: Letter, id: Int, parent: Int?) -> Text {
  var body = letter.body.text(), headers = "Date: 1 Jun {2000 + id} 09:00 +0000\n"
  if parent is some(other) { headers.add("In-Reply-To: <{other}>\n") }
  if letter.copied is some(copied) {
    start = if parent is none { "-- Original message" } else { ann_wrote }
    body.add("{start}\n{copied.text()}")
  }

  email("{letter.who.name} <{letter.who.name}@x.org>", "{id}", body, headers)
}

pub fn thread_of(first: Body, corrections: [(u8, Body)]) -> List<Letter> {
  var letters: List<Letter> = [Letter { who: :ann, body: first }]
  for (parent, body) in corrections { letters.push(Letter { who: :ann, parent, body }) }
  letters
}

// The day on which a message was sent. With so few, many tie, and many replies predate their
// parents.
pub type Sent = Int where 1 <= it <= 4

pub fn dated(sent: Sent?) -> Text {
  if sent is some(day) { on_day(day) } else { "" }
}
