// The club's own list of counties and birds, which --names gives.
import unicode
import ./line
import ./names { Name }
import ./submission { Submission }

// `name` is the official one. `counts_as` is the species that it's listed as: itself, the species
// of a form, or none if it's Uncounted.
pub data Bird { name: Name, counts_as: Name? }

// Each map has the key of every name in the file, with what that name's line is about.
pub type ClubList { pub readonly counties: Map<Text, Name>, pub readonly birds: Map<Text, Bird> }

// Gives each known bird and county its official name, so that corrections needn't know the others.
// An entry's `line` stays as it was written, for notices to quote.
pub fn ClubList.make_official(self, edit sent: Submission) {
  for edit entry in sent.entries {
    if @birds.get(entry.species.key) is some(bird) { entry.species = bird.name }
    entry.outing.county = entry.outing.county.map(county => @official_county(county))
  }

  for edit county in sent.headings.counties { county = @official_county(county) }
}

fn ClubList.official_county(self, name: Name) -> Name { @counties.get(name.key) else name }

// What's wrong with a file.
pub type Fault = on_line(Int, Mistake) | no_county | no_species

pub type Mistake = no_label | empty_name | bad_name(Text) | form_without_species | twice(Text)

pub fn Fault.message(self) -> Text {
  match self {
    :on_line(number, mistake) => "line {number}: {mistake.message()}"
    :no_county => "it has no \"County:\" line"
    :no_species => "it has no \"Species:\" line"
  }
}

fn Mistake.message(self) -> Text {
  match self {
    :no_label => "expected \"County:\", \"Species:\", \"Form:\" or \"Uncounted:\", and then names"
    :empty_name => "a name is empty"
    :bad_name(text) => "\"{text}\" isn't allowed as a name"
    :form_without_species => "a Form needs a Species above it"
    :twice(text) => "\"{text}\" is listed twice"
  }
}

pub fn parse(text: Str) -> ClubList {
  var club = ClubList { counties: Map(), birds: Map() }, nearest_species: Name? = none
  for at, written in text.lines() {
    plain = unicode.words(written).join(" ")
    if plain.is_empty() or plain.starts_with("#") { continue }
    {
      row = parse_row(plain)
      club.add(row, nearest_species)
      if row.label is :species { nearest_species = row.names[0] }
    } catch mistake {
      fail Fault.on_line(at + 1, mistake)
    }
  }

  if club.counties.is_empty() { fail Fault.no_county }
  if nearest_species is none { fail Fault.no_species }
  club
}

type Label = county | species | form | uncounted

// One line of the file. The first of its names is the official one.
data Row { label: Label, names: List<Name> } where names.size > 0

fn parse_row(text: Str) -> Row {
  (word, some(after)) = text.cut(':') else fail Mistake.no_label
  label = Label.from_name(word.trim().lower_ascii()) else fail Mistake.no_label
  Row { label, names: after.split(',').map(field => parse_name(field.trim(), label)) }
}

fn parse_name(text: Str, label: Label) -> Name {
  if text.is_empty() { fail Mistake.empty_name }
  if not line.is_name(text) { fail Mistake.bad_name(text) }
  if label is :county { names.county(text) } else { names.species(text) }
}

fn ClubList.add(edit self, row: Row, nearest_species: Name?) {
  name = row.names[0]
  match row.label {
    :county => define(edit @counties, row.names, name)
    :species => define(edit @birds, row.names, Bird { name, counts_as: name })
    :form => {
      if nearest_species is none { fail Mistake.form_without_species }
      define(edit @birds, row.names, Bird { name, counts_as: nearest_species })
    }
    :uncounted => define(edit @birds, row.names, Bird { name, counts_as: none })
  }
}

// All of a line's names are checked before any is added, since it may repeat its own.
fn define<T: Copy + Owned>(edit known: Map<Text, T>, spellings: [Name], meaning: T) {
  if spellings.first_where(name => known.has(name.key)) is some(name) {
    fail Mistake.twice(name.text)
  }

  for name in spellings { known[name.key] = meaning }
}
