// The club's own list of counties and birds, which --names gives.
import unicode
import ./line
import ./names { Name }
import ./submission { Submission }

// `name` is the official one. `counts_as` is the species that it's listed as: itself, the species
// of a form, or none if it's Uncounted.
pub data Bird { name: Name, counts_as: Name? }

// Each map has the key of every name in the file, with what that name's line is about.
pub type ClubList { pub readonly counties: Map<Text, Name>, pub readonly birds: Map<Text, Bird> }
  // An official name stands for itself, and a bird only counts as one that's a species.
  claim every _, county in @counties { @counties.get(county.key) == county }
  claim every _, bird in @birds { @birds.get(bird.name.key) == bird }
  claim every _, bird in @birds {
    if bird.counts_as is some(name) { @has_species(name) }
  }

// Whether this is the official name on a Species line.
pub spec fn ClubList.has_species(self, name: Name) -> Bool {
  @birds.get(name.key) == Bird { name, counts_as: name }
}

// Gives each known bird and county its official name, so that corrections needn't know the others.
// An entry's `line` stays as it was written, for notices to quote.
pub fn ClubList.make_official(self, edit sent: Submission) {
  spec written = old sent
  claim sent.entries.size == written.entries.size and every at, entry in written.entries {
    sent.entries[at].species == (@birds.get(entry.species.key)?.name else entry.species)
      and sent.entries[at].outing.county
        == entry.outing.county.map(county => @counties.get(county.key) else county)
      and sent.entries[at].outing.date == entry.outing.date
      and sent.entries[at].line == entry.line
  }

  claim sent.headings.counties
    == written.headings.counties.map(county => @counties.get(county.key) else county)
  claim sent.headings.dates == written.headings.dates and sent.problems == written.problems

  for edit entry in sent.entries {
    if @birds.get(entry.species.key) is some(bird) { entry.species = bird.name }
    entry.outing.county = entry.outing.county.map(county => @official_county(county))
  }

  for edit county in sent.headings.counties { county = @official_county(county) }
}

fn ClubList.official_county(self, name: Name) -> Name { @counties.get(name.key) else name }

// What's wrong with a file.
pub type Fault = on_line(Int, Mistake) | no_county | no_species

pub type Mistake = no_label | empty_name | bad_name(Text) | form_without_species | twice(Text)

pub fn Fault.message(self) -> Text {
  match self {
    :on_line(number, mistake) => "line {number}: {mistake.message()}"
    :no_county => "it has no \"County:\" line"
    :no_species => "it has no \"Species:\" line"
  }
}

fn Mistake.message(self) -> Text {
  match self {
    :no_label => "expected \"County:\", \"Species:\", \"Form:\" or \"Uncounted:\", and then names"
    :empty_name => "a name is empty"
    :bad_name(text) => "\"{text}\" isn't allowed as a name"
    :form_without_species => "a Form needs a Species above it"
    :twice(text) => "\"{text}\" is listed twice"
  }
}

pub fn parse(text: Str) -> ClubList {
  var club = ClubList { counties: Map(), birds: Map() }, nearest_species: Name? = none
  for at, written in text.lines() {
    invariant if nearest_species is some(species) { club.has_species(species) }

    plain = unicode.words(written).join(" ")
    if plain.is_empty() or plain.starts_with("#") { continue }
    {
      row = parse_row(plain)
      club.add(row, nearest_species)
      if row.label is :species { nearest_species = row.names[0] }
    } catch mistake {
      fail Fault.on_line(at + 1, mistake)
    }
  }

  if club.counties.is_empty() { fail Fault.no_county }
  if nearest_species is none { fail Fault.no_species }
  club
}

type Label = county | species | form | uncounted

// One line of the file. The first of its names is the official one.
data Row { label: Label, names: List<Name> } where names.size > 0

fn parse_row(text: Str) -> Row {
  (word, some(after)) = text.cut(':') else fail Mistake.no_label
  label = Label.from_name(word.trim().lower_ascii()) else fail Mistake.no_label
  Row { label, names: after.split(',').map(field => parse_name(field.trim(), label)) }
}

fn parse_name(text: Str, label: Label) -> Name {
  if text.is_empty() { fail Mistake.empty_name }
  if not line.is_name(text) { fail Mistake.bad_name(text) }
  if label is :county { names.county(text) } else { names.species(text) }
}

fn ClubList.add(edit self, row: Row, nearest_species: Name?) {
  proved require if nearest_species is some(species) { @has_species(species) }

  // A line is refused just if an earlier one has one of its names, or it's a form of nothing.
  claim fails
    == if row.label is :county {
      row.names.any(other => (old @counties).has(other.key))
    } else {
      row.names.any(other => (old @birds).has(other.key))
        or (row.label is :form and nearest_species is none)
    }

  // Each of its names then means the first, and no other name changes its meaning.
  claim if succeeds {
    every key: Text {
      is_on_line = row.names.any(other => other.key == key)
      is_county = row.label is :county
      @counties.get(key)
          == (if is_on_line and is_county { row.names[0] } else { (old @counties).get(key) })
        and @birds.get(key)
          == if is_on_line and not is_county {
            bird_of(row, nearest_species)
          } else {
            (old @birds).get(key)
          }
    }
  }

  name = row.names[0]
  match row.label {
    :county => define(edit @counties, row.names, name)
    :species => define(edit @birds, row.names, Bird { name, counts_as: name })
    :form => {
      if nearest_species is none { fail Mistake.form_without_species }
      define(edit @birds, row.names, Bird { name, counts_as: nearest_species })
    }
    :uncounted => define(edit @birds, row.names, Bird { name, counts_as: none })
  }
}

spec fn bird_of(row: Row, nearest_species: Name?) -> Bird {
  name = row.names[0]
  match row.label {
    :species => Bird { name, counts_as: name }
    :form => Bird { name, counts_as: nearest_species }
    :uncounted | :county => Bird { name, counts_as: none }
  }
}

// All of a line's names are checked before any is added, since it may repeat its own.
fn define<T: Copy + Owned>(edit known: Map<Text, T>, spellings: [Name], meaning: T) {
  if spellings.first_where(name => known.has(name.key)) is some(name) {
    fail Mistake.twice(name.text)
  }

  for name in spellings { known[name.key] = meaning }
}
