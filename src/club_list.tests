// Each county as "key: name", and then each bird as "key: name as species".
fn summary(text: Str) -> List<Text> {
  club = parse(text) catch fault { return [fault.message()] }
  club.counties.map((key, county) => "{key}: {county.text}")
    + club.birds.map((key, bird) => "{key}: {bird.name.text} as {bird.counts_as?.text else "none"}")
}

const least: Str = "County: Kent\nSpecies: Jay\n"

test "each name stands for the first on its line" {
  expect summary("County: Kent County, Knet\nSpecies: Gray Jay, GRJA\nUncounted: Gull sp., Gull")
    == [
      "kent: Kent County",
      "knet: Kent County",
      "grayjay: Gray Jay as Gray Jay",
      "grja: Gray Jay as Gray Jay",
      "gullsp: Gull sp. as none",
      "gull: Gull sp. as none",
    ]
}

test "a form belongs to the nearest species above it" {
  text = "Species: Jay\nSpecies: Junco, DEJU\nForm: Oregon\nUncounted: Gull\nCounty: Kent\n"
    + "Form: Slate, SCJU\nSpecies: Owl"
  expect summary(text) == [
    "kent: Kent",
    "jay: Jay as Jay",
    "junco: Junco as Junco",
    "deju: Junco as Junco",
    "oregon: Oregon as Junco",
    "gull: Gull as none",
    "slate: Slate as Junco",
    "scju: Slate as Junco",
    "owl: Owl as Owl",
  ]
}

test "case, spaces, comments and Windows' marks are read through" {
  text = each(
    "\u{feff}COUNTY:Kent\r\n\r\nspecies: Blue Jay\r\n",
    "\u{feff}# Ours: 2027\n \t\n  # Species: Owl\n County : Kent \nSpecies:\tBlue\u{a0} Jay\u{a0}",
  )

  expect summary(text) == ["kent: Kent", "bluejay: Blue Jay as Blue Jay"]
}

test "a line may repeat its own name, and a county may share a bird's" {
  expect summary("County: Jay, Jay County\nSpecies: Jay, JAY, Jay")
    == ["jay: Jay", "jay: Jay as Jay"]
}

test "a name on two lines is a fault of the later one" {
  label = each("Species", "Form", "Uncounted")
  expect parse("{least}{label}: Owl, J-ay") fails :on_line(3, :twice("J-ay"))
  expect parse("{least}{label}: Owl, Owlet\n\nSpecies: owlet") fails :on_line(5, :twice("owlet"))
  expect parse("{least}County: York, kent county") fails :on_line(3, :twice("kent county"))
  expect parse("{least}{least}") fails :on_line(3, :twice("Kent"))
}

test "a line of any other kind is a fault" {
  written = each("Owl", "Species Owl", "Date: 2027-05-01", "Forms: Owl", ": Owl", "*Form:* Owl")
  expect parse("{least}{written}") fails :on_line(3, :no_label)
}

test "a name that's empty or not allowed is a fault" {
  start = "{least}{each("County", "Species", "Form", "Uncounted")}:"
  expect parse("{start}{each("", " Owl,", " , Owl", " Owl, , Owlet")}") fails :on_line(
    3,
    :empty_name,
  )
  name = each("Owl 2", "Owl: Barn", "*Owl*", "Owl # rare", "--", "Owl\u{1b}")
  expect summary("{start} Wren, {name}") == ["line 3: \"{name}\" isn't allowed as a name"]
}

test "the first line at fault is the one that's given" {
  expect parse("# Ours\n\nUncounted: Gull\nForm: Oregon\nOwl\n{least}") fails :on_line(
    4,
    :form_without_species,
  )
  expect parse("Species: Jay\nSpecies: Jay\nOwl") fails :on_line(2, :twice("Jay"))
}

test "a file needs a county and a species" {
  expect parse(each("", "# County: Kent\nSpecies: Jay")) fails :no_county
  expect parse("County: Kent\n{each("", "Uncounted: Gull sp.")}") fails :no_species
}

test "any text can be read or refused" (text: Text) { _ = summary(each(text, least + text)) }
