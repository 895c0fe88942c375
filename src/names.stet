// The names of species and counties, which observers spell in different ways.
import unicode

// `text` is the name as it was written. Two names mean the same thing if they have the same `key`.
pub data Name { text: Text, key: Text }

// A hyphen may be typed as a space or left out, so a key has no spaces either.
pub fn species(text: Str) -> Name { Name { text, key: words_of(text).replace(" ", "") } }

pub fn county(text: Str) -> Name { Name { text, key: county_words_of(text).replace(" ", "") } }

pub fn county_words_of(text: Str) -> Text { words_of(text).trim_suffix(" county") }

// The name in lower case and without its punctuation. Names are put in order by this.
pub fn words_of(text: Str) -> Text {
  var plain = ""
  for c in unicode.name_key(text).chars {
    match c {
      '\'' | '‘' | '’' | '\u{2bb}' | '\u{2bc}' => {}
      '-' | '–' | '.' => plain.push(' ')
      else => plain.push_char(c)
    }
  }

  unicode.words(plain).join(" ")
}

test "case, hyphens, apostrophes and full stops don't matter" {
  expect species("Black-capped Chickadee").key == species("black capped  CHICKADEE").key
  expect species("Cooper’s Hawk").key == species(each("Cooper's Hawk", "Coopers hawk")).key
  expect species("Mésange").key == species("Me\u{301}sange").key
  expect species("Wren").key != species("House Wren").key
}

test "a county may be named with the word County or without it" {
  expect county("St. Mary's County").key == county("st marys").key
  expect county("Baltimore City").key != county("Baltimore County").key
}

test "no hyphen, apostrophe or full stop matters, wherever it is" (position: u8) {
  plain = "Hawaii Amakihi"
  at = Int(position) % (plain.size + 1)
  mark = each("-", "–", ".", "'", "‘", "’", "\u{2bb}", "\u{2bc}")
  marked = "{plain[..at]}{mark}{plain[at..]}"
  expect species(marked).key == species(plain).key
  expect county("{marked} County").key == county(plain).key
}
