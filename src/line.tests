fn rewritten(text: Str) -> Text? { parse(text).map(line => line.write()) }

test "a line has a species, a count and perhaps a date" {
  expect parse("Blue Jay, 3") == Line { species: "Blue Jay", count: :counted(3) }
  expect parse("Blue Jay, X, 2028-02-29")
    == Line { species: "Blue Jay", count: :present, date: time.Date.of(2028, 2, 29) }
}

test "a line is written back in one form" {
  expect rewritten("  Cooper’s Hawk ,007 ,2027-05-01 ") == "Cooper’s Hawk, 7, 2027-05-01"
  expect rewritten("gull sp.,x") == "gull sp., X"
  expect rewritten("Mésange bleue, 0") == "Mésange bleue, 0"
  expect rewritten("Redpoll (Lesser/Common), 9223372036854775807")
    == "Redpoll (Lesser/Common), 9223372036854775807"
}

test "anything else is refused" {
  expect parse(each("", "Blue Jay", "Blue Jay,", ", 3", "--, 3", "Thanks, Ann")) is none
  expect parse(each("Jay, -1", "Jay, +1", "Jay, 1.5", "Jay, 1,200")) is none
  expect parse("Jay, 9223372036854775808") is none
  expect parse(each("Jay, 3,", "Jay, 3, 2027-02-29", "Jay, 3, 2027-05-01, Kent")) is none
  expect parse(each("See you on May 3, 2027", "> Jay, 3", "Jay\u{1b}, 3")) is none
}

test "a line that's written reads back" (count: Count, date: time.Date?) {
  line = Line { species: "Black-capped Chickadee", count, date }
  expect parse(line.write()) == line
}
