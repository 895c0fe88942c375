// A slow, plain model of the whole tool. It shares no code with the program that it checks.
import ./helpers { unknown_notice }
import ./letters { Amount, Bird, Body, Day, Letter, Place, Row, Seen, Who, letter_text }

pub data Standing { seen: Seen, amount: Amount }

// The model's checklist. `places` and `days` are the latest headings of each kind.
pub data Sheet {
  who: Who,
  lines: List<Standing> = [],
  places: List<Place> = [],
  days: List<Day> = [],
}

fn only<T: Equal + Copy>(items: [T]) -> T? {
  if items.all(item => item == items[0]) { items.first() } else { none }
}

fn places_of(lines: [Standing]) -> List<Place> { lines.map(one => one.seen.place) }

fn days_of(lines: [Standing]) -> List<Day> { lines.map(one => one.seen.day) }

// Returns the lines that a species line takes off the sheet, and the one that it puts on.
fn Sheet.effect_of(
  self,
  bird: Bird,
  amount: Amount,
  place: Place?,
  day: Day?,
) -> (List<Standing>, Standing?) {
  named = @lines.filter(one => one.seen.bird == bird)
  agreeing = named.filter(one => {
    (place is none or place == one.seen.place) and (day is none or day == one.seen.day)
  })

  if amount is :zero { return (agreeing, none) }
  meant = if only(named.map(one => one.seen)) is none { agreeing } else { named }
  places = if meant.is_empty() { places_of(@lines) + @places } else { places_of(meant) }
  days = if meant.is_empty() { days_of(@lines) + @days } else { days_of(meant) }
  (some(new_place), some(new_day)) =
    (place else only(places), day else only(days)) else return ([], none)
  (meant, Standing { seen: Seen { place: new_place, day: new_day, bird }, amount })
}

fn Sheet.move(edit self, places: [Place], days: [Day]) {
  if places.size > 1 or (places.size == 1 and only(places_of(@lines)) is none) { return }
  if days.size > 1 or (days.size == 1 and only(days_of(@lines)) is none) { return }
  for edit one in @lines {
    one.seen.place = places.first() else one.seen.place
    one.seen.day = days.first() else one.seen.day
  }
}

// What one species line does. `place` and `day` are what it takes from the headings above it.
data Effect { line: Text, place: Place?, day: Day?, taken_off: List<Standing>, put_on: Standing? }

fn warning(effect: Effect, what: Str, was: Standing) -> Text {
  "\"{effect.line}\": {what} from {was.seen.place.name}, {was.seen.day.text}"
}

// The notices for lines that were followed, though they may not have been meant.
fn warnings_for(effects: [Effect]) -> List<Text> {
  zeroed = effects.filter(effect => effect.put_on is none).flat_map(effect => effect.taken_off)
  var warnings = List<Text>()
  for effect in effects {
    listed = effect.put_on else continue
    if zeroed.any(one => one.seen == listed.seen) {
      warnings.push(
        warning(effect, "counted, though it lists again what a 0 in this message retracts", listed)
      )
    }

    moved = effect.taken_off.filter(one => not zeroed.has(one)).first_where(one => {
      (effect.place is not none and effect.place != one.seen.place)
        or (effect.day is not none and effect.day != one.seen.day)
    })

    if moved is some(one) {
      warnings.push(warning(effect, "taken as a correction, so a sighting was moved", one))
    }
  }

  warnings
}

fn Sheet.apply(edit self, rows: [Row]) -> List<Effect> {
  var places = List<Place>(), days = List<Day>(), effects = List<Effect>()
  for row in rows {
    match row {
      :county(place) => places.push(place)
      :date(day) => days.push(day)
      :species(bird, amount, day) => {
        (taken_off, put_on) = @effect_of(bird, amount, places.last(), day else days.last())
        effects.push(Effect {
          line: row.text(),
          place: places.last(),
          day: if day is none { days.last() } else { none },
          taken_off,
          put_on,
        })
      }
    }
  }

  if effects.is_empty() { @move(places, days) }
  @lines.retain(one => not effects.any(effect => effect.taken_off.has(one)))
  @lines.append(effects.filter_map(effect => effect.put_on))
  if not places.is_empty() { @places = places }
  if not days.is_empty() { @days = days }
  effects
}

fn Sheet.repeats(self, earlier: Sheet) -> Bool {
  @who == earlier.who and not @lines.is_empty() and Set.of(@lines) == Set.of(earlier.lines)
}

pub fn model_checklists(sheets: [Sheet]) -> Text {
  var texts = List<Text>()
  for sheet in sheets.filter(sheet => not sheet.lines.is_empty()) {
    var text = "Observer: {sheet.who.name}@x.org\n"
    for at, one in sheet.lines {
      if at == 0 or sheet.lines[at - 1].seen.place != one.seen.place {
        text.add("County: {one.seen.place.name}\n")
      }

      text.add("{one.seen.bird.name}, {one.amount.text}, {one.seen.day.text}\n")
    }

    texts.push(text)
  }

  texts.join("\n")
}

pub fn model_year_lists(sheets: [Sheet]) -> Text {
  var tables = List<Text>()
  for place in Place.all {
    for year in [2026, 2027] {
      var rows = "", listed = List<Bird>()
      for day in Day.all.filter(day => day.year == year) {
        for bird in Bird.all {
          seen = Seen { place, day, bird }
          credit = Who.all.filter(who => {
            sheets.any(sheet => sheet.who == who and sheet.lines.any(one => one.seen == seen))
          })

          if credit.is_empty() or listed.has(bird) { continue }
          listed.push(bird)
          rows.add("{day.text}  {bird.name}  {credit.map(who => who.name).join("; ")}\n")
        }
      }

      if not listed.is_empty() {
        tables.push("{place.name} {year}: {listed.size} species\n{rows}")
      }
    }
  }

  tables.join("\n")
}

// Returns the messages that the letters are sent as, and the checklists and warnings that should
// come of them.
pub fn modeled(letters: [Letter], is_newest_first: Bool) -> (List<Text>, List<Sheet>, List<Text>) {
  var originals = List<Text>(), duplicates = List<Text>(), warnings = List<Text>()
  var sheets = List<Sheet>(), sheet_of = List<Size>(), as_started = List<Sheet>()
  var bodies = List<Body>(), empty = Set<Int>()
  for drawn in letters {
    sent = originals.size
    body = if drawn.same_body_as is some(n) and n % 3 == 0 and sent > 0 {
      copy bodies[Int(n) / 3 % sent]
    } else {
      drawn.body
    }

    letter = Letter { ..drawn, body }
    parent = if sent == 0 { none } else { letter.parent.map(n => Int(n) % sent) }
    if letter.same_id_as is some(n) and n % 3 == 0 and sent > 0 {
      duplicates.push(letter_text(letter, Int(n) / 3 % sent, parent))
      continue
    }

    originals.push(letter_text(letter, sent, parent))
    bodies.push(body)
    var alone = Sheet { who: letter.who }
    _ = alone.apply(body.rows())
    var is_below_sighting = false
    if parent is some(at)
        and sheets[sheet_of[at]].who == letter.who
        and (not empty.has(at) or alone.lines.is_empty()) {
      sheet_of.push(sheet_of[at])
      is_below_sighting = not empty.has(at)
    } else if as_started.find_where(earlier => alone.repeats(earlier)) is some(at) {
      sheet_of.push(at)
      continue
    } else {
      sheet_of.push(sheets.size)
      sheets.push(Sheet { who: letter.who })
      as_started.push(alone)
    }

    effects = sheets[sheet_of[sent]].apply(body.rows())
    if not is_below_sighting and effects.all(effect => effect.put_on is none) { empty.add(sent) }
    own = warnings_for(effects)
    warnings = if is_newest_first { own + warnings } else { warnings + own }
  }

  if is_newest_first { originals.reverse() }
  (originals + duplicates, sheets, warnings)
}

// The model's club list always has Kent, and the jay as a species.
pub data Club { has_york: Bool, owl: Role }

pub type Role = species | form | uncounted | unknown

// Each official name, with the other name on its line.
pub fn Club.aliases(self) -> List<(Text, Text)> {
  var pairs: List<(Text, Text)> = [("kent", "Knet"), ("jay", "Whisky-jack")]
  if @has_york { pairs.push(("york", "Ebor")) }
  if @owl is not :unknown { pairs.push(("owl", "Hooter")) }
  pairs
}

pub fn Club.file(self) -> Text {
  @aliases()
    .map(((name, alias)) => {
      label = match name {
        "jay" => "species"
        "owl" => @owl.name
        else => "county"
      }

      "{label}: {name}, {alias}\n"
    })
    .join("")
}

// The bits of `choices` say in turn whether a line of the inbox has other names.
pub fn Club.respelled(self, inbox: Str, choices: u64) -> Text {
  var text = ""
  for at, written in inbox.lines() {
    var row = copy written
    if ((choices >> (at % 64)) & 1) == 1 {
      for (name, alias) in @aliases() { row = row.replace(name, alias) }
    }

    text.add("{row}\n")
  }

  text
}

// The sheet with only the lines that count, and each form as its species.
pub fn Club.counted(self, sheet: Sheet) -> Sheet {
  var lines = sheet.lines.filter(one => {
    (one.seen.place is :kent or @has_york) and (one.seen.bird is :jay or @owl is :species | :form)
  })

  if @owl is :form {
    for edit one in lines { one.seen.bird = :jay }
  }

  Sheet { who: sheet.who, lines }
}

fn Club.unknown_in(self, seen: Seen) -> List<Text> {
  var found = List<Text>()
  if seen.place is :york and not @has_york { found.push("county \"york\"") }
  if seen.bird is :owl and @owl is :unknown { found.push("bird \"owl\"") }
  found
}

pub fn Club.notices(self, sheet: Sheet) -> Text {
  Set.of(sheet.lines.flat_map(one => @unknown_in(one.seen)))
    .map(what => {
      days = days_of(sheet.lines.filter(one => @unknown_in(one.seen).has(what)))
      unknown_notice(sheet.who.name, what, days.map(day => day.text).sorted()[0])
    })
    .join("")
}
