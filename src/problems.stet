// What the club's compiler is told about mail that couldn't be used as it was written, or that may
// not have been meant.
import ./checklist { Sighting }

pub table Reason     | message: Str {
  no_sender          | "not counted, since it doesn't name exactly one sender"
  damaged            | "damaged or cut short, so lines may be missing or wrong"
  unread_attachment  | "not read, since it isn't a text file with a checklist in it"
  no_checklist       | "no checklist was found"
  unreadable_line    | "not counted, since it isn't like \"Blue Jay, 3\" or \"Blue Jay, 3, 2027-05-01\""
  bad_date           | "not a date like 2027-05-01"
  bad_county         | "not the name of a county"
  bad_heading        | "not counted, since a heading above it can't be read"
  unused_heading     | "no species line was read below it"
  in_signature       | "not counted, since it's below the signature line"
  needs_county       | "not counted, since it needs a \"County:\" heading above it"
  needs_date         | "not counted, since it needs a date of its own or a \"Date:\" heading above it"
  nothing_to_retract | "ignored, since there's no such sighting to retract"
  replaces_nothing   | "added, but it replaces none of the checklist's sightings of that species"
  moved              | "taken as a correction, so a sighting was moved from"
  listed_again       | "counted, though it lists again what a 0 in this message retracts from"
  unclear_move       | "nothing was moved, since the checklist has several such dates or counties"
  not_a_correction   | "retracts nothing, since it isn't a reply to a checklist of the sender's"
}

// `about` is the line or the attachment that's at fault, or is empty for the whole message.
// `earlier` is the sighting that the line replaced, if its county and date end the reason's
// message.
pub data Problem { reason: Reason, about: Text = "", earlier: Sighting? = none }
