# Notes

## Open questions about the spec
- **What does a checklist look like?** The spec gives no format. It has `County:` and `Date:` headings, and then lines such as `Blue Jay, 3`, which may end with a date of their own. A line needs a count, or `X` for "not counted", since there's no other way to tell a bird from "Thanks".
- **Does a correction replace the whole checklist?** No. It replaces only the species that it names, and a count of 0 retracts one.
- **Is a reply to one's own correction a reply to the checklist?** Yes. A correction's lines become part of the checklist, so either message can be replied to.
- **What of a reply that isn't to the sender's own checklist?** It retracts nothing. If it has its own county and date, it counts as a new checklist from its sender.
- **What of a resend that has a new Message-ID?** It's a second checklist, as the spec only deduplicates by Message-ID. A mistake in both has to be corrected in both.
- **Does the tool keep anything between runs?** No. The inbox is the record, and each run works the lists out from all of it.

## Rules that must always hold
1. Sending a message again changes nothing: of the messages that share a Message-ID, only the first is read.
2. Nobody else can retract my sightings, and my correction touches only the checklist that it replies to.
3. Correcting one species doesn't cost me the others on my checklist.
4. A species' first-seen date in a county's year list is the earliest among its sightings that haven't been retracted, and the credit goes to whoever saw it that day.
5. A species is on a list exactly as long as it has a sighting there that hasn't been retracted.
6. A checklist line that's read and written back has the same species, count and date.
