# Notes

## Rules that must always hold
README.md says what a duplicate, a resend, an empty message and a copy are.

1. A duplicate changes nothing. Of the messages that share a Message-ID, only the first in the files is read, even if it's damaged.
2. Nobody else can retract my sightings, and my correction touches only the checklist that it replies to.
3. Correcting one species doesn't cost me the others on my checklist.
4. A species is on a county's year list, once, exactly as long as it has a sighting there that hasn't been retracted. Its date is the earliest of those, and the credit goes to whoever saw it that day. With `--names`, a list has only the file's counties and species, and a species' sightings are those under any of its names or forms.
5. A checklist line that's read and written back has the same species, count and date.
6. A copy of an old message that starts in one of the ways that README.md lists never adds, restores or retracts a sighting, and what I write above it counts just as if it weren't there.
7. A species line never takes my sighting off its county or its date without a notice, unless I wrote a 0 for it, or changed only its date and wrote that on the line.
8. If I retract a sighting, and the same message leaves that species standing in that county on that date, the compiler is told.
9. Asterisks in a heading never change a list.
10. A mistyped line in the middle of my list is reported, however the list is spaced.
11. A resend never brings back a bird that I retracted from my checklist, and my correction has the same effect whichever of the two I reply to.
12. A list with its own county and date, sent in reply to my own empty message, counts just as a new message would. Rule 6 comes first, so a "wrote:" line still starts a copy in it.
13. With `--names`, an unretracted sighting is never left out without a notice, unless the file calls it Uncounted.
14. Writing another name from the same line of that file never changes a year list. Rule 6 comes first, where a name looks like the start of a copy.

In the rules about corrections and their notices, a form is a species of its own.

## Other rules
**Reading mail**
- A message has to name exactly one sender. Addresses are compared without regard to case.
- A message is a reply if it has In-Reply-To or References, even one that names no Message-ID. Its parent is its In-Reply-To, or else the last of its References.
- An attachment is read if it's plain text or CSV, by its type or its name, and has a checklist above any copy. Any other is reported, including a forwarded message, but not pictures, sound, video or digital signatures.
- A body in several parts, as around a picture, is read as one text. A part with a file name is an attachment, unless it's the only text that's shown.
- A damaged message is read as far as possible, and reported. So is the last one in a file that doesn't end with a line break. A plain message that's cut between two lines looks whole.
- A From line starts a copy if a Subject line is among the next 11, not counting the blank lines around HTML paragraphs. A line of underscores directly above it is part of the copy.
- In HTML, a block that isn't displayed still ends a line, but such a `<p>` leaves no blank line. An element is read if a rule whose selector isn't followed may show it, and outranks the rule that hides it.

**Reading a checklist**
- A heading holds until the next of its kind, or the end of that body or attachment. Lines below a heading that can't be read aren't counted.
- Quoted lines, a signature below `--` and a line that ends with "wrote:" aren't read. The line above a "wrote:" line is taken for its first half if only that one begins with "On", and it has a digit. A "wrote:" line that's itself quoted starts no copy.
- Any other line is reported if it has a digit, shares a paragraph with checklist lines or is in the middle of a list, and is otherwise taken for prose. The middle is below a heading or a species line and above a species line, even refused ones, in the same body or attachment. A message with no checklist is reported once.
- Names have no digits, commas or colons. Case, spaces, hyphens, apostrophes, full stops and a final "County" don't matter.
- Zeros, refused lines and headings alone give no sighting, so they neither keep a message from being empty nor tell it from a resend. A bird that's unknown, Uncounted or later retracted does.

**The order of messages**
- Messages take effect in the order of their Date headers, with undated ones last and ties in the inbox's order, but a reply waits for its parent.
- A resend takes effect directly after the message that it repeats, whatever its own date (rule 11).
- Replies that go round in a circle, as a message that refers to itself does, come after all other mail. The circle's earliest message goes first, and is judged to be empty or not as if it corrected nothing. A list that then counts as new breaks the circle. A message in a circle that replies to another of its sender's keeps the circle's turn, even if it's a resend or has one.

**Corrections**
- A reply to one's own correction or resend corrects the same checklist. That's the only way to correct one that has no Message-ID.
- A reply that isn't to the sender's own checklist retracts nothing, and is reported if it has species lines. It counts as a new checklist or a resend, and a resend gets the notices that a new checklist would, apart from the "unknown" ones.
- An empty message has a checklist of its own, which the replies that don't count as new correct. They can inherit its headings, and the message stays empty whatever they add.
- A corrected line keeps the county and date that it doesn't give. An added species takes the checklist's, if it has just one of each among its sightings and the latest headings of each kind, even those of a correction that changed nothing. Otherwise the line is refused.
- A count of 0 retracts only the sightings that agree with any date and county that it gives. Any other line replaces all its species' sightings if they have one county and date. Otherwise it too replaces only those that agree, and if none does it's added and reported.
- A line gets its "moved" notice even if another line of the message keeps the species at the old county and date.
- A reply with only headings moves nothing if it has two of one kind, if the checklist has several such dates or counties, or if the reply is damaged or has a line or an attachment that's reported.
- A line that was refused isn't kept, so a correction has to send it again. Its notice is printed as long as its message is in the inbox.

**The club's list**
- A line or a comment may be indented, and a run of spaces in a name is printed as one. Asterisks aren't allowed in a label or a name.
- A line at fault is reported ahead of a missing County or Species line, and a bad file ahead of an inbox that can't be read.
- An unknown county is reported even if its only birds are Uncounted or unknown too. The "unknown" notices are in the order of `--checklists`, and each spells the name as its earliest sighting on that checklist does.
- Other notices quote a line with the name that the observer wrote. The county that a sighting was moved or retracted from has its official name.

**Output**
- Lists are in order of county and year, and species in order of first date and name. Observers who tie are all named, in order of address.
- Without `--names`, a name is spelled as it is in one of the first-seen sightings.
