# Notes

## Open questions about the spec
- Should a list that takes its county and date from an empty message be one that can be resent? The ticket leaves such a reply a correction, so the same birds in a new message start another checklist, with any that were retracted. README.md gives that as a limit.

## Rules that must always hold
1. Sending a message again changes nothing: of the messages that share a Message-ID, only the first is read.
2. Nobody else can retract my sightings, and my correction touches only the checklist that it replies to.
3. Correcting one species doesn't cost me the others on my checklist.
4. A species' first-seen date in a county's year list is the earliest among its sightings that haven't been retracted, and the credit goes to whoever saw it that day.
5. A species is on a list exactly as long as it has a sighting there that hasn't been retracted.
6. A checklist line that's read and written back has the same species, count and date.
7. A copy of an old message that starts in one of the ways that README.md lists never adds, restores or retracts a sighting.
8. What I write above such a copy counts just as if the copy weren't there.
9. A species line never takes my sighting off its county or its date without a notice, unless I wrote a 0 for it, or changed only its date and wrote that on the line.
10. If I retract a sighting, and the same message leaves that species standing in that county on that date, the compiler is told.
11. Asterisks in a heading never change a list.

With `--names`, rules 4 and 5 are about the file's counties and species, and a form's sightings count as its species'. In the rules about corrections, here and below, a form is a species of its own. These hold too:

12. A year list has only the file's counties and species, each species once, dated by its earliest unretracted sighting under any of its names or forms.
13. An unretracted sighting is never left out without a notice, unless the file calls it Uncounted.
14. Writing another name from the same line of the file never changes a year list. Rule 7 comes first, where a name looks like the start of a copy.

With or without `--names`, these hold of a resend that has a new Message-ID, or none:

15. Sending my checklist again, as a new message, never brings back a bird that I retracted from it.
16. My correction has the same effect whether I reply to my checklist or to my resend of it.

A message is *empty* if neither it, nor any message that it corrects, directly or not, gave a sighting.

17. A list with its own county and date, sent in reply to my own empty message, counts just as a new message would. Rule 7 comes first, so a "wrote:" line still starts a copy in it.

However a list is spaced:

18. A mistyped line in the middle of my list is reported.

## Other rules
**Reading mail**
- Nothing is kept between runs. The inbox is the record, and each run works the lists out from all of it.
- A checklist with no Message-ID can only be corrected by replying to a resend that has one.
- The first copy of a Message-ID is the one that comes first in the files, even if it's damaged.
- A message has to name exactly one sender. Addresses are compared without regard to case.
- A reply's parent is its In-Reply-To, or if it has none, the last of its References.
- Messages take effect in the order of their Date headers, with undated ones last, and a reply always after its parent. Resends and lists that reply to an empty message are exceptions, as below.
- Replies that go round in a circle, as a message that refers to itself does, come after all other mail. The circle's earliest message can't wait for its parent, but every other reply still does.
- An attachment is read if it's plain text or CSV, by its type or its name. Any other is reported, apart from pictures, sound, video and digital signatures. A message that's forwarded as an attachment isn't read.
- If a body comes in several parts, as it does around a picture, a heading, a signature or a copy runs on through the later ones. A part with a file name is an attachment, unless it's the only text that's shown.
- A damaged message is read as far as possible, and reported. So is the last one in a file that doesn't end with a line break. A plain message that's cut between two lines looks whole.

**Reading a checklist**
- A checklist has `County:` and `Date:` headings, and then lines such as `Blue Jay, 3`, which may end with a date of their own. A line needs a count, or `X` for "not counted".
- Dates are YYYY-MM-DD. A future date is accepted, and goes on that year's list.
- A heading holds until the next of its kind, or the end of that body or attachment. Lines below a heading that can't be read aren't counted.
- Quoted lines, HTML that's struck out or not displayed, and a signature below `--` aren't read.
- Nor is a line that ends with "wrote:". The line above is taken for its first half if only that one begins with "On", and it has a digit.
- Any other line is reported if it has a digit, shares a paragraph with checklist lines or is in the middle of a list, and is otherwise taken for prose. A message with no checklist is reported once.
- A line is in the middle of a list if its body or attachment has a heading or a species line above it, and a species line below it. Refused ones count for that, but not those in a quotation, a copy or a signature.
- Names have no digits, commas or colons. Case, spaces, hyphens, apostrophes, full stops and a final "County" don't matter.

**HTML**
- A `<style>` applies only below itself, so one in a copy can't hide what's written above (rule 8).
- A rule whose selector isn't followed hides nothing. But if it may show an element, and outranks the rule that hides it, the element is read.
- A block that isn't displayed still ends a line, but such a `<p>` leaves no blank line.

**Resends with a new Message-ID**
- A message that would start a checklist is a resend if it has sightings, and just the same ones as the message that started an earlier checklist from that address.
- A line with a count of 0, or one that's refused, isn't a sighting, so it makes no difference to that. Nor does a heading with no line below it.
- A resend takes effect directly after the message that it repeats, whatever its own date, so that a reply to it waits no longer than a reply to that message (rule 16). If either is in a circle and replies to another message of its sender's, which takes forged headers, it keeps the circle's turn.
- A resend gets the notices that it would get as a new checklist, apart from the "unknown" ones. So one that replies to someone else's message is still reported as retracting nothing.

**Replies to an empty message**
- One that has a sighting with its own county and date is a new message from then on. It takes effect by its own date, without waiting for the empty message, and none of its lines inherits anything from that.
- Any other reply corrects the empty message's own checklist, which may have headings to inherit, and sightings from other such replies. Those don't stop the message from being empty.
- A message that's only been refused, or has only zeros or headings, gave no sighting. One whose birds were later retracted did, and so did one whose birds are unknown or Uncounted.
- The earliest message of a circle is judged as if it corrected nothing. A list that then counts as new breaks the circle.

**Copies of old messages**
- A message is a reply if it has In-Reply-To or References, even one that names no Message-ID.
- A From line starts a copy if a Subject line is among the next 11, not counting the blank lines around HTML paragraphs (rule 7). A line of underscores directly above it is part of the copy.
- A "wrote:" line that's itself quoted starts no copy, so the lines below it are read.
- An attachment with no checklist above its copy is reported like any other that has none.

**Corrections**
- A correction replaces only the species that it names, and a count of 0 retracts one.
- A correction's lines become part of the checklist, so a reply to one's own correction is a reply to the checklist.
- A reply that isn't to the sender's own checklist retracts nothing. If it has its own county and date, it counts as a new checklist from its sender, or as a resend.
- A corrected line keeps the county and date that it doesn't give. An added species takes the checklist's, if it has just one of each. Otherwise the line is refused.
- A checklist's counties and dates, for that purpose, are those of its sightings and of the latest headings of each kind that were sent for it, even in a correction that changed nothing.
- If a checklist has a species on several dates or in several counties, a line replaces only the sightings that agree with the date and county it gives. If none does, it's added and reported.
- A count of 0 retracts only sightings that agree with any date and county that it gives.
- A line gets its "moved" notice even if another line of the message keeps the species at the old county and date.
- A reply with only headings moves nothing if the checklist has several such dates or counties, or if the reply is damaged or has a line or an attachment that's reported.
- A line that was refused isn't kept, so a correction has to send it again. Its notice is printed as long as its message is in the inbox.

**The club's list**
- Its spaces are read as a checklist's are, so a line or a comment may be indented, and a run of spaces in a name is printed as one. Asterisks aren't allowed in a label or a name.
- A Form line belongs to the nearest Species line above it, even if County or Uncounted lines come between.
- A line at fault is reported ahead of a missing County or Species line, and a bad file ahead of an inbox that can't be read.
- A 0 for a species gets no "again" notice for a form that's left standing, nor the other way round.
- An unknown county is reported even if its only birds are Uncounted. An unknown bird in an unknown county gets both notices.
- The "unknown" notices are in the order of `--checklists`. Each spells the name as its earliest sighting on that checklist does.
- Other notices quote a line with the name that the observer wrote. The county that a sighting was moved or retracted from has its official name.

**Output**
- Lists are in order of county and year, and species in order of first date and name. Observers who tie are all named, in order of address.
- Without `--names`, a name is spelled as it is in one of the first-seen sightings.
