# County Bird Checklist Merger

Reads a bird club's inbox, exported as mbox, and prints each county's year list, with the date each species was first seen and by whom. A *duplicate*, which is a message whose Message-ID has been seen, is dropped. So is a checklist that's resent with a new Message-ID, and observers fix mistakes by replying to their own checklists.

## Running it
Build it with `stet build`, and then:

    $ tmp/main example/inbox.mbox
    Kent 2027: 4 species
    2027-04-28  Osprey              Bob Ray
    2027-05-01  Blue Jay            Ann Lee
    2027-05-01  Sharp-shinned Hawk  Ann Lee
    2027-05-02  Cooper's Hawk       Bob Ray

It saves nothing, so give it the whole inbox each time, in one file or several, or on standard input. `--checklists` prints each checklist as it stands after corrections, in place of the year lists.

Messages and lines that couldn't be used as written are reported on standard error. The exit code is then 1, and the lists have everything else. It's 2 for a wrong option, an inbox that can't be read or a bad `--names` file, and 3 if output was lost.

Some lines are counted and still reported in that way, so that you can ask the observer:

- **moved:** the line replaced a sighting, and took another county or date from a heading, as next week's list does if it's sent as a reply. The notice gives the old county and date. There's none if a 0 in the same message retracts that sighting.
- **again:** a 0 retracted a sighting, and this line of the same message lists that species for the same county and date, as the old checklist does if it's attached. The bird stays.

## The club's own list
With `--names FILE`, only the counties and species in that file count. It's UTF-8 text, and may be saved on Windows.

    # Our list
    County: Kent, Knet
    Species: Gray Catbird, Grey Catbird, GRCA
    Species: Dark-eyed Junco
    Form: Slate-colored Junco, SCJU
    Form: Oregon Junco
    Uncounted: Gull sp.

Each line has one of those four labels, in any case, and then names separated by commas. Blank lines and lines that begin with `#` are skipped. Names are written and compared as in a checklist.

- **A line's first name is the official one,** which the lists print and are ordered by. The rest mean the same everywhere, in old mail too, so `GRCA, 0` retracts a Grey Catbird.
- **A Form** counts on a year list as the nearest Species above it. In corrections and with `--checklists` it's a bird of its own, so `Dark-eyed Junco, 0` leaves both forms.
- **Uncounted** birds stay on their checklists, but are on no year list and aren't reported.
- **An unknown bird or county** keeps its sightings off the year lists, though they stay on their checklist. Add the name to the file, or have the observer correct it. Until then that checklist gets one notice for the name, after the other notices, and the exit code is 1:

      birdlist: checklist from ann@x.org: unknown bird "Bleu Jay", earliest date 2027-05-01: not counted, since it isn't in the club's list

A file is bad if it can't be read, isn't UTF-8, or lacks a County or a Species line. It's also bad if it has any other kind of line, a name that's empty or not allowed, a Form with no Species above it, or one name on two lines, and then the message gives the first line at fault. A county and a bird may share a name.

## For observers
Put a checklist in the message, or attach it as a text file. Write anything else above it or below it, with a blank line between. A line that can't be read is reported if it's in the middle of the list, however that's spaced, and even if it's prose.

    County: Kent
    Date: 2027-05-01
    Blue Jay, 3
    Osprey, X, 2027-04-28

Every species needs a count, or `X` if you didn't count. Dates are written as YYYY-MM-DD, and a line may end with one of its own. A heading may be bold, since asterisks in it are ignored, but a species line with asterisks isn't counted.

To correct a checklist, reply to it from the same address, with just the lines that change:

| Reply with | To |
|-|-|
| `Blue Jay, 4` | change a count, or add a species |
| `Blue Jay, 4, 2027-05-02` | change a species' date |
| `Blue Jay, 0` | retract a species |
| only `County: Sussex` or `Date: 2027-05-02` | move the whole checklist |

**If you think a checklist was lost, send it again** from the same address. A new message with just the same sightings as the one that started a checklist of yours is a resend. The species, counts, counties and dates have to match, but the order of lines, repeated lines, the subject, any prose and whether the list is attached don't matter. A resend changes nothing, even if you've since corrected or moved the checklist, and you can reply to either message to correct it. A correction is never a resend, so reply if you want a retracted bird back.

**If you forgot the list, or none of its birds was counted,** reply to your own message with the whole list, including its county and date. That counts as a new message, so it starts its own checklist or is a resend. Then **send corrections in reply to the message that has the list.** A 0 that replies to the empty message retracts nothing from it, and is reported. A message is *empty* if neither it, nor any message that it corrects, directly or not, gave a sighting.

Otherwise send each new checklist as a new message, since a reply replaces the old one's sightings of the birds that it names. Delete a wrong line and don't just strike it out, since most mail programs also send a plain version in which it still stands.

**Write corrections above the old message.** Some mail programs copy it into a reply without `>` marks. Nothing is counted or reported from the start of such a copy to the end of that body or attachment, though other attachments are still read. A copy starts at:

- a line that ends with `wrote:`, in the body of a reply, unless the next thing that isn't blank is a marked quotation (a `>` line or an HTML blockquote). Lines below a marked quotation are read.
- a line that begins with two or more hyphens and then `Original message`, in any case.
- a `From:` line with a `Subject:` line shortly below it.

No rule can recognize every copy. One that starts in any other way, as in another language, is read as your own lines, and can bring back a bird that you retracted. Delete such a copy before you send.

## Mail that's only HTML
It's read as the lines that a reader would see. Every element that's normally shown on lines of its own ends a line, and a `<p>` has a blank line above and below it. Line breaks are kept in `<pre>`. Text isn't read in `<s>`, `<strike>` or `<del>`, under the `hidden` attribute, or in an element that isn't shown, such as `<template>`.

No rule can follow every style. These are followed, in an element's `style` attribute, and in a `<style>` above it with one of these selectors:

| Style | Effect | Selectors |
|-|-|-|
| `display: none` | isn't read | `*`, `p`, `.old`, `#z`, `p.old`, `p#z` |
| `visibility: hidden` or `collapse` | isn't read, apart from anything inside it that has another value | the same |
| `text-decoration: line-through` | isn't read | `.old`, `p.old` |
| `white-space: pre`, `pre-wrap`, `pre-line` or `break-spaces` | keeps line breaks, until `normal` or `nowrap` | the same |
| `display: block` and the like | ends a line | the same |

Rules that hide and show are ranked as in a browser, on a wide screen, so those for print or for a phone don't count. Text that's hidden in any other way is counted, as it is under `opacity: 0`, `font-size: 0`, white on white, a selector such as `div p`, or a linked style sheet.

## Limits
- A resend is always from the same address. The same list from an observer's other address is another observer's checklist, and can bring back a bird that they retracted.
- A reply to an empty message is still a correction if none of its lines has its own county and date, though `Owl, 1` can take them from that message. The same birds in a new message are then no resend of it.
- A message with any sighting more, fewer or different isn't a resend, and starts its own checklist. So does one that has the list as it stands after a correction. A mistake in both checklists has to be corrected in both.
- A second outing with just the same sightings, counties and dates is taken for a resend, with no notice, even if the first checklist has since been moved to another date or county.
- A mistyped last line, such as `Wren X`, can still be taken for a sign-off, and lost with no notice, if it has no digit and a blank line above it. The same goes for a mistyped first line with a blank line below it.
- The first From line starts a copy, even if it's the observer's own `From: my yard`, just above a copied header. Their lines below it are lost.
- "Forwarded Message" starts no copy, so the birds below it can be credited to whoever forwards them.
- Plain text is preferred to HTML, so a line that's struck out only in the HTML is counted.
- Without `--names`, a misspelling is another species or county, and "Love, x" is a bird. With it, "Love, x" is an unknown bird, but is still a species line, so a reply that has it doesn't move the whole checklist.
- Copies are taken off before names are looked up. So a species line can be taken for the start of one if its name begins with "-- Original message", or with "On " just above a "wrote:" line, even if that name is in the club's list.
- The old file, attached again to a reply, or to a forward that's marked as a reply, undoes earlier corrections. There's no notice, unless a 0 in the same message retracts one of its birds, or a heading in the file moves one back.
- Next week's list, sent as a reply, moves last week's birds with no notice if each line has a date. A reply that's just a date and a photo of the list moves the whole checklist.
- A correction that's typed into the quotation or the copy isn't read, and there's no notice if the reply has other checklist lines.
- Corrections take effect in the order of their Date headers, so a wrong or unreadable one can let an old correction overrule a later one, with no notice.
- A mistyped year puts the birds on that year's list with no notice, even if it's in the future.
- A member who passes on another's attached list is credited with its birds, with no notice.
- A message with an X-IMAP header is taken for a mail server's record of its folder, and is dropped with no notice.
- The sender is whoever the From header names, and the tool can't tell if that's forged. Mail has to come straight from the observers, and not through a mailing list that rewrites From. Its members would be one observer, and could retract each other's birds.
- A Content-Length header is trusted, so a false one can hide the next message. Compact a folder before you export it, or messages that are marked as deleted still count.
- A message has no limit on its size, so crafted mail can slow a run until it's removed.

## What's proved
Messages take effect one at a time, and a reply waits for its *parent*, the message that it answers. A *circle* is replies that answer each other, or a message that answers itself. A checklist *begins with* the sightings of its first message, which may have none. "A line with a count" means X or a count above 0, and a *full line* has a county and a date too.

**Replies to an empty message**
- A reply to the sender's own message is made a new message exactly when it has a full line, and its parent was found to be empty. Nothing else about any message changes. The rules below are about the messages after that, so they don't call such a list a reply.
- A message with a full line is never found empty. One with none always is, if it has a sender and answers no other message of theirs.
- Outside a circle, a reply to the sender's own message is found empty only if its parent is. If it has no line with a count, it's empty exactly when its parent is.

**The inbox**
- A message whose Message-ID is already in the inbox changes nothing in it, nor any checklist or notice. Every other message is kept, and takes effect exactly once.
- Resends apart, the next message to take effect is always the earliest that isn't waiting for its parent, with undated ones last. A reply comes after its parent, unless it's a resend or is itself part of a circle of replies.
- A reply to the sender's own checklist, or to one of its resends or corrections, is applied to that checklist, unless it's in a circle and came first. Any other message with a sender is a resend, or else begins a new checklist, even if no checklist was found in it. In each case its Message-ID leads to that checklist from then on.
- A message that isn't a correction is a resend exactly when it has sightings, and an earlier checklist from the same address began with just the same ones. A resend changes no checklist, and has every problem to report that its lines would have in a new one.
- So sending a checklist's first message again, as a new message, brings back no retracted bird. That holds too if either one replies to a message that was found empty. It doesn't cover a list that first came as a correction.
- Nothing else takes effect between a checklist's first message and its resends, unless one of them is in a circle and answers another message of its sender's.
- A checklist changes in no other way, and never changes hands.

**One checklist or correction**
- A line with a count, a county and a date is always counted. One that leaves out the county or date takes it from the sightings that it corrects, or else from the checklist. If those don't settle it, the line changes nothing, and the message gets a problem to report.
- A line with a count replaces its species' sightings if they all have one county and date, and otherwise just those that agree with the county and date that it gives.
- A count of 0 retracts the sightings of its species that agree with any county and date that it gives, and no others. Another line of the same message may list one again. If that species is then still in that county on that date, the message gets an "again" problem to report.
- After a correction with species lines, each sighting was there before or is what one of those lines says. The species that it doesn't name are left alone.
- If a species line takes a sighting off its county or its date, the message gets a "moved" problem to report, with that county and date. The exceptions are a sighting that a 0 in the message retracts, and a species that one of its lines gives a new date of its own and no other county.
- A correction without species lines keeps every species and count, and moves all the sightings or none. It moves them to the county or date in its headings just if it has at most one heading of each kind, it has no damage and no other line or attachment that's reported, and the sightings all share the county or date that it changes.

**Once the whole inbox is merged**
- Every species, count, date and county on a checklist was written in some message from that observer's address.
- No observer has two checklists that began with the same sightings, unless those were none.
- A line with a count, a county and a date, in a message that has a sender and a Message-ID and isn't a resend, still stands, unless a later correction of that checklist names its species or has headings and no species lines.
- What a zero retracted is still gone from that checklist, unless that message or a later correction lists it again, or a later correction has headings and no species lines. This holds wherever the reply is in the inbox, unless it's part of a circle. The same sighting on another checklist still stands.
- A species is on a county's year list exactly when it has a sighting there, in that year, that still stands. Its date is the earliest of those, and the observers of that day, and no others, are credited. With `--names`, that's of the sightings that count, as below.

**With the club's list**
- Once a line of the file has been split into a label and names, each of its names means the first, and no other name changes its meaning. It's refused just if an earlier line has one of those names, among the counties or among the birds, or it's a Form and no species was found for it.
- When a message's names are looked up, each known bird and county gets its official name, and nothing else changes. The rules above are about the messages after that, with a form as a species of its own in corrections.
- A sighting counts exactly when its county is in the list and its bird is a species or a form there, and a form counts as its species. A year list has only official names of counties and species, each species once.
- A sighting that stands has its species on its year list, or has an unknown name to report, or is of an Uncounted bird.
- A checklist has just one thing to report for each unknown bird or county that has a sighting on it, with the earliest date of those, and none for any other name.

**Lines**
- Any species line, written back, parses to the same species, count and date.

## What's only tested
The proofs start from messages that have been read, and end before anything is printed. They say nothing of a run that crashes or never ends. So these are only tested:

- reading the mbox, headers, bodies, HTML and attachments, and leaving out a copy of an old message
- finding the lines in a message, what each one says and which are reported as mistyped, and deciding that two spellings are one name
- reading the club's list: splitting its lines, passing each one on, finding the species above a form, which line is at fault, and that it has a county and a species
- that every message has its names looked up, and that writing another name from the same line then leaves the year lists the same
- whether a message is empty if it's in a circle, or if its lines could take a county or date from an empty one
- that a list gives the same output in reply to an empty message as in a new one, which is proved only in the parts above
- that the checklists come out the same whether corrections reply to a checklist or to its resend, which is proved only in the parts above
- that just one message of a circle, its earliest, goes ahead of its parent, and that putting messages in order ends
- that a zero or a move that changes nothing is reported
- which line a "moved" or "again" notice names, and that no other line gets one
- the order of a checklist's lines, and how often a repeated one appears
- that the command passes the inbox to the merge and its result to the year lists, and all that it prints, including the notices and exit codes

Five tests compare the whole program with a plain model on generated inboxes, with resends, empty messages, copies, lines that inherit a county or date, moves and their notices. Two of them have a club list, and mix the names of its lines. Another adds a resend to a thread whose dates are in any order, and expects the same checklist. Generated pages and style sheets are compared with the lines that a reader would see. Scripts run a million sightings, 60,000 resends with new Message-IDs, a list of 20,000 names, threads of 50,000 corrections and of 50,000 empty messages, and a page with 50,000 style rules through it.

A few things that only a bug could break are checked as it runs, and would stop it, such as that a message that's still waiting has a parent, and that a circle isn't empty.
