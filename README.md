# County Bird Checklist Merger

This command is for the person who compiles a bird club's records. Members email their checklists to the club, and it reads that inbox, exported as an mbox file. It prints each county's year list, with the date each species was first seen and by whom.

Observers fix mistakes by replying to their own checklists. Mail that arrives twice counts once, whether it's a *duplicate*, which has a Message-ID that's been seen, or a *resend*, which has the same checklist in a new message.

## Running it
In this folder, build it with `stet build`, and then run it on the example inbox:

    $ tmp/main example/inbox.mbox
    Kent 2027: 4 species
    2027-04-28  Osprey              Bob Ray
    2027-05-01  Blue Jay            Ann Lee
    2027-05-01  Sharp-shinned Hawk  Ann Lee
    2027-05-02  Cooper's Hawk       Bob Ray

Ann reported a Cooper's Hawk on May 1, and then corrected it in a reply, so Bob's on May 2 is the first.

The tool saves nothing, so give it the whole inbox each time, in one file or several, or on standard input. `--checklists` prints each checklist as it stands after corrections, in place of the year lists.

Messages and lines that couldn't be used as written are reported on standard error. The exit code is then 1, and the lists have everything else. It's 2 for a wrong option, an inbox that can't be read or a bad `--names` file, and 3 if output was lost.

Some lines are counted and still reported in that way, so that you can ask the observer:

- **moved:** the line replaced a sighting, and took another county or date from a heading, as next week's list does if it's sent as a reply. The notice gives the old county and date. There's none if a 0 in the same message retracts that sighting.
- **again:** a 0 retracted a sighting, and this line of the same message lists that species for the same county and date, as the old checklist does if it's attached. The bird stays.

## The club's own list
With `--names FILE`, only the counties and species in that file count. It's UTF-8 text, and may be saved on Windows.

    # Our list
    County: Kent, Knet
    Species: Gray Catbird, Grey Catbird, GRCA
    Species: Dark-eyed Junco
    Form: Slate-colored Junco, SCJU
    Form: Oregon Junco
    Uncounted: Gull sp.

Each line has one of those four labels, in any case, and then names separated by commas. Blank lines and lines that begin with `#` are skipped. Names are written and compared as in a checklist.

- **A line's first name is the official one,** which the lists print and are ordered by. The rest mean the same everywhere, in old mail too, so `GRCA, 0` retracts a Grey Catbird.
- **A Form** counts on a year list as the nearest Species above it. In corrections and with `--checklists` it's a bird of its own, so `Dark-eyed Junco, 0` leaves both forms.
- **Uncounted** birds stay on their checklists, but are on no year list and aren't reported.
- **An unknown bird or county** keeps its sightings off the year lists, though they stay on their checklist. Add the name to the file, or have the observer correct it. Until then that checklist gets one notice for the name, after the other notices, and the exit code is 1:

      birdlist: checklist from ann@x.org: unknown bird "Bleu Jay", earliest date 2027-05-01: not counted, since it isn't in the club's list

A file is bad if it can't be read, isn't UTF-8, or lacks a County or a Species line. It's also bad if it has any other kind of line, a name that's empty or not allowed, a Form with no Species above it, or one name on two lines, and then the message gives the first line at fault. A county and a bird may share a name.

## For observers
Put a checklist in the message, or attach it as a text file. Write anything else above it or below it, with a blank line between. A line that can't be read is reported if it's in the middle of the list, however that's spaced, and even if it's prose.

    County: Kent
    Date: 2027-05-01
    Blue Jay, 3
    Osprey, X, 2027-04-28

Every species needs a count, or `X` if you didn't count. Dates are written as YYYY-MM-DD, and a line may end with one of its own. A heading may be bold, since asterisks in it are ignored, but a species line with asterisks isn't counted.

To correct a checklist, reply to it from the same address, with just the lines that change:

| Reply with | To |
|-|-|
| `Blue Jay, 4` | change a count, or add a species |
| `Blue Jay, 4, 2027-05-02` | change a species' date |
| `Blue Jay, 0` | retract a species |
| only `County: Sussex` or `Date: 2027-05-02` | move the whole checklist |

**If you think a checklist was lost, send it again** from the same address. A new message with just the same sightings as the one that started a checklist of yours is a resend. The species, counts, counties and dates have to match, but the order of lines, repeated lines, the subject, any prose and whether the list is attached don't matter. A resend changes nothing, even if you've since corrected or moved the checklist, and you can reply to either message to correct it. A correction is never a resend, so reply if you want a retracted bird back.

**If you forgot the list, or none of its birds was counted,** reply to your own message with the whole list, including its county and date. That counts as a new message, so it starts its own checklist or is a resend. Then **send corrections in reply to the message that has the list.** A 0 that replies to the empty message retracts nothing from it, and is reported. A message is *empty* if neither it, nor any message that it corrects, directly or not, gave a sighting.

Otherwise send each new checklist as a new message, since a reply replaces the old one's sightings of the birds that it names. Delete a wrong line and don't just strike it out, since most mail programs also send a plain version in which it still stands.

**Write corrections above the old message.** Some mail programs copy it into a reply without `>` marks. Nothing is counted or reported from the start of such a copy to the end of that body or attachment, though other attachments are still read. A copy starts at:

- a line that ends with `wrote:`, in the body of a reply, unless the next thing that isn't blank is a marked quotation (a `>` line or an HTML blockquote). Lines below a marked quotation are read.
- a line that begins with two or more hyphens and then `Original message`, in any case.
- a `From:` line with a `Subject:` line shortly below it.

No rule can recognize every copy. One that starts in any other way, as in another language, is read as your own lines, and can bring back a bird that you retracted. Delete such a copy before you send.

## Mail that's only HTML
It's read as the lines that a reader would see. Every element that's normally shown on lines of its own ends a line, and a `<p>` has a blank line above and below it. Line breaks are kept in `<pre>`. Text isn't read in `<s>`, `<strike>` or `<del>`, under the `hidden` attribute, or in an element that isn't shown, such as `<template>`.

No rule can follow every style. These are followed, in an element's `style` attribute, and in a `<style>` above it with one of these selectors:

| Style | Effect | Selectors |
|-|-|-|
| `display: none` | isn't read | `*`, `p`, `.old`, `#z`, `p.old`, `p#z` |
| `visibility: hidden` or `collapse` | isn't read, apart from anything inside it that has another value | the same |
| `text-decoration: line-through` | isn't read | `.old`, `p.old` |
| `white-space: pre`, `pre-wrap`, `pre-line` or `break-spaces` | keeps line breaks, until `normal` or `nowrap` | the same |
| `display: block` and the like | ends a line | the same |

Rules that hide and show are ranked as in a browser, on a wide screen, so those for print or for a phone don't count. Text that's hidden in any other way is counted, as it is under `opacity: 0`, `font-size: 0`, white on white, a selector such as `div p`, or a linked style sheet.

## Limits
- A resend is always from the same address. The same list from an observer's other address is another observer's checklist, and can bring back a bird that they retracted.
- A reply to an empty message is still a correction if none of its lines has its own county and date, though `Owl, 1` can take them from that message. The same birds in a new message are then no resend of it.
- A message with any sighting more, fewer or different isn't a resend, and starts its own checklist. So does one that has the list as it stands after a correction. A mistake in both checklists has to be corrected in both.
- A second outing with just the same sightings, counties and dates is taken for a resend, with no notice, even if the first checklist has since been moved to another date or county.
- A mistyped last line, such as `Wren X`, can still be taken for a sign-off, and lost with no notice, if it has no digit and a blank line above it. The same goes for a mistyped first line with a blank line below it.
- The first From line starts a copy, even if it's the observer's own `From: my yard`, just above a copied header. Their lines below it are lost.
- "Forwarded Message" starts no copy, so the birds below it can be credited to whoever forwards them.
- Plain text is preferred to HTML, so a line that's struck out only in the HTML is counted.
- Without `--names`, a misspelling is another species or county, and "Love, x" is a bird. With it, "Love, x" is an unknown bird, but is still a species line, so a reply that has it doesn't move the whole checklist.
- Copies are taken off before names are looked up. So a species line can be taken for the start of one if its name begins with "-- Original message", or with "On " just above a "wrote:" line, even if that name is in the club's list.
- The old file, attached again to a reply, or to a forward that's marked as a reply, undoes earlier corrections. There's no notice, unless a 0 in the same message retracts one of its birds, or a heading in the file moves one back.
- Next week's list, sent as a reply, moves last week's birds with no notice if each line has a date. A reply that's just a date and a photo of the list moves the whole checklist.
- A correction that's typed into the quotation or the copy isn't read, and there's no notice if the reply has other checklist lines.
- Corrections take effect in the order of their Date headers, so a wrong or unreadable one can let an old correction overrule a later one, with no notice.
- A mistyped year puts the birds on that year's list with no notice, even if it's in the future.
- A member who passes on another's attached list is credited with its birds, with no notice.
- A message with an X-IMAP header is taken for a mail server's record of its folder, and is dropped with no notice.
- The sender is whoever the From header names, and the tool can't tell if that's forged. Mail has to come straight from the observers, and not through a mailing list that rewrites From. Its members would be one observer, and could retract each other's birds.
- A Content-Length header is trusted, so a false one can hide the next message. Compact a folder before you export it, or messages that are marked as deleted still count.
- A message has no limit on its size, so crafted mail can slow a run until it's removed.

## What's proved
The proofs cover every inbox, from when its messages have been read until just before anything is printed. They say nothing of a run that crashes or never ends. The claims in src/ have the details.

- **A duplicate changes nothing.** Every other message takes effect exactly once.
- **Only mail from your address can change your checklist,** and only by replying to it, or to one of its resends or corrections. Every species, count, date and county on it is one that you sent.
- **A bird that you send with its county and date goes on your checklist,** unless the message is a resend. If the message has a Message-ID, the bird stays until a later correction names its species, or has headings and no species lines.
- **A 0 in a reply to your checklist retracts that species,** but only for the county and date that it gives, if it gives them. The bird stays off unless you list it again in that correction or a later one, or later send headings alone. This holds wherever the reply is in the inbox, unless it's one of some replies that answer each other in a circle.
- **A correction with species lines leaves the other species alone.** One without them keeps every species and count.
- **A species line doesn't move a sighting without a notice,** unless that message has a 0 for it, or gives the species a new date on its own line. If a message retracts a bird and leaves it listed for the same county and date, that gets a notice too.
- **A resend brings back no retracted bird.** A new message with just the sightings that began one of your checklists changes no checklist.
- **A forgotten list can follow in a reply.** If you send a new message with no sighting, a reply that has a bird with its county and date is taken as a new message.
- **A species is on a county's year list exactly when it has a sighting there that year that still stands.** Its date is the earliest of those, and just the observers of that day are credited.
- **With `--names`, only the club's counties and species are listed,** and a form counts as its species. Any other sighting that stands has its unknown name reported, unless its bird is Uncounted.
- **A species line that's written back reads the same,** with its species, count and date.

## What's only tested
Reading and printing are only tested. That includes the mbox, headers, HTML and attachments, leaving out copies, finding the lines of a checklist and the mistyped ones, and telling that two spellings are one name. It also includes reading the club's list and looking up every message's names in it, passing each step's result to the next, and all the output, with its order, its notices and the exit codes.

These rules are only tested too, or only proved in part:

- Writing another name from the same line of the club's list leaves the year lists the same.
- A correction has the same effect whether it replies to a checklist or to its resend.
- A list gives the same output in reply to an empty message as in a new one. Telling whether a message is empty is only tested if it's in a circle, or if its lines could take a county or date from another.
- Only the earliest message of a circle goes ahead of the one that it answers.
- A 0 or a move that changes nothing is reported. A "moved" or "again" notice names the right line, and no other line gets one.

The tests in src/end_to_end/ run the whole command, and some compare it with a plain model on generated inboxes. The scripts in test/ run the built program on large ones, of up to a million sightings. `stet prove` checks the proofs, and `stet test --scripts` runs all the tests.

A few things that only a bug could break are checked as the program runs, and would stop it.
