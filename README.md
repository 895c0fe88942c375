# County Bird Checklist Merger

Reads a bird club's inbox, exported as mbox, and prints each county's year list, with the date each species was first seen and by whom. Resends are dropped, and observers fix mistakes by replying to their own checklists.

## Running it
Build it with `stet build`, and then:

    $ tmp/main example/inbox.mbox
    Kent 2027: 4 species
    2027-04-28  Osprey              Bob Ray
    2027-05-01  Blue Jay            Ann Lee
    2027-05-01  Sharp-shinned Hawk  Ann Lee
    2027-05-02  Cooper's Hawk       Bob Ray

It saves nothing, so give it the whole inbox each time, in one file or several, or on standard input. `--checklists` prints each checklist as it stands after corrections, in place of the year lists.

Messages and lines that couldn't be used as written are reported on standard error. The exit code is then 1, and the lists have everything else. It's 2 for a wrong option or an inbox that can't be read, and 3 if output was lost.

## For observers
Put a checklist in the message, or attach it as a text file. Leave a blank line between it and anything else that you write.

    County: Kent
    Date: 2027-05-01
    Blue Jay, 3
    Osprey, X, 2027-04-28

Every species needs a count, or `X` if you didn't count. A line may end with a date of its own.

To correct a checklist, reply to it from the same address, with just the lines that change:

| Reply with | To |
|-|-|
| `Blue Jay, 4` | change a count, or add a species |
| `Blue Jay, 4, 2027-05-02` | change a species' date |
| `Blue Jay, 0` | retract a species |
| only `County: Sussex` or `Date: 2027-05-02` | move the whole checklist |

**Write corrections above the old message.** Some mail programs copy it into a reply without `>` marks. Nothing is counted or reported from the start of such a copy to the end of that body or attachment, though other attachments are still read. A copy starts at:

- a line that ends with `wrote:`, in the body of a reply, unless the next thing that isn't blank is a marked quotation (a `>` line or an HTML blockquote). Lines below a marked quotation are read.
- a line that begins with two or more hyphens and then `Original message`, in any case.
- a `From:` line with a `Subject:` line shortly below it.

No rule can recognize every copy. One that starts in any other way, as in another language, is read as your own lines, and can bring back a bird that you retracted. Delete such a copy before you send.

The sender is whoever the From header names. The tool can't tell if that's forged.

## What's proved
- A message whose Message-ID is already in the inbox changes nothing in it, and every other message is kept.
- A checklist changes only by a reply to it, or to one of its corrections, from its sender's address.
- A correction with species lines leaves alone the species that it doesn't name. One without any keeps every species and count.
- A count of 0, with no date or county, takes that species off the checklist, unless the same message lists it again.
- A species is on a county's year list exactly when it has a sighting there, in that year, that still stands. Its date is the earliest of those, and the observers of that day, and no others, are credited.
- Any species line, written back, parses to the same species, count and date.

## What's only tested
The proofs start from messages that have been read, and end before the lists are printed. So these are only tested: reading the mbox, headers, bodies and attachments; leaving out a copy of an old message; finding the lines in a message and what each one says; deciding that two spellings are one name; the order in which messages take effect; that a valid checklist or correction does take effect, and which sightings of a species it replaces; and the printed output. One test compares the whole program with a plain model on generated inboxes, and another runs a million sightings through it.
