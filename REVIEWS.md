# Reviews

## 2027-01-07, after "Recognize a resend that has a new Message-ID"
Two bugs, both seen in the built program.

### 1. A resend brings back a retracted bird, if the checklist was a reply to a message that had none
Ann forgets her list, sends it as a reply to that message, retracts the Owl, and then sends the list again as a new message.

    From x Sat May  1 09:00:00 2027
    From: Ann Lee <ann@x.org>
    Date: 1 May 2027 18:00:00 +0000
    Message-ID: <a0@x.org>

    My list is attached.

    From x Sat May  1 09:00:00 2027
    From: Ann Lee <ann@x.org>
    Date: 1 May 2027 18:05:00 +0000
    Message-ID: <a1@x.org>
    In-Reply-To: <a0@x.org>

    County: Kent
    Date: 2027-05-01
    Blue Jay, 3
    Owl, 1

    From x Sat May  1 09:00:00 2027
    From: Ann Lee <ann@x.org>
    Date: 2 May 2027 18:00:00 +0000
    Message-ID: <a2@x.org>
    In-Reply-To: <a1@x.org>

    Owl, 0

    From x Sat May  1 09:00:00 2027
    From: Ann Lee <ann@x.org>
    Date: 3 May 2027 18:00:00 +0000
    Message-ID: <a3@x.org>

    County: Kent
    Date: 2027-05-01
    Blue Jay, 3
    Owl, 1

**Right:** only the Blue Jay, as without the last message. NOTES.md's rule 15 says that sending a checklist again, as a new message, never brings back a retracted bird. The program itself says that a0 has no checklist, so a1 is Ann's checklist, and a3 repeats it exactly.

**Seen:** `Kent 2027: 2 species`, with the Owl, with or without `--names`. The only notice is "message 1 …: no checklist was found", which is there without the resend too.

The Owl is also on the list, with no notice about it, if:
- `Owl, 0` replies to the resend. `--checklists` prints two checklists, and a1's keeps the Owl (rule 16).
- it's the resend that's forgotten: the list, `Owl, 0`, a new message that says only "Here it is again", and a reply to that with the list.
- a0 has the list under `Date: 5/1/2027`, so that every line is refused, and a1 sends it again, as NOTES.md says to.

### 2. In mail that's only HTML, lines that a reader sees apart are joined, and some hidden ones are counted
This is much rarer. Send a message with `Content-Type: text/html` and this body:

    <div>County: Kent</div><div>Date: 2027-05-01</div><center>Hawks</center>Osprey, 1

**Right:** an Osprey, which a mail program shows on its own line. With `<div>` in place of `<center>`, that's what is counted, and "Hawks" is reported.

**Seen:** a species "HawksOsprey" and no Osprey, with no notice and exit code 0. `<section>` and `<dt>`/`<dd>` do the same.

NOTES.md also says that HTML that's not displayed isn't read. But `Owl, 1` is counted, with no notice, in `<div style="visibility:hidden">`, in `<template>`, and in `<p id=z>` under the style `#z{display:none}`.

### Gaps, for the owner to decide
Each follows the rules as they're written, and each was tried. These give a wrong list with no notice, and aren't among README.md's limits:
- **Forwarding a checklist as a way to resend it** brings back a retracted bird, if the list is attached and the mail program gives the forward an In-Reply-To. It's taken for a correction.
- **A resend from the observer's other address** brings one back too, and credits "Ann Lee; Ann Lee". See the open question in NOTES.md.
- **Next week's list, sent as a reply, can move last week's to the new date.** That happens if it has `Date: 2027-05-08` and then a photo of the list, or a blank line and birds with no counts.
- **A mistyped line with no digit is taken for prose, if it has a paragraph to itself,** as in double-spaced mail. `Owl, one`, `Wren X` and `*Heron, X*` are lost, `Owl, O` with a letter O retracts nothing, and the birds below `Sussex County` stay in Kent.
- **Prose that ends with "wrote:" hides the rest of a reply.** `Owl, 0` below "Here is what I should have wrote:" is lost, if another line above it was read.
- **A list that's indented with an HTML blockquote** is taken for a quotation, and lost if other lines were read.
- **A correction whose Date header is wrong or can't be read can overrule later ones.** `Owl, 2` dated 2028, or `2027-05-03T09:00:00Z`, undoes the next day's `Owl, 0`.
- **A mistyped year,** such as 2072, takes the birds off this year's list, and **a file that's cut between two lines** loses the rest.

These are in README.md already, and do what it says, with no notice:
- A resend with one more bird, a copy that starts in another language, and a line that's struck out only in the HTML version each leave a bird that the observer took back.
- A second outing that matches a moved checklist is lost. So are the lines below an observer's own `From: my yard`, and the second of two like lists that come through a mailing list.
- "Love, x" is a bird, and stops a move. A message that's marked as deleted counts.

A "Forwarded Message" credits the forwarder, and a false Content-Length gives the next message's birds to the wrong observer. Both got notices, though only about stray header lines.

### Tried, with nothing found
- 4,000 random threads, in any order and with missing dates, each with and without a resend that some of its corrections reply to. The year lists always agreed.
- 4,000 inboxes with damaged bytes, with no crash.
- Attachments in UTF-16, UTF-8 with a BOM and Windows-1252, inline and nested ones, and odd From, Date and In-Reply-To headers.
- `--names` with a Windows file, other names in a resend, forms, and Uncounted and unknown birds.
- The same file twice, an empty one, a folder, a full disk, and the output piped back in.
- 200,000 resends, 100,000 tied observers, 400 MB of photos, and 500 corrections to a checklist of 36,500 lines. None took over 3 s.
