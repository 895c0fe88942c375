# Reviews
Bugs 1 to 4 are mended, and a mistyped line in the middle of double-spaced mail is now reported. The owner has decided that a resend is always from the same address.

## 2027-01-07, after "Recognize a resend that has a new Message-ID"
Two bugs, both seen in the built program.

### 1. A resend brings back a retracted bird, if the checklist was a reply to a message that had none
Ann forgets her list, sends it as a reply to that message, retracts the Owl, and then sends the list again as a new message.

    From x Sat May  1 09:00:00 2027
    From: Ann Lee <ann@x.org>
    Date: 1 May 2027 18:00:00 +0000
    Message-ID: <a0@x.org>

    My list is attached.

    From x Sat May  1 09:00:00 2027
    From: Ann Lee <ann@x.org>
    Date: 1 May 2027 18:05:00 +0000
    Message-ID: <a1@x.org>
    In-Reply-To: <a0@x.org>

    County: Kent
    Date: 2027-05-01
    Blue Jay, 3
    Owl, 1

    From x Sat May  1 09:00:00 2027
    From: Ann Lee <ann@x.org>
    Date: 2 May 2027 18:00:00 +0000
    Message-ID: <a2@x.org>
    In-Reply-To: <a1@x.org>

    Owl, 0

    From x Sat May  1 09:00:00 2027
    From: Ann Lee <ann@x.org>
    Date: 3 May 2027 18:00:00 +0000
    Message-ID: <a3@x.org>

    County: Kent
    Date: 2027-05-01
    Blue Jay, 3
    Owl, 1

**Right:** only the Blue Jay, as without the last message. NOTES.md's rule 15 says that sending a checklist again, as a new message, never brings back a retracted bird. The program itself says that a0 has no checklist, so a1 is Ann's checklist, and a3 repeats it exactly.

**Seen:** `Kent 2027: 2 species`, with the Owl, with or without `--names`. The only notice is "message 1 …: no checklist was found", which is there without the resend too.

The Owl is also on the list, with no notice about it, if:
- `Owl, 0` replies to the resend. `--checklists` prints two checklists, and a1's keeps the Owl (rule 16).
- it's the resend that's forgotten: the list, `Owl, 0`, a new message that says only "Here it is again", and a reply to that with the list.
- a0 has the list under `Date: 5/1/2027`, so that every line is refused, and a1 sends it again, as NOTES.md says to.

### 2. In mail that's only HTML, lines that a reader sees apart are joined, and some hidden ones are counted
This is much rarer. Send a message with `Content-Type: text/html` and this body:

    <div>County: Kent</div><div>Date: 2027-05-01</div><center>Hawks</center>Osprey, 1

**Right:** an Osprey, which a mail program shows on its own line. With `<div>` in place of `<center>`, that's what is counted, and "Hawks" is reported.

**Seen:** a species "HawksOsprey" and no Osprey, with no notice and exit code 0. `<section>` and `<dt>`/`<dd>` do the same.

NOTES.md also says that HTML that's not displayed isn't read. But `Owl, 1` is counted, with no notice, in `<div style="visibility:hidden">`, in `<template>`, and in `<p id=z>` under the style `#z{display:none}`.

### Gaps, for the owner to decide
Each follows the rules as they're written, and each was tried. These give a wrong list with no notice, and aren't among README.md's limits:
- **Forwarding a checklist as a way to resend it** brings back a retracted bird, if the list is attached and the mail program gives the forward an In-Reply-To. It's taken for a correction.
- **A resend from the observer's other address** brings one back too, and credits "Ann Lee; Ann Lee". See the open question in NOTES.md.
- **Next week's list, sent as a reply, can move last week's to the new date.** That happens if it has `Date: 2027-05-08` and then a photo of the list, or a blank line and birds with no counts.
- **A mistyped line with no digit is taken for prose, if it has a paragraph to itself,** as in double-spaced mail. `Owl, one`, `Wren X` and `*Heron, X*` are lost, `Owl, O` with a letter O retracts nothing, and the birds below `Sussex County` stay in Kent.
- **Prose that ends with "wrote:" hides the rest of a reply.** `Owl, 0` below "Here is what I should have wrote:" is lost, if another line above it was read.
- **A list that's indented with an HTML blockquote** is taken for a quotation, and lost if other lines were read.
- **A correction whose Date header is wrong or can't be read can overrule later ones.** `Owl, 2` dated 2028, or `2027-05-03T09:00:00Z`, undoes the next day's `Owl, 0`.
- **A mistyped year,** such as 2072, takes the birds off this year's list, and **a file that's cut between two lines** loses the rest.

These are in README.md already, and do what it says, with no notice:
- A resend with one more bird, a copy that starts in another language, and a line that's struck out only in the HTML version each leave a bird that the observer took back.
- A second outing that matches a moved checklist is lost. So are the lines below an observer's own `From: my yard`, and the second of two like lists that come through a mailing list.
- "Love, x" is a bird, and stops a move. A message that's marked as deleted counts.

A "Forwarded Message" credits the forwarder, and a false Content-Length gives the next message's birds to the wrong observer. Both got notices, though only about stray header lines.

### Tried, with nothing found
- 4,000 random threads, in any order and with missing dates, each with and without a resend that some of its corrections reply to. The year lists always agreed.
- 4,000 inboxes with damaged bytes, with no crash.
- Attachments in UTF-16, UTF-8 with a BOM and Windows-1252, inline and nested ones, and odd From, Date and In-Reply-To headers.
- `--names` with a Windows file, other names in a resend, forms, and Uncounted and unknown birds.
- The same file twice, an empty one, a folder, a full disk, and the output piped back in.
- 200,000 resends, 100,000 tied observers, 400 MB of photos, and 500 corrections to a checklist of 36,500 lines. None took over 3 s.

## 2027-01-07, a second look at the same code
Two more bugs, both seen in the built program. Each is near one above, but has other inputs and does other harm, so try these too when those are mended.

### 3. Two checklists that reply to one message with no checklist are merged, and one takes birds off the other
Ann forgets her two lists, and then sends each as a reply to that message.

    From x Sat May  1 09:00:00 2027
    From: Ann Lee <ann@x.org>
    Date: 1 May 2027 18:00:00 +0000
    Message-ID: <a0@x.org>

    My lists are attached.

    From x Sat May  1 09:00:00 2027
    From: Ann Lee <ann@x.org>
    Date: 1 May 2027 18:00:00 +0000
    Message-ID: <a1@x.org>
    In-Reply-To: <a0@x.org>

    County: Kent
    Date: 2027-05-01
    Blue Jay, 3
    Owl, 1

    From x Sat May  1 09:00:00 2027
    From: Ann Lee <ann@x.org>
    Date: 2 May 2027 18:00:00 +0000
    Message-ID: <a2@x.org>
    In-Reply-To: <a0@x.org>

    County: Sussex
    Date: 2027-05-01
    Blue Jay, 2

**Right:** the Blue Jay in both counties, as without a0. SPEC.md says that a correction retracts only from the checklist that it replies to, and a2 doesn't reply to a1. NOTES.md says that a reply that isn't to the sender's own checklist retracts nothing, and the program says that a0 has none.

**Seen:** Kent has only the Owl, a2 gets a "moved" notice, and `--checklists` prints one checklist. These two get no notice:
- If a2 is `County: Kent` and `Blue Jay, 2, 2027-05-02`, the Blue Jay's first-seen date becomes May 2.
- `Owl, 0`, as a reply to the Sussex list, retracts the Kent list's Owl (rule 2).

### 4. In mail that's only HTML, the blank line between paragraphs is lost, and so are line breaks that a style keeps
Reply to a Kent checklist with `Content-Type: text/html` and this body:

    <p>Sorry, wrong county.</p><p>County: Sussex</p>

**Right:** the checklist moves to Sussex, as it does in plain text. These are two paragraphs, shown with the blank line that README.md asks for, and NOTES.md takes the first for prose.

**Seen:** the birds stay in Kent, and both lines are reported. A new checklist's `<p>Hi all,</p>` is reported too, with exit code 1.

A whole checklist in `<div style="white-space:pre-wrap">`, with ordinary line breaks, should count as it does in `<pre>`. It's read as one line, and refused as a bad county. Below headings in their own `<div>`s, "Hawks" above "Osprey, 1" becomes the species "Hawks Osprey", with no notice.

### More gaps, for the owner to decide
Each was tried, and gave a wrong list with no notice and exit code 0. The likeliest are first.
- **A reply that has the old file attached again undoes corrections,** and some mail programs can attach it by themselves. `Wren, 1` with the file brings back an Owl that an earlier reply retracted. `Blue Jay, 3, 2027-05-02` with the file leaves May 1 as the first-seen date. The "again" notice needs a 0 in the same message.
- **Next week's list, sent as a reply with a date on each line,** moves last week's birds to the new date. Rule 9 allows that.
- **A correction that's typed into the quotation or the copy** is lost, if any line above it was read.
- **Without `--names`, more than "Love, x" is a bird.** `Please remove Owl, 1` adds that species and keeps the Owl. `Dover, 19901` in a signature with no `--` is a bird too, and so makes a resend a new checklist, which brings back what was retracted.
- **Adding a misspelling to the club's list can take a bird off.** Ann sends `Bleu Jay, 3`, and replies `Blue Jay, 3` and then `Bleu Jay, 0`. Once "Bleu Jay" is a name of the Blue Jay, she has none.
- **A member who passes on another's attached list is credited,** and keeps a bird that its observer retracted. Unlike a forward in the body, this leaves no header lines to report.
- **A file that's cut in the middle of a line isn't always reported.** It isn't if the cut message's Message-ID has been seen, as with two exports that overlap. Nor is it if more mail follows the cut, as after `cat a b`, and the cut is in a quotation or a signature. Then the whole next message is lost.
- **A message is dropped** if another sender's message with its Message-ID is earlier in the file, or if it has an `X-IMAP` header, even in the middle of the file. So is one with a Subject below its From, after a signature, if its separator line is just `From MAILER-DAEMON`.
- **A list in HTML is lost** if the plain version is blank and an attached list was read.
- **In a message with a Content-Length, a copy that begins with an escaped `>From …` line is read,** and brings back a retracted bird.

These do less harm:
- If a checklist never arrives, `Owl, 0` replies to it, and it's resent with a new Message-ID, the Owl counts. The reply is reported.
- A CSV file whose headings are padded as a spreadsheet does it, as in `County: Kent,`, has every line refused.
- A list with hyphens for bullets is counted, but the year list prints `- Blue Jay`.

### Tried, with nothing found
- 3,000 inboxes with known answers, written by Python's mail library, shuffled and piped in small pieces. They had corrections, moves, both kinds of resend, five kinds of quotation or copy, plain and HTML bodies, attachments, and mixed encodings, line endings and time zones.
- Files inside an HTML alternative or a related part, 13 style sheets that shouldn't hide a line, the usual exporters' separator lines, the largest count, and the years 0000 and 9999.
- `-`, empty and non-UTF-8 paths, and closed standard output.
- Ten years of daily lists sent again as one correction (5 s), 50,000 style rules, 100,000 false Content-Lengths and 100,000 circles (about 1 s at most).
