# Reviews
Bugs 2 and 3 of the first review, and 1 and 3 of the second, have since been fixed. README.md gives the
rest as known limits. The owner has settled all the questions. The second review's first two became
rules in NOTES.md, and the others stand as they're described here.

## 2027-01-07, of ed60c5c
I ran the built program on about 40,000 generated sets of three archives, in four styles with either
line ending, cut at random, with and without `--by-body`. By hand I tried mail inside mail, odd From
lines, 50,000 copies of one message, 200,000 parts or fields, and archives that change during a run.
I tried `--replace` with links, odd paths, 20 kills and three runs at once, and found no bug in it.

In the inputs, `{F}` is `From a@x Mon Jan  6 09:00:00 2020\n`, and these are two whole messages:

    {ONE}  Message-ID: <1@x>\nSubject: hi\n\nHello,\nsee you at noon.\n
    {TWO}  Message-ID: <2@x>\nSubject: two\n\nSecond.\n

`{CUT}` is `{ONE}` up to the end of `see you`. An input that takes several lines is those lines with
nothing between them. Each run is `tmp/main a b -o new`, or has just `a` if no `b` is given.

### Bugs, worst first
**1. A cut message that's followed by a forward of itself is called complete, and the forward vanishes
into it.** A bounce that returns the whole message has the same shape.

    {M}  Message-ID: <1@x>\nContent-Type: multipart/mixed; boundary=b\n\n
         --b\n\nSee the file.\n--b\n\nThe whole file.\n--b--\n
    a    {F}Message-ID: <1@x>\nContent-Type: multipart/mixed; boundary=b\n\n
         --b\n\nSee the file.\n--b\n\nThe whole
         {F}Message-ID: <2@x>\nContent-Type: multipart/mixed; boundary=c\n\n
         --c\nContent-Type: message/rfc822\n\n{M}--c--\n\n

- Right: `<1@x>` is incomplete and `<2@x>` is a message of its own, as when any other message follows
  the cut. At the least there's a warning and exit code 1. Rule 8 in NOTES.md says that a message
  that may hide another is never called complete.
- Seen: `<1@x>: complete, 336 bytes`, `1 message`, exit code 0 and no warning. Its second part has the
  forward's From line and header in it, and `<2@x>` isn't in the report. If `b` has the forward
  whole, `<1@x>` is still called complete with those bytes.

**2. A header field that holds a From line is taken for the start of another message.** Postfix writes
such a field as `X-Mailbox-Line:`, and Rmail as `Mail-from:`. At worst, a whole message gains text
from another and is called complete:

    {FWD}  Message-ID: <2@x>\nContent-Type: multipart/mixed; boundary=c\n\n
           --c\nContent-Type: message/rfc822\n\nX-Mailbox-Line: {F}{ONE}--c\n\nsecond
    a      {F}{FWD}\n\n
    b      {F}{ONE}\n{F}{FWD} part\n--c--\n\n

- Right: what `b` alone gives, where `<1@x>` has 55 bytes. `a` is just a cut copy of `<2@x>`, and
  agrees with `b`'s whole one up to the cut.
- Seen: exit code 0, no warning, and `<1@x>: complete, 67 bytes`, which ends in
  `see you at noon.\n--c\n\nsecond\n`. If `b` has only the forward, that `<1@x>` is made up.

It needs no cut and no forward to go wrong. Take `a` as `{F}X-Mailbox-Line: {F}{ONE}\n`.

- Right: it's complete. It's whole, it parses cleanly, and nothing is pasted into it.
- Seen: it's incomplete, with "it may be a cut message with another inside it" and exit code 1. So
  were all of 30,000 such messages. With `b` as `{F}{ONE}\n`, it's split in two, and the new archive
  gains an incomplete "(no Message-ID)" message of just `X-Mailbox-Line: `.
- It's slow too if such messages share an ID: 1,000 of them took 5 s and 2,000 (3 MB) took 24 s.
  Without that field, 50,000 took 1 s.

**3. With `--by-body`, mail that follows a cut in mid-line is lost, and so is the end of a whole copy.**

    a  {F}{CUT}{F}{TWO}\n
    b  {F}X-GM-THRID: 7\n{ONE}\n

- Right: both messages are complete. NOTES.md says that such a separator starts a new message if
  another copy goes on differently there, and README.md that a cut copy from another program takes
  nothing from a whole one. Both are complete if `b` lacks that field, or if `\n\n` follows the cut.
- Seen: `<1@x>` is disputed at the From line and ends at `see you`. `<2@x>`, which `a` has whole, is in
  neither the report nor the new archive. There's a warning, and the exit code is 1. It's the same if
  `b` differs only by CR LF.

**4. A whole copy loses the ">" of its own ">From " line to a damaged copy, and is called complete.**

    a  {F}Message-ID: <1@x>\nContent-Length: 10\n\n>From Ann\n\n
    b  {F}Message-ID: <1@x>\nContent-Length: 10\n\n>From Ann\n\n\n

- Right: the body begins `>From Ann`, as `a` alone gives. Its length fits, so by NOTES.md the ">" is
  the message's.
- Seen: `complete`, exit code 0, and a body that begins `From Ann`. With `--by-body` the same happens
  if both have CR LF, and `b` is cut before its last LF and then ended with `\r\n\r\n`.

**5. A copy that's cut in one of the archive's field names spoils a whole message with an empty body.**

    a  {F}Message-ID: <1@x>\nStatus: RO\n\n\n
    b  {F}Message-ID: <1@x>\nSta\n\n

- Right: it's complete, as `a` alone is. README.md says that a cut copy takes nothing from a whole
  one, and NOTES.md that those bytes give way.
- Seen: it's incomplete, and it's saved with a header line `Sta`, with or without `--by-body`. If `b`
  stops at `Sta`, a run without the option reports a dispute.

### For the owner to decide
README.md or NOTES.md allows each of these. I tried them, and each could hurt a user.

1. **Should a result remember what was incomplete?** Run on its own result, the program calls a plain
   message complete that it had cut at a dispute (`see you at n`), or that its Content-Length had
   shown to be cut. The exit code is 0. That matters to anyone who adds a disk to a result.
2. **Should any change to an archive during a run stop it?** I replaced an archive in mid-run with one
   whose last message had gained `Status: RO`, as a mail reader would. That message's body was
   `Pay Ann\nbut later\n`. It was saved as `Pay Ann\n` and called complete, with exit code 0.
3. **Should there be a warning for each thing that looks like a separator in mid-line?** There's none
   if the next message has no Message-ID, if its From line has no date, or if the cut comes just after
   a line's opening ">". Then `{F}{CUT}{F}Subject: draft\n\nno id\n\n` is one complete message, with
   exit code 0. If another archive has the first one whole, it's cut at a dispute, and the second
   message is dropped.
4. **Should zeros between a cut and the next message be left out too?** With `a` as `{F}{CUT}`, 512
   zeros and `{F}{TWO}\n`, and `b` as `{F}{ONE}\n`, the whole `<1@x>` is cut at a dispute, and `<2@x>`
   is in neither the report nor the new archive. There's a warning, and the exit code is 1.
5. **Should more dates be read?** From lines with `09:00 2020`, `09:00:00 EST 2020` or
   `Mon, 6 Jan 2020 09:00:00 +0000` count as undated. They're saved as 1970 and sorted last, with no
   warning.
6. **Should more From lines be separators?** After `From MAILER-DAEMON` alone, or a line with a
   year of two digits, a whole message is saved inside the one before it, with exit code 0.
7. **Should an interrupted run clean up?** Ctrl-C or a kill during the save leaves a hidden
   `.NAME.….saving~` file of mail beside `--out`, with mode 600. It stays until a later run saves to
   that name. No page mentioned it.

These you've settled already, and they still lose mail or call it complete:
- A plain message that's cut and then ended by its archive is complete, even a Base64 PDF if the cut
  falls after a group of four letters.
- A sent and a received copy, both whole, save 0 bytes without `--by-body`.
- `Grade:\n\nF\n` gives way to another copy's `Grade:\n\nA\n`, which is called complete.

## 2027-01-07, second review, of 9cb7b4f
The program is the same as above, so those bugs stand, and I looked elsewhere. I ran it on about
100,000 generated sets of archives, many with mail pasted or attached three deep, or with mail straight
after each cut. Another 60,000 sets of jumbled separators, lengths and fields never stopped or hung a
run. By hand I tried long chains of cuts, a folder's own data, zeros in mid-archive and what a killed
run leaves. I found nothing wrong with a 4.5 GB message, 5,000 archives, names that aren't UTF-8, a
limit on file size, or a closed or full standard output or error.

The inputs are written as above, with the same `{F}`, `{ONE}`, `{TWO}` and `{CUT}`.

### Bugs, worst first
**1. A whole message with two others pasted into it is broken up, and one of those gains its text.** No
archive is damaged. `a` is stored as mutt does it, unquoted and with a Content-Length that fits.

    {MP}    Message-ID: <3@x>\nContent-Type: multipart/mixed; boundary=b\n\n--b\n\nthree\n--b--\n
    {BODY}  Look:\n\n{F}{MP}\n{F}{TWO}\nBye.\n
    a       {F}Message-ID: <9@x>\nContent-Length: 200\n\n{BODY}\n

- Right: one message, saved whole. README.md says that a whole message with another pasted into it may
  give a false alarm, but "is saved just the same". That's what happens with `{ONE}` in place of `{MP}`.
- Seen: no warning. `<9@x>` is saved up to `Look:\n\n`, and is said to be shorter than its
  Content-Length. `<3@x>` and `<2@x>` are called complete messages, and `<2@x>` ends in
  `Second.\n\nBye.\n`. The exit code is 1.
- Add `b` as `{F}{TWO}\n` and then a whole, quoted copy of `<9@x>` with no length. Now all three are
  complete and the exit code is 0, but the real `<2@x>` has gained `\nBye.\n`. It has 46 bytes, where
  `b` alone gives 40.
- It also happens with `{CUT}\n` in place of `{MP}` and the length to match, if the archive has `{ONE}`
  as well. So quoting just the start of an earlier message is enough.

**2. A copy that lacks only its last line ending, with mail straight after it, spoils a whole copy.**
`cat` makes such an archive from a file that doesn't end in a line ending.

    a  {F}Message-ID: <1@x>\nSubject: hi\n\nHello,\nsee you at noon.{F}{TWO}\n
    b  {F}{ONE}\n

- Right: both messages are complete, as they are if `a` also lacks the full stop. README.md says that
  a cut copy takes nothing from a whole one, "at whichever byte it's cut".
- Seen: `<1@x>: incomplete, 128 bytes`, which has `noon.From a@x …` and all of `{TWO}` in it. `<2@x>`
  isn't in the report. There's a warning, and the exit code is 1. It's the same with `--by-body`, with
  a cut between CR and LF, and when `b` has a Content-Length that fits.

**3. A run deletes one of its own archives, if that's what a killed run left.** A keeper might well try
to salvage that file, since it's an mbox of rebuilt mail.

    tmp/main big -o new                 (kill it during the save)
    tmp/main .new.*.saving~ b -o new

- Right: the archive is read, or the run is refused, and the file stays. Rule 6 in NOTES.md says that
  my archives are never changed, and TICKET.md that a run that exits with 2 changes no file. README.md
  does say that the next save removes such a file, but this run saves nothing.
- Seen: `".new.….saving~": it has changed since it was read`, and exit code 2. That file, of 41 MB, is
  gone, and there's no `new`. It's the same with `--replace`.

**4. A whole message is dropped, with exit code 0, if it follows a cut in a folder's own data.**

    a  {F}Subject: FOLDER INTERNAL DATA\nMessage-ID: <fd@x>\nX-IMAP: 1 2\n\nThis te{F}{ONE}\n

- Right: `<1@x>` is saved, as it is if `\n` follows the cut. Or else, as NOTES.md says of a copy that
  gets this warning, the two stay joined and are incomplete, with exit code 1.
- Seen: `0 messages`, an empty new archive and exit code 0. The only sign is the warning that `a #1`
  may have another message inside it.

**5. It takes minutes when two small archives are cut in turn.** Both have the messages `<0@x>`, `<1@x>`
and so on, each like `{ONE}`. `a` has each even one cut as `{CUT}` is, and `b` each odd one. The next
From line comes straight after each cut, and the whole ones are followed by `\n`.

- Right: under a second. With `\n\n` after each cut, 2,000 messages take 0.05 s. README.md says that
  finding hidden messages takes "another pass".
- Seen: 1,000 messages took 13 s, 2,000 took 54 s, and 4,000 (0.7 MB in all) took 251 s. All were called
  complete. Strict turns are the worst case: with the cut archive chosen at random, 100,000 took 23 s.

**6. Mail that follows a cut in a From line is saved with a garbled sender.**

    a  {F}{ONE}\nFrom b@y Mon Ja{F}{TWO}\n

- Right: `<2@x>` is from `a@x`. And there's a warning that a message was lost, as there is when the
  archive stops at that cut.
- Seen: it's saved under `From b@y_Mon_JaFrom_a@x`, with no warning and exit code 0.

### For the owner to decide
README.md or NOTES.md allows each of these, or says nothing of it. I tried them, and each could hurt a
user.

1. **Should a block of zeros in mid-archive get a warning?** That's what a rescued disk often has. With
   512 zeros in place of some of a Base64 attachment, the message is complete, with exit code 0. If
   the zeros cover the next message's From line and header, two plain messages become one complete
   one. And if another archive has the message whole, it's cut at the zeros.
2. **Should a whole copy show that a From line is a cut copy's own?** Take a multipart message with
   `{F}{ONE}` attached, stored as mutt does it, and cut it in a later part. Let `b` have both messages
   whole. The real `<1@x>` then gains `--c\n\nsecond\n` and is called complete, with exit code 0. A
   whole copy is broken up too, if its archive is cut in the next From line's first four letters.
3. **Should a ">From " line be read both ways when there's no Content-Length?** Some programs only
   quote a bare "From ". So a message's own `>From Ann` is stored as that by them, and as `>>From Ann`
   by others. Two such whole copies are disputed at that line, and the rest of the message is lost.
4. **Should a message that's just an attached message be checked as that one would be?** A body of
   `QUJDR\n` in Base64 is reported as cut. Put `Content-Type: message/rfc822\n\n` before its
   Content-Transfer-Encoding field, and it's complete.
5. **Should other stand-in dates count as none, as 1970 does?** A copy under
   `From - Mon Jan  1 00:00:00 1965` is the earliest, so its date and sender replace another copy's
   real ones.
