# Reviews

## 2027-01-07, of ed60c5c
I ran the built program on about 40,000 generated sets of three archives, in four styles with either
line ending, cut at random, with and without `--by-body`. By hand I tried mail inside mail, odd From
lines, 50,000 copies of one message, 200,000 parts or fields, and archives that change during a run.
I tried `--replace` with links, odd paths, 20 kills and three runs at once, and found no bug in it.

In the inputs, `{F}` is `From a@x Mon Jan  6 09:00:00 2020\n`, and these are two whole messages:

    {ONE}  Message-ID: <1@x>\nSubject: hi\n\nHello,\nsee you at noon.\n
    {TWO}  Message-ID: <2@x>\nSubject: two\n\nSecond.\n

`{CUT}` is `{ONE}` up to the end of `see you`. An input that takes several lines is those lines with
nothing between them. Each run is `tmp/main a b -o new`, or has just `a` if no `b` is given.

### Bugs, worst first
**1. A cut message that's followed by a forward of itself is called complete, and the forward vanishes
into it.** A bounce that returns the whole message has the same shape.

    {M}  Message-ID: <1@x>\nContent-Type: multipart/mixed; boundary=b\n\n
         --b\n\nSee the file.\n--b\n\nThe whole file.\n--b--\n
    a    {F}Message-ID: <1@x>\nContent-Type: multipart/mixed; boundary=b\n\n
         --b\n\nSee the file.\n--b\n\nThe whole
         {F}Message-ID: <2@x>\nContent-Type: multipart/mixed; boundary=c\n\n
         --c\nContent-Type: message/rfc822\n\n{M}--c--\n\n

- Right: `<1@x>` is incomplete and `<2@x>` is a message of its own, as when any other message follows
  the cut. At the least there's a warning and exit code 1. Rule 8 in NOTES.md says that a message
  that may hide another is never called complete.
- Seen: `<1@x>: complete, 336 bytes`, `1 message`, exit code 0 and no warning. Its second part has the
  forward's From line and header in it, and `<2@x>` isn't in the report. If `b` has the forward
  whole, `<1@x>` is still called complete with those bytes.

**2. A header field that holds a From line is taken for the start of another message.** Postfix writes
such a field as `X-Mailbox-Line:`, and Rmail as `Mail-from:`. At worst, a whole message gains text
from another and is called complete:

    {FWD}  Message-ID: <2@x>\nContent-Type: multipart/mixed; boundary=c\n\n
           --c\nContent-Type: message/rfc822\n\nX-Mailbox-Line: {F}{ONE}--c\n\nsecond
    a      {F}{FWD}\n\n
    b      {F}{ONE}\n{F}{FWD} part\n--c--\n\n

- Right: what `b` alone gives, where `<1@x>` has 55 bytes. `a` is just a cut copy of `<2@x>`, and
  agrees with `b`'s whole one up to the cut.
- Seen: exit code 0, no warning, and `<1@x>: complete, 67 bytes`, which ends in
  `see you at noon.\n--c\n\nsecond\n`. If `b` has only the forward, that `<1@x>` is made up.

It needs no cut and no forward to go wrong. Take `a` as `{F}X-Mailbox-Line: {F}{ONE}\n`.

- Right: it's complete. It's whole, it parses cleanly, and nothing is pasted into it.
- Seen: it's incomplete, with "it may be a cut message with another inside it" and exit code 1. So
  were all of 30,000 such messages. With `b` as `{F}{ONE}\n`, it's split in two, and the new archive
  gains an incomplete "(no Message-ID)" message of just `X-Mailbox-Line: `.
- It's slow too if such messages share an ID: 1,000 of them took 5 s and 2,000 (3 MB) took 24 s.
  Without that field, 50,000 took 1 s.

**3. With `--by-body`, mail that follows a cut in mid-line is lost, and so is the end of a whole copy.**

    a  {F}{CUT}{F}{TWO}\n
    b  {F}X-GM-THRID: 7\n{ONE}\n

- Right: both messages are complete. NOTES.md says that such a separator starts a new message if
  another copy goes on differently there, and README.md that a cut copy from another program takes
  nothing from a whole one. Both are complete if `b` lacks that field, or if `\n\n` follows the cut.
- Seen: `<1@x>` is disputed at the From line and ends at `see you`. `<2@x>`, which `a` has whole, is in
  neither the report nor the new archive. There's a warning, and the exit code is 1. It's the same if
  `b` differs only by CR LF.

**4. A whole copy loses the ">" of its own ">From " line to a damaged copy, and is called complete.**

    a  {F}Message-ID: <1@x>\nContent-Length: 10\n\n>From Ann\n\n
    b  {F}Message-ID: <1@x>\nContent-Length: 10\n\n>From Ann\n\n\n

- Right: the body begins `>From Ann`, as `a` alone gives. Its length fits, so by NOTES.md the ">" is
  the message's.
- Seen: `complete`, exit code 0, and a body that begins `From Ann`. With `--by-body` the same happens
  if both have CR LF, and `b` is cut before its last LF and then ended with `\r\n\r\n`.

**5. A copy that's cut in one of the archive's field names spoils a whole message with an empty body.**

    a  {F}Message-ID: <1@x>\nStatus: RO\n\n\n
    b  {F}Message-ID: <1@x>\nSta\n\n

- Right: it's complete, as `a` alone is. README.md says that a cut copy takes nothing from a whole
  one, and NOTES.md that those bytes give way.
- Seen: it's incomplete, and it's saved with a header line `Sta`, with or without `--by-body`. If `b`
  stops at `Sta`, a run without the option reports a dispute.

### For the owner to decide
README.md or NOTES.md allows each of these. I tried them, and each could hurt a user.

1. **Should a result remember what was incomplete?** Run on its own result, the program calls a plain
   message complete that it had cut at a dispute (`see you at n`), or that its Content-Length had
   shown to be cut. The exit code is 0. That matters to anyone who adds a disk to a result.
2. **Should any change to an archive during a run stop it?** I replaced an archive in mid-run with one
   whose last message had gained `Status: RO`, as a mail reader would. That message's body was
   `Pay Ann\nbut later\n`. It was saved as `Pay Ann\n` and called complete, with exit code 0.
3. **Should there be a warning for each thing that looks like a separator in mid-line?** There's none
   if the next message has no Message-ID, if its From line has no date, or if the cut comes just after
   a line's opening ">". Then `{F}{CUT}{F}Subject: draft\n\nno id\n\n` is one complete message, with
   exit code 0. If another archive has the first one whole, it's cut at a dispute, and the second
   message is dropped.
4. **Should zeros between a cut and the next message be left out too?** With `a` as `{F}{CUT}`, 512
   zeros and `{F}{TWO}\n`, and `b` as `{F}{ONE}\n`, the whole `<1@x>` is cut at a dispute, and `<2@x>`
   is in neither the report nor the new archive. There's a warning, and the exit code is 1.
5. **Should more dates be read?** From lines with `09:00 2020`, `09:00:00 EST 2020` or
   `Mon, 6 Jan 2020 09:00:00 +0000` count as undated. They're saved as 1970 and sorted last, with no
   warning.
6. **Should more From lines be separators?** After `From MAILER-DAEMON` alone, or a line with a
   year of two digits, a whole message is saved inside the one before it, with exit code 0.
7. **Should an interrupted run clean up?** Ctrl-C or a kill during the save leaves a hidden
   `.NAME.….saving~` file of mail beside `--out`, with mode 600. It stays until a later run saves to
   that name. No page mentioned it.

These you've settled already, and they still lose mail or call it complete:
- A plain message that's cut and then ended by its archive is complete, even a Base64 PDF if the cut
  falls after a group of four letters.
- A sent and a received copy, both whole, save 0 bytes without `--by-body`.
- `Grade:\n\nF\n` gives way to another copy's `Grade:\n\nA\n`, which is called complete.
