# Notes

## Rules that must always hold
1. No byte is made up: each byte of a rebuilt message is in some copy, at the same offset.
2. Nothing is guessed, and there's no vote: every copy that covers an offset has the same byte there,
   doubtful endings aside, so a rebuilt message ends at the first disputed byte. For a joined message,
   this covers the seven fields that have to match, and the body by its own offsets, line endings aside.
3. Nothing is thrown away without a dispute: when the copies agree wherever they overlap, the
   rebuilt message is at least as long as the longest.
4. With `--by-body`, each saved message is the start of one real copy, less what its archive added,
   and begins with all that's saved without it.
5. The order in which the archives are listed makes no difference.
6. A message is never called complete if parsing it reports a problem, if its Content-Length shows it
   to be cut, if it may hide another, or if it's saved with 512 zeros in a row.
7. A message that shows a cut or a dispute has a "missing:" line, and a complete one has none.
8. Zeros added to the end of an archive change neither the report, the exit code nor the new archive.
9. No run changes or removes one of my archives, and without `--replace` none replaces a file that's
   there when it starts.
10. The new archive appears whole or not at all. If a run fails or is killed, the name holds either
    all that it did before or the whole new archive.
11. Only I can read the new archive.

## Other rules

### Reading the archives
- If any archive can't be read, or doesn't begin as an mbox does, nothing is written. A name that's
  given twice is read once, and an archive of nothing but zeros is empty.
- An archive's unfinished last line that starts with "From " is taken for a separator. It's left
  out, with a warning on standard error, even if it was really the last line of an unquoted body.
- The first message of a Dovecot or Alpine folder, which holds its own data, is left out. It's known
  by an X-IMAP field and "FOLDER INTERNAL DATA" in its subject.
- All that's between a Message-ID's "<" and the next ">" counts, apart from whitespace, and shows in
  the report. Comments outside them don't count. If there are several IDs, the first one counts.
- A copy with no Message-ID, or with one that's cut off, is a message of its own. It's merged only
  with copies that are the same as it.

### What an archive added
- A copy is compared without what its archive added, and the rules above, like all sizes and offsets,
  are about what's left. That leaves out the From line, the quoting of ">From " and just these fields:
  Status, X-Status, X-Keywords, X-UID, X-IMAPbase, Content-Length, X-Mozilla-Status, X-Mozilla-Status2
  and X-Mozilla-Keys.
- Those fields stay where a header is too malformed to read, except that a Content-Length line there
  is still left out of the new archive. So a copy that's cut in a header with a stray line may keep
  them, and be disputed with a whole one that doesn't.
- If a message starts with an earlier mailbox's From line, every ">" before that is the archives'.
- In a copy with a Content-Length field, the ">" of a ">From " line is the message's if the length
  fits, and the archive's if not. A cut can change which it is, so where that ends in a dispute, the
  copy is read the other way if that gets further. A cut copy with no fuller one to go by may still
  gain or lose a ">" on those lines.
- A copy's last line ending gives way where another copy has something else. So does a cut in what may
  be one of the archive's field names, a quoted ">From ", or the first four letters of the next From
  line, even if the line has been ended since. But a finished last line of F, Fr, Fro or From is the
  copy's own, unless it has ">" in front, or an empty line before it, such as the header's.
- If no copy contradicts such an ending, it's kept, and the message is incomplete unless that line was
  ended. So even beside a whole copy, an archive that's cut in the next From line's first four letters
  adds them to the message before. So does one that's cut before the line's year, if the line was then
  ended.
- Without `--by-body`, any other difference is a dispute, even if it leaves the message empty. So are
  two messages that share a Message-ID, and two last line endings that differ, such as LF and CR LF.

### Where a cut copy ends
- A cut copy may hide later messages: its Content-Length may happen to end where one of them does,
  or the next separator may follow the cut in mid-line. Such a separator starts a new message on any
  of three signs, and otherwise stays in the body. The last two need a Message-ID after the separator,
  and don't count if the copy's closing boundary comes later.
  1. Another copy goes on differently there. It may be from another program, with or without
     `--by-body`, if the option would line the two up. If the cut is in the header, the other copy only
     needs a whole one.
  2. The copy has parts, so its boundary shows that it has ended.
  3. The copy is cut in mid-line before its own Message-ID, and the next message agrees with another of
     its copies.
- In a copy whose length fits, only the first two signs count, so a message inside it shows nothing,
  even one that has parts or looks cut. With no such length, mail that's pasted in mid-line may be split
  off.
- A copy whose length fits still ends at its own closing boundary if a separator and a Message-ID come
  straight after that, as the length is then probably too long. So mail that's pasted just there is
  split off, unless a quoted copy has it too. A closing boundary with more text after it shows nothing.
- If a Message-ID follows the separator, and neither a sign nor a later closing boundary decides, the
  two stay joined. There's a warning on standard error, and the message is incomplete.
- A separator in mid-line only counts if it has a date, a Message-ID follows, and there's more than
  ">" before it.
- A From line that's the value of an X-Mailbox-Line or Mail-from field is never a separator, even in
  an attached message, on a folded line or after ">". The names' case doesn't count. So mail that
  follows a cut just after such a name and its colon stays in the cut copy, with no warning.
- In an unquoted copy whose length is spoiled, a line that looks like a separator is the message's own,
  with no warning, if another copy agrees up to it and has it there too, whatever comes after. That copy
  may be quoted, or one that `--by-body` would line up. One that ends at the same line shows nothing.

### Whether a message is complete
- A clean parse isn't enough to be complete: any other sign of a cut makes a message incomplete. So do
  parts that nest more than 100 deep.
- A message with no parts that would be complete is incomplete if the smallest Content-Length among
  its copies is more than the rebuilt body's size, unless some copy's length fits as it's stored. Only
  digits are a number, and any other value is ignored.
- A length fits if it ends where its own copy does, so one that spans hidden messages doesn't. One
  that counts the empty line after its copy fits too. So a cut of a byte or two can still be called
  complete, if the line endings that its archive then added make up the length exactly.
- If a copy stops at its Content-Length field, that may have lost digits. It can still show a cut,
  but it doesn't count as the smallest, or as fitting, against another copy's.

### The report and the new archive
- Messages are written and reported oldest first, by the earliest From line among their copies,
  which is the one that's kept. Ties go by sender and then Message-ID, and undated ones come last.
  They're saved with the start of 1970, and that date counts as none when it's read.
- Incomplete messages are written too. The mbox ends the last line of one that stops in mid-line,
  so only the report may show that it's cut.
- Copies are listed by their archive's name. Parts are numbered as in IMAP, and an attached message is
  one part.
- A message's last two problems are that it has a block of zeros, and then that it may have another
  inside it. Each comes once at most, and neither adds a "missing:" line. Zeros past a dispute don't
  count.

### The second try of `--by-body`
- If every copy is set aside, the first try stands, and the report says nothing of the second. It also
  stands, report and all, unless the second saves all of its bytes and more.
- A header's end is in doubt at a stray line, and at what looks like a body of F, Fr, Fro or From,
  which may be the next From line. Such a copy is set aside only if another copy's header goes on from
  there. Otherwise those bytes are its body, and a stray line may then end the message at a dispute.
- "not lined up" names the first of the seven fields that differs, in README.md's order. The names'
  case, the order of different fields and all whitespace, even between words, don't count. A field
  that only some have is a difference, even if it's empty, and so is the order of a repeated one.
- Doubtful endings and ">From " lines are read as in the first try. A CR that a copy is cut after gives
  way too, even to another copy's doubtful ending, and even if the line has been ended since. If no
  copy contradicts it, it's kept.
- The lead, which is the copy that's saved, has the longest body, with CR LF as LF and even past a
  dispute. Ties go to the larger copy, then to the one whose bytes sort first, then to the first in
  the report.
- Each copy's Content-Length is measured against the rebuilt body with that copy's line endings. Past
  the copy's end, those are the lead's if they've matched so far, and otherwise they're all like its
  last one that isn't in doubt.
- A joined message's heading gives the saved size. Its copies' lines and its dispute count bodies
  alone, with CR LF as LF. If all copies but one are set aside, that one's line still says "found in no
  other copy".
- A "not kept" line names a copy's fields whose name and value the lead lacks, compared as the seven
  are. Each name comes once, in that copy's order and spelling. The archive's own fields are left out.

### Saving
- The `--out` name is checked when the run starts, before the first message is written and after the
  last. Without `--replace` it has to be free, or the refusal mentions the option. With it, the name may
  also hold any regular file but one of the archives, whichever path or link leads to that. A folder, a
  pipe, a device or a link to one is refused. Each refusal has exit code 2.
- The name isn't reserved. So two runs that start together with one name can both succeed, and only
  the later one's archive is kept.
- `--replace` takes only the name, even from a read-only file or a symbolic link. The new archive goes
  on that name's disk, and gets neither the old file's mode nor its owner. Any other hard link keeps the
  old contents, and so does the file that a symbolic link led to.
- An archive that's a killed run's hidden file for the same `--out`, or a symbolic link to one, stops
  the run before any file changes, with exit code 2 and advice to rename it.
