# Notes

## Rules that must always hold
1. No byte is made up: each byte of a rebuilt message is in some copy, at the same offset.
2. Nothing is guessed: every copy that covers an offset has the same byte there, so a rebuilt
   message ends at the first disputed byte. For a joined message, this covers the seven fields that
   have to match, and the body by its own offsets.
3. Nothing is thrown away without a dispute: when the copies agree wherever they overlap, the
   rebuilt message is at least as long as the longest.
4. The order in which the archives are listed makes no difference.
5. A message is called complete only when parsing it reports no problems.
6. No run changes or removes one of my archives, and the new one appears whole or not at all.
7. A message that shows a cut or a dispute has a "missing:" line, and a complete one has none.
8. A message that its Content-Length shows to be cut, or that may hide another, is never called
   complete.
9. Zeros added to the end of an archive change neither the report, the exit code nor the new archive.
10. Only I can read the new archive.
11. With `--by-body`, each saved message is the start of one real copy, less what its archive added,
    and begins with all that's saved without it.
12. Every copy that covers a saved byte of the body has that byte, line endings and doubtful endings
    aside.
13. If a run with `--replace` fails or is killed, the name holds either all of the old contents or
    the whole new archive.
14. Without `--replace`, a file that's there when the run starts is never replaced.
15. A message that's saved with 512 zeros in a row is never called complete.

## Other rules
- A copy is compared without what its archive added. The archive's own fields are removed first, and
  the copy's last line ending gives way where another copy has something else. The rules above are
  about what's left.
- The archive's own fields are Status, X-Status, X-Keywords, X-UID, X-IMAPbase, Content-Length,
  X-Mozilla-Status, X-Mozilla-Status2 and X-Mozilla-Keys. So the new archive has no read flags or
  keywords, and sizes and offsets don't count those fields, the From line or the quoting of ">From ".
  No other field is the archive's, not even Gmail's X-Gmail-Labels or mutt's Lines.
- Without `--by-body`, copies with different headers or line endings are disputed. So are two
  messages that share a Message-ID. Offsets count from the start of the message, so it ends at the
  first difference, even if that leaves it empty.
- In a copy with a Content-Length field, the ">" of a ">From " line is the message's if the length
  fits, and the archive's if not. A cut can change which it is, so where that ends in a dispute, the
  copy is read the other way if that gets further. A cut copy with no fuller one to go by may still
  gain or lose a ">" on those lines.
- A clean parse isn't enough to be complete: any other sign of a cut makes a message incomplete. One
  that shows none is complete, though it may have been cut at what now looks like the end of a line.
- A message with no parts that would be complete is incomplete if the smallest Content-Length among
  its copies is more than the rebuilt body's size, unless some copy's length fits as it's stored.
  Its saved bytes don't change. Only digits are a number, and any other value is ignored.
- A length fits if it ends where its own copy does, so one that spans hidden messages doesn't. One
  that counts the empty line after its copy fits too. So a cut of a byte or two can still be called
  complete, if the line endings that its archive then added make up the length exactly.
- If a copy stops at its Content-Length field, that may have lost digits. It can still show a cut,
  but it doesn't count as the smallest, or as fitting, against another copy's.
- If a message starts with an earlier mailbox's From line, every ">" before that is the archives'.
- The archive's fields stay where a header is too malformed to read, except that a Content-Length
  line there is still left out of the new archive. So a copy that's cut in a header with a stray
  line may keep them, and be disputed with a whole one that doesn't.
- The first message of a Dovecot or Alpine folder, which holds its own data, is left out. It's known
  by an X-IMAP field and "FOLDER INTERNAL DATA" in its subject.
- Where an archive is cut in what may be one of its own fields' names, a quoted ">From ", or the first
  four letters of the next From line, those bytes give way to other copies as a last line ending
  does, even if the line has been ended since. If no copy contradicts them they're kept, and the
  message is incomplete unless that line was ended.
- But a finished last line of F, Fr, Fro or From is the copy's own, unless an empty line comes before
  it, as the one that ends the header may. With ">" in front, it still gives way.
- A whole copy doesn't outweigh what may be the start of the next From line, as the longest copy is
  kept. So an archive that's cut in that line's first four letters adds them to the message before.
  So does one that's cut before the line's year, if the line was then ended.
- Without `--by-body`, two copies that differ only in their last line endings, such as LF and CR LF,
  are disputed there.
- An archive's unfinished last line that starts with "From " is taken for a separator. It's left
  out, with a warning on standard error, even if it was really the last line of an unquoted body.
- A From line with just a name and no date, such as "From root", isn't a separator.
- Once a cut has spoiled its Content-Length, an unquoted body ends at any line of its own that looks
  like a separator, and the rest is read as another message. But the line is the message's own, with
  no warning, if another copy agrees up to it and has it there too, whatever comes after. That copy
  may be quoted, or one that `--by-body` would line up. One that ends at the same line shows nothing.
- A cut copy may hide later messages: its Content-Length may happen to end where one of them does,
  or the next separator may follow the cut in mid-line. Such a separator starts a new message if
  another copy goes on differently there, or if a Message-ID follows it and the cut copy's closing
  boundary doesn't. Otherwise it stays in the body. If the copy has no parts and a Message-ID
  follows, there's a warning on standard error.
- A message with any copy that gets that warning is incomplete, and the two stay joined. That's the
  last of its problems, and alone it adds no "missing:" line.
- The copy that shows a cut may be from another program, with or without `--by-body`, if the option
  would line it up with the cut one. If that's cut in its header, the other only needs a whole header.
- In a copy whose length fits, only its own other copies and its own boundary can show a cut. A
  message inside it can't, even one that has parts or looks cut. With no such length, mail that's
  pasted in mid-line may be split off.
- A copy whose length fits still ends at its own closing boundary if a separator and a Message-ID come
  straight after that, as the length is then probably too long. So mail that's pasted just there is
  split off, unless a quoted copy has it too. A closing boundary with more text after it shows nothing.
- A message with 512 or more zeros in a row gets one problem for that, after any others except that it
  may have another inside it. Alone it adds no "missing:" line. Bytes past a dispute don't count.
- A separator in mid-line only counts if it has a date, a Message-ID follows, and there's more than
  ">" before it. After a copy that's cut before its own Message-ID, it's enough that the next message
  agrees with another of its copies.
- A From line that's the value of an X-Mailbox-Line or Mail-from field is never a separator, even in
  an attached message, on a folded line or after ">". The names' case doesn't count. So mail that
  follows a cut just after such a name and its colon stays in the cut copy, with no warning.
- All that's between a Message-ID's "<" and the next ">" counts, apart from whitespace, and shows in
  the report. Comments outside them don't count. If there are several IDs, the first one counts.
- A copy with no Message-ID, or with one that's cut off, is a message of its own. It's merged only
  with copies that are the same as it.
- There's no vote: one copy that differs is a dispute, however many others agree.
- Incomplete messages are written too. The mbox ends the last line of one that stops in mid-line,
  so only the report may show that it's cut.
- Messages are written and reported oldest first, by the earliest From line among their copies,
  which is the one that's kept. Ties go by sender and then Message-ID, and undated ones come last.
  They're saved with the start of 1970, and that date counts as none when it's read.
- Copies are listed by their archive's name. A name that's given twice is read once.
- Parts are numbered as in IMAP, and an attached message is one part. A message whose parts nest
  more than 100 deep is incomplete.
- If any archive can't be read, or doesn't begin as an mbox does, nothing is written.
- Without `--replace`, the new archive's name has to be free when the run starts, and again before its
  first message is written and after its last. If it isn't, the message mentions the option.
- With `--replace`, at those same times, the name may also hold any regular file but one of the
  archives, even a read-only one. A folder, a pipe or a device stops the run, as does a link to one.
- `--replace` never replaces one of the archives, even the last result, whichever path or link leads to
  it. The run stops with exit code 2.
- If `--out` is a symbolic link, `--replace` puts the new archive in the link's place, on the link's
  disk. The file that it led to isn't changed.
- The new archive takes nothing from the file that it replaces, not even its mode or its owner. Any
  other hard link to that file keeps the old contents.
- A save removes the hidden `.NAME.….saving~` file that a killed run left beside `--out`. So if an
  archive is such a file, or a symbolic link to one, the run stops before any file changes, with exit
  code 2, and says to rename it. With another `--out`, it's read as any archive is.
- The name isn't reserved, so a file that appears there while the archive is being synced to disk is
  replaced. So two runs that start together with one name can both succeed, and only the later one's
  archive is kept.
- With `--by-body`, a disputed message gets a second try, which leaves out any copy that's cut off in
  its header. If all are, the first try stands, and the report says nothing of the second.
- A header's end is in doubt at a stray line, and at what looks like a body of F, Fr, Fro or From,
  which may be the next From line. Such a copy is set aside only if another copy's header goes on from
  there. Otherwise those bytes are its body, and a stray line may then end the message at a dispute.
- If all copies but one are set aside, that one's line still says "found in no other copy".
- The other copies must match in From, To, Cc, Date, Subject, Content-Type and
  Content-Transfer-Encoding, and "not lined up" names the first of those that differs. The names'
  case, the order of different fields and all whitespace, even between words, don't count. A field
  that only some have is a difference, even if it's empty, and so is the order of a repeated one.
- Bodies are lined up with CR LF counted as LF. Doubtful endings and ">From " lines are read as in the
  first try. A CR that a copy is cut after gives way too, even to another copy's doubtful ending, and
  even if the line has been ended since. If no copy contradicts it, it's kept.
- The lead is the copy with the longest body, so counted, even past a dispute. Ties go to the larger
  copy, then to the one whose bytes sort first, then to the first in the report. It's saved up to the
  body's first disputed byte, with its own header and line endings.
- The first try stands, report and all, unless the second saves all of its bytes and more.
- Every copy's Content-Length counts for a joined message, even if the copy is set aside. It's measured
  against the rebuilt body with that copy's line endings. Past the copy's end, those are the lead's if
  they've matched so far, and otherwise they're all like its last one that isn't in doubt.
- A joined message's heading gives the saved size. Its copies' lines and its dispute count bodies
  alone, with CR LF as LF.
- A "not kept" line names a copy's fields whose name and value the lead lacks, compared as the seven
  are. Each name comes once, in that copy's order and spelling. The archive's own fields are left out.
