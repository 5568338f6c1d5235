# Notes

## Open questions about the spec
- **Which bytes belong to a copy, and which to its archive?** An mbox adds a line ending to a
  message that stops in mid-line, and mail programs add fields such as Status. Compared as stored,
  nearly every cut copy would be disputed at its last byte, and nearly every read message in its
  header. So the archive's own fields are removed first, and a copy's last line ending gives way
  where another copy has something else. The rules below are about what's left.
- **Should copies with different headers be joined by their bodies?** They aren't. Offsets count
  from the start of the message, so a copy with one more Received line is disputed there, and the
  rebuilt message ends there, even if that leaves it empty. The same goes for LF against CR LF, and
  for two messages that share a Message-ID. Keep the old archives.
- **Is a clean parse enough to be complete?** The spec only says that it's needed. A message with
  no parts nearly always parses, so any other sign of a cut also makes it incomplete. If it shows
  none, it's called complete, though it may have been cut at what now looks like the end of a line.

## Rules that must always hold
1. No byte is made up: each byte of a rebuilt message is in some copy, at the same offset.
2. Nothing is guessed: every copy that covers an offset has the same byte there, so a rebuilt
   message ends at the first disputed byte.
3. Nothing is thrown away without a dispute: when the copies agree wherever they overlap, the
   rebuilt message is at least as long as the longest.
4. The order in which the archives are listed makes no difference.
5. A message is called complete only when parsing it reports no problems.
6. My archives are never changed, and the new one appears whole or not at all.
