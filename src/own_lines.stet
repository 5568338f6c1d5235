// Finds the From lines that are a cut copy's own.
//
// An archive that doesn't quote such lines relies on Content-Length, which a cut spoils. The mbox
// reader then ends the copy too soon, at the first of them.
import ./overlaps { count_shared_lines }
import ./readings { Readings }
import ./separators { find_candidates, first_line }

// Whether a message is worth passing to `find_own_end`, as one of the others.
pub fn has_from_line(bytes: [u8]) -> Bool {
  bytes.contains("\nFrom ") or bytes.contains("\n>From ")
}

// `stored` starts with a copy that was taken to end at `end`, and has what follows it in its
// archive. Returns where the last separator from there on ends that one of its `others` has too.
pub fn find_own_end(stored: [u8], end: Size, others: [Readings]) -> Size? {
  starts = find_candidates(stored, end)
  line = first_line(stored[try starts.first()..])
  counts = others
    .filter(other => other[0].bytes.contains(line))
    .map(other => count_shared_lines(other, stored, starts))

  last = try starts[..try counts.max()].last()
  last + stored[last..].find_or_end('\n')
}
