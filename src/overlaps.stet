// Asks another copy of a message what comes where one copy has something like a separator.
import ./fragments { Fragment }
import ./headers { first_difference }
import ./joins { Lineup }
import ./readings { Readings }
import ./rebuild { rebuild }
import ./separators { find_candidates, first_line }

// A copy as it's compared, and the sure bytes of another that agrees with it. One that's too short
// has nothing to compare, as when it's cut in its header and only bodies can be lined up.
type Overlap = lined_up(own: List<u8>, other: List<u8>) | too_short(other: List<u8>)

// Copies that are disputed get the second try of --by-body, so it may have just their bodies.
fn Overlap.of(own: Readings, other: Readings) -> Overlap? {
  if Overlap.of_pair(readings.choose([own, other])) is some(whole) { return whole }

  lineup = Lineup.of([own, other])
  header = try lineup.headers[1]
  if first_difference(lineup.headers) is not none { return none }

  // Any whole header goes on from one that's cut in mid-line, even if there's no body after it.
  is_cut_in_field = lineup.headers[0] is none and not own[0].bytes.ends_with("\n")
  if is_cut_in_field { :too_short(header.raw) } else { Overlap.of_pair(lineup.bodies) }
}

// Returns none if they're disputed.
fn Overlap.of_pair(pair: [Fragment]) -> Overlap? {
  rebuilt = rebuild(pair)
  if rebuilt.is_disputed { return none }

  own = rebuilt.copies[0]
  other = pair[1].sure_bytes()
  if own.is_empty() { :too_short(other) } else { :lined_up(own, other) }
}

// Whether the two agree, as they are or as --by-body would line them up.
pub fn copies_agree(own: Readings, other: Readings) -> Bool { Overlap.of(own, other) is not none }

// Whether the other copy agrees with this one, and then has something other than the separator
// that `next` starts with.
pub fn goes_on_differently(own: Readings, other: Readings, next: [u8]) -> Bool {
  overlap = Overlap.of(own, other) else return false
  sequel = match overlap {
    :lined_up(shared, whole) => whole[min(shared.size, whole.size)..]
    :too_short(whole) => whole[..]
  }

  line = first_line(sequel.trim_start_chars(before_separator))

  // It may itself be cut in that line, with more mail straight after.
  end = find_candidates(line, min(1, line.size)).first() else line.size
  not first_line(next).starts_with(line[..end])
}

const before_separator = ascii_set("\r\n>")
const line_ending = ascii_set("\r\n")

// How many of the lines at `starts` the other copy has too. One that has a line has all those
// before it, and most have the last.
pub fn count_shared_lines(other: Readings, stored: [u8], starts: [Size]) -> Size {
  last = starts.last() else return 0
  if has_line(other, stored, last) { return starts.size }
  starts[..starts.size - 1].partition_point(start => has_line(other, stored, start))
}

// Whether the other copy agrees with the stored one up to `start`, and has the same line there.
fn has_line(other: Readings, stored: [u8], start: Size) -> Bool {
  after = stored[start..].cut('\n').1 else []
  own = readings.read_as_one(stored[..stored.size - after.size])
  some(:lined_up(shared, whole)) = Overlap.of(own, other) else return false
  rest = whole.strip_prefix(shared.trim_end_chars(line_ending)) else return false

  // The stored line may have been cut and then ended, if nothing comes before the next separator.
  first_line(rest).is_empty() or "From ".starts_with(after.trim_start().first_items("From ".size))
}
