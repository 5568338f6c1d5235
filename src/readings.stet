// Decides whether the ">" of a body's ">From " lines is the message's or the archive's.
//
// A copy with a Content-Length field may be from an archive that doesn't quote. The mbox reader
// assumes so if the length fits, but a cut can spoil a true length or make a false one fit. Two
// copies of the very same archive would then be disputed.
import system
import extra/mbox
import ./fragments { Fragment }
import ./lengths { Length, find_lengths, has_length_for_reader, may_have_length }
import ./stitch { agree, stitch }

// The ways to read one stored copy. The first is the mbox reader's own.
pub type Readings = List<Fragment> where it.size > 0

// `stored` has to be one message with its separator line. Returns none if it isn't.
pub fn read(stored: [u8]) -> Readings? {
  var messages = mbox.parse(stored) catch mbox.FormatError(_) { return none }
  if messages.size != 1 { return none }

  lengths = if may_have_length(stored) { find_lengths(stored) } else { [] }
  var readings: List<Fragment> = [Fragment.of(messages.remove(0), lengths)]
  if has_length_for_reader(stored) and stored.contains(">From ") {
    for keeps_quoting in [true, false] {
      if read_as(stored, keeps_quoting, lengths) is some(other) { readings.push_unique(other) }
    }
  }

  readings
}

// Reads `stored` as one message, even if it has lines that look like separators. Those show that
// its archive doesn't quote, so there's only one way to read it.
pub fn read_as_one(stored: [u8]) -> Readings {
  if read(stored) is some(readings) { return readings }

  bytes = stored.cut('\n').1 else []
  empty_line = if bytes.ends_with("\n\r\n") { 2 } else if bytes.ends_with("\n\n") { 1 } else { 0 }
  [Fragment.of(mbox.Message { bytes: bytes[..bytes.size - empty_line] }, find_lengths(stored))]
}

// Returns one reading of each copy: the usual one, unless others get past a dispute.
pub fn choose(take copies: List<Readings>) -> List<Fragment> {
  // No copy is left out or swapped for another.
  claim result.size == (old copies).size
  claim every at, readings in old copies { readings.has(result[at]) }

  // Copies that agree as they're usually read are never read another way.
  claim if usual_readings_agree(old copies) {
    every at, readings in old copies { result[at] == readings[0] }
  }

  guide = find_guide(copies)
  chosen = copies.map(readings => closest(readings, guide))
  take_chosen(copies, chosen)
}

// Returns each copy's reading at the position that's chosen for it.
pub fn take_chosen(take copies: List<Readings>, chosen: [Size]) -> List<Fragment> {
  require chosen.size == copies.size
  claim result.size == chosen.size
  claim every at, found in old copies { found.get(chosen[at]) == result[at] }

  var fragments = List<Fragment>()
  for at, found in take copies {
    var options: List<Fragment> = found
    fragments.push(options.remove(chosen[at]))
  }

  fragments
}

spec fn usual_readings_agree(copies: [Readings]) -> Bool {
  every first in copies {
    every second in copies { agree(first[0].sure_bytes(), second[0].sure_bytes()) }
  }
}

// Returns the bytes that the readings should follow, or nothing if the usual ones do best. Readings
// that all agree also agree with the fullest copy's, so only that copy's need to be tried.
pub fn find_guide(copies: [Readings]) -> List<u8> {
  claim if usual_readings_agree(copies) { result.is_empty() }

  if copies.all(readings => readings.size == 1) { return [] }

  fullest = copies.max_by(readings => fullness(readings[0])) else return []
  var guide: [u8] = [], reached = disputed_after(copies, guide) else return []
  for reading in fullest {
    further = disputed_after(copies, reading.sure_bytes()) else return reading.sure_bytes()
    if further > reached { (guide, reached) = (reading.sure_bytes(), further) }
  }

  guide
}

// How far the copies get when they follow the guide, or none if there's no dispute.
fn disputed_after(copies: [Readings], guide: [u8]) -> Int? {
  claim if guide.is_empty() and usual_readings_agree(copies) { result is none }

  stitched = stitch(copies.map(readings => readings[closest(readings, guide)].sure_bytes()))
  if stitched.is_disputed { size_without_quotes(stitched.bytes) } else { none }
}

// Returns the position of the first reading that follows the guide furthest.
pub fn closest(readings: [Fragment], guide: [u8]) -> Size {
  require readings.size > 0

  readings.find_max_by(reading => reading.sure_bytes().common_prefix(guide).size) else 0
}

// A whole copy comes ahead of one that has the start of the next separator line as well.
fn fullness(fragment: Fragment) -> (Int, Bool, [u8]) {
  is_ended = fragment.bytes.ends_with("\n")
  size = size_without_quotes(if is_ended { fragment.bytes } else { fragment.sure_bytes() })
  (size, is_ended, fragment.bytes[..])
}

// A size that's the same however a copy is read.
fn size_without_quotes(bytes: [u8]) -> Int { bytes.count(byte => byte != '>') }

// Returns none if that way of reading makes several messages of it.
fn read_as(stored: [u8], keeps_quoting: Bool, lengths: [Length]) -> Fragment? {
  var reader = mbox.Reader.new(), input: List<u8>? = copy stored
  reader.max_message_bytes = system.no_limit
  reader.keeps_quoting = keeps_quoting
  reader.trusts_content_length = keeps_quoting

  message = try (reader.next(() => input.take()) catch _ { none })
  if reader.offset() == stored.size { Fragment.of(message, lengths) } else { none }
}
