// Scans one archive's file, to find where each copy is stored.
import io
import system
import extra/mbox
import ./header_bounds { is_empty_line }
import ./lengths { value_for_reader }

// No line of mail is longer than this (RFC 5322), so nor is a separator.
const max_separator_bytes = 1000

// How much is read at a time of the zero bytes that an archive ends in.
const zero_chunk_bytes = 1 << 16

pub data Archive { path: Path, name: Text }

// Where a copy is stored, with its separator line. `number` counts its archive's messages from 1.
pub data Place { archive: Archive, number: Int, start: Size, size: Int, extent: Extent = :as_read }

// Whether a copy ends where the mbox reader says, or has been extended past From lines of its own.
pub type Extent = as_read | extended

pub fn Place.name(self) -> Text { "{@archive.name} #{@number}" }

pub type Unusable = not_a_file(Text) | not_an_mbox(Text)

pub Unusable is Shown {
  fn text(self) -> LogLine {
    match self {
      :not_a_file(name) => "{name}: an archive is read twice, so it has to be a regular file"
      :not_an_mbox(name) => "{name}: it isn't an mbox file"
    }
  }
}

// How the mbox reader is wrong about a copy. It passes over the start of another message, or it
// stops before the end of a From line that's the copy's own. Both count from the copy's start.
pub type Correction = split_at(Size) | extend_to(Size)

// All those of one archive, by their offsets in it. `own_ends` goes by each copy's start.
pub type Corrections { breaks: List<Size> = [], own_ends: Map<Size, Size> = Map() }

pub fn Corrections.new() -> Corrections { Corrections {} }

pub fn Corrections.add(edit self, place: Place, correction: Correction) {
  match correction {
    :split_at(offset) => @breaks.push(place.start + offset)
    :extend_to(own_end) => @own_ends[place.start] = own_end
  }
}

// How far a copy has been extended, or none if it hasn't.
pub fn Corrections.own_end(self, place: Place) -> Size? { @own_ends.get(place.start) }

// `size` is how much of the file is read, which leaves out any damage that the warnings name.
pub data Scanned { size: Size, warnings: List<Text> }

// Visits each of the archive's messages, as `each_message` does.
pub fn Archive.scan(
  self,
  corrections: Corrections,
  visit: fn(take Place, take mbox.Message),
) -> Scanned {
  file = io.open(@path)
  if file.stat().kind is not :file { fail Unusable.not_a_file(@name) }

  file.fail_if_changed(() => {
    var warnings = List<Text>()
    written = size_without_zeros(file)
    if written < file.size() {
      warnings.push("{@name} ends in zero bytes, which are left out")
    }

    size = size_without_cut_separator(file, written)
    if size < written {
      warnings.push("{@name} is cut off in the From line of a message")
    }

    each_message(file, self, size, corrections, visit)
    Scanned { size, warnings }
  }) catch mbox.FormatError(_) {
    fail Unusable.not_an_mbox(@name)
  }
}

// Visits the messages in the archive's first `size` bytes. One that's extended is only given up to
// its first From line, though its place has all of it.
fn each_message(
  file: io.File,
  archive: Archive,
  size: Size,
  corrections: Corrections,
  visit: fn(take Place, take mbox.Message),
) {
  var number = 0, unfinished: (Size, mbox.Message)? = none
  each_stretch(file, corrections.breaks.sorted() + [size], (first, end, stretch) => {
    (start, stored) = unfinished.take() else (first, stretch)
    own_end = corrections.own_ends.get(start)
    if own_end is some(least) and end - start < least {
      unfinished = (start, stored)
    } else {
      number += 1
      extent: Extent = if own_end is none { :as_read } else { :extended }
      visit(Place { archive, number, start, size: end - start, extent }, stored)
    }
  })

  if unfinished is not none { fail file.error(:changed) }
}

// Visits what the mbox reader takes for messages, with where each starts and ends. None runs past
// any of the `ends`, which are in order.
fn each_stretch(file: io.File, ends: [Size], visit: fn(Size, Size, take mbox.Message)) {
  var first: Size = 0
  for end in ends {
    if end < first { fail file.error(:changed) }

    var reader = mbox.Reader.new(), input = file.reader(at: first, max_bytes: end - first)
    reader.max_message_bytes = system.no_limit

    var start = first
    loop {
      reader.trusts_content_length = length_may_fit(file, start, end)
      stored = reader.next(() => input.next()) else break
      visit(start, first + reader.offset(), stored)
      start = first + reader.offset()
    }

    first = end
  }
}

// To see whether a Content-Length fits, the mbox reader holds all that it spans, which may be the
// rest of the archive. So this looks ahead in the file, and returns false if it surely doesn't.
// It reads the header's lines itself, as they aren't in memory yet.
fn length_may_fit(file: io.File, start: Size, end: Size) -> Bool {
  var lines = file.reader(at: start, max_bytes: end - start), length: Size? = none
  _ = lines.read_until('\n')
  while lines.read_until('\n') is some(line) and not is_empty_line(line) {
    if line.starts_with("From ") { return true }  // The header may have ended there.
    if value_for_reader(line) is some(value) { length = value.parse_size_clamped() }
  }

  body_end = lines.position() + (length else return true)
  if body_end > end { return false }

  size = min(end - body_end, "\r\nFrom ".size)
  after = file.read_exact(body_end, size) else fail file.error(:changed)
  after.trim().is_empty() or after.trim_start().starts_with("From ")
}

// A failed disk may leave zero bytes in place of an archive's end. This returns where they start.
fn size_without_zeros(file: io.File) -> Size {
  var size = file.size()
  while size > 0 {
    start = max(size - zero_chunk_bytes, 0)
    chunk = file.read_exact(start, size - start) else fail file.error(:changed)
    if chunk.find_last_where(byte => byte != 0) is some(last) { return start + last + 1 }
    size = start
  }

  0
}

// An archive that stops at `size` may have been cut off in a separator line. The reader would take
// what's left of that for the end of the message before it, so this returns where it starts.
fn size_without_cut_separator(file: io.File, size: Size) -> Size {
  tail_size = min(size, max_separator_bytes)
  tail = file.read_exact(size - tail_size, tail_size) else fail file.error(:changed)
  line = tail.cut_last('\n').1 else tail
  is_one_line = line.size < max_separator_bytes and not line.trim_end().has('\r')
  if is_one_line and line.starts_with("From ") { size - line.size } else { size }
}
