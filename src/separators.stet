// Finds messages that are hidden in a cut copy.
//
// A cut copy keeps its Content-Length, which may happen to end where a later message does. The mbox
// reader then takes all that's in between for one unquoted body. But such a body can really have
// separator lines in it, as a patch does, so one only counts if the copy was plainly cut there.
import extra/mbox
import extra/mime
import ./identity { Identity }
import ./readings { Readings }
import ./rebuild { rebuild }

// `starts` has the offset of each hidden message's separator line. `may_be_more` means that
// something else looks like a message, but nothing shows whether it is one.
pub data Hidden { starts: List<Size> = [], may_be_more: Bool = false }

// Whether a message is worth passing to `find_hidden`. Few are.
pub fn may_hide_messages(bytes: [u8]) -> Bool { not find_candidates(bytes).is_empty() }

// `stored` is what the reader took for one message, with its separator line. `copies_of` returns
// the copies that all the archives have of a message.
pub fn find_hidden<E>(stored: [u8], copies_of: fn(Identity) -> List<Readings> fails E) -> Hidden {
  pieces = split(stored)
  last = pieces.last() else return Hidden {}

  var hidden = Hidden {}
  for at in 1..pieces.size {
    piece = pieces[at - 1]
    next = pieces[at]
    if copies_of(piece.identity).any(other => goes_on_differently(other, piece, next)) {
      hidden.starts.push(next.start)
    } else if piece.is_closed_in(last) {
      break
    } else if next.identity is :message_id(_) {
      if piece.boundary is none {
        hidden.may_be_more = true
      } else {
        hidden.starts.push(next.start)
      }
    }
  }

  hidden
}

// What's stored between two lines that look like separators, read as a message of its own.
type Piece { start: Size, stored: [u8], readings: Readings, identity: Identity, boundary: Text? }

fn split(stored: [u8]) -> List<Piece> {
  var pieces = List<Piece>(), start: Size = 0
  for end in find_candidates(stored) + [stored.size] {
    found = readings.read(stored[start..end]) else continue
    identity = Identity.of(found[0].bytes)
    boundary = mime.Headers.parse(found[0].bytes).param_lossy("Content-Type", "boundary")
    pieces.push(Piece { start, stored: stored[start..end], readings: found, identity, boundary })
    start = end
  }

  pieces
}

// Returns where each line that looks like a separator starts, apart from the first line.
fn find_candidates(bytes: [u8]) -> List<Size> {
  var starts = List<Size>()
  for line_end in bytes.find_all_bytes("\nFrom ") {
    if is_separator(first_line(bytes[line_end + 1..])) { starts.push(line_end + 1) }
  }

  starts
}

fn is_separator(line: [u8]) -> Bool {
  _ = mbox.parse(concat([line, "\n"])) catch mbox.FormatError(_) { return false }
  true
}

fn first_line(bytes: [u8]) -> [u8] { bytes.cut('\n').0.trim_end_chars("\r") }

// Whether the other copy agrees with the piece, and then has something other than the next one's
// separator line.
fn goes_on_differently(other: Readings, piece: Piece, next: Piece) -> Bool {
  fragments = readings.choose([piece.readings, other])
  rebuilt = rebuild(fragments)
  if rebuilt.is_disputed { return false }

  rest = rebuilt.bytes[rebuilt.copies[0].size..].trim_start_chars(before_separator)
  not first_line(next.stored).starts_with(first_line(rest))
}

const before_separator = ascii_set("\r\n>")

// Whether the later piece has this one's closing boundary. Some senders always use the same
// boundary, so it doesn't count if that piece has it for its own.
fn Piece.is_closed_in(self, later: Piece) -> Bool {
  boundary = @boundary else return false
  later.boundary != @boundary and later.stored.contains("\n--{boundary}--")
}
