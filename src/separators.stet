// Finds messages that are hidden in a cut copy.
//
// The mbox reader passes over a separator that was added straight after a cut in mid-line. It also
// passes over any that come before the end of a cut copy's Content-Length, if that happens to be
// where a later message ends. But a whole message can have such text in it too, as a patch does, so
// it only counts if something shows that the copy was cut there.
import extra/mbox
import extra/mime
import ./identity { Identity }
import ./readings { Readings }
import ./rebuild { rebuild }

// `starts` has the offset of each hidden message's separator line. `may_be_more` means that
// something else looks like a message, but nothing shows whether it is one.
pub data Hidden { starts: List<Size> = [], may_be_more: Bool = false }

// Whether a message is worth passing to `find_hidden`. Few are.
pub fn may_hide_messages(bytes: [u8]) -> Bool { not find_candidates(bytes, 0).is_empty() }

// `stored` is what the reader took for one message, with its separator line. `copies_of` returns
// the copies that all the archives have of a message.
pub fn find_hidden<E>(stored: [u8], copies_of: fn(Identity) -> List<Readings> fails E) -> Hidden {
  pieces = split(stored)
  last = pieces.last() else return Hidden {}

  var hidden = Hidden {}
  for at in 1..pieces.size {
    piece = pieces[at - 1]
    next = pieces[at]
    if copies_of(piece.identity).any(other => goes_on_differently(other, piece, next)) {
      hidden.starts.push(next.start)
      continue
    }

    if piece.is_closed_in(last) { break }
    if not next.has_id() { continue }

    // A copy that's cut before its Message-ID has no others, but the next one's show where it
    // starts.
    is_known_start = not piece.stored.ends_with("\n")
      and not piece.has_id()
      and copies_of(next.identity).any(other => next.agrees_with(other))
    if is_known_start or piece.boundary is not none {
      hidden.starts.push(next.start)
    } else {
      hidden.may_be_more = true
    }
  }

  hidden
}

// What's stored from one thing that looks like a separator to the next, read as a message.
type Piece { start: Size, stored: [u8], readings: Readings, identity: Identity, boundary: Text? }

// Returns none unless that's one message.
fn Piece.of(stored: [u8], start: Size, end: Size) -> Piece? {
  found = try readings.read(stored[start..end])
  identity = Identity.of(found[0].bytes)
  boundary = mime.Headers.parse(found[0].bytes).param_lossy("Content-Type", "boundary")
  Piece { start, stored: stored[start..end], readings: found, identity, boundary }
}

fn split(stored: [u8]) -> List<Piece> {
  ends = find_candidates(stored, stored.find_or_end('\n')) + [stored.size]
  var pieces = List<Piece>(), start: Size = 0
  for at, end in ends {
    // In mid-line, a separator also has to have a Message-ID after it.
    if ends.get(at + 1) is some(next_end) and not stored[..end].ends_with("\n") {
      if Piece.of(stored, end, next_end)?.identity is not some(:message_id(_)) { continue }
    }

    piece = Piece.of(stored, start, end) else continue
    pieces.push(piece)
    start = end
  }

  pieces
}

// Returns where each thing that looks like a separator starts, from the offset `first` on.
fn find_candidates(bytes: [u8], first: Size) -> List<Size> {
  var starts = List<Size>(), at: Int = first
  while bytes[at..].find_bytes("From ") is some(distance) {
    start = at + distance
    line = bytes[start..].cut('\n').0
    at = start + line.size
    if bytes[..start].ends_with("\n") and read_separator(line) is not none {
      starts.push(start)
      continue
    }

    // In mid-line it has to have a date, since "From" and an address is ordinary text there.
    last = start + (line.find_last_bytes("From ") else panic("the line starts with it"))
    is_quoted = bytes[..last].trim_end_chars(">").ends_with("\n")
    if not is_quoted and read_separator(bytes[last..at])?.received_at is not none {
      starts.push(last)
    }
  }

  starts
}

fn read_separator(line: [u8]) -> mbox.Message? {
  var messages = mbox.parse(concat([line, "\n"])) catch mbox.FormatError(_) { return none }
  messages.pop()
}

fn first_line(bytes: [u8]) -> [u8] { bytes.cut('\n').0.trim_end_chars("\r") }

// Whether the other copy agrees with the piece, and then has something other than the next one's
// separator line.
fn goes_on_differently(other: Readings, piece: Piece, next: Piece) -> Bool {
  fragments = readings.choose([piece.readings, other])
  rebuilt = rebuild(fragments)
  if rebuilt.is_disputed { return false }

  rest = rebuilt.bytes[rebuilt.copies[0].size..].trim_start_chars(before_separator)
  not first_line(next.stored).starts_with(first_line(rest))
}

const before_separator = ascii_set("\r\n>")

fn Piece.has_id(self) -> Bool { @identity is :message_id(_) }

fn Piece.agrees_with(self, other: Readings) -> Bool {
  not rebuild(readings.choose([@readings, other])).is_disputed
}

// Whether the later piece has this one's closing boundary. Some senders always use the same
// boundary, so it doesn't count if that piece has it for its own.
fn Piece.is_closed_in(self, later: Piece) -> Bool {
  boundary = @boundary else return false
  later.boundary != @boundary and later.stored.contains("\n--{boundary}--")
}
