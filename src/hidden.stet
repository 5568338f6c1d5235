// Finds messages that are hidden in a cut copy.
//
// The mbox reader passes over a separator that was added straight after a cut in mid-line. It also
// passes over any that come before the end of a cut copy's Content-Length, if that happens to be
// where a later message ends. But a whole message can have such text in it too, as a patch does, so
// it only counts if something shows that the copy was cut there.
import extra/mime
import ./identity { Identity }
import ./lengths { find_lengths }
import ./overlaps { copies_agree, count_shared_lines, goes_on_differently }
import ./readings { Readings }
import ./separators { find_candidates, first_line }

// `starts` has the offset of each hidden message's separator line. `may_be_more` means that
// something else looks like a message, but nothing shows whether it is one.
// `start_in_fitting` is one more start, which is inside a copy whose Content-Length fits.
pub data Hidden {
  starts: List<Size> = [],
  start_in_fitting: Size? = none,
  may_be_more: Bool = false,
}

// Whether a message is worth passing to `find_hidden`. Few are.
pub fn may_hide_messages(bytes: [u8]) -> Bool { not find_candidates(bytes, 0).is_empty() }

// `stored` is what was taken for one message, with its separator line. Its first `own_size` bytes
// hide nothing. `copies_of` returns the copies that all the archives have of a message.
pub fn find_hidden<E>(
  stored: [u8],
  own_size: Size,
  copies_of: fn(Identity) -> List<Readings> fails E,
) -> Hidden {
  pieces = split(stored, own_size)
  last = pieces.last() else return Hidden {}

  var hidden = Hidden {}
  for at in 1..pieces.size {
    piece = pieces[at - 1]
    next = pieces[at]
    if piece.has_length_of(stored[piece.start..]) {
      inside = find_in_fitting(stored, piece, pieces[at..], copies_of(piece.identity))
      hidden.start_in_fitting = inside.start_in_fitting
      hidden.may_be_more = hidden.may_be_more or inside.may_be_more
      break
    }

    if copies_of(piece.identity).any(other => piece.is_cut_from(other, next)) {
      hidden.starts.push(next.start)
      continue
    }

    // The next pieces may be the copy's own, if another has them too and shows a cut after them.
    if at == 1 and pieces.size > 2 {
      cut = find_shown_cut(stored, piece, pieces[at..], copies_of(piece.identity))
      if cut is some(start) and start > next.start { return find_hidden(stored, start, copies_of) }
    }

    if piece.is_closed_in(last) { break }
    if not next.has_id() { continue }

    // A copy that's cut before its Message-ID has no others, but the next one's show where it
    // starts.
    is_known_start = not piece.stored.ends_with("\n")
      and not piece.has_id()
      and copies_of(next.identity).any(other => next.agrees_with(other))
    if is_known_start or piece.boundary is not none {
      hidden.starts.push(next.start)
    } else {
      hidden.may_be_more = true
    }
  }

  hidden
}

// A copy whose length fits may be whole, with anything at all pasted into it. So only its own
// boundary and its `others` can show a cut. It starts with `first`, and the `later` pieces are
// inside it. This only finds the first hidden message, as the rest are listed again from there.
fn find_in_fitting(stored: [u8], first: Piece, later: [Piece], others: [Readings]) -> Hidden {
  if find_shown_cut(stored, first, later, others) is some(start) {
    return Hidden { start_in_fitting: start }
  }

  if first.is_closed_in(later[later.size - 1]) { return Hidden {} }

  next = later.first_where(piece => piece.has_id()) else return Hidden {}
  if first.boundary_shows_end(later) {
    Hidden { start_in_fitting: next.start }
  } else {
    Hidden { may_be_more: true }
  }
}

// Returns the start of the first later piece where another copy goes on differently, after agreeing
// with all that comes before it.
fn find_shown_cut(stored: [u8], first: Piece, later: [Piece], others: [Readings]) -> Size? {
  starts: List<Size> = later.map(piece => piece.start - first.start)
  cuts = others.filter_map(other => {
    next = try later.get(count_shared_lines(other, stored[first.start..], starts))
    own = readings.read_as_one(stored[first.start..next.start])
    if goes_on_differently(own, other, next.stored) { next.start } else { none }
  })

  cuts.min()
}

// What's stored from one thing that looks like a separator to the next, read as a message.
type Piece { start: Size, stored: [u8], readings: Readings, identity: Identity, boundary: Text? }

// Returns none unless that's one message. Only the first can have From lines of its own.
fn Piece.of(stored: [u8], start: Size, end: Size) -> Piece? {
  found = if start == 0 {
    readings.read_as_one(stored[..end])
  } else {
    try readings.read(stored[start..end])
  }

  identity = Identity.of(found[0].bytes)
  boundary = mime.Headers.parse(found[0].bytes).param_lossy("Content-Type", "boundary")
  Piece { start, stored: stored[start..end], readings: found, identity, boundary }
}

fn split(stored: [u8], own_size: Size) -> List<Piece> {
  ends = find_candidates(stored, max(stored.find_or_end('\n'), own_size)) + [stored.size]
  var pieces = List<Piece>(), start: Size = 0
  for at, end in ends {
    // In mid-line, a separator also has to have a Message-ID after it.
    if ends.get(at + 1) is some(next_end) and not stored[..end].ends_with("\n") {
      if Piece.of(stored, end, next_end)?.identity is not some(:message_id(_)) { continue }
    }

    piece = Piece.of(stored, start, end) else continue
    pieces.push(piece)
    start = end
  }

  pieces
}

fn Piece.has_id(self) -> Bool { @identity is :message_id(_) }

fn Piece.has_whole_header(self) -> Bool { @stored.contains("\n\n") or @stored.contains("\n\r\n") }

fn Piece.agrees_with(self, other: Readings) -> Bool {
  not @starts_in_header_of(other) and copies_agree(@readings, other)
}

fn Piece.is_cut_from(self, other: Readings, next: Piece) -> Bool {
  if not @has_whole_header() and next.starts_in_header_of(other) { return false }
  goes_on_differently(@readings, other, next.stored)
}

// Whether the other copy's header has this one's separator too, and so is in the same doubt.
// Lining up their bodies would miss that.
fn Piece.starts_in_header_of(self, other: Readings) -> Bool {
  header = mime.Headers.parse(other[0].bytes).raw
  find_candidates(header, 0).any(start => first_line(header[start..]) == first_line(@stored))
}

// Whether it has a whole header, with a Content-Length that fits `stored`, which starts with it.
fn Piece.has_length_of(self, stored: [u8]) -> Bool {
  @has_whole_header() and find_lengths(stored).any(length => length.fits)
}

// Whether its closing boundary never comes, or is the last thing in it.
fn Piece.boundary_shows_end(self, later: [Piece]) -> Bool {
  boundary = @boundary else return false
  epilogue = @stored.cut_bytes("\n--{boundary}--").1 else []
  epilogue.trim().is_empty() and not later.any(piece => @is_closed_in(piece))
}

// Whether the later piece has this one's closing boundary. Some senders always use the same
// boundary, so it doesn't count if that piece has it for its own.
fn Piece.is_closed_in(self, later: Piece) -> Bool {
  boundary = @boundary else return false
  later.boundary != @boundary and later.stored.contains("\n--{boundary}--")
}
