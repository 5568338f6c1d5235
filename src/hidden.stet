// Finds messages that are hidden in a cut copy.
//
// The mbox reader passes over a separator that was added straight after a cut in mid-line. It also
// passes over any that come before the end of a cut copy's Content-Length, if that happens to be
// where a later message ends. But a whole message can have such text in it too, as a patch does, so
// it only counts if something shows that the copy was cut there.
import extra/mime
import ./header_bounds { is_past_header }
import ./identity { Identity }
import ./lengths { find_lengths }
import ./overlaps { copies_agree, count_shared_lines, goes_on_differently }
import ./readings { Readings }
import ./separators { find_candidates, first_line }

// `may_be_more` means that something else looks like a message, but nothing shows whether it's one.
pub data Hidden { starts: List<Start> = [], may_be_more: Bool = false }

// Where a hidden message's separator line is, and whether the Content-Length of the copy that hides
// it fits.
pub data Start { offset: Size, is_in_fitting_copy: Bool }

// Whether a message is worth passing to `find_hidden`. Few are.
pub fn may_hide_messages(bytes: [u8]) -> Bool { not find_candidates(bytes, 0).is_empty() }

// `stored` is what was taken for one message, with its separator line. Nothing is hidden before the
// offset `search_from`. `copies_of` returns the copies that all the archives have of a message.
pub fn find_hidden<E>(
  stored: [u8],
  search_from: Size,
  copies_of: fn(Identity) -> List<Readings> fails E,
) -> Hidden {
  var pieces = split(stored, search_from), at = 0, hidden = Hidden {}
  while at + 1 < pieces.size {
    suspect = Suspect.of(stored, pieces[at], pieces[at + 1..])
    match suspect.judge(copies_of) {
      :cut_at(offset) => hidden.starts.push(Start { offset, is_in_fitting_copy: suspect.fits })
      :in_doubt => hidden.may_be_more = true
      :no_message => {}
      :all_own => break
      :own_up_to(offset) => {
        pieces = split(stored, offset)
        continue
      }
    }

    // Its verdict covers all the later pieces. Any after a cut are listed again from there.
    if suspect.fits { break }
    at += 1
  }

  hidden
}

// ## The signs of a cut

// A copy that starts with the piece `first`, and may end before any of the `later` ones. If its
// Content-Length `fits` them all, it may be whole with anything at all pasted into it, so each sign
// has to be surer.
type Suspect { stored: [u8], first: read Piece, later: [Piece], fits: Bool }

fn Suspect.of(stored: [u8], first: Piece, later: [Piece]) -> Suspect {
  fits =
    is_past_header(first.stored) and find_lengths(stored[first.start..]).any(length => length.fits)
  Suspect { stored, first, later, fits }
}

type Verdict =
  | cut_at(Size)     // A hidden message starts there.
  | in_doubt         // What comes next looks like a message, but there's no sign of a cut.
  | no_message       // What comes next has no Message-ID, and there's no sign of a cut.
  | all_own          // All the later pieces are the copy's own.
  | own_up_to(Size)  // Those before there are its own, so it has to be judged again with them.

// There are three signs, and NOTES.md has them in the same order.
fn Suspect.judge<E>(self, copies_of: fn(Identity) -> List<Readings> fails E) -> Verdict {
  // 1. Another copy goes on differently.
  if @compare_with(copies_of(@first.identity)) is some(verdict) { return verdict }

  // The other two need a Message-ID after the separator, and give way to a closing boundary.
  if @first.is_closed_in(@later[@later.size - 1]) { return :all_own }
  next = @next_message() else return :no_message

  // 2. Its boundary shows that it has ended.
  if @boundary_shows_end() { return :cut_at(next.start) }

  // 3. It's cut before its Message-ID, so it has no other copies, but the next message has one.
  if @is_cut_before_id() and copies_of(next.identity).any(other => next.agrees_with(other)) {
    return :cut_at(next.start)
  }

  :in_doubt
}

// Returns none if the other copies show nothing.
fn Suspect.compare_with(self, others: [Readings]) -> Verdict? {
  if @fits { return :cut_at(try @find_shown_cut(others)) }

  next = @later[0]
  if others.any(other => @first.is_cut_from(other, next)) { return :cut_at(next.start) }

  // They may have the next piece too, and show a cut after it. But only the piece that `stored`
  // starts with can take in others, so any later one has to wait until it's listed by itself.
  if @first.start > 0 or @later.size == 1 { return none }
  cut = try @find_shown_cut(others)
  if cut > next.start { :own_up_to(cut) } else { none }
}

// Returns the start of the first later piece where another copy goes on differently, after agreeing
// with all that comes before it.
fn Suspect.find_shown_cut(self, others: [Readings]) -> Size? {
  starts: List<Size> = @later.map(piece => piece.start - @first.start)
  cuts = others.filter_map(other => {
    next = try @later.get(count_shared_lines(other, @stored[@first.start..], starts))
    own = readings.read_as_one(@stored[@first.start..next.start])
    if goes_on_differently(own, other, next.stored) { next.start } else { none }
  })

  cuts.min()
}

// A copy whose length fits is only judged once, so it looks past pieces that have no Message-ID.
fn Suspect.next_message(self) -> read Piece? {
  (if @fits { @later } else { @later[..1] }).first_where(piece => piece.has_id())
}

// It's enough to have a boundary that the last piece doesn't close. But if the length fits, the
// closing boundary must never come, or be the last thing before the next piece.
fn Suspect.boundary_shows_end(self) -> Bool {
  boundary = @first.boundary else return false
  if not @fits { return true }

  epilogue = @first.stored.cut_bytes("\n--{boundary}--").1 else []
  epilogue.trim().is_empty() and not @later.any(piece => @first.is_closed_in(piece))
}

fn Suspect.is_cut_before_id(self) -> Bool {
  not @fits and not @first.has_id() and not @first.stored.ends_with("\n")
}

// ## Pieces

// What's stored from one thing that looks like a separator to the next, read as a message.
type Piece { start: Size, stored: [u8], readings: Readings, identity: Identity, boundary: Text? }

// Returns none unless that's one message. Only the first can have From lines of its own.
fn Piece.of(stored: [u8], start: Size, end: Size) -> Piece? {
  found = if start == 0 {
    readings.read_as_one(stored[..end])
  } else {
    try readings.read(stored[start..end])
  }

  identity = Identity.of(found[0].bytes)
  boundary = mime.Headers.parse(found[0].bytes).param_lossy("Content-Type", "boundary")
  Piece { start, stored: stored[start..end], readings: found, identity, boundary }
}

fn split(stored: [u8], search_from: Size) -> List<Piece> {
  ends = find_candidates(stored, max(stored.find_or_end('\n'), search_from)) + [stored.size]
  var pieces = List<Piece>(), start: Size = 0
  for at, end in ends {
    // In mid-line, a separator also has to have a Message-ID after it.
    if ends.get(at + 1) is some(next_end) and not stored[..end].ends_with("\n") {
      if Piece.of(stored, end, next_end)?.identity is not some(:message_id(_)) { continue }
    }

    piece = Piece.of(stored, start, end) else continue
    pieces.push(piece)
    start = end
  }

  pieces
}

fn Piece.has_id(self) -> Bool { @identity is :message_id(_) }

fn Piece.agrees_with(self, other: Readings) -> Bool {
  not @starts_in_header_of(other) and copies_agree(@readings, other)
}

fn Piece.is_cut_from(self, other: Readings, next: Piece) -> Bool {
  if not is_past_header(@stored) and next.starts_in_header_of(other) { return false }
  goes_on_differently(@readings, other, next.stored)
}

// Whether the other copy's header has this one's separator too, and so is in the same doubt.
// Lining up their bodies would miss that.
fn Piece.starts_in_header_of(self, other: Readings) -> Bool {
  header = mime.Headers.parse(other[0].bytes).raw
  find_candidates(header, 0).any(start => first_line(header[start..]) == first_line(@stored))
}

// Whether the later piece has this one's closing boundary. Some senders always use the same
// boundary, so it doesn't count if that piece has it for its own.
fn Piece.is_closed_in(self, later: Piece) -> Bool {
  boundary = @boundary else return false
  later.boundary != @boundary and later.stored.contains("\n--{boundary}--")
}
