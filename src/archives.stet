// Reads the archives in two passes, so that only one message's copies are in memory at a time. The
// first pass notes where each copy is, and the second fetches them.
import io
import system
import extra/mbox
import extra/mime
import ./fragments { Fragment }
import ./hidden { find_hidden, may_hide_messages }
import ./identity { Identity }
import ./own_lines { find_own_size }
import ./readings { Readings }

// No line of mail is longer than this (RFC 5322), so nor is a separator.
const max_separator_bytes = 1000

// How much is read at a time of the zero bytes that an archive ends in.
const zero_chunk_bytes = 1 << 16

pub data Archive { path: Path, name: Text }

// Where a copy is stored, with its separator line. `number` counts its archive's messages from 1.
// In its first `own_size` bytes, any other line that looks like a separator is its own.
pub data Place { archive: Archive, number: Int, start: Size, size: Int, own_size: Size = 0 }

// What a separator line says about a message.
pub data Envelope { sender: Text, received_at: Moment? }

// One message, and the places that have a copy of it. `envelope` is the earliest of theirs.
// `may_hide_another` means that one of them may be cut, with another message inside it.
pub data Entry {
  identity: Identity,
  envelope: Envelope,
  places: List<Place>,
  may_hide_another: Bool = false,
}

pub type Unusable = not_a_file(Text) | not_an_mbox(Text)

pub Unusable is Shown {
  fn text(self) -> LogLine {
    match self {
      :not_a_file(name) => "{name}: an archive is read twice, so it has to be a regular file"
      :not_an_mbox(name) => "{name}: it isn't an mbox file"
    }
  }
}

// Returns the messages of all the archives, oldest first.
pub fn list_messages(archives: [Archive]) -> List<Entry> {
  // The archives are listed again whenever a copy turns out to end somewhere else. Hidden messages
  // come first, or their separators would pass for a copy's own lines.
  var corrections = Map<Text, Corrections>()
  loop {
    var listing = Listing.of(archives, corrections)
    if listing.add_hidden_messages(edit corrections) { continue }
    if listing.add_own_lines(edit corrections) { continue }

    for warning in listing.warnings { Log.line("reassemble: {system.unquoted_line(warning)}") }
    var messages = listing.entries.values()
    messages.sort_by(entry => (entry.envelope.sort_key(), entry.identity.sort_key()))
    return messages
  }
}

// Where the mbox reader is wrong about an archive. `breaks` are where messages start that it would
// pass over. `own_sizes` has the start and `own_size` of each copy that it would end too soon.
type Corrections { breaks: List<Size> = [], own_sizes: Map<Size, Size> = Map() }

// `suspects` are the copies that may hide other messages, with what each is a copy of.
// `with_from_lines` are the messages that have such a line in some copy. `sizes` has how much is
// read of each archive.
type Listing {
  entries: Map<Identity, Entry> = Map(),
  suspects: List<(Place, Identity)> = [],
  with_from_lines: Set<Identity> = Set(),
  sizes: Map<Text, Size> = Map(),
  warnings: List<Text> = [],
}

fn Listing.of(archives: [Archive], corrections: Map<Text, Corrections>) -> Listing {
  var listing = Listing {}
  for archive in archives {
    listing.add_archive(archive, corrections.get(archive.name) else Corrections {})
  }

  listing
}

fn Listing.add_archive(edit self, archive: Archive, corrections: Corrections) {
  file = io.open(archive.path)
  if file.stat().kind is not :file { fail Unusable.not_a_file(archive.name) }

  file.fail_if_changed(() => {
    written = size_without_zeros(file)
    if written < file.size() {
      @warnings.push("{archive.name} ends in zero bytes, which are left out")
    }

    size = size_without_cut_separator(file, written)
    if size < written {
      @warnings.push("{archive.name} is cut off in the From line of a message")
    }

    @sizes[archive.name] = size
    each_message(file, archive, size, corrections, (place, stored) => @add(place, stored))
  }) catch mbox.FormatError(_) {
    fail Unusable.not_an_mbox(archive.name)
  }
}

fn Listing.add(edit self, take place: Place, take stored: mbox.Message) {
  is_suspect = place.own_size > 0 or may_hide_messages(stored.bytes)
  has_from_line = is_suspect or own_lines.has_from_line(stored.bytes)
  is_mail = not (place.number == 1 and is_folder_data(stored))

  // The start of 1970 is what an mbox writer puts when it has no date, as this program's does.
  received_at = if stored.received_at == Moment.epoch() { none } else { stored.received_at }
  envelope = Envelope { sender: stored.sender, received_at }
  identity = Identity.of(Fragment.of(stored).bytes)
  if is_suspect { @suspects.push((place, identity)) }
  if not is_mail { return }

  if has_from_line { @with_from_lines.add(identity) }
  edit entry = @entries.get_or_insert(identity, Entry { identity, envelope, places: [] })
  if envelope.sort_key() < entry.envelope.sort_key() { entry.envelope = envelope }
  entry.places.push(place)
}

// Returns whether there were any.
fn Listing.add_hidden_messages(edit self, edit corrections: Map<Text, Corrections>) -> Bool {
  var found = List<(Place, Size)>(), in_fitting = List<(Place, Size)>()
  for (place, suspect) in @suspects {
    hidden = find_hidden(read_stored(place), place.own_size, identity => {
      entry = @entries.get(identity) else return []
      entry.places.map(other => read_copy(other, identity))
    })

    for start in hidden.starts {
      edit starts = if start.is_in_fitting_copy { in_fitting } else { found }
      starts.push((place, start.offset))
    }

    if hidden.may_be_more {
      @warnings.push("{place.name()} may be a cut message with another inside it")

      // A folder's own data has no entry.
      if edit @entries.get(suspect) is some(entry) { entry.may_hide_another = true }
    }
  }

  // A copy whose length fits is split last, since another only seems to differ from it while that
  // one still has later mail joined to it.
  if found.is_empty() { found = in_fitting }
  for (place, start) in found {
    corrections.get_or_insert(place.archive.name, Corrections {}).breaks.push(place.start + start)
  }

  not found.is_empty()
}

// Once a cut has spoiled its length, an unquoted copy seems to end at a From line of its own.
// Returns whether other copies show that of any.
fn Listing.add_own_lines(self, edit corrections: Map<Text, Corrections>) -> Bool {
  var has_found = false
  for identity in @with_from_lines {
    entry = @entries.get(identity) else panic("it's listed")
    if entry.places.size == 1 { continue }

    // No other copy shows more than this, even if CR LF makes each of its bytes two.
    reach = 2 * (entry.places.map(place => place.size).max() else panic("it has some"))
    copies = read_readings(entry)
    for at, place in entry.places {
      lengths = copies[at][0].lengths
      if lengths.is_empty() or lengths.any(length => length.fits) { continue }

      end = @sizes.get(place.archive.name) else panic("it's listed")
      stored = read_stored(Place { ..place, size: min(place.size + reach, end - place.start) })
      own_size = find_own_size(stored, place.size, copies) else continue
      corrections.get_or_insert(place.archive.name, Corrections {}).own_sizes[place.start] =
        own_size
      has_found = true
    }
  }

  has_found
}

pub fn Place.name(self) -> Text { "{@archive.name} #{@number}" }

// Returns the message's copies, in the order of its places.
pub fn read_copies(entry: Entry) -> List<Fragment> {
  claim if succeeds { result.size == entry.places.size }
  claim if succeeds {
    every at, place in entry.places {
      any read_copy(source, _) returned found { source == place and found.has(result[at]) }
    }
  }

  readings.choose(read_readings(entry))
}

// Returns the ways to read each of those copies.
pub fn read_readings(entry: Entry) -> List<Readings> {
  claim if succeeds { result.size == entry.places.size }
  claim if succeeds {
    every at, place in entry.places {
      any read_copy(source, _) returned found { source == place and found == result[at] }
    }
  }

  var copies = List<Readings>()
  for place in entry.places { copies.push(read_copy(place, entry.identity)) }

  copies
}

fn read_copy(place: Place, identity: Identity) -> Readings {
  claim if succeeds { Identity.of(result[0].bytes) == identity }

  path = place.archive.path
  stored = read_stored(place)
  found = if place.own_size > 0 {
    readings.read_as_one(stored)
  } else {
    readings.read(stored) else fail io.error(path, :changed)
  }

  if Identity.of(found[0].bytes) != identity { fail io.error(path, :changed) }
  found
}

fn read_stored(place: Place) -> List<u8> {
  file = io.open(place.archive.path)
  file.read_exact(place.start, place.size) else fail file.error(:changed)
}

// Visits the messages in the archive's first `size` bytes. One that has From lines of its own is
// only given up to the first of them, though its place has all of it.
fn each_message(
  file: io.File,
  archive: Archive,
  size: Size,
  corrections: Corrections,
  visit: fn(take Place, take mbox.Message),
) {
  var number = 0, unfinished: (Size, mbox.Message)? = none
  each_stretch(file, corrections.breaks.sorted() + [size], (first, end, stretch) => {
    (start, stored) = unfinished.take() else (first, stretch)
    own_size = corrections.own_sizes.get(start) else 0
    if end - start < own_size {
      unfinished = (start, stored)
    } else {
      number += 1
      visit(Place { archive, number, start, size: end - start, own_size }, stored)
    }
  })

  if unfinished is not none { fail file.error(:changed) }
}

// Visits what the mbox reader takes for messages, with where each starts and ends. None runs past
// any of the `ends`, which are in order.
fn each_stretch(file: io.File, ends: [Size], visit: fn(Size, Size, take mbox.Message)) {
  var first: Size = 0
  for end in ends {
    if end < first { fail file.error(:changed) }

    var reader = mbox.Reader.new(), input = file.reader(at: first, max_bytes: end - first)
    reader.max_message_bytes = system.no_limit

    var start = first
    loop {
      reader.trusts_content_length = length_may_fit(file, start, end)
      stored = reader.next(() => input.next()) else break
      visit(start, first + reader.offset(), stored)
      start = first + reader.offset()
    }

    first = end
  }
}

// To see whether a Content-Length fits, the mbox reader holds all that it spans, which may be the
// rest of the archive. So this looks ahead in the file, and returns false if it surely doesn't.
fn length_may_fit(file: io.File, start: Size, end: Size) -> Bool {
  var lines = file.reader(at: start, max_bytes: end - start), length: Size? = none
  _ = lines.read_until('\n')
  while lines.read_until('\n') is some(line) and not (line.is_empty() or line == "\r".bytes) {
    if line.starts_with("From ") { return true }  // The header may have ended there.
    if line.starts_with_no_case_ascii("Content-Length:") {
      length = line["Content-Length:".size..].trim().parse_size_clamped()
    }
  }

  body_end = lines.position() + (length else return true)
  if body_end > end { return false }

  size = min(end - body_end, "\r\nFrom ".size)
  after = file.read_exact(body_end, size) else fail file.error(:changed)
  after.trim().is_empty() or after.trim_start().starts_with("From ")
}

// A failed disk may leave zero bytes in place of an archive's end. This returns where they start.
fn size_without_zeros(file: io.File) -> Size {
  var size = file.size()
  while size > 0 {
    start = max(size - zero_chunk_bytes, 0)
    chunk = file.read_exact(start, size - start) else fail file.error(:changed)
    if chunk.find_last_where(byte => byte != 0) is some(last) { return start + last + 1 }
    size = start
  }

  0
}

// An archive that stops at `size` may have been cut off in a separator line. The reader would take
// what's left of that for the end of the message before it, so this returns where it starts.
fn size_without_cut_separator(file: io.File, size: Size) -> Size {
  tail_size = min(size, max_separator_bytes)
  tail = file.read_exact(size - tail_size, tail_size) else fail file.error(:changed)
  line = tail.cut_last('\n').1 else tail
  is_one_line = line.size < max_separator_bytes and not line.trim_end().has('\r')
  if is_one_line and line.starts_with("From ") { size - line.size } else { size }
}

// The library only looks for an X-IMAP field, which mail may have too.
fn is_folder_data(stored: mbox.Message) -> Bool {
  if not stored.is_folder_data() { return false }

  subject = mime.Headers.parse(stored.bytes).get("Subject") else return false
  subject.contains("FOLDER INTERNAL DATA")
}

// Orders by date, with the undated last.
fn Envelope.sort_key(self) -> (Bool, Moment, Str) {
  (@received_at is none, @received_at else Moment.epoch(), @sender[..])
}
