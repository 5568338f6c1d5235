// Reads the archives in two passes, so that only one message's copies are in memory at a time. The
// first pass notes where each copy is, and the second fetches them.
import io
import system
import extra/mbox
import ./fragments { Fragment }
import ./identity { Identity }
import ./readings { Readings }

// No line of mail is longer than this (RFC 5322), so nor is a separator.
const max_separator_bytes = 1000

pub data Archive { path: Path, name: Text }

// Where a copy is stored, with its separator line. `number` counts its archive's messages from 1.
pub data Place { archive: Archive, number: Int, start: Size, size: Int }

// What a separator line says about a message.
pub data Envelope { sender: Text, received_at: Moment? }

// One message, and the places that have a copy of it. `envelope` is the earliest of theirs.
pub data Entry { identity: Identity, envelope: Envelope, places: List<Place> }

pub type Unusable = not_a_file(Text) | not_an_mbox(Text)

pub Unusable is Shown {
  fn text(self) -> LogLine {
    match self {
      :not_a_file(name) => "{name}: an archive is read twice, so it has to be a regular file"
      :not_an_mbox(name) => "{name}: it isn't an mbox file"
    }
  }
}

// Returns the messages of all the archives, oldest first.
pub fn list_messages(archives: [Archive]) -> List<Entry> {
  var entries = Map<Identity, Entry>()
  for archive in archives {
    each_message(archive, (place, stored) => {
      envelope = Envelope { sender: stored.sender, received_at: stored.received_at }
      identity = Identity.of(Fragment.of(stored).bytes)
      edit entry = entries.get_or_insert(identity, Entry { identity, envelope, places: [] })
      if envelope.sort_key() < entry.envelope.sort_key() { entry.envelope = envelope }
      entry.places.push(place)
    })
  }

  var messages = entries.values()
  messages.sort_by(entry => (entry.envelope.sort_key(), entry.identity.sort_key()))
  messages
}

// Returns the message's copies, in the order of its places.
pub fn read_copies(entry: Entry) -> List<Fragment> {
  claim if succeeds { result.size == entry.places.size }
  claim if succeeds {
    every at, place in entry.places {
      any read_copy(source, _) returned found { source == place and found.has(result[at]) }
    }
  }

  var copies = List<Readings>()
  for done, place in entry.places {
    invariant copies.size == done
    invariant every at in 0..done {
      any read_copy(source, _) returned found { source == entry.places[at] and found == copies[at] }
    }

    copies.push(read_copy(place, entry.identity))
  }

  readings.choose(copies)
}

fn read_copy(place: Place, identity: Identity) -> Readings {
  claim if succeeds { Identity.of(result[0].bytes) == identity }

  file = io.open(place.archive.path)
  stored = file.read_exact(place.start, place.size) else fail file.error(:changed)
  found = readings.read(stored) else fail file.error(:changed)
  if Identity.of(found[0].bytes) != identity { fail file.error(:changed) }
  found
}

fn each_message(archive: Archive, visit: fn(take Place, take mbox.Message)) {
  file = io.open(archive.path)
  if file.stat().kind is not :file { fail Unusable.not_a_file(archive.name) }

  var reader = mbox.Reader.new(), start: Size = 0, number = 0
  reader.max_message_bytes = system.no_limit

  file.fail_if_changed(() => {
    var input = file.reader(max_bytes: size_without_cut_separator(file, archive.name))
    while reader.next(() => input.next()) is some(stored) {
      number += 1
      place = Place { archive, number, start, size: reader.offset() - start }
      start = reader.offset()
      if not (number == 1 and stored.is_folder_data()) { visit(place, stored) }
    }
  }) catch mbox.FormatError(_) {
    fail Unusable.not_an_mbox(archive.name)
  }
}

// An archive may have been cut off in a separator line. The reader would take what's left of that
// for the end of the message before it, so this warns of it and returns where it starts.
fn size_without_cut_separator(file: io.File, name: Str) -> Size {
  size = file.size()
  tail_size = min(size, max_separator_bytes)
  tail = file.read_exact(size - tail_size, tail_size) else fail file.error(:changed)
  line = tail.cut_last('\n').1 else tail
  is_one_line = line.size < max_separator_bytes and not line.trim_end().has('\r')
  if not (is_one_line and line.starts_with("From ")) { return size }

  Log.line("reassemble: {name} is cut off in the From line of a message")
  size - line.size
}

// Orders by date, with the undated last.
fn Envelope.sort_key(self) -> (Bool, Moment, Str) {
  (@received_at is none, @received_at else Moment.epoch(), @sender[..])
}
