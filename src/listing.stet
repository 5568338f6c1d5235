// Lists the messages of all the archives, with the places of their copies. It keeps none of their
// bytes, so the archives may be larger than memory.
//
// The mbox reader can be wrong about where a cut copy ends, and it takes other copies to show that.
// So the archives are scanned again with what they've shown, until they show nothing more. Most
// only need one scan.
import system
import extra/mbox
import extra/mime
import ./archives { Archive, Corrections, Place }
import ./fetch
import ./fragments { Fragment }
import ./hidden { find_hidden, may_hide_messages }
import ./identity { Identity }
import ./own_lines { find_own_size }

// What a separator line says about a message.
pub data Envelope { sender: Text, received_at: Moment? }

// One message, and the places that have a copy of it. `envelope` is the earliest of theirs.
// `may_hide_another` means that one of them may be cut, with another message inside it.
pub data Entry {
  identity: Identity,
  envelope: Envelope,
  places: List<Place>,
  may_hide_another: Bool = false,
}

// Returns the messages of all the archives, oldest first.
pub fn list_messages(archives: [Archive]) -> List<Entry> {
  // The archives are listed again whenever a copy turns out to end somewhere else. Hidden messages
  // come first, or their separators would pass for a copy's own lines.
  var corrections = Map<Text, Corrections>()
  loop {
    var listing = Listing.of(archives, corrections)
    if listing.add_hidden_messages(edit corrections) { continue }
    if listing.add_own_lines(edit corrections) { continue }

    for warning in listing.warnings { Log.line("reassemble: {system.unquoted_line(warning)}") }
    var messages = listing.entries.values()
    messages.sort_by(entry => (entry.envelope.sort_key(), entry.identity.sort_key()))
    return messages
  }
}

// `suspects` are the copies that may hide other messages, with what each is a copy of.
// `with_from_lines` are the messages that have such a line in some copy. `sizes` has how much is
// read of each archive.
type Listing {
  entries: Map<Identity, Entry> = Map(),
  suspects: List<(Place, Identity)> = [],
  with_from_lines: Set<Identity> = Set(),
  sizes: Map<Text, Size> = Map(),
  warnings: List<Text> = [],
}

fn Listing.of(archives: [Archive], corrections: Map<Text, Corrections>) -> Listing {
  var listing = Listing {}
  for archive in archives {
    listing.add_archive(archive, corrections.get(archive.name) else Corrections {})
  }

  listing
}

fn Listing.add_archive(edit self, archive: Archive, corrections: Corrections) {
  scanned = archive.scan(corrections, (place, stored) => @add(place, stored))
  @sizes[archive.name] = scanned.size
  @warnings.extend(scanned.warnings)
}

fn Listing.add(edit self, take place: Place, take stored: mbox.Message) {
  is_suspect = place.own_size > 0 or may_hide_messages(stored.bytes)
  has_from_line = is_suspect or own_lines.has_from_line(stored.bytes)
  is_mail = not (place.number == 1 and is_folder_data(stored))

  // The start of 1970 is what an mbox writer puts when it has no date, as this program's does.
  received_at = if stored.received_at == Moment.epoch() { none } else { stored.received_at }
  envelope = Envelope { sender: stored.sender, received_at }
  identity = Identity.of(Fragment.of(stored).bytes)
  if is_suspect { @suspects.push((place, identity)) }
  if not is_mail { return }

  if has_from_line { @with_from_lines.add(identity) }
  edit entry = @entries.get_or_insert(identity, Entry { identity, envelope, places: [] })
  if envelope.sort_key() < entry.envelope.sort_key() { entry.envelope = envelope }
  entry.places.push(place)
}

// Returns whether there were any.
fn Listing.add_hidden_messages(edit self, edit corrections: Map<Text, Corrections>) -> Bool {
  var found = List<(Place, Size)>(), in_fitting = List<(Place, Size)>()
  for (place, suspect) in @suspects {
    hidden = find_hidden(fetch.read_stored(place), place.own_size, identity => {
      entry = @entries.get(identity) else return []
      entry.places.map(other => fetch.read_copy(other, identity))
    })

    for start in hidden.starts {
      edit starts = if start.is_in_fitting_copy { in_fitting } else { found }
      starts.push((place, start.offset))
    }

    if hidden.may_be_more {
      @warnings.push("{place.name()} may be a cut message with another inside it")

      // A folder's own data has no entry.
      if edit @entries.get(suspect) is some(entry) { entry.may_hide_another = true }
    }
  }

  // A copy whose length fits is split last, since another only seems to differ from it while that
  // one still has later mail joined to it.
  if found.is_empty() { found = in_fitting }
  for (place, start) in found {
    corrections.get_or_insert(place.archive.name, Corrections {}).breaks.push(place.start + start)
  }

  not found.is_empty()
}

// Once a cut has spoiled its length, an unquoted copy seems to end at a From line of its own.
// Returns whether other copies show that of any.
fn Listing.add_own_lines(self, edit corrections: Map<Text, Corrections>) -> Bool {
  var has_found = false
  for identity in @with_from_lines {
    entry = @entries.get(identity) else panic("it's listed")
    if entry.places.size == 1 { continue }

    // No other copy shows more than this, even if CR LF makes each of its bytes two.
    reach = 2 * (entry.places.map(place => place.size).max() else panic("it has some"))
    copies = fetch.read_readings(entry)
    for at, place in entry.places {
      lengths = copies[at][0].lengths
      if lengths.is_empty() or lengths.any(length => length.fits) { continue }

      end = @sizes.get(place.archive.name) else panic("it's listed")
      stored =
        fetch.read_stored(Place { ..place, size: min(place.size + reach, end - place.start) })
      own_size = find_own_size(stored, place.size, copies) else continue
      corrections.get_or_insert(place.archive.name, Corrections {}).own_sizes[place.start] =
        own_size
      has_found = true
    }
  }

  has_found
}

// The library only looks for an X-IMAP field, which mail may have too.
fn is_folder_data(stored: mbox.Message) -> Bool {
  if not stored.is_folder_data() { return false }

  subject = mime.Headers.parse(stored.bytes).get("Subject") else return false
  subject.contains("FOLDER INTERNAL DATA")
}

// Orders by date, with the undated last.
fn Envelope.sort_key(self) -> (Bool, Moment, Str) {
  (@received_at is none, @received_at else Moment.epoch(), @sender[..])
}
