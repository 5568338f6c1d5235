// Lists the messages of all the archives, with the places of their copies. It keeps none of their
// bytes, so the archives may be larger than memory.
//
// The mbox reader can be wrong about where a cut copy ends, and it takes other copies to show that.
// So the archives are scanned again with what they've shown, until they show nothing more. Most
// only need one scan.
import system
import extra/mbox
import extra/mime
import ./archives { Archive, Correction, Corrections, Place }
import ./fetch
import ./fragments { Fragment }
import ./hidden { find_hidden, may_hide_messages }
import ./identity { Identity }
import ./own_lines { find_own_end }

// What a separator line says about a message.
pub data Envelope { sender: Text, received_at: Moment? }

// One message, and the places that have a copy of it. `envelope` is the earliest of theirs.
// `may_hide_another` means that one of them may be cut, with another message inside it.
pub data Entry {
  identity: Identity,
  envelope: Envelope,
  places: List<Place>,
  may_hide_another: Bool = false,
}

// Returns the messages of all the archives, oldest first.
pub fn list_messages(archives: [Archive]) -> List<Entry> {
  var corrections = Map<Text, Corrections>()
  loop {
    var listing = Listing.of(archives, corrections)

    // Hidden messages come first, or their separators would pass for a copy's own lines.
    Search { splits, doubts } = listing.search_suspects(corrections)
    found = if splits.is_empty() { listing.find_extensions() } else { splits }
    if found.is_empty() {
      listing.mark_doubts(doubts)
      listing.print_warnings()
      return listing.oldest_first()
    }

    for (place, correction) in found {
      corrections.get_or_insert(place.archive.name, Corrections()).add(place, correction)
    }
  }
}

// ## One scan of all the archives

// `suspects` are the copies that may hide other messages, with what each is a copy of.
// `with_from_lines` are the messages that have such a line in some copy. `sizes` has how much is
// read of each archive.
type Listing {
  entries: Map<Identity, Entry> = Map(),
  suspects: List<(Place, Identity)> = [],
  with_from_lines: Set<Identity> = Set(),
  sizes: Map<Text, Size> = Map(),
  warnings: List<Text> = [],
}

fn Listing.of(archives: [Archive], corrections: Map<Text, Corrections>) -> Listing {
  var listing = Listing {}
  for archive in archives {
    listing.add_archive(archive, corrections.get(archive.name) else Corrections())
  }

  listing
}

fn Listing.add_archive(edit self, archive: Archive, corrections: Corrections) {
  scanned = archive.scan(corrections, (place, stored) => @add(place, stored))
  @sizes[archive.name] = scanned.size
  @warnings.extend(scanned.warnings)
}

fn Listing.add(edit self, take place: Place, take stored: mbox.Message) {
  // Only the start of an extended copy is here, so its bytes can't clear it.
  is_suspect = place.extent is :extended or may_hide_messages(stored.bytes)
  has_from_line = is_suspect or own_lines.has_from_line(stored.bytes)
  is_mail = not (place.number == 1 and is_folder_data(stored))

  // The start of 1970 is what an mbox writer puts when it has no date, as this program's does.
  received_at = if stored.received_at == Moment.epoch() { none } else { stored.received_at }
  envelope = Envelope { sender: stored.sender, received_at }
  identity = Identity.of(Fragment.of(stored).bytes)
  if is_suspect { @suspects.push((place, identity)) }
  if not is_mail { return }

  if has_from_line { @with_from_lines.add(identity) }
  edit entry = @entries.get_or_insert(identity, Entry { identity, envelope, places: [] })
  if envelope.sort_key() < entry.envelope.sort_key() { entry.envelope = envelope }
  entry.places.push(place)
}

// Marks the message of each copy that may have another inside it, and adds a warning.
fn Listing.mark_doubts(edit self, doubts: [(Place, Identity)]) {
  for (place, identity) in doubts {
    @warnings.push("{place.name()} may be a cut message with another inside it")

    // A folder's own data has no entry.
    if edit @entries.get(identity) is some(entry) { entry.may_hide_another = true }
  }
}

fn Listing.print_warnings(self) {
  for warning in @warnings { Log.line("reassemble: {system.unquoted_line(warning)}") }
}

fn Listing.oldest_first(self) -> List<Entry> {
  var messages = @entries.values()
  messages.sort_by(entry => (entry.envelope.sort_key(), entry.identity.sort_key()))
  messages
}

// The library only looks for an X-IMAP field, which mail may have too.
fn is_folder_data(stored: mbox.Message) -> Bool {
  if not stored.is_folder_data() { return false }

  subject = mime.Headers.parse(stored.bytes).get("Subject") else return false
  subject.contains("FOLDER INTERNAL DATA")
}

// Orders by date, with the undated last.
fn Envelope.sort_key(self) -> (Bool, Moment, Str) {
  (@received_at is none, @received_at else Moment.epoch(), @sender[..])
}

// ## What the next scan has to correct

// `splits` are where hidden messages start. `doubts` are the suspects that may hide more.
type Search { splits: List<(Place, Correction)> = [], doubts: List<(Place, Identity)> = [] }

fn Listing.search_suspects(self, corrections: Map<Text, Corrections>) -> Search {
  var search = Search {}, in_fitting = List<(Place, Correction)>()
  for (place, suspect) in @suspects {
    // Nothing is hidden before a line that has been shown to be the copy's own.
    search_from = corrections.get(place.archive.name)?.own_end(place) else 0
    hidden = find_hidden(fetch.read_stored(place), search_from, identity => {
      fetch.read_readings(@entries.get(identity) else return [])
    })

    for start in hidden.starts {
      edit splits = if start.is_in_fitting_copy { in_fitting } else { search.splits }
      splits.push((place, :split_at(start.offset)))
    }

    if hidden.may_be_more { search.doubts.push((place, suspect)) }
  }

  // A copy whose length fits is split last, since another only seems to differ from it while that
  // one still has later mail joined to it.
  if search.splits.is_empty() { search.splits = in_fitting }
  search
}

// Finds the copies with a spoiled length that other copies show to end too soon.
fn Listing.find_extensions(self) -> List<(Place, Correction)> {
  var extensions = List<(Place, Correction)>()
  for identity in @with_from_lines {
    entry = @entries.get(identity) else panic("it's listed")
    if entry.places.size == 1 { continue }

    // No other copy shows more than this, even if CR LF makes each of its bytes two.
    reach = 2 * (entry.places.map(place => place.size).max() else panic("it has some"))
    copies = fetch.read_readings(entry)
    for at, place in entry.places {
      lengths = copies[at][0].lengths
      if lengths.is_empty() or lengths.any(length => length.fits) { continue }

      end = @sizes.get(place.archive.name) else panic("it's listed")
      with_sequel = Place { ..place, size: min(place.size + reach, end - place.start) }
      own_end = find_own_end(fetch.read_stored(with_sequel), place.size, copies) else continue
      extensions.push((place, :extend_to(own_end)))
    }
  }

  extensions
}
