// Fetches a listed message's copies from their archives, and fails if one has changed since.
import io
import ./archives { Place }
import ./fragments { Fragment }
import ./identity { Identity }
import ./listing { Entry }
import ./readings { Readings }

// Returns the message's copies, in the order of its places.
pub fn read_copies(entry: Entry) -> List<Fragment> {
  claim if succeeds { result.size == entry.places.size }
  claim if succeeds {
    every at, place in entry.places {
      any read_copy(source, _) returned found { source == place and found.has(result[at]) }
    }
  }

  readings.choose(read_readings(entry))
}

// Returns the ways to read each of those copies.
pub fn read_readings(entry: Entry) -> List<Readings> {
  claim if succeeds { result.size == entry.places.size }
  claim if succeeds {
    every at, place in entry.places {
      any read_copy(source, _) returned found { source == place and found == result[at] }
    }
  }

  var copies = List<Readings>()
  for place in entry.places { copies.push(read_copy(place, entry.identity)) }

  copies
}

fn read_copy(place: Place, identity: Identity) -> Readings {
  claim if succeeds { Identity.of(result[0].bytes) == identity }

  path = place.archive.path
  stored = read_stored(place)
  found = match place.extent {
    :as_read => readings.read(stored) else fail io.error(path, :changed)
    :extended => readings.read_as_one(stored)
  }

  if Identity.of(found[0].bytes) != identity { fail io.error(path, :changed) }
  found
}

pub fn read_stored(place: Place) -> List<u8> {
  file = io.open(place.archive.path)
  file.read_exact(place.start, place.size) else fail file.error(:changed)
}
