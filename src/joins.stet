// Gives a disputed message a second try, by lining up its copies' bodies.
import ./fragments { Fragment }
import ./headers { Header, first_difference, without_cut }
import ./line_ends { stored_start }
import ./readings { Readings }
import ./rebuild { Join, Rebuilt, Role, rebuild }

// Each list has an item for each copy. One that's set aside has no header, and an empty body.
pub type Lineup {
  fragments: List<Fragment> = [],
  headers: List<Header?> = [],
  bodies: List<Fragment> = [],
} where headers.size == fragments.size and bodies.size == fragments.size

// Chooses each copy's reading again, by the bodies alone.
pub fn Lineup.of(take copies: List<Readings>) -> Lineup {
  headers = without_cut(copies.map(found => Header.of(found[0])))
  for at, edit found in copies {
    // The header is only compared as it's usually read.
    if headers[at] is some(header) {
      found.retain(reading => reading.bytes.starts_with(header.raw))
    }
  }

  var options = List<Readings>()
  for at, found in copies {
    options.push(found.map(reading => body_of(reading, headers[at])))
  }

  guide = readings.find_guide(options)
  chosen = options.map(found => readings.closest(found, guide))
  fragments = take_chosen(copies, chosen)
  bodies = take_chosen(options, chosen)
  Lineup { fragments, headers, bodies: without_cut_crs(bodies) }
}

fn take_chosen(take copies: List<Readings>, chosen: [Size]) -> List<Fragment> {
  var fragments = List<Fragment>()
  for at, found in take copies {
    var options: List<Fragment> = found
    fragments.push(options.remove(chosen[at]))
  }

  fragments
}

fn body_of(fragment: Fragment, header: Header?) -> Fragment {
  fragment.body(header?.raw.size else fragment.bytes.size)
}

// A CR that a copy was cut after gives way to anything, even to another copy's doubtful ending.
fn without_cut_crs(take bodies: List<Fragment>) -> List<Fragment> {
  if bodies.all(body => body.find_cut_cr() is none) { return bodies }

  shortened = bodies.map(body => body.before_cut_cr())
  agreed = rebuild(shortened).bytes
  for edit body in bodies {
    cr_at = body.find_cut_cr() else continue
    if agreed.get(cr_at) is some(byte) and byte != '\r' { body = body.before_cut_cr() }
  }

  bodies
}

// Returns the joined message, or else the first try, which was made from the same copies.
pub fn Lineup.improve(self, take first: Rebuilt) -> Rebuilt {
  if first_difference(@headers) is some(name) {
    return Rebuilt { ..first, second_try: :differs_in(name) }
  }

  joined = @join() else return first

  // The first try may have gone by other readings, or have kept another copy's doubtful ending.
  is_better = joined.bytes.size > first.bytes.size and joined.bytes.starts_with(first.bytes)
  if is_better { joined } else { first }
}

// Returns none if every copy is set aside.
fn Lineup.join(self) -> Rebuilt? {
  lined = rebuild(@bodies)
  lead = try List.filled_by(@fragments.size, at => at).min_by(at => {
    bytes = @fragments[at].bytes[..]
    (@headers[at] is none, -lined.copies[at].size, -bytes.size, bytes)
  })

  header = try @headers[lead]
  body = stored_start(@fragments[lead].bytes[header.raw.size..], lined.bytes.size)
  roles = @headers.map(other => {
    if other is some(own) { Role.lined_up(own.lacking_in(header)) } else { Role.set_aside }
  })

  Rebuilt {
    bytes: @fragments[lead].bytes[..header.raw.size + body.size],
    is_disputed: lined.is_disputed,
    copies: take lined.copies,
    lengths: take lined.lengths,
    second_try: :joined(Join { body: take lined.bytes, lead, roles }),
  }
}
