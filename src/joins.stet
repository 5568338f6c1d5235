// Gives a disputed message a second try, by lining up its copies' bodies.
import ./fragments { Fragment }
import ./headers { Header, first_difference, without_cut }
import ./lengths { Length }
import ./line_ends { last_is_crlf, stored_start }
import ./readings { Readings }
import ./rebuild { Join, Rebuilt, Role, rebuild }

// Each list has an item for each copy. One that's set aside has no header, and an empty body.
pub type Lineup {
  fragments: List<Fragment> = [],
  headers: List<Header?> = [],
  bodies: List<Fragment> = [],
} where headers.size == fragments.size and bodies.size == fragments.size

// Chooses each copy's reading again, by the bodies alone.
pub fn Lineup.of(take copies: List<Readings>) -> Lineup {
  headers = without_cut(copies.map(found => Header.of(found[0])))
  for at, edit found in copies {
    // The header is only compared as it's usually read.
    if headers[at] is some(header) {
      found.retain(reading => reading.bytes.starts_with(header.raw))
    }
  }

  var options = List<Readings>()
  for at, found in copies {
    options.push(found.map(reading => reading.body(body_start(reading, headers[at]))))
  }

  guide = readings.find_guide(options)
  chosen = options.map(found => readings.closest(found, guide))
  fragments = take_chosen(copies, chosen)
  bodies = take_chosen(options, chosen)
  Lineup { fragments, headers, bodies: without_cut_crs(bodies) }
}

fn take_chosen(take copies: List<Readings>, chosen: [Size]) -> List<Fragment> {
  var fragments = List<Fragment>()
  for at, found in take copies {
    var options: List<Fragment> = found
    fragments.push(options.remove(chosen[at]))
  }

  fragments
}

fn body_start(fragment: Fragment, header: Header?) -> Size {
  header?.raw.size else fragment.bytes.size
}

// A CR that a copy was cut after gives way to anything, even to another copy's doubtful ending.
fn without_cut_crs(take bodies: List<Fragment>) -> List<Fragment> {
  if bodies.all(body => body.find_cut_cr() is none) { return bodies }

  shortened = bodies.map(body => body.before_cut_cr())
  agreed = rebuild(shortened).bytes
  for at, edit body in bodies {
    cr_at = body.find_cut_cr() else continue
    if agreed.get(cr_at) is some(byte) and byte != '\r' { body = shortened[at] }
  }

  bodies
}

// Returns the joined message, or else the first try. With no copies, there's no second.
pub fn Lineup.improve(self, take first: Rebuilt) -> Rebuilt {
  if @fragments.is_empty() { return first }

  if first_difference(@headers) is some(name) {
    return Rebuilt { ..first, second_try: :differs_in(name) }
  }

  joined = @join() else return first

  // The first try may have gone by other readings, or have kept another copy's doubtful ending.
  is_better = joined.bytes.size > first.bytes.size and joined.bytes.starts_with(first.bytes)
  if is_better { joined } else { first }
}

// Returns none if every copy is set aside.
fn Lineup.join(self) -> Rebuilt? {
  lined = rebuild(@bodies)
  lead = try List.filled_by(@fragments.size, at => at).min_by(at => {
    bytes = @fragments[at].bytes[..]
    (@headers[at] is none, -lined.copies[at].size, -bytes.size, bytes)
  })

  header = try @headers[lead]
  body = stored_start(@stored_body(lead), lined.bytes.size)
  roles = @headers.map(other => {
    if other is some(own) { Role.lined_up(own.lacking_in(header)) } else { Role.set_aside }
  })

  var lengths = List<Length>()
  for at, fragment in @fragments {
    if fragment.lengths.is_empty() { continue }

    extra_bytes = @size_with_own_endings(at, lined, header, body) - body.size
    lengths.append(fragment.lengths.map(length => Length { ..length, extra_bytes }))
  }

  Rebuilt {
    bytes: @fragments[lead].bytes[..header.raw.size + body.size],
    is_disputed: lined.is_disputed,
    copies: take lined.copies,
    lengths,
    second_try: :joined(Join { body: take lined.bytes, lead, roles }),
  }
}

fn Lineup.stored_body(self, at: Size) -> [u8] {
  @fragments[at].bytes[body_start(@fragments[at], @headers[at])..]
}

// The size of the rebuilt body with the line endings of a copy that has a length. `header` and
// `saved` are the lead's header and what's saved of its body.
fn Lineup.size_with_own_endings(
  self,
  at: Size,
  lined: Rebuilt,
  header: Header,
  saved: [u8],
) -> Int {
  fragment = @fragments[at]
  covered = stored_start(@stored_body(at), min(lined.copies[at].size, lined.bytes.size))

  // A doubtful line ending may be the archive's, so it doesn't show how the copy went on.
  sure_size = min(@bodies[at].sure_size, lined.bytes.size)
  sure = stored_start(covered, sure_size)
  is_crlf = last_is_crlf(sure)
    else last_is_crlf(fragment.sure_bytes().first_items(body_start(fragment, @headers[at])))
    else fragment.lengths[0].is_crlf

  // Going by the lead then allows for any other endings in a part that this copy lacks.
  if saved.starts_with(covered) and is_crlf == (last_is_crlf(sure) else last_is_crlf(header.raw)) {
    return saved.size
  }

  rest = lined.bytes[sure_size..]
  sure.size + rest.size + if is_crlf { rest.count(byte => byte == '\n') } else { 0 }
}
