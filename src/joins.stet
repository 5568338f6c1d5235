// Gives a disputed message a second try, by lining up its copies' bodies.
import ./fragments { Fragment }
import ./headers { Header, all_match, first_difference, key_fields, without_cut }
import ./lengths { Length }
import ./line_ends { as_lf, last_is_crlf, stored_start }
import ./readings { Readings, take_chosen }
import ./rebuild { Join, Rebuilt, Role, rebuild }
import ./stitch { agree, differ_at }

// Each list has an item for each copy. One that's set aside has no header, and an empty body.
pub type Lineup {
  pub readonly fragments: List<Fragment>,
  pub readonly headers: List<Header?>,
  pub readonly bodies: List<Fragment>,
} where headers.size == fragments.size and bodies.size == fragments.size
  claim every at, fragment in @fragments {
    is_body_of(@bodies[at], fragment, body_start(fragment, @headers[at]))
  }

// Only a doubtful ending may be left out.
spec fn is_body_of(body: Fragment, fragment: Fragment, start: Int) -> Bool {
  0 <= start <= fragment.bytes.size
    and as_lf(fragment.bytes[start..]).starts_with(body.bytes)
    and body.bytes[..body.sure_size] == fragment.sure_body(start)
}

// Chooses each copy's reading again, by the bodies alone.
pub fn Lineup.of(take copies: List<Readings>) -> Lineup {
  // No copy is left out or swapped for another.
  claim result.fragments.size == (old copies).size
  claim every at, found in old copies { found.has(result.fragments[at]) }

  headers = without_cut(copies.map(found => Header.of(found[0])))
  for at, edit found in copies {
    // The header is only compared as it's usually read.
    if headers[at] is some(header) {
      found.retain(reading => reading.bytes.starts_with(header.raw))
    }
  }

  (fragments, bodies) = choose_by_body(copies, headers)
  Lineup { fragments, headers, bodies: without_cut_crs(bodies) }
}

// Returns one reading of each copy, and its body.
fn choose_by_body(
  take copies: List<Readings>,
  headers: [Header?],
) -> (List<Fragment>, List<Fragment>) {
  require headers.size == copies.size
  claim result.0.size == headers.size and result.1.size == headers.size
  claim every at, found in old copies { found.has(result.0[at]) }
  claim every at, fragment in result.0 {
    is_body_of(result.1[at], fragment, body_start(fragment, headers[at]))
  }

  options = List.filled_by(copies.size, at => bodies_of(copies[at], headers[at]))
  guide = readings.find_guide(options)
  chosen = options.map(found => readings.closest(found, guide))
  (take_chosen(copies, chosen), take_chosen(options, chosen))
}

fn bodies_of(found: Readings, header: Header?) -> Readings {
  claim result.size == found.size
  claim every at, reading in found { is_body_of(result[at], reading, body_start(reading, header)) }

  found.map(reading => reading.body(body_start(reading, header)))
}

fn body_start(fragment: Fragment, header: Header?) -> Size {
  header?.raw.size else fragment.bytes.size
}

// A CR that a copy was cut after gives way to anything, even to another copy's doubtful ending.
fn without_cut_crs(take bodies: List<Fragment>) -> List<Fragment> {
  claim result.size == (old bodies).size
  claim every at, body in old bodies {
    body.bytes.starts_with(result[at].bytes) and result[at].sure_bytes() == body.sure_bytes()
  }

  if bodies.all(body => body.find_cut_cr() is none) { return bodies }

  shortened = bodies.map(body => body.before_cut_cr())
  agreed = rebuild(shortened).bytes
  for at, edit body in bodies {
    cr_at = body.find_cut_cr() else continue
    if agreed.get(cr_at) is some(byte) and byte != '\r' { body = shortened[at] }
  }

  bodies
}

// Returns the joined message, or else the first try. With no copies, there's no second.
pub fn Lineup.improve(self, take first: Rebuilt) -> Rebuilt {
  require first.second_try is none

  // Nothing that the first try saved is lost or changed, and it stands unless there's more.
  claim result.bytes.starts_with((old first).bytes)
  claim if result.bytes.size == (old first).bytes.size {
    not result.is_joined() and result == Rebuilt { ..old first, second_try: result.second_try }
  } else {
    @is_joined_as(result)
  }

  claim if @fragments.is_empty() { result == old first }

  // Copies are only joined if they match in every key field, and no difference is made up.
  claim if result.is_joined() {
    every name in key_fields { all_match(@headers, name) }
  }

  claim if result.second_try is some(:differs_in(name)) { not all_match(@headers, name) }

  if @fragments.is_empty() { return first }

  if first_difference(@headers) is some(name) {
    return Rebuilt { ..first, second_try: :differs_in(name) }
  }

  joined = @join() else return first

  // The first try may have gone by other readings, or have kept another copy's doubtful ending.
  is_better = joined.bytes.size > first.bytes.size and joined.bytes.starts_with(first.bytes)
  if is_better { joined } else { first }
}

spec fn Lineup.is_joined_as(self, rebuilt: Rebuilt) -> Bool {
  some(:joined(join)) = rebuilt.second_try else return false
  some(some(header)) = @headers.get(join.lead) else return false
  size = join.body.size

  // What's saved is the start of the lead: its whole header, and then the rebuilt body.
  @fragments[join.lead].bytes.starts_with(rebuilt.bytes)
    and header.raw.size <= rebuilt.bytes.size
    and as_lf(rebuilt.bytes[header.raw.size..]) == join.body
    and rebuilt.copies.size == @fragments.size
    and @has_same_lengths(rebuilt.lengths)
    // Nothing is guessed: no copy's body says otherwise.
    and (every at in 0..@fragments.size { agree(@sure_body(at), join.body) })
    // It only stops short of a body at a dispute, and a dispute is never made up.
    and if rebuilt.is_disputed {
      any first in @bodies {
        any second in @bodies { differ_at(first.bytes, second.bytes, size) }
      }
    } else {
      every at in 0..@fragments.size { @sure_body(at).size <= size }
    }
}

// Every copy's lengths count, even if it's set aside, and no others do.
spec fn Lineup.has_same_lengths(self, measured: [Length]) -> Bool {
  (every fragment in @fragments {
    every length in fragment.lengths {
      any one in measured { is_same_field(one, length) }
    }
  })
    and every one in measured {
      any fragment in @fragments {
        any length in fragment.lengths { is_same_field(one, length) }
      }
    }
}

spec fn is_same_field(first: Length, second: Length) -> Bool {
  first.size == second.size and first.fits == second.fits and first.may_be_cut == second.may_be_cut
}

spec fn Lineup.sure_body(self, at: Int) -> [u8] {
  require 0 <= at < @fragments.size

  @fragments[at].sure_body(body_start(@fragments[at], @headers[at]))
}

// Returns none if every copy is set aside.
fn Lineup.join(self) -> Rebuilt? {
  claim if result is some(joined) { @is_joined_as(joined) }
  claim (result is none) == @headers.all(header => header is none)

  lined = rebuild(@bodies)
  lead = try List.filled_by(@fragments.size, at => at).min_by(at => {
    bytes = @fragments[at].bytes[..]
    (@headers[at] is none, -lined.copies[at].size, -bytes.size, bytes)
  })

  header = try @headers[lead]
  body = stored_start(@stored_body(lead), lined.bytes.size)
  roles = @headers.map(other => {
    if other is some(own) { Role.lined_up(own.lacking_in(header)) } else { Role.set_aside }
  })

  lengths = @measure_lengths(lined, header, body)
  Rebuilt {
    bytes: @fragments[lead].bytes[..header.raw.size + body.size],
    is_disputed: lined.is_disputed,
    copies: take lined.copies,
    lengths,
    second_try: :joined(Join { body: take lined.bytes, lead, roles }),
  }
}

fn Lineup.stored_body(self, at: Size) -> [u8] {
  @fragments[at].bytes[body_start(@fragments[at], @headers[at])..]
}

// `header` and `saved` are the lead's header and what's saved of its body.
fn Lineup.measure_lengths(self, lined: Rebuilt, header: Header, saved: [u8]) -> List<Length> {
  claim @has_same_lengths(result)

  var lengths = List<Length>()
  for at, fragment in @fragments {
    if fragment.lengths.is_empty() { continue }

    extra_bytes = @size_with_own_endings(at, lined, header, saved) - saved.size
    lengths.append(fragment.lengths.map(length => Length { ..length, extra_bytes }))
  }

  lengths
}

// The size of the rebuilt body with the line endings of a copy that has a length.
fn Lineup.size_with_own_endings(
  self,
  at: Size,
  lined: Rebuilt,
  header: Header,
  saved: [u8],
) -> Int {
  covered = stored_start(@stored_body(at), min(lined.copies[at].size, lined.bytes.size))
  sure_size = min(@bodies[at].sure_size, lined.bytes.size)
  sure = stored_start(covered, sure_size)
  is_crlf = @goes_on_with_crlf(at, sure)

  // If the copy has matched the lead so far, it's taken to go on as the lead does. That allows for
  // any other endings in a part that it lacks.
  if saved.starts_with(covered) and is_crlf == (last_is_crlf(sure) else last_is_crlf(header.raw)) {
    return saved.size
  }

  rest = lined.bytes[sure_size..]
  sure.size + rest.size + if is_crlf { rest.count(byte => byte == '\n') } else { 0 }
}

// Whether the lines that a copy lacks would have ended in CR LF. `sure` is its body up to any
// doubt. Endings may be mixed, so this goes by the nearest one before the cut that's surely the
// message's. A doubtful one may be the archive's, so it shows nothing.
fn Lineup.goes_on_with_crlf(self, at: Size, sure: [u8]) -> Bool {
  if last_is_crlf(sure) is some(is_crlf) { return is_crlf }

  // The body has no finished line, so the header's last is the nearest.
  fragment = @fragments[at]
  header = fragment.sure_bytes().first_items(body_start(fragment, @headers[at]))
  if last_is_crlf(header) is some(is_crlf) { return is_crlf }

  // Nor has the header, once the archive's fields are gone. All that's left is its first line as it
  // was stored, which comes last because the archive may have written it.
  fragment.lengths[0].is_crlf
}
