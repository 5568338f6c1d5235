// Finds the copies' Content-Length fields, and decides whether they show that a message is cut.
import extra/mime
import ./header_bounds { any_header_line, skip_from_lines }

// One such field. `fits` means that it ends where its copy does in the archive, before or after the
// empty line there. `may_be_cut` means that the copy stops at it, so it may have lost digits.
// `is_crlf` is how its header's first line ends. `extra_bytes` is how much the rebuilt body would
// grow if it had that copy's line endings, which only differ in a joined message.
pub data Length {
  size: Size,
  fits: Bool = false,
  may_be_cut: Bool = false,
  is_crlf: Bool = false,
  extra_bytes: Int = 0,
}

// `stored` is one message as its archive has it, with its separator line.
pub fn find_lengths(stored: [u8]) -> List<Length> {
  claim every length in result { length.extra_bytes == 0 }

  message = skip_from_lines(stored, skips_quoted: true)
  headers = mime.Headers.parse(message)
  body = message[headers.raw.size..]
  fields = headers.fields()
  is_crlf = message.cut('\n').0.ends_with("\r")
  var lengths = List<Length>()
  for at, field in fields {
    if not field.name.equals_no_case_ascii("Content-Length") { continue }

    size = field.unfolded_value().parse_size_clamped() else continue
    fits = size <= body.size and body[size..] is [] | ['\n'] | ['\r', '\n']

    // The first letters of the next separator line may follow a cut.
    may_be_cut = at == fields.size - 1 and "From".bytes.starts_with(body)
    lengths.push(Length { size, fits, may_be_cut, is_crlf })
  }

  lengths
}

// Most copies have no length, and this is quicker than `find_lengths` at finding that out.
pub fn may_have_length(stored: [u8]) -> Bool {
  any_header_line(stored, line => line.starts_with_no_case_ascii("Content-Length"))
}

// Returns the value if the mbox reader takes this line of a header for a length. It's stricter than
// the parser that `find_lengths` asks, as it allows no space before the colon and no folding.
pub fn value_for_reader(line: [u8]) -> [u8]? {
  name = "Content-Length:"
  if line.starts_with_no_case_ascii(name) { line[name.size..].trim() } else { none }
}

pub fn has_length_for_reader(stored: [u8]) -> Bool {
  any_header_line(stored, line => value_for_reader(line) is not none)
}

// `lengths` are those of all the message's copies, and `body_size` is the rebuilt body's.
pub fn shows_cut(lengths: [Length], body_size: Size) -> Bool {
  lengths.any(length => length.size > body_size + length.extra_bytes)
    and not lengths.any(length => length.vouches_for(body_size))
}

// A length that has lost digits can still show a cut, but it can't show that there's none.
fn Length.vouches_for(self, body_size: Size) -> Bool {
  not @may_be_cut and (@fits or @size <= body_size + @extra_bytes)
}
