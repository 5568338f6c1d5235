// Decides whether a rebuilt message is complete.
import system
import extra/mime
import ./header_bounds { ends_in_header }
import ./lengths { Length, shows_cut }

// A message may have any size and any number of parts. Only its depth keeps the parser's limit.
pub const parse_limits = mime.Limits {
  max_header_bytes: system.no_limit,
  max_parts: system.no_limit,
}

// A reason not to call a message complete.
pub type Flaw = disputed | cut(Cut) | malformed(mime.RecoverableError) | zeroed | may_hide_another

// What a rescued disk has in place of a sector that couldn't be read.
const zero_block: [u8; 512] = [0; 512]

// The signs of a cut that the parser doesn't report.
pub table Cut | description: Str {
  in_header   | "it ends in its header"
  in_line     | "it ends in the middle of a line"
  in_base64   | "its Base64 is cut off or damaged"
  in_uuencode | "its uuencode is cut off or damaged"
  in_escape   | "it ends in the middle of a quoted-printable byte"
  in_body     | "its body is shorter than its Content-Length says"
}

// Whether the flaw means that something is missing, and not just that the message is badly written
// or in doubt.
pub fn Flaw.is_loss(self) -> Bool {
  match self {
    :disputed | :cut(_) => true
    :malformed(:missing_final_boundary | :boundary_not_found | :partial_message) => true
    :malformed(:too_deep | :header_too_long | :too_many_parts) => false
    :malformed(:stray_line | :early_final_boundary) | :zeroed | :may_hide_another => false
  }
}

// Whether the message plainly lacks something, whatever else is wrong with it.
pub spec fn stops_short(bytes: [u8], is_disputed: Bool, problems: [mime.RecoverableError]) -> Bool {
  is_disputed
    or not bytes.ends_with("\n")
    or problems.has(:missing_final_boundary)
    or problems.has(:boundary_not_found)
    or problems.has(:partial_message)
}

// Whether it has no parts, and a body that's shorter than a length, with no sure one to excuse it.
pub spec fn falls_short_of(lengths: [Length], message: mime.Part) -> Bool {
  not message.is_multipart
    and (any length in lengths { length.size > message.body.size + length.extra_bytes })
    and every length in lengths {
      length.may_be_cut
        or (length.size > message.body.size + length.extra_bytes and not length.fits)
    }
}

// Whether it has 512 zero bytes in a row.
pub spec fn has_zero_block(bytes: [u8]) -> Bool {
  any start in 0..=bytes.size - 512 {
    every at in start..start + 512 { bytes[at] == 0 }
  }
}

// Returns nothing if the message is complete, as far as its bytes and lengths can show.
pub fn find_flaws(bytes: [u8], is_disputed: Bool, lengths: [Length] = []) -> List<Flaw> {
  claim if result.is_empty() { mime.parse(bytes, parse_limits).1.is_empty() }

  // Nobody is told that they have the whole message when it stops at a dispute or in mid-line.
  claim if result.is_empty() { not is_disputed and bytes.ends_with("\n") }
  claim result.has(:disputed) == is_disputed
  claim if stops_short(bytes, is_disputed, mime.parse(bytes, parse_limits).1) {
    any flaw in result { flaw.is_loss() }
  }

  // Nor when it has no parts, and is shorter than all of its copies say.
  claim if result.is_empty() {
    not falls_short_of(lengths, mime.parse(bytes, parse_limits).0)
  }

  claim if result.has(:cut(:in_body)) { falls_short_of(lengths, mime.parse(bytes, parse_limits).0) }

  // Nor when it has a block of zeros, and nothing else is taken for one.
  claim result.has(:zeroed) == has_zero_block(bytes)

  (message, problems) = mime.parse(bytes, parse_limits)
  var flaws = List<Flaw>()
  if is_disputed { flaws.push(:disputed) }
  if find_cut(bytes, message) is some(cut) { flaws.push(:cut(cut)) }
  flaws.append(problems.map(problem => Flaw.malformed(problem)))

  // Senders' lengths are often wrong, so they only count where nothing else can show a cut.
  if flaws.is_empty() and not message.is_multipart and shows_cut(lengths, message.body.size) {
    flaws.push(:cut(:in_body))
  }

  if bytes.contains(zero_block) { flaws.push(:zeroed) }

  flaws
}

fn find_cut(bytes: [u8], message: mime.Part) -> Cut? {
  if ends_in_header(bytes, message) { return :in_header }
  if not bytes.ends_with("\n") { return :in_line }

  // With no closing boundary to look for, this is all that can show a cut that an archive has
  // hidden by ending the line.
  if message.is_multipart { return none }

  match message.headers.transfer_encoding() {
    :base64 if not can_be_decoded(message) => :in_base64
    :uuencode if not can_be_decoded(message) => :in_uuencode
    // Whole mail often has a stray "=", so only the very end counts.
    :quoted_printable if message.body.trim_end() is [.., '=', '0'..='9' | 'A'..='F'] => :in_escape
    else => none
  }
}

fn can_be_decoded(message: mime.Part) -> Bool {
  _ = message.decoded_body_strict() catch _ { return false }
  true
}
