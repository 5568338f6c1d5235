// Tells a copy of a message apart from what its archive added to it.
import extra/mbox
import ./header_bounds { is_past_header, skip_from_lines }
import ./lengths { Length }
import ./line_ends { as_lf, as_lf_of_halves, with_lf }

// One archive's copy of a message, or that copy's body. The first `sure_size` bytes are surely the
// message's own. The few after them are its doubtful ending, which the archive may have added. An
// archive can write more after a cut, so that ending may have several layers. `likely_size` leaves
// out just the last. `lengths` are what its Content-Length fields said.
pub type Fragment {
  pub readonly bytes: List<u8>,
  pub readonly sure_size: Size,
  pub readonly likely_size: Size,
  pub readonly lengths: List<Length>,
} where sure_size <= likely_size <= bytes.size

// A line of the archive's own may be cut and then ended, and so may the next separator line.
const max_layers = 4

spec fn has_layers_from(bytes: [u8], start: Int, layers: Int) -> Bool {
  decreases layers

  if not (0 <= start <= bytes.size) { return false }
  if layers <= 1 { return archive_may_have_written(bytes, start) }
  archive_may_have_written(bytes, start) or any end in start..=bytes.size {
    archive_may_have_written(bytes, end) and has_layers_from(bytes[..end], start, layers - 1)
  }
}

// All that one layer may be: the last line ending, or an unfinished last line that the
// archive may have begun. The empty line before a separator goes with it.
spec fn archive_may_have_written(bytes: [u8], start: Int) -> Bool {
  before = bytes[..start]
  ending = bytes[start..]
  if ending.is_empty() or ending == "\n".bytes or ending == "\r\n".bytes { return true }
  if not (before.is_empty() or before.ends_with("\n")) { return false }

  is_in_header = not bytes.contains("\n\n") and not bytes.contains("\n\r\n")
  "\nFrom".bytes.starts_with(ending)
    or "\r\nFrom".bytes.starts_with(ending)
    or starts_archive_line(ending, is_in_header)
}

// Whether a line starts there with F, and no empty line comes before it.
spec fn starts_lone_f_line(bytes: [u8], at: Int) -> Bool {
  follows_empty_line =
    starts_line(bytes, at - 1) or (bytes.get(at - 2) == '\r' and starts_line(bytes, at - 2))
  bytes.get(at) == 'F' and starts_line(bytes, at) and not follows_empty_line
}

spec fn starts_line(bytes: [u8], at: Int) -> Bool { at == 0 or bytes.get(at - 1) == '\n' }

// Whether it's the start of an empty line, of a quoted "From " or of one of the archive's fields.
spec fn starts_archive_line(line: [u8], is_in_header: Bool) -> Bool {
  line == "\r".bytes
    or "From".bytes.starts_with(line.trim_start_chars(">"))
    or (is_in_header and archive_fields.any(name => name.bytes.starts_with_no_case_ascii(line)))
}

// The fields that `mbox.Message.take_flags` removes.
pub const archive_fields: List<Text> = [
  "Status", "X-Status", "X-Keywords", "X-UID", "X-IMAPbase", "Content-Length", "X-Mozilla-Status",
  "X-Mozilla-Status2", "X-Mozilla-Keys",
]

pub fn Fragment.of(take stored: mbox.Message, lengths: [Length] = []) -> Fragment {
  claim result.bytes == without_archive_fields(old stored)
  claim archive_may_have_written(result.bytes, result.likely_size)
  claim has_layers_from(result.bytes, result.sure_size, max_layers)

  // However those rules change, only a few bytes are ever in doubt, apart from a From line's
  // quotes.
  claim result.bytes[result.sure_size..].trim_start_chars(">").size
    <= "X-Mozilla-Status2\r\n\r\nFrom\r\n".size
  claim result.bytes[result.likely_size..].trim_start_chars(">").size <= "X-Mozilla-Status2".size

  // A finished line that starts with F is only in doubt after an empty line, as a separator would
  // be.
  claim every at in result.sure_size..result.bytes.size {
    not (starts_lone_f_line(result.bytes, at) and result.bytes[at..].has('\n'))
  }

  bytes = without_archive_fields(stored)
  sure_size = size_without_layers(bytes, max_layers)
  likely_size = bytes.size - last_layer(bytes).size
  Fragment { bytes, sure_size, likely_size, lengths }
}

pub fn Fragment.sure_bytes(self) -> [u8] { @bytes[..@sure_size] }
pub fn Fragment.likely_bytes(self) -> [u8] { @bytes[..@likely_size] }

// What comes after `start`, with CR LF as LF, apart from the doubtful ending and a CR just before
// it.
pub spec fn Fragment.sure_body(self, start: Int) -> [u8] {
  end = if @bytes.get(@sure_size - 1) == '\r' { @sure_size - 1 } else { @sure_size }
  if 0 <= start <= end { as_lf(@bytes[start..end]) } else { [] }
}

// Returns what comes after `start`, with each CR LF as LF. The same bytes are in doubt, and so is a
// CR just before them, which may have been cut from its LF. Such a lone CR is never likely.
pub fn Fragment.body(self, start: Size) -> Fragment {
  require start <= @bytes.size
  claim result.bytes == as_lf(@bytes[start..])
  claim result.sure_bytes() == @sure_body(start)

  sure = @sure_bytes()
  sure_end = max(start, (sure.strip_suffix("\r") else sure).size)
  proof as_lf_of_halves(@bytes[start..], sure_end - start)

  bytes = with_lf(@bytes[start..])
  sure_size = bytes.size - with_lf(@bytes[sure_end..]).size
  likely_size = bytes.size - with_lf(@bytes[max(start, @likely_size)..]).size
  cr_at = sure_size + bytes[sure_size..].find_or_end('\r')
  Fragment { bytes, sure_size, likely_size: min(likely_size, cr_at), lengths: @lengths }
}

// Where a body may have been cut between CR and LF.
pub fn Fragment.find_cut_cr(self) -> Size? { @sure_size + try @bytes[@sure_size..].find('\r') }

pub fn Fragment.before_cut_cr(self) -> Fragment {
  claim @bytes.starts_with(result.bytes) and result.sure_bytes() == @sure_bytes()

  end = @find_cut_cr() else return self
  likely_size = min(@likely_size, end)
  Fragment { bytes: @bytes[..end], sure_size: @sure_size, likely_size, lengths: @lengths }
}

fn without_archive_fields(take stored: mbox.Message) -> List<u8> {
  // A message may start with an earlier mailbox's From line. Any quote there would hide its header.
  unquoted = stored.bytes.trim_start_chars(">")
  if not unquoted.starts_with("From ") {
    _ = stored.take_flags()
    return take stored.bytes
  }

  // `take_flags` can cut a field's text out of a folded From line, so it isn't shown that line.
  rest = skip_from_lines(unquoted, skips_quoted: false)
  var message = mbox.Message { bytes: copy rest }
  _ = message.take_flags()
  unquoted[..unquoted.size - rest.size] + message.bytes
}

fn size_without_layers(bytes: [u8], layers: Int) -> Size {
  decreases layers
  claim result <= bytes.size - last_layer(bytes).size and has_layers_from(bytes, result, layers)
  claim every at in result..bytes.size {
    if starts_lone_f_line(bytes, at) { at == bytes.size - last_layer(bytes).size }
  }

  claim bytes[result..].trim_start_chars(">").size <= longest_ending(layers, bytes.ends_with("\n"))

  layer = last_layer(bytes)
  before = bytes[..bytes.size - layer.size]

  // A cut may be hidden by a line ending, and that in turn by the empty line before a separator.
  // But a finished line that begins as a separator does, with no empty line first, is just text.
  may_follow_cut = if layer.ends_with("\n") {
    not before.ends_with("\n") and not last_layer(before).starts_with("F")
  } else {
    layer.starts_with("\n") or layer.starts_with("\r")
  }

  if may_follow_cut and layers > 1 { size_without_layers(before, layers - 1) } else { before.size }
}

// Line endings and unfinished lines come in turn, and only the innermost can be a field's name.
spec fn longest_ending(layers: Int, is_ended: Bool) -> Int {
  decreases layers

  inner = if layers > 1 { longest_ending(layers - 1, not is_ended) } else { 0 }
  if is_ended {
    inner + "\r\n".size
  } else {
    max(inner + "\r\nFrom".size, "X-Mozilla-Status2".size)
  }
}

fn last_layer(bytes: [u8]) -> [u8] {
  claim result.size <= bytes.size and archive_may_have_written(bytes, bytes.size - result.size)
  claim every at in bytes.size - result.size..bytes.size {
    if starts_lone_f_line(bytes, at) { at == bytes.size - result.size and not result.has('\n') }
  }

  // An mbox ends each message's last line, even one that was cut off.
  if bytes.ends_with("\r\n") { return bytes.last_items(2) }
  if bytes.ends_with("\n") { return bytes.last_items(1) }

  // So the archive itself was cut off here, perhaps in something of its own that's now too short to
  // recognize.
  (before, some(line)) = bytes.cut_last('\n') else return doubtful_line(bytes, is_header: true)
  if "From".bytes.starts_with(line) {
    // It may be the next separator line, with the empty line that comes before one.
    if before.ends_with("\n") { return bytes.last_items(line.size + 1) }
    if before.ends_with("\n\r") { return bytes.last_items(line.size + 2) }
  }

  doubtful_line(line, is_header: not is_past_header(bytes))
}

// Returns an unfinished line if the archive may have written it, and otherwise nothing.
fn doubtful_line(line: [u8], is_header: Bool) -> [u8] {
  claim result.is_empty() or (result == line and starts_archive_line(line, is_header))

  may_be_empty_line = line == "\r".bytes
  may_be_quoted_from = "From".bytes.starts_with(line.trim_start_chars(">"))
  may_be_archive_field =
    is_header and archive_fields.any(name => name.bytes.starts_with_no_case_ascii(line))

  if may_be_empty_line or may_be_quoted_from or may_be_archive_field { line } else { line[..0] }
}
