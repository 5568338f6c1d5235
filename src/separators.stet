// Recognizes what looks like a separator, the From line that starts each message of an archive.
// Unlike the mbox reader, this also looks in mid-line, where one follows a cut.
import extra/mbox

// Returns where each thing that looks like a separator starts, from the offset `first` on.
pub fn find_candidates(bytes: [u8], first: Size) -> List<Size> {
  var starts = List<Size>(), at: Int = first
  while bytes[at..].find_bytes("From ") is some(distance) {
    start = at + distance
    line = bytes[start..].cut('\n').0
    at = start + line.size
    if bytes[..start].ends_with("\n") and read_separator(line) is not none {
      starts.push(start)
      continue
    }

    // In mid-line it has to have a date, since "From" and an address is ordinary text there.
    last = start + (line.find_last_bytes("From ") else panic("the line starts with it"))
    is_quoted = bytes[..last].trim_end_chars(">").ends_with("\n")
    if is_quoted or ends_in_envelope_field(bytes[..last]) { continue }
    if read_separator(bytes[last..at])?.received_at is not none { starts.push(last) }
  }

  starts
}

// The fields in which Postfix and Rmail keep a message's old From line.
const envelope_fields: List<Text> = ["X-Mailbox-Line", "Mail-from"]

const blanks = ascii_set(" \t")

// Whether what comes next is the value of one of those. It may be quoted, or on a folded line.
fn ends_in_envelope_field(bytes: [u8]) -> Bool {
  folded = bytes.trim_end_chars(">").trim_end_chars(blanks)
  unfolded = folded.strip_suffix("\r\n") else folded.strip_suffix("\n") else folded
  before = unfolded.trim_end_chars(blanks).strip_suffix(":") else return false
  name = (before.cut_last('\n').1 else before).trim_end_chars(blanks)
  envelope_fields.any(field => name.equals_no_case_ascii(field))
}

fn read_separator(line: [u8]) -> mbox.Message? {
  var messages = mbox.parse(concat([line, "\n"])) catch mbox.FormatError(_) { return none }
  messages.pop()
}

pub fn first_line(bytes: [u8]) -> [u8] { bytes.cut('\n').0.trim_end_chars("\r") }
