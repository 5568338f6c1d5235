// Where a header starts and ends.
import extra/mime

// ## Its start

// Passes over the From lines at the start, and any lines that are folded into them. A stored copy
// starts with its separator, and any message may start with an earlier mailbox's From line.
//
// A stored copy needs `skips_quoted`, since its archive has quoted each of those but the separator.
// A message that has been read has lost that quoting, so a later line that's still quoted is its
// own. That's a stray line in its header, which is left for the parser to judge.
pub fn skip_from_lines(bytes: [u8], skips_quoted: Bool) -> [u8] {
  var rest = bytes
  loop {
    unquoted = if skips_quoted { rest.trim_start_chars(">") } else { rest }
    if not (unquoted.starts_with("From ") or rest is [' ' | '\t', ..]) { return rest }
    rest = rest.cut('\n').1 else []
  }
}

// ## Its end
//
// There are two ways to ask, which differ if a header has a stray line. The parser may end it
// there, so that it's never whole. But no reader goes past an empty line, so `is_past_header` is
// the one to use for what an archive may have done, or where a copy may have been cut.

// `line` doesn't have its LF.
pub fn is_empty_line(line: [u8]) -> Bool { line.is_empty() or line == "\r".bytes }

// Whether an empty line has come after some other line, so that the header has surely ended.
pub fn is_past_header(bytes: [u8]) -> Bool { bytes.contains("\n\n") or bytes.contains("\n\r\n") }

// Tests the lines before the first empty one, which is much quicker than parsing them.
pub fn any_header_line(bytes: [u8], is_wanted: fn([u8]) -> Bool) -> Bool {
  for line in bytes.split('\n') {
    if is_empty_line(line) { return false }
    if is_wanted(line) { return true }
  }

  false
}

// Whether the parser ended the header at an empty line.
pub fn is_whole_header(headers: mime.Headers) -> Bool {
  raw = headers.raw
  raw.ends_with("\n\n") or raw.ends_with("\n\r\n") or raw == "\n".bytes or raw == "\r\n".bytes
}

// `message` is what the bytes parse as.
pub fn ends_in_header(bytes: [u8], message: mime.Part) -> Bool {
  if bytes.trim().is_empty() { return true }

  // A header that a stray line ends too soon is malformed, but it isn't cut if more lines follow.
  rest = message.body.cut('\n').1 else []
  not is_whole_header(message.headers) and (rest.is_empty() or rest == "\r".bytes)
}
