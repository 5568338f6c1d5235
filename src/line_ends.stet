// Counts CR LF as LF, and finds the way back to the bytes that were stored.

// Returns the bytes with each CR LF as LF. Any other CR stays.
pub fn with_lf(bytes: [u8]) -> List<u8> { bytes.replace("\r\n", "\n") }

// Returns the start of the bytes that `with_lf` makes `size` bytes of. It never splits a CR LF.
pub fn stored_start(bytes: [u8], size: Size) -> [u8] {
  var end: Size = 0
  for _ in 0..size {
    end += if bytes[end..].starts_with("\r\n") { 2 } else { 1 }
  }

  bytes[..end]
}

// Whether the last line ending is CR LF, or none if there isn't one.
pub fn last_is_crlf(bytes: [u8]) -> Bool? { bytes[..try bytes.find_last('\n')].ends_with("\r") }
