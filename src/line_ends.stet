// Counts CR LF as LF, and finds the way back to the bytes that were stored.

// The bytes with each CR LF as LF. Any other CR stays.
pub spec fn as_lf(bytes: [u8]) -> [u8] { bytes.replace("\r\n", "\n") }

pub fn with_lf(bytes: [u8]) -> List<u8> {
  claim result == as_lf(bytes)

  bytes.replace("\r\n", "\n")
}

// Returns the start of the bytes that `with_lf` makes `size` bytes of. It never splits a CR LF.
pub fn stored_start(bytes: [u8], size: Size) -> [u8] {
  claim bytes.starts_with(result)
  claim as_lf(result).size == size and as_lf(bytes).starts_with(as_lf(result))

  var end: Size = 0
  for done in 0..size {
    invariant end <= bytes.size and as_lf(bytes[..end]).size == done and not splits_crlf(bytes, end)

    step = if bytes[end..].starts_with("\r\n") { 2 } else { 1 }
    if end == bytes.size { panic("the bytes make at least that many") }

    proof as_lf_of_halves(bytes[..end + step], end)
    end += step
  }

  bytes[..end]
}

// Whether the last line ending is CR LF, or none if there isn't one.
pub fn last_is_crlf(bytes: [u8]) -> Bool? { bytes[..try bytes.find_last('\n')].ends_with("\r") }

pub spec fn splits_crlf(bytes: [u8], at: Int) -> Bool {
  0 < at < bytes.size and bytes[at - 1] == '\r' and bytes[at] == '\n'
}

pub proof fn as_lf_of_halves(bytes: [u8], at: Int) {
  require 0 <= at <= bytes.size and not splits_crlf(bytes, at)
  claim as_lf(bytes) == as_lf(bytes[..at]) + as_lf(bytes[at..])
  decreases at

  if at > 0 {
    step = if splits_crlf(bytes, 1) { 2 } else { 1 }
    as_lf_of_first(bytes)
    as_lf_of_halves(bytes[step..], at - step)
  }
}

proof fn as_lf_of_first(bytes: [u8]) {
  require bytes.size > 0
  claim if splits_crlf(bytes, 1) {
    as_lf(bytes) == [bytes[1]] + as_lf(bytes[2..])
  } else {
    as_lf(bytes) == [bytes[0]] + as_lf(bytes[1..])
  }
}
