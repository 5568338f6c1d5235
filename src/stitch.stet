// Joins copies that start at the same offset. This module knows nothing about mail.

// `is_disputed` means that the copies go on after `bytes`, but differ on the very next byte.
pub data Stitched { bytes: List<u8>, is_disputed: Bool }

// Whether the two have the same byte at each offset that both cover.
pub spec fn agree(first: [u8], second: [u8]) -> Bool {
  every at in 0..min(first.size, second.size) { first[at] == second[at] }
}

// Whether both cover the offset, and have different bytes there.
pub spec fn differ_at(first: [u8], second: [u8], at: Int) -> Bool {
  0 <= at < first.size and at < second.size and first[at] != second[at]
}

// Returns the longest run of bytes from offset 0 that no copy contradicts.
pub fn stitch(copies: [[u8]]) -> Stitched {
  // Every copy that covers an offset has the result's byte there, and some copy covers them all.
  claim every one in copies { agree(one, result.bytes) }
  claim result.bytes.is_empty() or any one in copies { one.size >= result.bytes.size }

  // The result only stops short of a copy where two copies differ.
  claim if result.is_disputed {
    any first in copies {
      any second in copies { differ_at(first, second, result.bytes.size) }
    }
  } else {
    every one in copies { one.size <= result.bytes.size }
  }

  longest = copies.max_by(one => one.size) else return Stitched { bytes: [], is_disputed: false }

  // Where two copies differ, at least one of them differs from the longest.
  var end = longest.size
  for one in copies {
    shared = one.common_prefix(longest).size
    if shared < one.size and shared < end { end = shared }
  }

  Stitched { bytes: copy longest[..end], is_disputed: end < longest.size }
}

// Neither the order of the copies matters, nor how often one is repeated.
pub proof fn stitch_ignores_order(copies: [[u8]], reordered: [[u8]]) {
  require every one in copies { reordered.has(one) }
  require every one in reordered { copies.has(one) }
  claim stitch(copies) == stitch(reordered)
}
