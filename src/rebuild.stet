// Rebuilds one message from its copies.
import ./fragments { Fragment }
import ./stitch { agree, differ_at, stitch, stitch_ignores_order }

// `copies` has the bytes of each fragment that were compared, in the fragments' order.
// `is_disputed` means that they differ on the byte that would come after `bytes`.
pub data Rebuilt { bytes: List<u8>, is_disputed: Bool, copies: List<[u8]> }

pub fn rebuild(fragments: [Fragment]) -> Rebuilt {
  // No byte is made up: one copy holds them all.
  claim result.bytes.is_empty() or any fragment in fragments {
    fragment.bytes.size >= result.bytes.size and agree(fragment.bytes, result.bytes)
  }

  // Nothing is guessed: no copy says otherwise, except in its doubtful ending.
  claim every fragment in fragments { agree(fragment.bytes[..fragment.sure_size], result.bytes) }

  // Even that ending is compared, unless another copy's sure bytes contradict it.
  claim result.copies.size == fragments.size
  claim every at, fragment in fragments { is_compared_as(fragment, result.copies[at], fragments) }
  claim every one in result.copies { agree(one, result.bytes) }

  // The message only stops short of a copy at a dispute, and a dispute is never made up.
  claim result.is_disputed
    or every fragment in fragments { fragment.sure_size <= result.bytes.size }
  claim if result.is_disputed {
    any first in fragments {
      any second in fragments { differ_at(first.bytes, second.bytes, result.bytes.size) }
    }
  }

  // Copies that agree lose nothing, not even a doubtful ending.
  claim if all_agree(fragments) {
    every fragment in fragments { fragment.bytes.size <= result.bytes.size }
  }

  sure = stitch(fragments.map(fragment => fragment.sure_bytes()))
  copies = fragments.map(fragment => compared_bytes(fragment, sure.bytes))
  stitched = stitch(copies)
  Rebuilt { bytes: take stitched.bytes, is_disputed: stitched.is_disputed, copies }
}

// Leaves out a doubtful ending that another copy's sure bytes contradict, since that shows that it
// was the archive's.
fn compared_bytes(fragment: Fragment, sure: [u8]) -> [u8] {
  from fragment

  overlap = min(fragment.bytes.size, sure.size)
  if fragment.bytes[..overlap] == sure[..overlap] { fragment.bytes } else { fragment.sure_bytes() }
}

spec fn is_compared_as(fragment: Fragment, compared: [u8], fragments: [Fragment]) -> Bool {
  is_contradicted = any other in fragments {
    not agree(other.bytes[..other.sure_size], fragment.bytes)
  }

  compared == fragment.bytes
    or (is_contradicted and compared == fragment.bytes[..fragment.sure_size])
}

spec fn all_agree(fragments: [Fragment]) -> Bool {
  every first in fragments {
    every second in fragments { agree(first.bytes, second.bytes) }
  }
}

// Neither the order of the copies matters, nor how often one is repeated.
pub proof fn rebuild_ignores_order(fragments: [Fragment], reordered: [Fragment]) {
  require every fragment in fragments { reordered.has(fragment) }
  require every fragment in reordered { fragments.has(fragment) }
  claim rebuild(fragments).bytes == rebuild(reordered).bytes
  claim rebuild(fragments).is_disputed == rebuild(reordered).is_disputed

  sure = fragments.map(fragment => fragment.sure_bytes())
  stitch_ignores_order(sure, reordered.map(fragment => fragment.sure_bytes()))
  agreed = stitch(sure).bytes
  stitch_ignores_order(
    fragments.map(fragment => compared_bytes(fragment, agreed)),
    reordered.map(fragment => compared_bytes(fragment, agreed)),
  )
}
