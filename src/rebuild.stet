// Rebuilds one message from its copies.
import ./fragments { Fragment }
import ./lengths { Length }
import ./stitch { agree, differ_at, stitch, stitch_ignores_order }

// `copies` has the bytes of each fragment that were compared, in the fragments' order.
// `is_disputed` means that they differ on the byte that would come after `bytes`.
// `lengths` has every fragment's. In a joined message, `copies` has just the bodies, with CR LF as
// LF.
pub data Rebuilt {
  bytes: List<u8>,
  is_disputed: Bool,
  copies: List<[u8]>,
  lengths: List<Length>,
  second_try: SecondTry? = none,
}

// `differs_in` names the field that kept the copies from being joined.
pub type SecondTry = differs_in(Text) | joined(Join)

// `body` is the rebuilt one, with CR LF as LF. `lead` is the position of the copy that's saved.
pub data Join { body: List<u8>, lead: Size, roles: List<Role> }

// What became of a copy in a join. `not_kept` names its fields that the lead lacks.
pub type Role = set_aside | lined_up(not_kept: List<Text>)

// The rebuilt bytes that `copies` line up with.
pub fn Rebuilt.agreed(self) -> [u8] {
  if @second_try is some(:joined(join)) { join.body } else { @bytes }
}

pub fn Rebuilt.is_joined(self) -> Bool { @second_try is some(:joined(_)) }

pub fn Rebuilt.is_set_aside(self, at: Int) -> Bool {
  @second_try is some(:joined(join)) and join.roles[at] is :set_aside
}

pub fn rebuild(fragments: [Fragment]) -> Rebuilt {
  // No byte is made up: one copy holds them all.
  claim result.bytes.is_empty() or any fragment in fragments {
    fragment.bytes.size >= result.bytes.size and agree(fragment.bytes, result.bytes)
  }

  // Nothing is guessed: no copy says otherwise, except in its doubtful ending.
  claim every fragment in fragments { agree(fragment.bytes[..fragment.sure_size], result.bytes) }

  // Even that ending is compared, unless another copy has surer bytes that contradict it.
  claim result.copies.size == fragments.size
  claim every at, fragment in fragments { is_compared_as(fragment, result.copies[at], fragments) }
  claim every one in result.copies { agree(one, result.bytes) }
  claim result.bytes.is_empty() or any one in result.copies { one.size >= result.bytes.size }
  claim result.second_try is none

  // The message only stops short of a copy at a dispute, and a dispute is never made up.
  claim result.is_disputed
    or every fragment in fragments { fragment.sure_size <= result.bytes.size }
  claim if result.is_disputed {
    any first in fragments {
      any second in fragments { differ_at(first.bytes, second.bytes, result.bytes.size) }
    }
  }

  // What an archive may have added to one copy never costs another any of its own bytes.
  claim every fragment in fragments { fragment.sure_size <= result.bytes.size }
    or any first in fragments {
      any second in fragments {
        differ_at(
          first.bytes[..first.sure_size],
          second.bytes[..second.sure_size],
          result.bytes.size,
        )
      }
    }

  // Copies that agree lose nothing, not even a doubtful ending.
  claim if all_agree(fragments) {
    every fragment in fragments { fragment.bytes.size <= result.bytes.size }
  }

  // The message is judged by its copies' lengths, and by no others.
  claim every fragment in fragments {
    every length in fragment.lengths { result.lengths.has(length) }
  }

  claim every length in result.lengths {
    any fragment in fragments { fragment.lengths.has(length) }
  }

  sure = stitch(fragments.map(fragment => fragment.sure_bytes()))
  likely = stitch(fragments.map(fragment => likely_bytes_given(fragment, sure.bytes)))
  copies = fragments.map(fragment => compared_bytes(fragment, sure.bytes, likely.bytes))
  stitched = stitch(copies)
  lengths = fragments.flat_map(fragment => fragment.lengths)
  Rebuilt { bytes: take stitched.bytes, is_disputed: stitched.is_disputed, copies, lengths }
}

// Leaves out what other copies contradict of a doubtful ending, since that shows that it was the
// archive's. The last layer is the least sure, so it also gives way to other copies' inner layers.
fn compared_bytes(fragment: Fragment, sure: [u8], likely: [u8]) -> [u8] {
  from fragment

  if is_consistent(fragment.bytes, likely) {
    fragment.bytes
  } else {
    likely_bytes_given(fragment, sure)
  }
}

fn likely_bytes_given(fragment: Fragment, sure: [u8]) -> [u8] {
  from fragment

  likely = fragment.likely_bytes()
  if is_consistent(likely, sure) { likely } else { fragment.sure_bytes() }
}

fn is_consistent(first: [u8], second: [u8]) -> Bool {
  size = min(first.size, second.size)
  first[..size] == second[..size]
}

spec fn is_compared_as(fragment: Fragment, compared: [u8], fragments: [Fragment]) -> Bool {
  likely = fragment.bytes[..fragment.likely_size]
  is_last_layer_contradicted = any other in fragments {
    not agree(other.bytes[..other.likely_size], fragment.bytes)
  }

  is_inner_layer_contradicted = any other in fragments {
    not agree(other.bytes[..other.sure_size], likely)
  }

  compared == fragment.bytes
    or (is_last_layer_contradicted and compared == likely)
    or (is_inner_layer_contradicted and compared == fragment.bytes[..fragment.sure_size])
}

spec fn all_agree(fragments: [Fragment]) -> Bool {
  every first in fragments {
    every second in fragments { agree(first.bytes, second.bytes) }
  }
}

// Neither the order of the copies matters, nor how often one is repeated.
pub proof fn rebuild_ignores_order(fragments: [Fragment], reordered: [Fragment]) {
  require every fragment in fragments { reordered.has(fragment) }
  require every fragment in reordered { fragments.has(fragment) }
  claim rebuild(fragments).bytes == rebuild(reordered).bytes
  claim rebuild(fragments).is_disputed == rebuild(reordered).is_disputed

  sure = fragments.map(fragment => fragment.sure_bytes())
  stitch_ignores_order(sure, reordered.map(fragment => fragment.sure_bytes()))
  agreed = stitch(sure).bytes
  likely = fragments.map(fragment => likely_bytes_given(fragment, agreed))
  stitch_ignores_order(likely, reordered.map(fragment => likely_bytes_given(fragment, agreed)))
  probable = stitch(likely).bytes
  stitch_ignores_order(
    fragments.map(fragment => compared_bytes(fragment, agreed, probable)),
    reordered.map(fragment => compared_bytes(fragment, agreed, probable)),
  )
}
