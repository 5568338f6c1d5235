// Decides which copies are of the same message.
import sha256
import extra/mime

// A copy with no usable Message-ID is only ever matched with copies that are the same as it.
pub type Identity = message_id(List<u8>) | digest([u8; 32])

pub fn Identity.of(bytes: [u8]) -> Identity {
  if message_id(bytes) is some(id) { :message_id(id) } else { :digest(sha256.sha256(bytes)) }
}

// Different identities have different keys, and those with a Message-ID come first.
pub fn Identity.sort_key(self) -> (Int, [u8]) {
  match self {
    :message_id(id) => (0, id[..])
    :digest(digest) => (1, digest[..])
  }
}

fn message_id(bytes: [u8]) -> List<u8>? {
  headers = mime.Headers.parse(bytes)
  field = try headers.fields().first_where(one => one.name.equals_no_case_ascii("Message-ID"))
  value = field.unfolded_value()

  // The parser turns all bytes that aren't UTF-8 into one character, which would merge two IDs.
  if value.utf8() is not none and mime.parse_message_ids(value).first() is some(id) {
    return copy "<{id}>".bytes
  }

  // Any other value is taken as it's written, unless it says nothing or may have been cut off.
  if value.trim_chars(empty_id_bytes).is_empty() or headers.raw.ends_with(field.raw) { return none }
  value
}

const empty_id_bytes = ascii_set("<> \t")
