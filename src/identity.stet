// Decides which copies are of the same message.
import sha256
import extra/mime

// A copy with no usable Message-ID is only ever matched with copies that are the same as it.
pub type Identity = message_id(List<u8>) | digest([u8; 32])

pub fn Identity.of(bytes: [u8]) -> Identity {
  if message_id(bytes) is some(id) { :message_id(id) } else { :digest(sha256.sha256(bytes)) }
}

// Different identities have different keys, and those with a Message-ID come first.
pub fn Identity.sort_key(self) -> (Int, [u8]) {
  match self {
    :message_id(id) => (0, id[..])
    :digest(digest) => (1, digest[..])
  }
}

fn message_id(bytes: [u8]) -> List<u8>? {
  headers = mime.Headers.parse(bytes)
  field = try headers.fields().first_where(one => one.name.equals_no_case_ascii("Message-ID"))
  value = field.unfolded_value()
  if bracketed_id(value) is some(id) { return id }

  // Any other value is taken as it's written, unless it says nothing or may have been cut off.
  if value.trim_chars(empty_id_bytes).is_empty() or headers.raw.ends_with(field.raw) { return none }
  value
}

const empty_id_bytes = ascii_set("<> \t")

// Returns the first ID that's in brackets and outside any comment, without its whitespace.
// `mime.parse_message_ids` would merge different IDs, as it drops what looks like a comment inside
// the brackets too, and turns all bytes that aren't UTF-8 into one character.
fn bracketed_id(value: [u8]) -> List<u8>? {
  var at = 0, comment_depth = 0
  while at < value.size {
    match value[at] {
      '(' => comment_depth += 1
      ')' if comment_depth > 0 => comment_depth -= 1
      '\\' if comment_depth > 0 => at += 1
      '<' if comment_depth == 0 => {
        end = at + try value[at..].find('>')
        id = value[at..=end].filter(byte => byte is not (' ' | '\t' | '\r' | '\n'))
        if id != "<>".bytes { return id }
      }
      else => {}
    }

    at += 1
  }

  none
}
