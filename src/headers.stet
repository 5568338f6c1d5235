// Compares the headers that different mail programs gave their copies of a message.
import extra/mime
import ./flaws { parse_limits }
import ./fragments { Fragment, archive_fields }
import ./header_bounds { ends_in_header, is_past_header, is_whole_header }
import ./line_ends { with_lf }

// The fields that copies have to match in, before their bodies are joined.
pub const key_fields: List<Text> = [
  "From", "To", "Cc", "Date", "Subject", "Content-Type", "Content-Transfer-Encoding",
]

// One copy's header. Its body starts after `raw`.
pub type Header { pub readonly raw: List<u8>, fields: List<Field>, doubt: Doubt? }

// `value` has no whitespace.
type Field { name: Text, value: List<u8> }

// Why a copy that seems to have a body may be cut off in its header. That body may be the start of
// the next separator line, or it may be more of the header, from a stray line on.
type Doubt = separator | stray_line(List<u8>)

// Returns none if the copy is surely cut off in its header.
pub fn Header.of(fragment: Fragment) -> Header? {
  parsed = mime.Headers.parse(fragment.bytes)
  body = fragment.bytes[parsed.raw.size..]
  sure = fragment.sure_bytes()
  var doubt: Doubt? = none
  if is_whole_header(parsed) {
    if sure.size < parsed.raw.size and body.starts_with("F") { doubt = :separator }
  } else if ends_in_header(sure, mime.parse(sure, parse_limits).0) {
    return none
  } else if not is_past_header(sure) {
    doubt = :stray_line(with_lf(body.split_inclusive('\n').first() else body))
  }

  fields = parsed.fields().map(field => Field {
    name: field.name,
    value: field.value.filter(byte => byte is not (' ' | '\t' | '\r' | '\n')),
  })

  Header { raw: parsed.raw, fields, doubt }
}

// Leaves out each header that another shows to be cut off.
pub fn without_cut(headers: [Header?]) -> List<Header?> {
  headers.map(found => {
    header = try found
    is_cut = header.doubt is not none
      and headers.any(other => other is some(fuller) and header.is_cut_from(fuller))
    if is_cut { none } else { header }
  })
}

// Whether the other header goes on from where this one only seems to end.
fn Header.is_cut_from(self, other: Header) -> Bool {
  match @doubt {
    none => false
    some(:stray_line(line)) => with_lf(other.raw).contains(concat(["\n", line]))
    some(:separator) => key_fields.all(name => other.values(name).starts_with(@values(name)))
      and key_fields.any(name => other.values(name) != @values(name))
  }
}

// The values of the fields with that name, in order, each after an LF.
pub fn Header.values(self, name: Str) -> List<u8> {
  var values = List<u8>()
  for field in @fields {
    if not field.name.equals_no_case_ascii(name) { continue }

    values.push('\n')
    values.extend(field.value)
  }

  values
}

// Returns the first of the key fields that the headers differ in.
pub fn first_difference(headers: [Header?]) -> Text? {
  claim (result is none) == every name in key_fields { all_match(headers, name) }
  claim if result is some(name) { key_fields.has(name) and not all_match(headers, name) }

  key_fields.first_where(name => {
    values = headers.filter_map(header => header?.values(name))
    values.any(one => one != values[0])
  })
}

pub spec fn all_match(headers: [Header?], name: Str) -> Bool {
  every first in headers {
    every second in headers {
      if first is some(one) and second is some(other) { one.values(name) == other.values(name) }
    }
  }
}

// Names the fields whose name and value the lead doesn't have, each once.
pub fn Header.lacking_in(self, lead: Header) -> List<Text> {
  kept = Set.of(lead.fields.map(field => (field.name.lower_ascii(), field.value)))
  var named = Set.of(archive_fields.map(name => name.lower_ascii())), names = List<Text>()
  for field in @fields {
    name = field.name.lower_ascii()
    if kept.has((name, field.value)) or named.has(name) { continue }

    named.add(name)
    names.push(field.name)
  }

  names
}
