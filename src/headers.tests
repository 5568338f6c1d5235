import ./samples { fragment_of }

fn header_of(stored: Str) -> Header? { Header.of(fragment_of(stored)) }

fn with_fields(fields: Str) -> Header { header_of("{fields}\nhi\n") else panic("it's whole") }

fn difference(all_fields: [Text]) -> Text? {
  first_difference(all_fields.map(fields => header_of("{fields}\nhi\n")))
}

test "a header is cut until its empty line is there" {
  line_end = each("\n", "\r\n")
  header = "Received: by one\n two\nX-UID: 4\nTo: a\n\n".replace("\n", line_end)
  for size in 0..header.size { expect header_of(header[..size]) is none }
  expect header_of(header)?.raw == header.replace("X-UID: 4{line_end}", "").bytes
}

test "wherever a header is cut, the next separator line doesn't pass for its body" {
  line_end = each("\n", "\r\n")
  header = "X-UID: 4\nTo: ann\nSubject: hi\n".replace("\n", line_end)
  whole = with_fields(header)
  for size in "X-UID: 4\r\nT".size..header.trim_end().size {
    stored = "{header[..size].trim_end()}{line_end}{line_end}Fr"
    expect header_of(stored)?.is_cut_from(whole) != false
  }
}

test "a body that starts as a separator does is a body, unless another header goes on" {
  header = header_of("Subject: hi\n\n{each("F", "From\n")}") else panic("it may be whole")
  expect not header.is_cut_from(with_fields(each("Subject: hi\nX: 1\n", "Subject: ho\n", "X: 1\n")))
  expect header.is_cut_from(with_fields(each("Subject: hi there\n", "Subject: hi\nTo: a\n")))
}

test "a message with an empty body has a whole header" {
  header = header_of("Subject: hi\n\n") else panic("it's whole")
  expect not header.is_cut_from(with_fields("Subject: hi\nTo: a\n"))
}

test "a stray line starts the body, unless another header has it" {
  header = header_of("To: a\nstray\nCc: b") else panic("it may be whole")
  expect header.is_cut_from(with_fields("X: 1\nTo: a\nstray\nCc: b\n"))
  expect not header.is_cut_from(with_fields("To: a\nstray: b\n"))
}

test "only the header that's shown to be cut is left out" {
  cut = header_of("Subject: h\n\nFr")
  whole = header_of("Subject: hi\n\nFr")
  expect without_cut([cut, none, whole]) == [none, none, whole]
  expect without_cut([cut]) == [cut]
}

test "whitespace, the names' case and the order of different fields don't count" {
  expect difference(["To: a\nSubject: the deed\n", "SUBJECT :the\r\n\tdeed \r\nto: a\r\n"]) is none
}

test "any other difference in a key field counts" {
  name = each("From", "To", "Cc", "Date", "Subject", "Content-Type", "Content-Transfer-Encoding")
  (first, second) = each(
    ("@: a\n", "@: A\n"),
    ("@: a\n", ""),
    ("", "@:\n"),
    ("@: a\n", "@: a\n@: a\n"),
    ("@: a\n@: b\n", "@: b\n@: a\n"),
    ("@: a\n@: b\n", "@: ab\n"),
  )
  expect difference([first, first, second].map(one => "X: 1\n{one.replace("@", name)}")) == name
}

test "the first key field that differs is named, whichever copies differ in it" {
  expect difference(["Subject: a\nTo: a\n", "Subject: b\nTo: a\n", "Subject: a\nTo: b\n"]) == "To"
  expect difference(["Bcc: a\nSender: a\n", "Bcc: b\n"]) is none
}

test "a field is lacking unless the lead has its name and value" {
  lead = with_fields("Received: by one\nLINES: 2\nX-Spam: no\n")
  other = with_fields("Received: by\n one\nx-spam: yes\nLines: 2\nRECEIVED: by two\nX-Spam: no!\n")
  expect other.lacking_in(lead) == ["x-spam", "RECEIVED"]
  expect lead.lacking_in(lead) == []
}

// The header only goes on past the stray line once the field before that is removed.
test "an archive's own field isn't lacking, even where it couldn't be removed" {
  malformed = with_fields("To: a;\nStatus: O\nb=c\nX-UID: 2\nLines: 1\nmore\n")
  expect malformed.raw.contains("X-UID")
  expect malformed.lacking_in(with_fields("X: 1\n")) == ["To", "Lines"]
}
