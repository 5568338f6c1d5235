fn id_of(message: Str) -> Text? { message_id(message).map(id => id.utf8_lossy()) }

test "the way that the field is written doesn't matter" {
  message = each(
    "Message-ID: <a@b>",
    "To: c\r\nmessage-id:\r\n <a@b> (ours)\r\n\r\nhi\r\n",
    "Message-Id: <a@b>\nMessage-ID: <c@d>\n\n",
  )
  expect id_of(message) == "<a@b>"
}

test "an ID with no brackets counts once the header has gone on" {
  expect id_of("Message-ID: a@b\n\nhi\n") == "a@b"
  expect id_of("Message-ID: a@b\nTo: c") == "a@b"
}

test "an ID that's cut off, empty or in the body doesn't count" {
  message = each(
    "",
    "Message-ID: <a@",
    "Message-ID: <a@\n",
    "Message-ID: a@b\n",
    "Message-ID: <>\n\n",
    "Message-ID:\n\n",
    "To: c\n\nMessage-ID: <a@b>\n",
  )
  expect id_of(message) is none
}

test "IDs that differ only in case, or in bytes that aren't UTF-8, are different" {
  expect Identity.of("Message-ID: <a@b>\n\n") != Identity.of("Message-ID: <A@b>\n\n")
  expect Identity.of(concat(["Message-ID: <", [200], ">\n\n"]))
    != Identity.of(concat(["Message-ID: <", [201], ">\n\n"]))
}

test "copies with no ID match only if they're the same" {
  expect Identity.of("To: c\n\nhi\n") == Identity.of("To: c\n\nhi\n")
  expect Identity.of("To: c\n\nhi\n") != Identity.of("To: c\n\nh")
}

// The bytes that mean something in a header, one that doesn't, and one that isn't UTF-8.
table Symbol | byte: u8 {
  letter     | 'a'
  open       | '('
  close      | ')'
  bracket    | '<'
  backslash  | '\\'
  quote      | '"'
  at         | '@'
  latin      | 200
}

// What may come outside the brackets.
table Aside | text: Str {
  nothing   | ""
  comment   | "(ours) "
  old_id    | "(was <c@d>)"
  nested    | "(x (y) <c@d>)"
  escaped   | `(x \) <c@d>)`
  empty_id  | "< >"
}

test "an ID is all that's between its brackets, apart from whitespace" (
  first: Symbol,
  rest: List<Symbol>,
  before: Aside,
  after: Aside,
) {
  inside = ([first] + rest).map(symbol => symbol.byte)
  space = each("", " ", "\t", "\r\n ")
  spaced = inside.flat_map(byte => concat([[byte], space]))
  header = concat(["Message-ID: {before.text}<{space}", spaced, ">{after.text}{each("", "\n\n")}"])
  expect Identity.of(header) == :message_id(concat(["<", inside, ">"]))
}
