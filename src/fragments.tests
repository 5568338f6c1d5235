import ./samples { fragment_of }

// Shows the copy with a bar before its doubtful ending.
fn marked(stored: Str) -> Text {
  fragment = fragment_of(stored)
  "{fragment.sure_bytes().utf8_lossy()}|{fragment.bytes[fragment.sure_size..].utf8_lossy()}"
}

test "the archive's own fields aren't part of a copy" {
  name = each(archive_fields)
  expect marked("To: a\n{name}: 1\nCc: b\n\n{name}: 2") == "To: a\nCc: b\n\n{name}: 2|"
}

test "a field is removed from its own line, even if a From line repeats it" {
  start = "From - Content-Length: 1\n more\n"
  expect marked("{start}Content-Length: 1\n\nhi") == "{start}\nhi|"
}

test "only the last line ending is in doubt" {
  expect marked("To: a\n\nhi\n") == "To: a\n\nhi|\n"
  expect marked("To: a\r\n\r\nhi\r\n") == "To: a\r\n\r\nhi|\r\n"
  expect marked("To: a\n\nhi\n\n") == "To: a\n\nhi\n|\n"
  expect marked("") == "|"
}

test "an unfinished line is in doubt if the archive may have written it" {
  expect marked("To: a\nX-Moz") == "To: a\n|X-Moz"
  expect marked("stat") == "|stat"
  expect marked("To: a\n\nhi\n>>Fro") == "To: a\n\nhi\n|>>Fro"
  expect marked("To: a\n\nhi\n\nFr") == "To: a\n\nhi|\n\nFr"
  expect marked("To: a\r\n\r\nhi\r\n\r\nFr") == "To: a\r\n\r\nhi|\r\n\r\nFr"
  expect marked("To: a\r\n\r\nhi\r\n\r") == "To: a\r\n\r\nhi|\r\n\r"
}

test "such a line is still in doubt once it's ended, but the lines before it aren't" {
  expect marked("To: a\nX-Moz\n") == "To: a\n|X-Moz\n"
  expect marked("To: a\n\n>\n>Fro\r\n") == "To: a\n\n>\n|>Fro\r\n"
  expect marked("To: a\nStat\n\nFr\n") == "To: a\n|Stat\n\nFr\n"
  expect marked("To: a\n\n>Fro\n\n") == "To: a\n\n>Fro\n|\n"
  expect marked("To: a\n\nhi\n\nF\n\nF\n\nF\n") == "To: a\n\nhi\n\nF\n|\nF\n\nF\n"
}

test "any other unfinished line is the message's own" {
  stored =
    each("To: a\nSubj", "To: a\n\nStat", "To: a\r\n\r\nStat", "To: a\n\n> hi", "To: a\n\nFri")
  expect marked(stored) == "{stored}|"
}

test "a quoted line is no longer in doubt once the reader has recognized it" {
  stored = each("To: a\n\nFrom ", "To: a\n\nhi\n>From ")
  expect marked(stored) == "{stored}|"
}

test "the longest doubtful ending is a field's name and a From line, each cut and then ended" {
  ending = "X-Mozilla-Status2\r\n\r\nFrom\r\n"
  expect marked("To: a\r\n{ending}") == "To: a\r\n|{ending}"
}

// Shows the copy's body with a bar where its sure bytes end, and another where its likely ones do.
fn marked_body(header: Str, stored: Str) -> Text {
  body = fragment_of("{header}{stored}").body(header.size)
  text = body.bytes.utf8_lossy()
  "{text[..body.sure_size]}|{text[body.sure_size..body.likely_size]}|{text[body.likely_size..]}"
}

test "a body has the same doubtful ending with either line ending" {
  line_end = each("\n", "\r\n")
  marked =
    each("a\nb||\n", "a\nb||", "a\n|>Fro|\n", "a|\n|\nFr", "||Fr", "||", "Stat||", "a\nF||\n")
  stored = marked.replace("|", "").replace("\n", line_end)
  expect marked_body("To: a{line_end}{line_end}", stored) == marked
}

test "a CR that a body is cut after is in doubt, even once the line is ended" {
  expect marked_body("To: a\r\n\r\n", "a\r") == "a||\r"
  expect marked_body("To: a\r\n\r\n", "a\r\r\n") == "a||\r\n"
  expect marked_body("To: a\r\n\r\n", "a\r\n\r") == "a|\n|\r"
  expect marked_body("To: a\r\n\r\n", "a\r\n\r\r\n") == "a|\n|\r\n"
  expect marked_body("To: a\r\n\r\n", "a\rb\r\n") == "a\rb||\n"
}
