import ./samples { monday, tuesday }

test "a header starts after any From lines, and after quoted ones only if they're skipped" {
  header = "To: a\n\n{monday}"
  expect skip_from_lines("{monday} more\n{tuesday}{header}", each(false, true)) == header.bytes

  quoted = ">>{tuesday}{header}"
  expect skip_from_lines("{monday}{quoted}", skips_quoted: true) == header.bytes
  expect skip_from_lines("{monday}{quoted}", skips_quoted: false) == quoted.bytes
}

test "the two ways to find a header's end differ where a stray line ends it" {
  (text, is_past, is_whole) = each(
    ("To: a\n", false, false),
    ("To: a\n\nhi\n", true, true),
    ("To: a\nDear Ann,\n\nhi\n", true, false),
  )
  message = text.replace("\n", each("\n", "\r\n"))
  expect is_past_header(message) == is_past
  expect is_whole_header(mime.Headers.parse(message)) == is_whole
}
