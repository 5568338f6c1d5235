import ./samples { fragment_of }

fn rebuilt(stored: [Text]) -> (Text, Bool) {
  result = rebuild(stored.map(one => fragment_of(one)))
  (result.bytes.utf8_lossy(), result.is_disputed)
}

test "the line ending that an archive gave a cut copy is no dispute" {
  expect rebuilt(["To: a\n\nhel\n", "To: a\n\nhello\n"]) == ("To: a\n\nhello\n", false)
  expect rebuilt(["To: a\n\nhel\r\n", "To: a\n\nhell"]) == ("To: a\n\nhell", false)
}

test "a last line ending is kept when no copy contradicts it" {
  expect rebuilt(["To: a\n\nhello", "To: a\n\nhello\n"]) == ("To: a\n\nhello\n", false)
}

test "any other line ending can be disputed" {
  expect rebuilt(["To: a\n\nhel\nlo\n", "To: a\n\nhello\n"]) == ("To: a\n\nhel", true)
  expect rebuilt(["To: a\n\nhi\n", "To: a\r\n\r\nhi\r\n"]) == ("To: a", true)
}

test "there's no guess between two doubtful endings" {
  expect rebuilt(["To: a\n\nhi\n", "To: a\n\nhi\r\n"]) == ("To: a\n\nhi", true)
}

test "a last line that looks like the archive's still outweighs a cut copy's line ending" {
  reply = "To: a\n\nhi\n>>\n"
  expect rebuilt([reply, each("To: a\n\nhi\n>\n", "To: a\n\nhi\n\n")]) == (reply, false)
}

test "copies that differ only in their archives' fields agree" {
  copies: List<Text> = ["To: a\nStatus: RO\n\nh", "X-UID: 7\nTo: a\n\nhi\n", "To: a\nX-Mozil"]
  expect rebuilt(copies) == ("To: a\n\nhi\n", false)
}

// Last lines that look more or less like something of an archive's.
const last_lines: List<Text> = [
  "F", "Fr", "Fro", "From", "Frog", "f", "A", "Status", "X-", " ", "> F",
]

test "copies that differ in a finished line of text are disputed, whatever their archives added" {
  line_end = each("\n", "\r\n")
  start = "To: a\n\nGrade:\n".replace("\n", line_end)
  added = each("\n", "\n\nFr", "\n\nFrom\n").replace("\n", line_end)
  for first in last_lines {
    for second in last_lines {
      if first.starts_with(second) or second.starts_with(first) { continue }

      shared = first.bytes.common_prefix(second).utf8_lossy()
      expect rebuilt(["{start}{first}{added}", "{start}{second}{line_end}"])
        == ("{start}{shared}", true)
    }
  }
}

test "the start of a From line gives way if it's unfinished, quoted or after an empty line" {
  line_end = each("\n", "\r\n")
  word = each("F", "Fr", "Fro", "From")
  whole = "To: a\n\nGrade:\nA\n".replace("\n", line_end)
  cut = "To: a\n\nGrade:\n{each(word, ">{word}\n", "\n{word}\n")}".replace("\n", line_end)
  expect rebuilt([cut, whole]) == (whole, false)
}
