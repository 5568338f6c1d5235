import ./rebuild { rebuild }
import ./samples { monday }

const body = "a\n>From b\nFrom c\nd\n"
const quoted = "a\n>>From b\n>From c\nd\n"

// The ways that an archive may store that body.
table Style      | field: Str             | stored_body: Str {
  no_length      | ""                     | quoted
  unquoted       | "Content-Length: 19\n" | body
  senders_length | "Content-Length: 19\n" | quoted
  stale_length   | "content-length: 23\n" | quoted
}

fn Style.stored(self) -> Text { "{monday}To: e\n{@field}\n{@stored_body}\n" }

// An unfinished line that starts with "From " never gets this far, as it's taken for a separator.
fn cut(stored: Str, size: Size) -> Text {
  last_line = stored[..size].cut_last('\n').1 else ""
  if last_line.starts_with("From ") { stored[..size - last_line.size] } else { stored[..size] }
}

fn rebuilt(stored: [Text]) -> (Text, Bool) {
  fragments = choose(stored.map(one => read(one) else panic("it's one message")))
  result = rebuild(fragments)
  (result.bytes.utf8_lossy(), result.is_disputed)
}

test "a whole copy is read as it was written, in any style" {
  expect rebuilt([each(Style.all).stored()]) == ("To: e\n\n{body}", false)
}

test "a cut copy takes nothing from a whole one, whatever their styles" {
  whole = each(Style.all).stored()
  other = each(Style.all).stored()
  for size in monday.size..=other.size {
    expect rebuilt([whole, cut(other, size)]) == ("To: e\n\n{body}", false)
    expect rebuilt([cut(other, size), whole]) == ("To: e\n\n{body}", false)
  }
}

test "two cuts of one archive are never disputed" {
  whole = each(Style.all).stored()
  for first in monday.size..=whole.size {
    for second in first..=whole.size {
      expect not rebuilt([cut(whole, first), cut(whole, second)]).1
    }
  }
}

test "a real dispute is still found, at its own offset" {
  whole = each(Style.all).stored()
  changed = each(Style.all).stored().replace("\nd\n\n", "\nx")
  expect rebuilt([whole, changed]) == ("To: e\n\n{body.trim_suffix("d\n")}", true)
}

test "without a length in the header, a quote counts like any other byte" {
  start = "To: e\n\nContent-Length: 9\n".replace("\n", each("\n", "\r\n"))
  expect rebuilt(["{monday}{start}>From b\n\n", "{monday}{start}>>From b\n\n"]) == (start, true)
}

test "a length doesn't excuse a quote on any other line" {
  start = "{monday}Content-Length: 1\nTo: e\n\n>From b\n"
  expect rebuilt(["{start}>c\n\n", "{start}c\n\n"]) == ("To: e\n\nFrom b\n", true)
}

test "a body isn't shortened to get past a dispute" {
  start = "\n>From b\n\n{monday}"
  stored = "{monday}Content-Length: {start.size + 1}\n{start}"
  expect read("{stored}c\n\n")?.size == 1
  expect rebuilt(["{stored}c\n\n", "{stored}d\n\n"]) == (start, true)
}

test "anything but one message is refused" {
  expect read(each("", "To: e\n", "{monday}\n{monday}\n")) is none
}

test "a header is read the same way in any style, however often its old From line was quoted" {
  quotes = ">".repeat(each(1..=3))
  stored = each(Style.all).stored().replace(monday, "{monday}{quotes}{monday}")
  expect rebuilt([stored]) == ("{monday}To: e\n\n{body}", false)
}
