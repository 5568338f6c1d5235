import ./flaws { find_flaws }
import ./samples { monday }

// `lead` is none if the first try stands.
data Tried { text: Text, is_disputed: Bool = false, lead: Size? }

// Each copy is the last thing in its archive.
fn read_all(stored: [Text]) -> List<Readings> {
  stored.map(one => readings.read("{monday}{one}") else panic("it's one message"))
}

fn tried(stored: [Text]) -> Tried {
  copies = read_all(stored)
  fragments = readings.choose(copies)
  lineup = Lineup.of(copies)
  rebuilt = lineup.improve(rebuild(fragments))
  lead: Size? = if rebuilt.second_try is some(:joined(join)) { join.lead } else { none }
  Tried { text: rebuilt.bytes.utf8_lossy(), is_disputed: rebuilt.is_disputed, lead }
}

test "the lead is saved up to the first disputed byte, with its own line endings" {
  expect tried(["A: 1\n\none\ntwo\n", "B: 2\r\n\r\none\r\ntwelve\r\n"])
    == Tried { text: "B: 2\r\n\r\none\r\ntw", is_disputed: true, lead: 1 }
  expect tried(["A: 1\n\none!\n", "B: 2\r\n\r\none\r\ntwo\r\n"])
    == Tried { text: "B: 2\r\n\r\none", is_disputed: true, lead: 1 }
}

test "the lead has the longest body, then the most bytes, then the first bytes, then comes first" {
  expect tried(["A: 1\r\n\r\n\r\n\r\nb\r\n", "B: 2\n\n\n\nbc\n"]).lead == 1
  expect tried(["A: 1\n\nhi\n", "B: 22\n\nhi\n"]).lead == 1
  expect tried(["B: 1\n\nhi\n", "A: 2\n\nhi\n", "Status: RO\nA: 2\n\nhi\n"]).lead == 1
}

test "a line ending that gave way doesn't make a body longer" {
  expect tried(["Received: 1\n\nhel\n", "B: 2\n\nhell"]) == Tried { text: "B: 2\n\nhell", lead: 1 }
}

test "a copy that's set aside is never the lead, and its fields don't count" {
  expect tried(["Subject: a long one", "B: 2\n\n\n"]) == Tried { text: "B: 2\n\n", lead: 1 }
  expect tried(["A: 1\n", "A: 22\n"]) == Tried { text: "A: ", is_disputed: true, lead: none }
}

test "a CR that a copy is cut after gives way, even to a last line ending" {
  whole = "B: 2\n\none\n{each("", "\n", "two\n")}"
  cut = "A: 1\r\n\r\n{each("on\r", "one\r", "one\r\r\n")}"
  expect tried([cut, "{whole}\n"]) == Tried { text: whole, lead: 1 }
}

test "it's kept if no copy contradicts it, and any other CR is the message's own" {
  expect tried(["A: 1\r\n\r\none\r", "B: 2\n\non"]) == Tried { text: "A: 1\r\n\r\none\r", lead: 0 }
  expect tried(["A: 1\n\none\rtwo\n", "B: 2\n\none\ntwo\n"])
    == Tried { text: "A: 1\n\none", is_disputed: true, lead: 0 }
}

test "the first try stands unless the second saves more" {
  expect tried(["A: 1\n\none\n", "A: 1\n\nonly\n"]).lead is none
  expect tried(["A: 1\nB: 2\nC: 3", "A: 1\nB: 2\nD: 4", "A: 1\n\n\n"])
    == Tried { text: "A: 1\nB: 2\n", is_disputed: true, lead: none }
  expect tried(["A: 1\r\n\r\nab\n", "A: 1\r\n\r\nab\r\n"]).lead == 1
}

// The lead's own doubtful ending gave way in the first try.
test "the first try stands if the second would change any of its bytes" {
  expect tried(["A: 1\n\nab\r\n\r\n\r\n", "A: 1\n\nab\r\n\n\n", "A: 1\n\nab\n\nFrom"])
    == Tried { text: "A: 1\n\nab\r\n", is_disputed: true, lead: none }
}

test "wherever a copy is cut, it takes nothing from a whole one, however they quote From lines" {
  body = "a\n>From b\nFrom c\nd\n"
  quoted = "a\n>>From b\n>From c\nd\n"
  (whole_end, cut_end) = each(("\n", "\r\n"), ("\r\n", "\n"), ("\n", "\n"))
  stored = [whole_end, cut_end].map(line_end => {
    length = "Content-Length: {body.replace("\n", line_end).size}\n"
    each("\n{quoted}\n", "{length}\n{body}\n", "{length}\n{quoted}\n").replace("\n", line_end)
  })

  whole = "Received: by another{whole_end}"
  cut = "B: 2{cut_end}{stored[1]}"
  for size in 1..cut.trim_end().size {
    // An unfinished line that starts with "From " is taken for a separator before it gets here.
    if (cut[..size].cut_last('\n').1 else "").starts_with("From ") { continue }

    expect tried(["{whole}{stored[0]}", cut[..size]])
      == Tried { text: whole + "\n{body}".replace("\n", whole_end), lead: 0 }
  }
}

// Whether the joined message is shorter than its lengths say.
fn falls_short(stored: [Text]) -> Bool {
  lineup = Lineup.of(read_all(stored))
  joined = lineup.join() else panic("one copy has a whole header")
  find_flaws(joined.bytes, joined.is_disputed, joined.lengths).has(:cut(:in_body))
}

test "a length is measured with its own copy's line endings, wherever that's cut" {
  lead_end = each("\n", "\r\n")
  line_end = each("\n", "\r\n")
  lost = each(0, 1)
  body = "one\n\ntwo\nsix\n"
  lead = "Received: by another\n\n{body}\n".replace("\n", lead_end)
  start = "Content-Length: {body.replace("\n", line_end).size + lost}{line_end}"
  rest = "B: 2\n\none\n\ntwo\n".replace("\n", line_end)
  added = each("", "\n\n", "\r\n\r\n")
  for size in 1..=rest.size {
    cut = "{start}{rest[..size]}"
    ending = if cut.ends_with("\n") { added[added.size / 2..] } else { added[..] }
    expect falls_short([lead, "{cut}{ending}"]) == (lost > 0)
  }
}

test "a copy with the lead's line endings is measured against what's saved, even if they're mixed" {
  lead = "A: 1\n\none\ntwo\r\nsix\n\n"
  cut = each("B: 2\n", "B: 2\n\no", "B: 2\n\none\n", "B: 2\n\none\ntwo\r\ns")
  expect not falls_short([lead, "Content-Length: 13\n{cut}"])
  expect falls_short([lead, "Content-Length: 14\n{cut}"])
}

test "a copy that has other endings than a mixed lead is measured with its own" {
  lead = "A: 1\n\none\r\ntwo\r\nsix\n\n"
  cut = each("B: 2\n\none\n", "B: 2\n\none\ntw")
  expect not falls_short([lead, "Content-Length: 12\n{cut}"])
  expect falls_short([lead, "Content-Length: 13\n{cut}"])
}

test "one length that's met is enough, as in any other message" {
  copies: List<Text> = ["Content-Length: 90\nA: 1\n\na\nb\nc\n\n", "Content-Length: 9\r\nB: 2\r\n"]
  expect not falls_short(copies)
  expect falls_short(copies.map(one => one.replace(": 9\r", ": 10\r")))
}
