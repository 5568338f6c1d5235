// Words what became of each message.
import printf
import ./archives { Entry, Place }
import ./flaws { find_flaws }
import ./identity { Identity }
import ./parts { find_gaps }
import ./rebuild { Rebuilt }

// How much of each copy is shown at a dispute.
const excerpt_bytes = 24

pub type Report { lines: List<Text> = [], complete: Int = 0, pub readonly incomplete: Int = 0 }

pub fn Report.new() -> Report { Report {} }

// `rebuilt` has to have a copy for each of the entry's places, in the same order.
pub fn Report.add(edit self, entry: Entry, rebuilt: Rebuilt) {
  require rebuilt.copies.size == entry.places.size

  flaws = find_flaws(rebuilt.bytes, rebuilt.is_disputed)
  if flaws.is_empty() { @complete += 1 } else { @incomplete += 1 }
  status = if flaws.is_empty() { "complete" } else { "incomplete" }
  @lines.push("{title(entry.identity)}: {status}, {rebuilt.bytes.size.with_noun("byte")}")
  @lines.append(contribution_lines(entry.places, rebuilt))

  for flaw in flaws {
    match flaw {
      :disputed => @lines.append(dispute_lines(entry.places, rebuilt))
      :cut(cut) => if not rebuilt.is_disputed { @lines.push("  problem: {cut.description}") }
      :malformed(problem) => @lines.push("  problem: {problem}")
    }
  }

  for gap in find_gaps(rebuilt, flaws) { @lines.push("  missing: {gap.description()}") }
  @lines.push("")
}

// Whoever sent a message chose some of these words, so they mustn't add lines or reach the
// terminal.
pub fn Report.text(self) -> Text {
  var text = ""
  for line in @lines { text.add("{printf.replace_control_chars(line)}\n") }
  messages = (@complete + @incomplete).with_noun("message")
  text + "{messages}: {@complete.with_commas()} complete, {@incomplete.with_commas()} incomplete\n"
}

fn title(identity: Identity) -> Text {
  match identity {
    :message_id(id) => id.utf8_lossy()
    :digest(_) => "(no Message-ID)"
  }
}

// A copy contributes each byte of the message that it covers, so that none is favored over another
// that has the same bytes.
fn contribution_lines(places: [Place], rebuilt: Rebuilt) -> List<Text> {
  contributions = rebuilt.copies.map(one => min(one.size, rebuilt.bytes.size))
  ranked = contributions.sorted()
  runner_up = if ranked is [.., second, _] { second } else { rebuilt.bytes.size }

  var lines = List<Text>()
  for index, contributed in contributions {
    size = rebuilt.copies[index].size.with_noun("byte")
    var line = "  {name(places[index])}: contributed {contributed.with_commas()} of its {size}"
    if contributed > runner_up {
      line.add(", {(contributed - runner_up).with_commas()} found in no other copy")
    }

    lines.push(line)
  }

  lines
}

fn dispute_lines(places: [Place], rebuilt: Rebuilt) -> List<Text> {
  offset = rebuilt.bytes.size
  before = quoted(rebuilt.bytes.last_items(excerpt_bytes))
  var lines: List<Text> = ["  disputed at offset {offset.with_commas()}, after {before}:"]
  for index, one in rebuilt.copies {
    if one.size > offset {
      lines.push("    {name(places[index])} has {quoted(one[offset..].first_items(excerpt_bytes))}")
    }
  }

  lines
}

fn name(place: Place) -> Text { "{place.archive.name} #{place.number}" }

// Shows bytes exactly, so that two that differ never look the same.
fn quoted(bytes: [u8]) -> Text {
  shown: List<Text> = bytes.map(byte => match byte {
    '\n' => `\n`
    '\r' => `\r`
    '"' | '\\' => "\\{Char(byte)}"
    ' '..='~' => "{Char(byte)}"
    else => "\\x{byte.hex(2)}"
  })

  "\"{shown.join("")}\""
}

expect quoted(concat(["a \"\\\r\n\t", [0, 233]])) == `"a \"\\\r\n\x09\x00\xe9"`
