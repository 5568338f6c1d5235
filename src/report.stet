// Words what became of each message.
import printf
import extra/mime
import ./archives { Place }
import ./flaws { Flaw, find_flaws, has_zero_block, parse_limits, stops_short }
import ./identity { Identity }
import ./listing { Entry }
import ./parts { find_gaps }
import ./rebuild { Rebuilt }

// How much of each copy is shown at a dispute.
const excerpt_bytes = 24

pub type Report {
  lines: List<Text> = [],
  pub readonly complete: Int = 0,
  pub readonly incomplete: Int = 0,
}

pub fn Report.new() -> Report { Report {} }

pub spec fn is_complete(entry: Entry, rebuilt: Rebuilt) -> Bool {
  not entry.may_hide_another
    and find_flaws(rebuilt.bytes, rebuilt.is_disputed, rebuilt.lengths).is_empty()
}

fn flaws_of(entry: Entry, rebuilt: Rebuilt) -> List<Flaw> {
  claim result.is_empty() == is_complete(entry, rebuilt)

  var flaws = find_flaws(rebuilt.bytes, rebuilt.is_disputed, rebuilt.lengths)
  if entry.may_hide_another { flaws.push(:may_hide_another) }
  flaws
}

// `rebuilt` has to have a copy for each of the entry's places, in the same order.
pub fn Report.add(edit self, entry: Entry, rebuilt: Rebuilt) {
  proved require rebuilt.copies.size == entry.places.size
  claim @complete == old @complete + if is_complete(entry, rebuilt) { 1 } else { 0 }
  claim @incomplete == old @incomplete + if is_complete(entry, rebuilt) { 0 } else { 1 }
  claim @lines == old @lines + paragraph(entry, rebuilt, flaws_of(entry, rebuilt))

  // Nobody is told that a message is complete when a failed disk may have zeroed some of it.
  claim if has_zero_block(rebuilt.bytes) { not is_complete(entry, rebuilt) }

  // Nobody is left to wonder what a message lacks.
  spec problems = mime.parse(rebuilt.bytes, parse_limits).1
  claim if stops_short(rebuilt.bytes, rebuilt.is_disputed, problems) {
    @lines[@lines.size - 2].starts_with("  missing: ")
  }

  flaws = flaws_of(entry, rebuilt)
  if flaws.is_empty() { @complete += 1 } else { @incomplete += 1 }
  @lines.append(paragraph(entry, rebuilt, flaws))
}

fn paragraph(entry: Entry, rebuilt: Rebuilt, flaws: [Flaw]) -> List<Text> {
  proved require rebuilt.copies.size == entry.places.size

  // The heading says "complete" just when the check passes, and then comes a line for each copy.
  spec status = if flaws.is_empty() { "complete" } else { "incomplete" }
  claim result.size >= entry.places.size + 2
  claim result[0] == "{title(entry.identity)}: {status}, {rebuilt.bytes.size.with_noun("byte")}"
  claim result[1..1 + entry.places.size] == contribution_lines(entry.places, rebuilt)

  // A complete message only adds how it was joined, and one that lacks something always says so.
  claim if flaws.is_empty() {
    result[1 + entry.places.size..] == second_try_lines(entry.places, rebuilt) + [""]
  }

  claim if any flaw in flaws { flaw.is_loss() } {
    result[result.size - 2].starts_with("  missing: ")
  }

  verdict = if flaws.is_empty() { "complete" } else { "incomplete" }
  heading = "{title(entry.identity)}: {verdict}, {rebuilt.bytes.size.with_noun("byte")}"
  var lines: List<Text> = [heading]
  lines.append(contribution_lines(entry.places, rebuilt))
  lines.append(second_try_lines(entry.places, rebuilt))
  lines.append(flaw_lines(entry.places, rebuilt, flaws))
  lines.append(missing_lines(rebuilt, flaws))
  lines.push("")
  lines
}

// Whoever sent a message chose some of these words, so they mustn't add lines or reach the
// terminal.
pub fn Report.text(self) -> Text {
  var text = ""
  for line in @lines { text.add("{printf.replace_control_chars(line)}\n") }
  messages = (@complete + @incomplete).with_noun("message")
  text + "{messages}: {@complete.with_commas()} complete, {@incomplete.with_commas()} incomplete\n"
}

fn title(identity: Identity) -> Text {
  match identity {
    :message_id(id) => id.utf8_lossy()
    :digest(_) => "(no Message-ID)"
  }
}

// A copy contributes each byte of the message that it covers, so that none is favored over another
// that has the same bytes.
fn contribution_lines(places: [Place], rebuilt: Rebuilt) -> List<Text> {
  proved require rebuilt.copies.size == places.size
  claim result.size == places.size
  spec own_unit = if rebuilt.is_joined() { "body byte" } else { "byte" }
  claim every at, one in rebuilt.copies {
    rebuilt.is_set_aside(at)
      or result[at].starts_with(
        "  {places[at].name()}: contributed {min(one.size, rebuilt.agreed().size).with_commas()} of its {one.size.with_noun(own_unit)}"
      )
  }

  claim every at, place in places {
    if rebuilt.is_set_aside(at) {
      result[at] == "  {place.name()}: cut off in its header, and set aside"
    }
  }

  unit = if rebuilt.is_joined() { "body byte" } else { "byte" }
  agreed_size = rebuilt.agreed().size
  contributions = rebuilt.copies.map(one => min(one.size, agreed_size))
  ranked = contributions.sorted()
  runner_up = if ranked is [.., second, _] { second } else { agreed_size }

  var lines = List<Text>()
  for index, contributed in contributions {
    if rebuilt.is_set_aside(index) {
      lines.push("  {places[index].name()}: cut off in its header, and set aside")
      continue
    }

    size = rebuilt.copies[index].size.with_noun(unit)
    var line = "  {places[index].name()}: contributed {contributed.with_commas()} of its {size}"
    if contributed > runner_up {
      line.add(", {(contributed - runner_up).with_commas()} found in no other copy")
    }

    lines.push(line)
  }

  lines
}

fn second_try_lines(places: [Place], rebuilt: Rebuilt) -> List<Text> {
  claim result.is_empty() == (rebuilt.second_try is none)

  match rebuilt.second_try {
    none => []
    some(:differs_in(name)) => ["  not lined up: the copies differ in {name}"]
    some(:joined(join)) => {
      lead = places[join.lead].name()
      var lines: List<Text> = ["  lined up by body, with the header and line endings of {lead}"]
      for index, role in join.roles {
        if role is :lined_up(names) and not names.is_empty() {
          lines.push("  not kept from {places[index].name()}: {names.join(", ")}")
        }
      }

      lines
    }
  }
}

fn flaw_lines(places: [Place], rebuilt: Rebuilt, flaws: [Flaw]) -> List<Text> {
  claim if flaws.is_empty() { result.is_empty() }

  var lines = List<Text>()
  for flaw in flaws {
    match flaw {
      :disputed => lines.append(dispute_lines(places, rebuilt))
      :cut(cut) => if not rebuilt.is_disputed { lines.push("  problem: {cut.description}") }
      :malformed(problem) => lines.push("  problem: {problem}")
      :zeroed => lines.push("  problem: it has a block of zero bytes")
      :may_hide_another => lines.push("  problem: it may be a cut message with another inside it")
    }
  }

  lines
}

fn missing_lines(rebuilt: Rebuilt, flaws: [Flaw]) -> List<Text> {
  claim every line in result { line.starts_with("  missing: ") }
  claim if flaws.is_empty() { result.is_empty() }
  claim if any flaw in flaws { flaw.is_loss() } { not result.is_empty() }

  find_gaps(rebuilt, flaws).map(gap => "  missing: {gap.description()}")
}

fn dispute_lines(places: [Place], rebuilt: Rebuilt) -> List<Text> {
  offset = rebuilt.agreed().size
  kind = if rebuilt.is_joined() { "body offset" } else { "offset" }
  before = quoted(rebuilt.agreed().last_items(excerpt_bytes))
  var lines: List<Text> = ["  disputed at {kind} {offset.with_commas()}, after {before}:"]
  for index, one in rebuilt.copies {
    if one.size > offset {
      lines.push(
        "    {places[index].name()} has {quoted(one[offset..].first_items(excerpt_bytes))}"
      )
    }
  }

  lines
}

// Shows bytes exactly, so that two that differ never look the same.
fn quoted(bytes: [u8]) -> Text {
  shown: List<Text> = bytes.map(byte => match byte {
    '\n' => `\n`
    '\r' => `\r`
    '"' | '\\' => "\\{Char(byte)}"
    ' '..='~' => "{Char(byte)}"
    else => "\\x{byte.hex(2)}"
  })

  "\"{shown.join("")}\""
}

expect quoted(concat(["a \"\\\r\n\t", [0, 233]])) == `"a \"\\\r\n\x09\x00\xe9"`
