// A slow, plain version of the program, written from SPEC.md and NOTES.md. It shares no code with
// the real one, and only knows enough about mail for the letters that main.tests generates.
import extra/mime

// `rank` orders the separator lines by date and then by sender.
pub table Separator | sender: Str | date: Str                  | rank: Int {
  cy_monday         | "cy@x"      | "Mon Jan  6 09:00:00 2020" | 1
  ann_tuesday       | "ann@x"     | "Tue Jan  7 09:00:00 2020" | 2
  bob_monday        | "bob@x"     | "Mon Jan  6 09:00:00 2020" | 0
  undated           | "ann@x"     | ""                         | 3
}

pub fn Separator.line(self) -> Text { "From {@sender} {@date}".trim_end() }

// An mbox has to give each message some date.
pub fn Separator.saved_date(self) -> Moment {
  match self {
    :cy_monday | :bob_monday => Moment.from_seconds(1_578_301_200)
    :ann_tuesday => Moment.from_seconds(1_578_387_600)
    :undated => Moment.epoch()
  }
}

pub const archive_fields: List<Text> = [
  "Status", "X-Status", "X-Keywords", "X-UID", "X-IMAPbase", "Content-Length", "X-Mozilla-Status",
  "X-Mozilla-Status2", "X-Mozilla-Keys",
]

// `report` has no "problem:" lines, which are in the parser's words.
pub data Message { separator: Separator, text: Text, is_complete: Bool, report: List<Text> }

// Takes each archive's name and contents, in order of name.
pub fn reassemble(archives: [(Text, Text)]) -> List<Message> {
  copies = archives.flat_map(((name, archive)) => copies_in(name, archive))
  ids = Set.of(copies.map(one => one.id())).keys().sorted()
  messages = ids.map(id => message_of(copies.filter(one => one.id() == id)))
  messages.sorted_by(message => message.separator.rank)
}

// ## Reading

type Held { name: Text, separator: Separator, text: Text = "", lengths: List<Int> = [] }

fn Held.id(self) -> Text {
  "<{@text.cut('<').1?.cut('>').0 else panic("it has an ID")}>"
}

fn copies_in(name: Str, archive: Str) -> List<Held> {
  var copies = List<Held>()
  for line in lines_of(archive) {
    if line.starts_with("From ") {
      if not line.ends_with("\n") { break }
      separator = Separator.all.first_where(one => one.line() == line.trim_end())
      copies.push(Held {
        name: "{name} #{copies.size + 1}",
        separator: separator else panic("it's one of ours"),
      })
    } else if line.strip_prefix("Content-Length:") is some(value) {
      if value.trim().to_int() is some(length) { copies[copies.size - 1].lengths.push(length) }
    } else if not archive_fields.any(field => line.starts_with("{field}:")) {
      copies[copies.size - 1].text.add(if line.starts_with(">From ") { line[1..] } else { line })
    }
  }

  for edit one in copies {
    if is_empty_line(last_line(one.text)) { one.text = without_line_end(one.text) }
  }

  copies
}

// The size of the copy without the last layer of its doubtful ending.
fn Held.likely_size(self) -> Int {
  if @text.ends_with("\n") { return without_line_end(@text).size }

  line = last_line(@text)
  before = @text[..@text.size - line.size]
  if "From".starts_with(line) and is_empty_line(last_line(before)) {
    return without_line_end(before).size
  }

  is_field = header_size(@text) is none and archive_fields.any(field => field.starts_with(line))
  is_from = "From".starts_with(line.trim_prefix(">"))
  if is_field or is_from or line == "\r" { before.size } else { @text.size }
}

// The size of the copy without any of its doubtful ending.
fn Held.sure_size(self) -> Int {
  var rest = copy self
  for _ in 0..4 {
    before: Text = rest.text[..rest.likely_size()]
    layer: Text = rest.text[before.size..]
    rest.text = before
    is_separator = layer == "\r" or layer.contains("\nF")
    if before.ends_with("\n") and not is_separator { break }

    // A finished line can only start a From line after an empty one, unless it's quoted.
    line = last_line(before)
    follows_empty_line = is_empty_line(last_line(before.trim_suffix(line)))
    if line is "F" | "Fr" | "Fro" | "From" and not follows_empty_line { break }
  }

  rest.text.size
}

// ## Rebuilding

// Takes a vote at each offset, among the copies that nothing has contradicted. Only the surest of
// their bytes have one. Also returns whether there's a dispute.
fn vote(copies: [Held]) -> (Text, Bool) {
  var message = ""
  loop {
    at = message.size
    voters = copies.filter(one => one.text.size > at and one.text.starts_with(message))
    sure = voters.filter(one => one.sure_size() > at)
    likely = voters.filter(one => one.likely_size() > at)
    counted = if not sure.is_empty() {
      sure
    } else if not likely.is_empty() {
      likely
    } else {
      voters
    }

    votes = Set.of(counted.map(one => one.text[at])).keys()
    if votes.size != 1 { return (message, votes.size > 1) }
    message.push(votes[0])
  }
}

fn message_of(copies: [Held]) -> Message {
  (text, is_disputed) = vote(copies)
  compared: List<Text> = copies.map(one => {
    sizes = [one.text.size, one.likely_size()]
    size =
      sizes.first_where(size => one.text.starts_with(text) or text.starts_with(one.text[..size]))
    one.text[..(size else one.sure_size())]
  })

  looks_complete = not is_disputed
    and text.ends_with("\n")
    and header_size(text) is not none
    and mime.parse(text, mime.Limits {}).1 == []

  // The generated lengths are all far too long, unless an archive is cut in their digits.
  is_short = looks_complete
    and not content_type(text).starts_with("multipart/")
    and copies.any(one => one.lengths.any(length => length > body_size(text)))

  is_complete = looks_complete and not is_short

  status = if is_complete { "complete" } else { "incomplete" }
  var report: List<Text> = ["{copies[0].id()}: {status}, {text.size} bytes"]
  holders = List.filled_by(text.size, at => compared.count(one => one.size > at))
  for index, one in compared {
    given = min(one.size, text.size)
    alone = holders.first_items(given).count(count => count == 1)
    note = if alone > 0 and copies.size > 1 { ", {alone} found in no other copy" } else { "" }
    report.push("  {copies[index].name}: contributed {given} of its {one.size} bytes{note}")
  }

  if is_disputed {
    report.push("  disputed at offset {text.size}, after {quoted(text.last_bytes(24))}:")
    for index, one in compared {
      if one.size <= text.size { continue }
      report.push("    {copies[index].name} has {quoted(one[text.size..].first_bytes(24))}")
    }
  }

  missing = if is_disputed {
    missing_after_dispute(text, compared)
  } else if is_short {
    [parts_of(text).last()?.missing_from(text.size) else "the end of the message"]
  } else {
    missing_after_cut(text)
  }

  report.append(missing.map(gap => "  missing: {gap}"))
  separator = copies.map(one => one.separator).sorted_by(one => one.rank)[0]
  Message { separator, text, is_complete, report }
}

fn quoted(text: Str) -> Text { "\"{text.replace("\r", `\r`).replace("\n", `\n`)}\"" }

// ## Missing parts

const unseen_parts = "a closing boundary, and any other parts before it"

fn missing_after_cut(text: Str) -> List<Text> {
  if header_size(text) is none { return ["the rest of the header", "the body"] }
  if is_closed(text) and text.ends_with("\n") { return [] }
  if is_closed(text) and has_parts(text) { return ["the end of the message"] }

  var missing = parts_of(text).last_items(1).map(part => part.missing_from(text.size))
  if not is_closed(text) { missing.push(unseen_parts) }
  missing
}

fn missing_after_dispute(text: Str, copies: [Text]) -> List<Text> {
  longer = copies
    .filter(one => one.size > text.size and header_size(one) is not none)
    .sorted_by(one => (-one.size, one[..]))
  if longer.is_empty() { return ["the rest of the header", "the body"] }

  lacking = longer.flat_map(one => parts_of(one)).filter(part => part.end > text.size)

  var missing = List<Text>()
  if header_size(text) is none { missing.push("the rest of the header") }
  for number in 1..=3 {
    if lacking.first_where(part => part.number == number) is some(part) {
      missing.push(part.missing_from(text.size))
    }
  }

  if not longer.any(one => is_closed(one)) { missing.push(unseen_parts) }
  if missing.is_empty() {
    missing.push(if is_closed(text) { "the end of the message" } else { "a closing boundary" })
  }

  missing
}

type Part { number: Int, start: Int, end: Int, header: Text? }

fn Part.missing_from(self, offset: Int) -> Text {
  rest = if @start < offset { "the rest of " } else { "" }
  header = @header else return "{rest}part {@number}"
  "{rest}part {@number} ({content_type(header)})"
}

fn parts_of(text: Str) -> List<Part> {
  if header_size(text) is none { return [] }
  if not has_parts(text) {
    header = whole_header(text)
    start = header?.size else fields_of(text).size
    return if start < text.size { [Part { number: 1, start, end: text.size, header }] } else { [] }
  }

  var parts = List<Part>(), at = 0
  for line in lines_of(text) {
    before = without_line_end(text[..at])
    at += line.size
    if line_text(line) is not ("--b" | "--b--") { continue }
    if edit parts.last() is some(part) { part.end = before.size }
    if line_text(line) == "--b--" { break }
    parts.push(Part { number: parts.size + 1, start: at, end: text.size, header: none })
  }

  for edit part in parts { part.header = whole_header(text[part.start..part.end]) }
  parts
}

// Returns none unless the fields are followed by an empty line.
fn whole_header(text: Str) -> Text? {
  size = try header_size(text)
  if is_empty_line(text[fields_of(text).size..size]) { text[..size] } else { none }
}

fn fields_of(text: Str) -> Text {
  lines = lines_of(text)
  lines.first_items(lines.find_where(line => not line.has(':')) else lines.size).join("")
}

fn content_type(text: Str) -> Text { mime.Headers.parse(text).content_type() }
fn has_parts(text: Str) -> Bool { text.contains("boundary=b") }

fn is_closed(text: Str) -> Bool {
  not content_type(text).starts_with("multipart/")
    or lines_of(text).any(line => line_text(line) == "--b--")
}

// ## Lines

// Each line has its line ending.
pub fn lines_of(text: Str) -> List<Text> {
  var lines = List<Text>(), rest = text
  while rest.cut('\n') is (line, some(after)) {
    lines.push("{line}\n")
    rest = after
  }

  if not rest.is_empty() { lines.push(rest) }
  lines
}

fn last_line(text: Str) -> Text { lines_of(text).last() else "" }
fn line_text(line: Str) -> Str { line.trim_suffix("\n").trim_suffix("\r") }
fn is_empty_line(line: Str) -> Bool { line == "\n" or line == "\r\n" }
fn without_line_end(text: Str) -> Str { text.strip_suffix("\r\n") else text.trim_suffix("\n") }

// Returns none if the empty line that ends the header isn't there.
fn header_size(text: Str) -> Int? {
  lines = lines_of(text)
  lines[..=try lines.find_where(line => is_empty_line(line))].sum(line => line.size)
}

fn body_size(text: Str) -> Int { text.size - (header_size(text) else text.size) }
